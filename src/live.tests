import ./plan
import ./samples { campaign_of }

const header = "Campaign,Ad Group,Keyword,Criterion Type\n"

// Each row that's read, as its group's number, its meaning and its cells.
fn rows_in(text: Str) -> List<Text> {
  found = parse(text, campaign_of(["Hats; exact hats", "Tall boots; exact boots"]))
  found.rows.map((row, cells) => {
    sign = if row.is_exclusion { "-" } else { "+" }
    "{row.group} {sign}{found.vocabulary.describe(row.keyword)}: {cells.join("|")}"
  })
}

fn refusal(bytes: [u8]) -> Text {
  _ = parse(bytes, campaign_of(["Hats; exact hats"])) catch e {
    return "{e.line else 0}: {e.message}"
  }

  "accepted"
}

test "each type is read, and groups that are gone are numbered after the campaign's" {
  expect rows_in(
    header + """
      Test,Sale,a,Exact
      Test,Tall boots,a,Phrase
      Test,Old,a b,Broad
      Test,Hats,a,Negative Exact
      Test,Sale,c#,Negative Phrase
      Test,Hats,#1,Negative Broad
      """
  )
    == [
      `2 +exact "a": Test|Sale|a|Exact`,
      `1 +phrase "a": Test|Tall boots|a|Phrase`,
      `3 +any-order "a b": Test|Old|a b|Broad`,
      `0 -exact "a": Test|Hats|a|Negative Exact`,
      `2 -phrase "c#": Test|Sale|c#|Negative Phrase`,
      `0 -any-order "#1": Test|Hats|#1|Negative Broad`,
    ]
}

test "columns are found by their headings, and all else is ignored" {
  lines = [
    "\u{feff}",
    " KEYWORD,Note,criterion\ttype,Note,Ad  Group,Campaign,",
    "",
    "[hats],,Smart,,,Other,",
    "  ",
    ",,,,,,",
    "a,\"x,\ny\",Exact,,Hats,Test,",
  ]
  expect rows_in(lines.join(each("\n", "\r\n"))) == [`0 +exact "a": Test|Hats|a|Exact`]
}

test "a repeat counts once, as first spelled, but the order of words matters" {
  expect rows_in(
    header + """
       TEST,tall\u{a0} BOOTS ,Red  CAFE\u{301},negative  broad
      Test,Tall boots,red caf\u{e9},Negative Broad
      Test,Tall boots,caf\u{e9} red,Negative Broad
      """
  )
    == [
      "1 -any-order \"red caf\u{e9}\":  TEST|tall\u{a0} BOOTS |Red  CAFE\u{301}|negative  broad",
      "1 -any-order \"caf\u{e9} red\": Test|Tall boots|caf\u{e9} red|Negative Broad",
    ]
}

test "a bad row is refused with its line" {
  (row, message) = each(
    (`Test,Hats,"a,Exact`, "a quote isn't closed"),
    ("Test,Hats,a", "the row has 3 cells, and the header has 4"),
    ("Other,Hats,a,Exact,", "the row has 5 cells, and the header has 4"),
    ("Test, ,a,Exact", "the group has no name"),
    ("Test,Hats,a,Any-order", `"Any-order" isn't a type`),
    ("Test,Hats,a,Negative", `"Negative" isn't a type`),
    ("Test,Hats, ,Exact", "expected at least one word"),
    ("Test,Hats,[a],Exact", "a keyword can't contain ["),
    ("Test,Hats,a *,Exact", "a keyword can't contain *"),
    ("Test,Hats,a +b,Broad", `"+b" starts with a sign`),
    ("Test,Hats,a #b,Broad", `"#b" can't be in a keyword`),
    ("Test,Hats,a #,Broad", `"#" can't be in a keyword`),
    ("Test,Hats,a\u{200b},Exact", "the keyword has an invisible character, U+200B"),
    ("Test,Hats,a\u{200d},Exact", "the keyword has an invisible character, U+200D"),
    ("Test,Hats,\"a\nb\",Exact", "the keyword has an invisible character, U+000A"),
  )
  above = "{header}\nOther,\"two\nlines\",a,Exact\n"
  expect refusal("{above}{row}\nTest,Hats,hats,Exact\n").starts_with("5: {message}")
}

test "a file that isn't this campaign's sheet is refused" {
  expect refusal("") == "1: expected the columns Campaign, Ad Group, Keyword, Criterion Type"
  expect refusal("\nCampaign,AdGroup,Keyword,Criterion Type")
    == `2: there's no column called "Ad Group"`
  expect refusal("keyword,{header}") == `1: there's more than one column called "Keyword"`
  expect refusal(concat([header, "\ncaf", [0xe9]])) == "3: the line isn't UTF-8"
  expect refusal("{header}Other,Hats,hats,Exact") == `0: no row is of the campaign "Test"`
  expect refusal("{header}\n,,,\n") == "accepted"
}

test "a sheet with an Action column is refused at its header, whatever else that has" {
  heading = each("Action", " ACTION\t", "\"\u{a0}action\"")
  columns = each(
    "%,Campaign,Ad Group,Keyword,Criterion Type",
    "Campaign,Ad Group,Keyword,Criterion Type,%",
    "Keyword,%,Keyword,%",
  )
  rows = each("", "Add,Other,Hats,hats,Exact\n")
  expect refusal("\u{feff}\n,,\n{columns.replace("%", heading)}\n{rows}")
    .starts_with(`3: there's a column called "Action"`)
}

test "Action is only refused as a whole heading" {
  expect rows_in("Actions,Call to action,{header}Action,Action,Test,Action,action,Exact")
    == [`2 +exact "action": Test|Action|action|Exact`]
}

test "a keyword that the program wrote is read back as itself, however oddly it was typed" {
  word = each(
    "\u{130}zmir",
    "\u{39f}\u{394}\u{39f}\u{3a3}",
    "e\u{301}\u{200d}x",
    "I\u{307}\u{200d}x",
    "i\u{307}\u{307}",
    "\u{645}\u{6cc}\u{200c}\u{631}",
  )
  source = campaign_of(["\"Odd\", one; exact {word}"])
  text = sheet.to_csv(source.name, plan.compile(source.groups).groups, source.vocabulary)
  expect parse(text, source).rows.keys()
    == [Row { group: 0, keyword: source.groups[0].keywords[0], is_exclusion: false }]
}

test "a keyword that an earlier sheet spelled with a curly apostrophe is still the same one" {
  source = campaign_of(["Hats; exact i\u{307}\u{307}’s"])
  expect parse("{header}Test,Hats,i\u{307}’s,Exact", source).rows.keys()
    == [Row { group: 0, keyword: source.groups[0].keywords[0], is_exclusion: false }]
}

test "the names in a live sheet tell a curly apostrophe from a straight one" {
  found = parse("{header}Test,Men’s,a,Exact", campaign_of(["Men's; exact a"]))
  expect found.names.keys() == [1]
}
