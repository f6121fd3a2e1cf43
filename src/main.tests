// These tests run the real main on a simulated machine.
import server/scenarios { CommandResult, check_all_or_nothing, read_file, run_command }

// Runs a test's commands on a machine that has the campaign in the file `in`, any live sheet in
// `live.csv`, and earlier outputs in `out` and `changes.csv`.
pub fn with_files(text: Str, uploaded: Str? = none, scene: fn()) {
  var files: List<(Str, [u8])> = [("in", text), ("out", "earlier"), ("changes.csv", "earlier")]
  if uploaded is some(rows) { files.push(("live.csv", rows)) }
  scenarios.run(main, autostart: false, files: files, scene)
}

// Checks that the command is refused and writes nothing, and returns what's said.
pub fn refusal(command: Str = "in --out out") -> Text {
  names = ["in", "live.csv", "out", "changes.csv", "new.csv"]
  before = names.map(name => read_file(name))
  ended = run_command(command)
  expect ended.exit_code == 2 and ended.stdout == ""
  expect names.map(name => read_file(name)) == before
  ended.stderr
}

// The rows of `out`, without the header.
pub fn sheet_rows() -> List<Text> {
  text = read_file("out") else panic("there's always a sheet")
  text.lines()[1..].map(line => Text(line))
}

pub const sheet_header = "Campaign,Ad Group,Keyword,Criterion Type\r\n"

pub fn crlf(text: Str) -> Text { text.lines().map(line => "{line}\r\n").join("") }

const one_group = """
  campaign Shoes, "new"
  group All
    any-order boots
    phrase \{red|blue} shoes
    exact shoes
    exclude any-order free
    exclude phrase second hand
    exclude exact puss in boots
  """

test "the sheet has a row for each keyword and exclusion" with scenarios {
  with_files(one_group, () => {
    expect run_command("in --out out").exit_code == 0
    expect read_file("out")
      == [
        `Campaign,Ad Group,Keyword,Criterion Type`,
        `"Shoes, ""new""",All,boots,Broad`,
        `"Shoes, ""new""",All,shoes,Exact`,
        `"Shoes, ""new""",All,red shoes,Phrase`,
        `"Shoes, ""new""",All,blue shoes,Phrase`,
        `"Shoes, ""new""",All,free,Negative Broad`,
        `"Shoes, ""new""",All,second hand,Negative Phrase`,
        `"Shoes, ""new""",All,puss in boots,Negative Exact`,
        "",
      ].join("\r\n")
  })
}

test "a mistake is reported with its line, and leaves the earlier sheet alone" with scenarios {
  with_files("campaign A\nlimit lots", () => {
    expect run_command("in -o out") == CommandResult {
      exit_code: 2,
      stderr: "keywords: in:2: a limit is a whole number of rows\n",
    }

    expect read_file("out") == "earlier"
  })
}

test "a mistake in the whole file or on the command line ends with 2 as well" with scenarios {
  with_files("campaign A", () => {
    expect run_command("in -o out")
      == CommandResult { exit_code: 2, stderr: "keywords: in: the campaign has no groups\n" }
    expect run_command(each("in --sheet out", "-o out")).exit_code == 2
    expect read_file("out") == "earlier"
  })
}

test "a file that can't be read or written is reported" with scenarios {
  with_files(one_group, () => {
    expect run_command("x")
      == CommandResult { exit_code: 2, stderr: "keywords: x: no such file or folder\n" }
    expect run_command("in -o x/out")
      == CommandResult { exit_code: 3, stderr: "keywords: x/out: no such file or folder\n" }
    expect run_command("in -o ./in") == CommandResult {
      exit_code: 2,
      stderr: "keywords: the sheet would overwrite the campaign file\n",
    }

    expect read_file("in") == one_group
  })
}

test "whatever fails, the sheet is the earlier one or the whole new one" with scenarios {
  with_files(one_group, () => check_all_or_nothing("in -o out"))
}

test "a redundant keyword is dropped, but not for another group's sake" with scenarios {
  text = """
    campaign C
    group Shoes
      exact red shoes
      phrase \{red|} shoes
    group Copy
      exact red shoes
    """
  with_files(text, () => {
    printed = run_command("in -o out --verbose").stdout
    expect sheet_rows() == ["C,Shoes,shoes,Phrase", "C,Copy,red shoes,Exact"]
    expect printed.contains("""
      Dropped keywords
        Shoes: phrase "red shoes" is covered by phrase "shoes"
        Shoes: exact "red shoes" is covered by phrase "shoes"
      """)
    expect not run_command("in").stdout.contains("Dropped keywords")
  })
}

test "sample searches are traced, from the file and then the command line" with scenarios {
  text = """
    campaign C
    group Shoes
      phrase shoes
      exclude any-order free
    group Boots
      any-order boots
    search Red Shoes
    search free shoes
    """
  with_files(text, () => {
    expect run_command("in -s hats --search boots,shoes").stdout.ends_with("""
      Sample searches
        "red shoes" -> Shoes
          Shoes: matches phrase "shoes"
        "free shoes" -> no ad
          Shoes: matches phrase "shoes", blocked by its own any-order "free"
        "hats" -> no ad
        "boots shoes" -> Shoes and Boots (overlap)
          Shoes: matches phrase "shoes"
          Boots: matches any-order "boots"

      Overlaps that couldn't be separated
        Shoes and Boots both get "shoes boots": both have priority 0

      """)
    expect run_command("in -s ,")
      == CommandResult { exit_code: 2, stderr: "keywords: --search needs at least one word\n" }
    expect run_command("in -s a\u{200b}")
      == CommandResult { exit_code: 2, stderr: "keywords: --search has an invisible character\n" }
  })
}

test "a search for red running shoes reaches only the most specific ad" with scenarios {
  text = """
    campaign C
    group Shoes
      any-order shoes
    group Running
      priority 1
      any-order running shoes
    group Red running
      priority 2
      any-order red running shoes
    search red running shoes
    """
  with_files(text, () => {
    expect run_command("in -o out -v").stdout.contains("""
      Added exclusions
        Shoes: any-order "running"
        Running: any-order "red"

      Sample searches
        "red running shoes" -> Red running
          Shoes: matches any-order "shoes", blocked by added any-order "running"
          Running: matches any-order "running shoes", blocked by added any-order "red"
          Red running: matches any-order "red running shoes"
      """)
    expect sheet_rows() == [
      "C,Shoes,shoes,Broad",
      "C,Shoes,running,Negative Broad",
      "C,Running,running shoes,Broad",
      "C,Running,red,Negative Broad",
      "C,Red running,red running shoes,Broad",
    ]
  })
}

test "a group that an added exclusion takes past its limit is reported, and isn't cut"
    with scenarios {
  text = """
    campaign C
    limit 2
    group Over
      any-order \{shoes|boots}
    group Full
      priority 1
      phrase \{red|blue|red} shoes
    """
  with_files(text, () => {
    expect run_command("in -o out") == CommandResult {
      exit_code: 1,
      stdout: """
        Group  Priority  Keywords  Exclusions  Rows  Limit  Dropped  Added
        Over          0         2           2     4      2        0      2
        Full          1         2           0     2      2        1      0

        Over the size limit
          Over has 4 rows, and its limit is 2

        """,
      stderr: "keywords: over the size limit: Over\n",
    }

    expect sheet_rows().size == 6
  })
}

test "every oversized group is named, even if the sheet can't be saved" with scenarios {
  text = """
    campaign C
    limit 0
    group First
      exact a
    group Fits
      limit 1
      exact b
    group Last
      exact c
    """
  with_files(text, () => {
    expect run_command("in -o x/out") == CommandResult {
      exit_code: 3,
      stderr: "keywords: over the size limit: First, Last\nkeywords: x/out: no such file or folder\n",
    }
  })
}

test "a list's name among an exclusion's choices is refused" with scenarios {
  text = """
    campaign Shop
    list rivals = nike, adidas
    list junk = free, jobs
    group Shoes
      any-order shoes
      exclude any-order \{rivals|junk}
    search free shoes
    """
  with_files(text, () => {
    expect refusal()
      == `keywords: in:6: "rivals" is a list, so it can't be a choice: write {rivals} in a pattern `
        + `of its own, or {rivals?} to make it optional, or rename the list if you meant the word`
        + "\n"
  })
}

test "a list's name beside an empty choice is refused, however it's typed" with scenarios {
  text = """
    campaign Shop
    list shoe colour = red, blue
    list product = boots,
      \{ Shoe  Colour |} shoes
    group Shoes
      exact \{product}
    """
  with_files(text, () => {
    expect refusal().starts_with(`keywords: in:4: "shoe colour" is a list`)
  })
}

test "a comment whose # touches its first word is refused" with scenarios {
  text = """
    campaign Shop
    group Shoes
      any-order shoes
      exclude any-order free #junk traffic
    search free shoes
    """
  with_files(text, () => {
    expect refusal()
      == `keywords: in:4: "#junk" can't be in a keyword: put a space after the # to start a `
        + "comment, or leave the # out\n"
  })
}

test "a list's entry that would be taken for a comment is refused" with scenarios {
  text = """
    campaign Shop
    list boast = best,
      #1 rated,
      top
    group Shoes
      exact \{boast} shoes
    """
  with_files(text, () => {
    expect refusal()
      == "keywords: in:3: this could be an entry or a comment: put it after another entry on the "
        + "same line, or put a space after the # to start a comment\n"
  })
}

test "lists' names and # are read as words, names and comments wherever that's clear"
    with scenarios {
  text = """
    campaign Shop
    list rivals = nike, adidas
    list junk = free, jobs
    list unwanted = \{rivals}, \{junk}
    list shoes = \{shoes|trainers}
    #1 is a comment here
    list boast = best, #1 rated,
      #cheapest,
      top
    group Shoes #main
      any-order \{shoes} # the broad one
      #exact sandals
      exclude any-order \{unwanted}
    group Books
      priority 1
      exact \{boast} c# books
      exact \{junk shop|rivals guide} books
    search free shoes
    search #1 rated c# books
    search #new trainers
    """
  with_files(text, () => {
    expect run_command("in") == CommandResult {
      exit_code: 0,
      stdout: """
        Group        Priority  Keywords  Exclusions  Rows  Limit  Dropped  Added
        Shoes #main         0         2           4     6      -        0      0
        Books               1         5           0     5      -        0      0

        Sample searches
          "free shoes" -> no ad
            Shoes #main: matches any-order "shoes", blocked by its own any-order "free"
          "#1 rated c# books" -> Books
            Books: matches exact "#1 rated c# books"
          "#new trainers" -> Shoes #main
            Shoes #main: matches any-order "trainers"

        """,
    }
  })
}

const digits = "campaign Shop\nlist digit = 0, 1, 2, 3, 4, 5, 6, 7, 8, 9\n"
const million = `{digit} {digit} {digit} {digit} {digit} {digit}`

test "a pattern that takes the file over 5,000,000 combinations is refused" with scenarios {
  (lines, line) = each(
    ("  exact \{a|b|c|d?} {million}", 4),
    ("  limit 20000\n  exact part \{digit} \{digit} {million}", 5),
  )
  with_files("{digits}group Parts\n{lines}\n", () => {
    expect refusal()
      == "keywords: in:{line}: this line takes the file over its limit of 5,000,000 combinations: "
        + "use fewer or shorter lists, or split the campaign into several files\n"
  })
}

test "a group is refused if the exclusions at the top take the file over the limit" with scenarios {
  groups = ["One", "Two", "Three", "Four", "Five", "Six"].map(
    name => "group {name}\n  exact {name.lower_ascii()} parts\n"
  )
  with_files("{digits}exclude exact {million}\n{groups.join("")}", () => {
    expect refusal()
      == "keywords: in:12: the exclusions at the top count again for this group, and take the file "
        + "over its limit of 5,000,000 combinations: exclude less there, or use fewer groups\n"
  })
}

const shoes = """
  campaign Shop
  group Shoes
    any-order shoes
    exclude phrase second hand
  search shoes
  """

const live_shoes = sheet_header + "Shop,Shoes,shoes,Broad\r\n"

test "the changes are saved beside the whole sheet" with scenarios {
  with_files(shoes, live_shoes, () => {
    expect run_command("in --since live.csv --changes changes.csv --out out").exit_code == 0
    expect read_file("out") == live_shoes + "Shop,Shoes,second hand,Negative Phrase\r\n"
    expect read_file("changes.csv")
      == "Action,{sheet_header}Add,Shop,Shoes,second hand,Negative Phrase\r\n"
    expect run_command("in --since out --changes changes.csv").exit_code == 0
    expect read_file("changes.csv") == "Action,{sheet_header}"
  })
}

test "whatever fails, the changes are the earlier ones or the whole new ones" with scenarios {
  with_files(shoes, live_shoes, () => {
    check_all_or_nothing("in --since live.csv --changes changes.csv")
  })
}

test "a live sheet that can't be used is refused, with its file and line" with scenarios {
  (uploaded, message) = each(
    (
      live_shoes + "\r\nShop,Shoes,\{red|blue} shoes,Exact\r\n",
      "live.csv:4: a keyword can't contain \{",
    ),
    (sheet_header + "Hats,Hats,hats,Exact", `live.csv: no row is of the campaign "Shop"`),
  )
  with_files(shoes, uploaded, () => {
    expect refusal("in --since live.csv --changes changes.csv --out out") == "keywords: {message}\n"
  })
}

test "a file of changes is refused as the live sheet" with scenarios {
  uploaded = "Action,{sheet_header}Add,Shop,Shoes,shoes,Broad\r\nRemove,Shop,Shoes,boots,Broad\r\n"
  with_files("campaign Shop\ngroup Shoes\n  any-order shoes\n", uploaded, () => {
    expect refusal("in --since live.csv" + each("", " --changes changes.csv --out out"))
      == `keywords: live.csv:1: there's a column called "Action", as in a file of changes: give `
        + "--since the whole sheet that was last uploaded\n"
  })
}

test "--changes needs a live sheet" with scenarios {
  with_files(shoes, live_shoes, () => {
    expect refusal("in --changes changes.csv --out out").contains("--changes needs --since")
    expect refusal("in --since x --changes changes.csv --out out")
      == "keywords: x: no such file or folder\n"
  })
}

test "neither output may overwrite an input or the other output" with scenarios {
  (outputs, message) = each(
    ("--changes changes.csv --out ./live.csv", "the sheet would overwrite the live sheet"),
    ("--changes changes.csv --out ./in", "the sheet would overwrite the campaign file"),
    ("--changes ./live.csv --out out", "the changes would overwrite the live sheet"),
    ("--changes ./in --out out", "the changes would overwrite the campaign file"),
    ("--changes ./out --out out", "the changes would overwrite the sheet"),
    ("--changes ./new.csv --out new.csv", "the changes would overwrite the sheet"),
  )
  with_files(shoes, live_shoes, () => {
    expect refusal("in --since live.csv {outputs}") == "keywords: {message}\n"
  })
}

test "changes that can't be saved are reported" with scenarios {
  with_files(shoes, live_shoes, () => {
    expect run_command("in --since live.csv --changes x/new.csv")
      == CommandResult { exit_code: 3, stderr: "keywords: x/new.csv: no such file or folder\n" }
  })
}

test "a live sheet that's only spelled and laid out differently has no changes" with scenarios {
  text = """
    campaign Shoe shop
    group Boots, tall
      phrase riding boots
      exclude exact free riding boots
    search black riding boots
    """
  uploaded = """
    \u{feff}keyword,Max CPC,Criterion  Type,Ad Group,Campaign
    Free Riding Boots,,negative exact,"BOOTS,  tall",shoe shop

    [hats],0.20,Smart,,Hat shop
    riding  boots,0.50,Phrase,"Boots, tall",Shoe shop
    Riding boots,0.50,Phrase,"Boots, tall",Shoe shop

    """
  changes = crlf("""
    Action,Campaign,Ad Group,Keyword,Criterion Type
    """)
  printed = """
    Group        Priority  Keywords  Exclusions  Rows  Limit  Dropped  Added
    Boots, tall         0         1           1     2      -        0      0

    Changes since the last upload
      none

    Sample searches
      "black riding boots" -> Boots, tall
        Boots, tall: matches phrase "riding boots"

    """
  with_files(text, uploaded, () => {
    expect run_command("in --since live.csv --changes /dev/stdout")
      == CommandResult { exit_code: 0, stdout: changes + printed }
  })
}

test "a group is replaced by another, and a third one changes" with scenarios {
  text = """
    campaign Shop
    exclude any-order free
    group All shoes
      any-order shoes
      exact boots
    group Trail shoes
      priority 2
      any-order trail shoes
    search red shoes
    search trail shoes
    search blue shoes
    search sandals
    search boots
    """
  uploaded = crlf("""
    Campaign,Ad Group,Keyword,Criterion Type
    Shop,Red shoes,red shoes,Broad
    Shop,Red shoes,free,Negative Broad
    Shop,All shoes,shoes,Broad
    Shop,All shoes,sandals,Exact
    Shop,All shoes,free,Negative Broad
    Shop,All shoes,red,Negative Broad
    """)
  changes = crlf("""
    Action,Campaign,Ad Group,Keyword,Criterion Type
    Add,Shop,Trail shoes,free,Negative Broad
    Add,Shop,All shoes,boots,Exact
    Add,Shop,Trail shoes,trail shoes,Broad
    Remove,Shop,All shoes,red,Negative Broad
    Add,Shop,All shoes,trail,Negative Broad
    Remove,Shop,Red shoes,red shoes,Broad
    Remove,Shop,All shoes,sandals,Exact
    Remove,Shop,Red shoes,free,Negative Broad
    """)
  printed = """
    Group        Priority  Keywords  Exclusions  Rows  Limit  Dropped  Added
    All shoes           0         2           2     4      -        0      1
    Trail shoes         2         1           1     2      -        0      0

    Changes since the last upload
      All shoes: keywords +1 -1, exclusions +1 -1
      Trail shoes (new): keywords +1 -0, exclusions +1 -0
      Red shoes (gone): keywords +0 -1, exclusions +0 -1

    Searches that lose their ad
      "sandals" went to All shoes

    Sample searches
      "red shoes" -> All shoes
        All shoes: matches any-order "shoes"
        Before: Red shoes
      "trail shoes" -> Trail shoes
        All shoes: matches any-order "shoes", blocked by added any-order "trail"
        Trail shoes: matches any-order "trail shoes"
        Before: All shoes
      "blue shoes" -> All shoes
        All shoes: matches any-order "shoes"
      "sandals" -> no ad
        Before: All shoes
      "boots" -> All shoes
        All shoes: matches exact "boots"
        Before: no ad

    """
  with_files(text, uploaded, () => {
    expect run_command("in --since live.csv --changes /dev/stdout")
      == CommandResult { exit_code: 0, stdout: changes + printed }
  })
}

test "two groups swap their priorities, and no changes are saved" with scenarios {
  text = """
    campaign Shop
    group Brand
      priority 1
      any-order nike shoes
    group Colour
      priority 2
      any-order red shoes
    search red nike shoes
    """
  uploaded = crlf("""
    Campaign,Ad Group,Keyword,Criterion Type
    Shop,Brand,nike shoes,Broad
    Shop,Colour,red shoes,Broad
    Shop,Colour,nike,Negative Broad
    """)
  printed = """
    Group   Priority  Keywords  Exclusions  Rows  Limit  Dropped  Added
    Brand          1         1           1     2      -        0      1
    Colour         2         1           0     1      -        0      0

    Changes since the last upload
      Brand: keywords +0 -0, exclusions +1 -0
      Colour: keywords +0 -0, exclusions +0 -1

    Sample searches
      "red nike shoes" -> Colour
        Brand: matches any-order "nike shoes", blocked by added any-order "red"
        Colour: matches any-order "red shoes"
        Before: Brand

    """
  with_files(text, uploaded, () => {
    expect run_command("in --since live.csv") == CommandResult { exit_code: 0, stdout: printed }
  })
}

test "what's removed, and where searches went, is spelled as in the live sheet" with scenarios {
  text = """
    campaign Shop
    group Shoes
      any-order red shoes
      phrase trainers
      exclude any-order hoka
    search hoka trainers
    """
  uploaded = crlf("""
    Campaign,Ad Group,Keyword,Criterion Type
    shop,Sale,Hoka Trainers,exact
    Shop,SHOES,shoes red,Broad
    Shop,Shoes,trainers,Phrase
    Shop,Shoes,hoka trainers,Exact
    Shop,Sale,free socks,Exact
    Shop,Sale,free,Negative Broad
    Shop,Sale,hoka trainers,Exact
    """)
  changes = crlf("""
    Action,Campaign,Ad Group,Keyword,Criterion Type
    Add,Shop,Shoes,red shoes,Broad
    Add,Shop,Shoes,hoka,Negative Broad
    Remove,shop,Sale,Hoka Trainers,exact
    Remove,Shop,SHOES,shoes red,Broad
    Remove,Shop,Shoes,hoka trainers,Exact
    Remove,Shop,Sale,free socks,Exact
    Remove,Shop,Sale,free,Negative Broad
    """)
  printed = """
    Group  Priority  Keywords  Exclusions  Rows  Limit  Dropped  Added
    Shoes         0         2           1     3      -        0      0

    Changes since the last upload
      Shoes: keywords +1 -2, exclusions +1 -0
      Sale (gone): keywords +0 -2, exclusions +0 -1

    Searches that lose their ad
      "hoka trainers" went to Sale and SHOES

    Sample searches
      "hoka trainers" -> no ad
        Shoes: matches phrase "trainers", blocked by its own any-order "hoka"
        Before: Sale and SHOES

    """
  with_files(text, uploaded, () => {
    expect run_command("in --since live.csv --changes /dev/stdout")
      == CommandResult { exit_code: 0, stdout: changes + printed }
  })
}

test "everything is added to a live sheet that has no rows" with scenarios {
  text = """
    campaign Shop
    group Shoes
      any-order shoes
      exclude phrase second hand
    search shoes
    """
  uploaded = crlf("""
    Campaign,Ad Group,Keyword,Criterion Type
    """)
  changes = crlf("""
    Action,Campaign,Ad Group,Keyword,Criterion Type
    Add,Shop,Shoes,second hand,Negative Phrase
    Add,Shop,Shoes,shoes,Broad
    """)
  printed = """
    Group  Priority  Keywords  Exclusions  Rows  Limit  Dropped  Added
    Shoes         0         1           1     2      -        0      0

    Changes since the last upload
      Shoes (new): keywords +1 -0, exclusions +1 -0

    Sample searches
      "shoes" -> Shoes
        Shoes: matches any-order "shoes"
        Before: no ad

    """
  with_files(text, uploaded, () => {
    expect run_command("in --since live.csv --changes /dev/stdout")
      == CommandResult { exit_code: 0, stdout: changes + printed }
  })
}

test "a group that's only too large during the update is reported" with scenarios {
  text = """
    campaign Shop
    limit 2
    group Boots
      exact \{tall|short} boots
    group Hats
      phrase hats
      exclude any-order jobs
    group Socks
      exact socks
    """
  uploaded = crlf("""
    Campaign,Ad Group,Keyword,Criterion Type
    Shop,Boots,red boots,Exact
    Shop,Boots,blue boots,Exact
    Shop,Hats,hats,Phrase
    Shop,Hats,free,Negative Broad
    Shop,Socks,socks,Exact
    Shop,Socks,free,Negative Broad
    Shop,Socks,jobs,Negative Broad
    Shop,Socks,diy,Negative Broad
    """)
  changes = crlf("""
    Action,Campaign,Ad Group,Keyword,Criterion Type
    Add,Shop,Boots,tall boots,Exact
    Add,Shop,Boots,short boots,Exact
    Remove,Shop,Hats,free,Negative Broad
    Remove,Shop,Socks,free,Negative Broad
    Remove,Shop,Socks,jobs,Negative Broad
    Remove,Shop,Socks,diy,Negative Broad
    Add,Shop,Hats,jobs,Negative Broad
    Remove,Shop,Boots,red boots,Exact
    Remove,Shop,Boots,blue boots,Exact
    """)
  printed = """
    Group  Priority  Keywords  Exclusions  Rows  Limit  Dropped  Added
    Boots         0         2           0     2      2        0      0
    Hats          0         1           1     2      2        0      0
    Socks         0         1           0     1      2        0      0

    Changes since the last upload
      Boots: keywords +2 -2, exclusions +0 -0
      Hats: keywords +0 -0, exclusions +1 -1
      Socks: keywords +0 -0, exclusions +0 -3

    Searches that lose their ad
      "red boots" went to Boots
      "blue boots" went to Boots

    Over the size limit
      Boots reaches 4 rows during the update, and its limit is 2

    """
  with_files(text, uploaded, () => {
    expect run_command("in --since live.csv --changes /dev/stdout") == CommandResult {
      exit_code: 1,
      stdout: changes + printed,
      stderr: "keywords: over the size limit: Boots\n",
    }
  })
}

test "groups that are too large at any time are listed together, and the changes are saved whole"
    with scenarios {
  text = """
    campaign Shop
    limit 2
    group Swaps
      exact \{a|b}
    group Over
      exact \{c|d|e}
    group Starts over
      exact f
      exclude exact g
    """
  uploaded = sheet_header + crlf("""
    Shop,Starts over,f,Exact
    Shop,Starts over,x,Exact
    Shop,Starts over,y,Exact
    Shop,Starts over,z,Negative Exact
    Shop,Over,x,Exact
    Shop,Swaps,x,Exact
    """)
  with_files(text, uploaded, () => {
    ended = run_command("in --since live.csv --changes changes.csv")
    expect ended.exit_code == 1
    expect ended.stderr == "keywords: over the size limit: Swaps, Over, Starts over\n"
    expect ended.stdout.ends_with("""
      Over the size limit
        Swaps reaches 3 rows during the update, and its limit is 2
        Over has 3 rows, and its limit is 2
        Starts over reaches 4 rows during the update, and its limit is 2

      """)
    expect read_file("changes.csv")?.lines().size == 1 + 6 + 5
    expect run_command("in --since live.csv") == ended
  })
}

test "a group that's off has no rows, isn't given way to, and is only in the table" with scenarios {
  text = """
    campaign C
    exclude any-order free
    group Sale
      priority 1
      limit 0
      any-order \{cheap|cheap red|free} shoes
      exact shoes
      off
    group Shoes
      any-order shoes
    group Tied
      off
      any-order shoes
    """
  with_files(text, () => {
    expect run_command("in -o out -v") == CommandResult {
      exit_code: 0,
      stdout: """
        Group       Priority  Keywords  Exclusions  Rows  Limit  Dropped  Added
        Sale (off)         1         0           0     0      0        0      0
        Shoes              0         1           1     2      -        0      0
        Tied (off)         0         0           0     0      -        0      0

        """,
    }

    expect sheet_rows() == ["C,Shoes,shoes,Broad", "C,Shoes,free,Negative Broad"]
  })
}

test "a misplaced off, or a mistake in a group that's off, is refused with its line"
    with scenarios {
  (lines, message) = each(
    (
      "  off\n  any-order \{colour} sandals",
      `6: no list called "colour" is defined above this line`,
    ),
    ("  off\n  any-order sandals\n  off", "7: the group is already off"),
    ("  any-order sandals\noff", "6: this line has to be indented below a group"),
  )
  with_files("campaign Shop\ngroup Shoes\n  any-order shoes\ngroup Sale\n{lines}\n", () => {
    expect refusal() == "keywords: in:{message}\n"
  })
}

test "a trace names a group that's off, unless a written exclusion turns the search away"
    with scenarios {
  text = """
    campaign Shop
    exclude any-order free

    group Running
      priority 2
      any-order running shoes

    group Shoes
      priority 1
      any-order shoes

    group Clearance
      limit 1
      off  # until the spring
      any-order \{shoes|sandals}
      exact cheap sandals
      exclude any-order kids

    search running shoes
    search cheap sandals
    search kids sandals
    search free sandals
    """
  rows = crlf("""
    Campaign,Ad Group,Keyword,Criterion Type
    Shop,Running,running shoes,Broad
    Shop,Running,free,Negative Broad
    Shop,Shoes,shoes,Broad
    Shop,Shoes,free,Negative Broad
    Shop,Shoes,running,Negative Broad
    """)
  printed = """
    Group            Priority  Keywords  Exclusions  Rows  Limit  Dropped  Added
    Running                 2         1           1     2      -        0      0
    Shoes                   1         1           2     3      -        0      1
    Clearance (off)         0         0           0     0      1        0      0

    Added exclusions
      Shoes: any-order "running"

    Sample searches
      "running shoes" -> Running
        Running: matches any-order "running shoes"
        Shoes: matches any-order "shoes", blocked by added any-order "running"
        Clearance: would match, but is off
      "cheap sandals" -> no ad
        Clearance: would match, but is off
      "kids sandals" -> no ad
      "free sandals" -> no ad

    """
  with_files(text, () => {
    expect run_command("in --out /dev/stdout --verbose")
      == CommandResult { exit_code: 0, stdout: rows + printed }
  })
}

test "groups that are off come last in a trace, in the campaign's order" with scenarios {
  text = """
    campaign Shop

    group Winter sale
      phrase \{cheap|half off} boots
      off

    group Boots
      any-order boots
      exact off road shoes

    group Outlet
      off
      any-order cheap

    search cheap boots
    search off road shoes
    """
  rows = crlf("""
    Campaign,Ad Group,Keyword,Criterion Type
    Shop,Boots,boots,Broad
    Shop,Boots,off road shoes,Exact
    """)
  printed = """
    Group              Priority  Keywords  Exclusions  Rows  Limit  Dropped  Added
    Winter sale (off)         0         0           0     0      -        0      0
    Boots                     0         2           0     2      -        0      0
    Outlet (off)              0         0           0     0      -        0      0

    Sample searches
      "cheap boots" -> Boots
        Boots: matches any-order "boots"
        Winter sale: would match, but is off
        Outlet: would match, but is off
      "off road shoes" -> Boots
        Boots: matches exact "off road shoes"

    """
  with_files(text, () => {
    expect run_command("in --out /dev/stdout")
      == CommandResult { exit_code: 0, stdout: rows + printed }
  })
}

test "if every group is off, the sheet is just its header" with scenarios {
  text = """
    campaign Shop
    limit 10

    group Sale
      off
      any-order cheap shoes

    search cheap shoes
    """
  rows = crlf("""
    Campaign,Ad Group,Keyword,Criterion Type
    """)
  printed = """
    Group       Priority  Keywords  Exclusions  Rows  Limit  Dropped  Added
    Sale (off)         0         0           0     0     10        0      0

    Sample searches
      "cheap shoes" -> no ad
        Sale: would match, but is off

    """
  with_files(text, () => {
    expect run_command("in --out /dev/stdout")
      == CommandResult { exit_code: 0, stdout: rows + printed }
  })
}

test "a live group that's switched off is removed, and is marked in the report" with scenarios {
  text = """
    campaign Shop

    group Summer sale
      off
      priority 1
      limit 1
      any-order sandals
      exclude any-order free

    group Boots
      priority 1
      any-order \{boots|wellies}

    group Christmas
      off
      any-order slippers

    search sandals
    """
  uploaded = crlf("""
    Campaign,Ad Group,Keyword,Criterion Type
    Shop,Hats,hats,Broad
    Shop,Boots,boots,Broad
    Shop,Boots,wellies,Negative Broad
    Shop,SUMMER SALE,free,Negative Broad
    Shop,SUMMER SALE,sandals,Broad
    """)
  changes = crlf("""
    Action,Campaign,Ad Group,Keyword,Criterion Type
    Add,Shop,Boots,wellies,Broad
    Remove,Shop,Boots,wellies,Negative Broad
    Remove,Shop,Hats,hats,Broad
    Remove,Shop,SUMMER SALE,sandals,Broad
    Remove,Shop,SUMMER SALE,free,Negative Broad
    """)
  printed = """
    Group              Priority  Keywords  Exclusions  Rows  Limit  Dropped  Added
    Summer sale (off)         1         0           0     0      1        0      0
    Boots                     1         2           0     2      -        0      0
    Christmas (off)           0         0           0     0      -        0      0

    Changes since the last upload
      Summer sale (off): keywords +0 -1, exclusions +0 -1
      Boots: keywords +1 -0, exclusions +0 -1
      Hats (gone): keywords +0 -1, exclusions +0 -0

    Searches that lose their ad
      "hats" went to Hats
      "sandals" went to SUMMER SALE

    Sample searches
      "sandals" -> no ad
        Summer sale: would match, but is off
        Before: SUMMER SALE

    """
  with_files(text, uploaded, () => {
    expect run_command("in --since live.csv --changes /dev/stdout")
      == CommandResult { exit_code: 0, stdout: changes + printed }
  })
}

test "a group that's off isn't too large during the update, and is new once it's back on"
    with scenarios {
  text = "campaign Shop\ngroup Shoes\n  limit 1\n  any-order shoes\n"
  uploaded = live_shoes + "Shop,Shoes,boots,Broad\r\nShop,Shoes,free,Negative Broad\r\n"
  with_files(text + "  off\n", uploaded, () => {
    expect run_command("in --since live.csv --out out").exit_code == 0
    expect run_command("in --since out").stdout.ends_with("last upload\n  none\n")
    scenarios.write_file("in", text)
    expect run_command("in --since out").stdout
      .ends_with("  Shoes (new): keywords +1 -0, exclusions +0 -0\n")
  })
}

test "a stray comma after a list doesn't swallow the group's next line" with scenarios {
  (text, line) = each(
    (
      """
        campaign Shop
        group Sale
          any-order cheap shoes
        list colour = red, blue,
          off  # until spring, or later
          exact \{colour} shoes
        """,
      5,
    ),
    (
      """
        campaign Shop
        group Shoes
        list colour = red,
          blue,

          exclude any-order free
          any-order \{colour} shoes
        search free red shoes
        """,
      6,
    ),
  )
  with_files(text, () => {
    expect refusal()
      == "keywords: in:{line}: this could be an entry or a group's line: remove the comma above, "
        + "or put the entry after another on the same line\n"
  })
}

test "an entry may look like a group's line wherever it can't be one" with scenarios {
  text = """
    campaign Shop
    list style = exact fit,
      red, off white,
      off-road,
      Priority mail
    group Shoes
      exact \{style} shoes
    """
  with_files(text, () => {
    expect run_command("in -o out") == CommandResult {
      exit_code: 0,
      stdout: """
        Group  Priority  Keywords  Exclusions  Rows  Limit  Dropped  Added
        Shoes         0         5           0     5      -        0      0

        """,
    }

    expect sheet_rows() == [
      "Shop,Shoes,red shoes,Exact",
      "Shop,Shoes,off-road shoes,Exact",
      "Shop,Shoes,exact fit shoes,Exact",
      "Shop,Shoes,off white shoes,Exact",
      "Shop,Shoes,priority mail shoes,Exact",
    ]
  })
}

test "a curly apostrophe is a straight one in a word, but not in a name" with scenarios {
  text = """
    campaign Shop
    group Men’s
      priority 1
      any-order \{men's|men’s} shoes
    group All
      any-order shoes
      exclude any-order women’s
    search women's shoes
    search men‘s running shoes
    search shoes.
    """
  with_files(text, () => {
    expect run_command("in -o out") == CommandResult {
      exit_code: 0,
      stdout: """
        Group  Priority  Keywords  Exclusions  Rows  Limit  Dropped  Added
        Men’s         1         1           0     1      -        1      0
        All           0         1           2     3      -        0      1

        Sample searches
          "women's shoes" -> no ad
            All: matches any-order "shoes", blocked by its own any-order "women's"
          "men's running shoes" -> Men’s
            Men’s: matches any-order "men's shoes"
            All: matches any-order "shoes", blocked by added any-order "men's"
          "shoes." -> no ad

        """,
    }

    expect sheet_rows() == [
      "Shop,Men’s,men's shoes,Broad",
      "Shop,All,shoes,Broad",
      "Shop,All,women's,Negative Broad",
      "Shop,All,men's,Negative Broad",
    ]
  })
}

test "a live row that only differs in an apostrophe stays, and one that goes is spelled as it was"
    with scenarios {
  text = "campaign Shop\ngroup Boots\n  exact men's boots\n  exact women’s boots\n"
  uploaded = crlf("""
    Campaign,Ad Group,Keyword,Criterion Type
    Shop,Boots,men’s boots,Exact
    Shop,Boots,women's boots,Exact
    Shop,Boots,Kid’s boots,Exact
    """)
  changes = "Action,{sheet_header}Remove,Shop,Boots,Kid’s boots,Exact\r\n"
  printed = """
    Group  Priority  Keywords  Exclusions  Rows  Limit  Dropped  Added
    Boots         0         2           0     2      -        0      0

    Changes since the last upload
      Boots: keywords +0 -1, exclusions +0 -0

    Searches that lose their ad
      "kid's boots" went to Boots

    """
  with_files(text, uploaded, () => {
    expect run_command("in --since live.csv --changes /dev/stdout")
      == CommandResult { exit_code: 0, stdout: changes + printed }
  })
}

// A campaign, a live sheet and a command, with a % wherever a word is read.
const word_places = """
  campaign Shop
  exclude exact % free
  list kind = % boots,
    % hats
  list men's = sandals
  group Shoes
    priority 1
    phrase % \{kind}
    exact \{%|kids} shoes
  group All
    any-order %
    exclude any-order cheap %
  search % boots
  ---{sheet_header}Shop,All,%,Broad
  ---in --out /dev/stdout --since live.csv --verbose --search "%"
  """

// Runs that command with `word` in one of the places, and `usual` in the others.
fn run_with_word(word: Str, place: Int, usual: Str) -> CommandResult {
  parts = word_places.split('%').list()
  filled = parts[..=place].join(usual) + word + parts[place + 1..].join(usual)
  [text, uploaded, command] = filled.split_text("---").list() else panic("there are three")
  scenarios.write_file("in", text)
  scenarios.write_file("live.csv", uploaded)
  run_command(command)
}

test "a run is the same with a curly apostrophe as with a straight one, in any word and place"
    with scenarios {
  start = each("", "men", "\u{3a3}\u{3a3}", "I\u{307}")
  end = each("", "s", "'", "\u{301}", "\u{200d}", "\u{fe0f}")
  curly = each("‘", "’")
  usual = "{start}'{end}".replace("\u{200d}", "").replace("\u{fe0f}", "")
  with_files("", () => {
    for place in 0..word_places.count("%") {
      expect run_with_word("{start}{curly}{end}", place, usual)
        == run_with_word("{start}'{end}", place, usual)
    }
  })
}

test "a Braille blank or a mark left by pasting is refused like any invisible character"
    with scenarios {
  code = each(0x2800, 0xfff9, 0xfffa, 0xfffb, 0xfffc)
  c = Char.of(u32(code)) else panic("it's a character")
  said = "an invisible character, U+{code.hex(4).upper_ascii()}\n"
  text = "campaign Shop\ngroup Shoes\n  any-order shoes\n"
  with_files(text, "{live_shoes}Shop,Shoes,{c}free,Negative Broad\r\n", () => {
    expect refusal("in --since live.csv") == "keywords: live.csv:3: the keyword has {said}"
    expect refusal("in --search free{c}") == "keywords: --search has an invisible character\n"
    scenarios.write_file("in", "{text}  exclude any-order free{c}\n")
    expect refusal("in --search 'free shoes'") == "keywords: in:4: the line has {said}"
  })
}

test "a higher group's own exclusion leaves an overlap, which the traces show" with scenarios {
  text = """
    campaign Shop
    group All
      any-order shoes
    group Red
      priority 1
      any-order red shoes
      exclude any-order cheap
    search red shoes
    search big red shoes
    """
  rows = crlf("""
    Campaign,Ad Group,Keyword,Criterion Type
    Shop,All,shoes,Broad
    Shop,All,red shoes,Negative Exact
    Shop,Red,red shoes,Broad
    Shop,Red,cheap,Negative Broad
    """)
  printed = """
    Group  Priority  Keywords  Exclusions  Rows  Limit  Dropped  Added
    All           0         1           1     2      -        0      1
    Red           1         1           1     2      -        0      0

    Sample searches
      "red shoes" -> Red
        All: matches any-order "shoes", blocked by added exact "red shoes"
        Red: matches any-order "red shoes"
      "big red shoes" -> All and Red (overlap)
        All: matches any-order "shoes"
        Red: matches any-order "red shoes"
      "cheap red shoes" -> All
        All: matches any-order "shoes"
        Red: matches any-order "red shoes", blocked by its own any-order "cheap"

    Overlaps that couldn't be separated
      Red and All both get "red shoes *": All can't exclude any-order "red shoes"
        It would lose "red shoes cheap", which Red excludes.

    """
  with_files(text, () => {
    expect run_command("in --out /dev/stdout --search 'cheap red shoes'")
      == CommandResult { exit_code: 0, stdout: rows + printed }
  })
}

test "a group gives way in full if others take all that the higher one excludes" with scenarios {
  text = """
    campaign Shop
    group All
      any-order shoes
    group Red
      priority 1
      any-order red shoes
      exclude exact red shoes sale
      exclude any-order kids
    group Kids
      priority 2
      any-order kids shoes
    group Sale
      priority 2
      exact red shoes sale
    """
  rows = crlf("""
    Campaign,Ad Group,Keyword,Criterion Type
    Shop,All,shoes,Broad
    Shop,All,red,Negative Broad
    Shop,All,kids,Negative Broad
    Shop,Red,red shoes,Broad
    Shop,Red,kids,Negative Broad
    Shop,Red,red shoes sale,Negative Exact
    Shop,Kids,kids shoes,Broad
    Shop,Sale,red shoes sale,Exact
    """)
  printed = """
    Group  Priority  Keywords  Exclusions  Rows  Limit  Dropped  Added
    All           0         1           2     3      -        0      2
    Red           1         1           2     3      -        0      0
    Kids          2         1           0     1      -        0      0
    Sale          2         1           0     1      -        0      0

    """
  with_files(text, () => {
    expect run_command("in --out /dev/stdout")
      == CommandResult { exit_code: 0, stdout: rows + printed }
  })
}

test "the verbose report has what was dropped and added, before its warnings" with scenarios {
  text = """
    campaign Shop
    limit 4
    group Shoes
      priority 1
      exact red shoes
      phrase \{red|} shoes
    group Red
      phrase red \{shoes|boots}
      exact free hats
      exclude any-order free
    """
  printed = """
    Group  Priority  Keywords  Exclusions  Rows  Limit  Dropped  Added
    Shoes         1         1           0     1      4        2      0
    Red           0         3           2     5      4        0      1

    Dropped keywords
      Shoes: phrase "red shoes" is covered by phrase "shoes"
      Shoes: exact "red shoes" is covered by phrase "shoes"

    Added exclusions
      Red: phrase "shoes"

    Keywords that no search can reach
      Red: phrase "red shoes" is blocked by added phrase "shoes"
      Red: exact "free hats" is blocked by its own any-order "free"

    Over the size limit
      Red has 5 rows, and its limit is 4

    """
  with_files(text, () => {
    expect run_command("in --verbose") == CommandResult {
      exit_code: 1,
      stdout: printed,
      stderr: "keywords: over the size limit: Red\n",
    }
  })
}

test "a direct tie doesn't count toward the twenty mixed ones that are shown" with scenarios {
  text = """
    campaign Shop
    group Hats
      phrase hats
    group Boots
      phrase boots
    group Socks
      phrase socks
    group Coats
      phrase coats
    group Belts
      phrase belts
    group Bags
      phrase bags
    group Ties
      phrase ties
    group Sale
      exact cheap ties
    """
  printed = """
    Group  Priority  Keywords  Exclusions  Rows  Limit  Dropped  Added
    Hats          0         1           0     1      -        0      0
    Boots         0         1           0     1      -        0      0
    Socks         0         1           0     1      -        0      0
    Coats         0         1           0     1      -        0      0
    Belts         0         1           0     1      -        0      0
    Bags          0         1           0     1      -        0      0
    Ties          0         1           0     1      -        0      0
    Sale          0         1           0     1      -        0      0

    Overlaps that couldn't be separated
      Ties and Sale both get "cheap ties": both have priority 0
      Hats and Boots both get "hats boots": both have priority 0
      Hats and Socks both get "hats socks": both have priority 0
      Boots and Socks both get "boots socks": both have priority 0
      Hats and Coats both get "hats coats": both have priority 0
      Boots and Coats both get "boots coats": both have priority 0
      Socks and Coats both get "socks coats": both have priority 0
      Hats and Belts both get "hats belts": both have priority 0
      Boots and Belts both get "boots belts": both have priority 0
      Socks and Belts both get "socks belts": both have priority 0
      Coats and Belts both get "coats belts": both have priority 0
      Hats and Bags both get "hats bags": both have priority 0
      Boots and Bags both get "boots bags": both have priority 0
      Socks and Bags both get "socks bags": both have priority 0
      Coats and Bags both get "coats bags": both have priority 0
      Belts and Bags both get "belts bags": both have priority 0
      Hats and Ties both get "hats ties": both have priority 0
      Boots and Ties both get "boots ties": both have priority 0
      Socks and Ties both get "socks ties": both have priority 0
      Coats and Ties both get "coats ties": both have priority 0
      Belts and Ties both get "belts ties": both have priority 0
      and 1 more pair of equal priority, which --verbose lists

    """
  with_files(text, () => {
    expect run_command("in") == CommandResult { exit_code: 0, stdout: printed }
  })
}

test "the searches that lose their ad and the unreachable keywords are each cut short"
    with scenarios {
  sizes = List.filled_by(22, at => "{at + 1}")
  text = """
    campaign Shop
    list size = {sizes[..21].join(", ")}
    group Boots
      exact size \{size} boots
      exclude any-order size
    """
  uploaded = sheet_header + sizes.map(size => "Shop,Boots,size {size} boots,Exact\r\n").join("")
  shown = sizes[..20].map(size => "\"size {size} boots\"")
  blocked = `is blocked by its own any-order "size"`
  printed = """
    Group  Priority  Keywords  Exclusions  Rows  Limit  Dropped  Added
    Boots         0        21           1    22      -        0      0

    Changes since the last upload
      Boots: keywords +0 -1, exclusions +1 -0

    Searches that lose their ad
      {shown.map(search => "{search} went to Boots").join("\n  ")}
      and 2 more searches, which --verbose lists

    Keywords that no search can reach
      {shown.map(words => "Boots: exact {words} {blocked}").join("\n  ")}
      and 1 more keyword of Boots, which --verbose lists

    """
  with_files(text, uploaded, () => {
    expect run_command("in --since live.csv") == CommandResult { exit_code: 0, stdout: printed }
  })
}

test "a live row stays however its letters were typed, and one in both apostrophes is removed once"
    with scenarios {
  text = """
    campaign Shop
    group Shoes
      exact \u{130}zmir cafe\u{301}
      exact \u{6a9}\u{641}\u{634}\u{200c}\u{647}\u{627}
      exact e\u{301}\u{200d}x
    """
  uploaded = sheet_header + crlf("""
    Shop,Shoes,izmir CAF\u{c9},Exact
    Shop,Shoes,\u{6a9}\u{641}\u{634}\u{200c}\u{647}\u{627},Exact
    Shop,Shoes,\u{e9}\u{200d}x,Exact
    Shop,Shoes,Men’s shoes,Exact
    Shop,Shoes,men's shoes,Exact
    """)
  changes = "Action,{sheet_header}Remove,Shop,Shoes,Men’s shoes,Exact\r\n"
  printed = """
    Group  Priority  Keywords  Exclusions  Rows  Limit  Dropped  Added
    Shoes         0         3           0     3      -        0      0

    Changes since the last upload
      Shoes: keywords +0 -1, exclusions +0 -0

    Searches that lose their ad
      "men's shoes" went to Shoes

    """
  with_files(text, uploaded, () => {
    expect run_command("in --since live.csv --changes /dev/stdout")
      == CommandResult { exit_code: 0, stdout: changes + printed }
  })
}

test "a choice that's a list's name with a curly apostrophe is refused" with scenarios {
  text = "campaign Shop\nlist men's = boots, brogues\ngroup Shoes\n  exact \{men’s|kids} sale\n"
  with_files(text, () => {
    expect refusal().starts_with(`keywords: in:4: "men's" is a list`)
  })
}

test "a sample search needs a word, and is then refused for a joiner after a curly apostrophe"
    with scenarios {
  text = "campaign Shop\ngroup Shoes\n  any-order shoes\n"
  with_files(text, () => {
    expect refusal("in --search '\r'") == "keywords: --search needs at least one word\n"
    expect refusal("in --search 'men’\u{200d}s shoes'")
      == "keywords: --search has an invisible character\n"
    scenarios.write_file("in", "{text}search men’\u{200d}s shoes\n")
    expect refusal() == "keywords: in:4: the line has an invisible character, U+200D\n"
  })
}
