import tasks
import ./samples { campaign_of, update_of }

// The lines of one section of the report on these groups.
fn lines_under(title: Str, groups: [Str], is_verbose: Bool = false) -> List<Text> {
  source = campaign_of(groups)
  text = write(source, plan.compile(source.groups), is_verbose)
  (_, some(rest)) = text.cut_text("\n{title}\n") else return []
  rest.cut_text("\n\n").0.lines().map(line => Text(line.trim()))
}

const overlaps_title = "Overlaps that couldn't be separated"

test "groups of equal priority overlap, and direct ties come first" {
  expect lines_under(overlaps_title, [
    "Red; any-order red shoes",
    "Running; any-order running shoes",
    "Plain; exact shoes for running",
    "Hats; exact hats",
  ])
    == [
      `Running and Plain both get "shoes for running": both have priority 0`,
      `Red and Running both get "red running shoes": both have priority 0`,
    ]
}

test "groups that were separated, by hand or by priority, don't overlap" {
  expect lines_under(overlaps_title, ["A; phrase red; exclude phrase blue", "B; phrase blue"]) == []
  expect lines_under(overlaps_title, ["A; phrase red", "B; priority -1; phrase blue"]) == []
}

test "an overlap between priorities names the search that separating them would lose" {
  expect lines_under(overlaps_title, [
    "All; any-order shoes",
    "Red; priority 1; any-order red shoes; exclude any-order cheap",
  ])
    == [
      `Red and All both get "red shoes *": All can't exclude any-order "red shoes"`,
      `It would lose "red shoes cheap", which Red excludes.`,
    ]
}

test "a long list of mixed ties is cut short, unless it's asked for" {
  texts = List.filled_by(7, number => "G{number}; phrase w{number}")
  groups = texts.map(text => text[..])
  expect lines_under(overlaps_title, groups)[20..]
    == ["and 1 more pair of equal priority, which --verbose lists"]
  expect lines_under(overlaps_title, groups, is_verbose: true)
      .count(line => line.contains("both get"))
    == 21
}

test "a keyword whose searches are all blocked is pointed out" {
  expect lines_under("Keywords that no search can reach", [
    "All; priority 1; phrase shoes",
    "Red; phrase red shoes; phrase red boots; exact free hats; exclude any-order free",
  ])
    == [
      `Red: phrase "red shoes" is blocked by added phrase "shoes"`,
      `Red: exact "free hats" is blocked by its own any-order "free"`,
    ]
}

test "a list of twenty is shown whole, and a longer one says how many are left out" {
  count = each(20, 21, 22)
  words = List.filled_by(count, number => "w{number}").join("|")
  lines =
    lines_under("Keywords that no search can reach", ["A; phrase \{{words}} a; exclude phrase a"])
  expect lines[19] == `A: phrase "w19 a" is blocked by its own phrase "a"`
  expect lines[20..].join("\n") == match count {
    20 => ""
    21 => "and 1 more keyword of A, which --verbose lists"
    else => "and 2 more keywords of A, which --verbose lists"
  }
}

test "a dropped keyword's own words still go to the highest group" {
  expect lines_under("Sample searches", [
    "All; any-order shoes",
    "Red; priority 1; any-order red shoes; exact red running shoes; exclude any-order cheap",
    "Hats; exact hats; search red running shoes",
  ])[0] == `"red running shoes" -> Red`
}

test "a tie over a dropped keyword's own words isn't left out of the brief report" {
  texts = List.filled_by(7, number => "G{number}; phrase w{number}")
    + ["Red; any-order red; exact red shoes", "Shoes; any-order shoes; exact red shoes"]
  expect lines_under(overlaps_title, texts.map(text => text[..]))
    .has(`Red and Shoes both get "red shoes": both have priority 0`)
}

test "a search that a group turns away by itself isn't blamed on an added exclusion" {
  expect lines_under("Sample searches", [
    "All; any-order shoes; exclude phrase second hand",
    "Red; priority 1; any-order red shoes; exclude phrase second hand; search second hand red shoes",
  ])[..2]
    == [
      `"second hand red shoes" -> no ad`,
      `All: matches any-order "shoes", blocked by its own phrase "second hand"`,
    ]
}

test "the brief report's memory goes by the number of groups, and not of their pairs" {
  count = each(200, 400)
  kind = each("phrase", "any-order")
  limits = tasks.Limits { memory: 1_000_000 + count * 10_000 }
  last = tasks.isolated(limits: limits, () => {
    texts = List.filled_by(count, number => "G{number}; {kind} w{number} shoes")
    lines_under(overlaps_title, texts.map(text => text[..]))[20]
  })

  more = count * (count - 1) / 2 - 20
  expect last == "and {more.with_commas()} more pairs of equal priority, which --verbose lists"
}

// The report on these groups, from after its table, if the live sheet has these rows.
fn report_since(rows: [Str], groups: [Str], is_verbose: Bool = false) -> Text {
  source = campaign_of(groups)
  compiled = plan.compile(source.groups)
  text = write(source, compiled, is_verbose, update_of(rows, source, compiled.groups))
  text.cut_text("\n\n").1 else panic("a section follows the table")
}

test "changed groups keep the campaign's order, and those that are gone follow" {
  rows = [
    "Z\u{1b}[2J,z,Negative Exact",
    "same,a,Exact",
    "STAYS,b,Negative Exact",
    "Y \ty,y,Negative Exact",
    "y y,z,Negative Exact",
  ]
  groups = ["Stays; exact \{b|c|c}", "Same; exact a", "New; exact d; exclude exact e"]
  expect report_since(rows, groups, is_verbose: true).starts_with("""
    Changes since the last upload
      Stays: keywords +2 -0, exclusions +0 -1
      New (new): keywords +1 -0, exclusions +1 -0
      Z\u{fffd}[2J (gone): keywords +0 -0, exclusions +0 -1
      Y \ty (gone): keywords +0 -0, exclusions +0 -2

    Dropped keywords
    """)
}

test "twenty searches that lose their ad are shown, and the rest are counted" {
  count = each(20, 21, 22)
  is_verbose = each(false, true)
  rows = List.filled_by(count, number => "G{number % 2},w{number},Exact")
  text = report_since(rows.map(row => row[..]), ["A; exact a"], is_verbose)
  lines = (text.cut_text("\nSearches that lose their ad\n").1 else "").lines()
  shown = if is_verbose { count } else { 20 }
  expect lines[..shown].join("\n")
    == List.filled_by(shown, number => "  \"w{number}\" went to G{number % 2}").join("\n")
  expect lines[shown..].join("\n") == match count - shown {
    0 => ""
    1 => "  and 1 more search, which --verbose lists"
    else => "  and 2 more searches, which --verbose lists"
  }
}

test "a search that reaches the same groups has no Before, however they're ordered or spelled" {
  expect not report_since(["b,x,Exact", "a,x,Broad"], ["A; exact x", "B; exact x; search x"])
    .contains("Before")
}

test "a group that's off would match a search, even one that it would give to a higher group" {
  expect lines_under("Sample searches", [
    "All; off; any-order shoes",
    "Red; priority 1; any-order red shoes; search red shoes",
  ]) == [`"red shoes" -> Red`, `Red: matches any-order "red shoes"`, "All: would match, but is off"]
}
