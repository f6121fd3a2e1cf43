// What the report says about an update.
import server/scenarios { CommandResult, run_command }
import /src/main { crlf, with_files }
import /src/plan
import /src/report
import /src/samples { campaign_of, update_of }
import ./helpers/sections { lines_under, overlaps_title, unreachable_title }
import ./helpers/update_model { upload }

// The report on these groups, from after its table, if the live sheet has these rows.
fn report_since(rows: [Str], groups: [Str], is_verbose: Bool = false) -> Text {
  source = campaign_of(groups)
  compiled = plan.compile(source.groups)
  text = report.write(source, compiled, is_verbose, update_of(rows, source, compiled.groups))
  text.cut_text("\n\n").1 else panic("a section follows the table")
}

test "two groups swap their priorities, and no changes are saved" with scenarios {
  text = """
    campaign Shop
    group Brand
      priority 1
      any-order nike shoes
    group Colour
      priority 2
      any-order red shoes
    search red nike shoes
    """
  uploaded = crlf("""
    Campaign,Ad Group,Keyword,Criterion Type
    Shop,Brand,nike shoes,Broad
    Shop,Colour,red shoes,Broad
    Shop,Colour,nike,Negative Broad
    """)
  printed = """
    Group   Priority  Keywords  Exclusions  Rows  Limit  Dropped  Added
    Brand          1         1           1     2      -        0      1
    Colour         2         1           0     1      -        0      0

    Changes since the last upload
      Brand: keywords +0 -0, exclusions +1 -0
      Colour: keywords +0 -0, exclusions +0 -1

    Sample searches
      "red nike shoes" -> Colour
        Brand: matches any-order "nike shoes", blocked by added any-order "red"
        Colour: matches any-order "red shoes"
        Before: Brand

    """
  with_files(text, uploaded, () => {
    expect run_command("in --since live.csv") == CommandResult { exit_code: 0, stdout: printed }
  })
}

test "with a live sheet, the report gains just the changes and their effects" (seed: u64) {
  found = upload(seed)
  var expected = Text(found.usual.cut_text("\n\n").0) + "\n"
  for (title, lines) in [
    ("Changes since the last upload", found.change_lines()),
    ("Searches that lose their ad", found.loss_lines()),
    ("Dropped keywords", lines_under("Dropped keywords", found.usual)),
    ("Added exclusions", lines_under("Added exclusions", found.usual)),
    ("Sample searches", found.trace_lines()),
    (overlaps_title, lines_under(overlaps_title, found.usual)),
    (unreachable_title, lines_under(unreachable_title, found.usual)),
    ("Over the size limit", found.size_lines()),
  ] {
    if lines.size > 0 { expected += "\n{title}\n  {lines.join("\n  ")}\n" }
  }

  expect found.report == expected
}

test "changed groups keep the campaign's order, and those that are gone follow" {
  rows = [
    "Z\u{1b}[2J,z,Negative Exact",
    "same,a,Exact",
    "STAYS,b,Negative Exact",
    "Y \ty,y,Negative Exact",
    "y y,z,Negative Exact",
  ]
  groups = ["Stays; exact \{b|c|c}", "Same; exact a", "New; exact d; exclude exact e"]
  expect report_since(rows, groups, is_verbose: true).starts_with("""
    Changes since the last upload
      Stays: keywords +2 -0, exclusions +0 -1
      New (new): keywords +1 -0, exclusions +1 -0
      Z\u{fffd}[2J (gone): keywords +0 -0, exclusions +0 -1
      Y \ty (gone): keywords +0 -0, exclusions +0 -2

    Dropped keywords
    """)
}

test "twenty searches that lose their ad are shown, and the rest are counted" {
  count = each(20, 21, 22)
  is_verbose = each(false, true)
  rows = List.filled_by(count, number => "G{number % 2},w{number},Exact")
  text = report_since(rows.map(row => row[..]), ["A; exact a"], is_verbose)
  lines = (text.cut_text("\nSearches that lose their ad\n").1 else "").lines()
  shown = if is_verbose { count } else { 20 }
  expect lines[..shown].join("\n")
    == List.filled_by(shown, number => "  \"w{number}\" went to G{number % 2}").join("\n")
  expect lines[shown..].join("\n") == match count - shown {
    0 => ""
    1 => "  and 1 more search, which --verbose lists"
    else => "  and 2 more searches, which --verbose lists"
  }
}

test "a search that reaches the same groups has no Before, however they're ordered or spelled" {
  expect not report_since(["b,x,Exact", "a,x,Broad"], ["A; exact x", "B; exact x; search x"])
    .contains("Before")
}
