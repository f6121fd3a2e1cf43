// A trace shows what the sheet really does with a sample search.
import server/scenarios { CommandResult, run_command }
import /src/main { with_files }
import /src/samples { report_on }
import ./helpers/author { Run, run }
import ./helpers/model { reasons }
import ./helpers/sections { lines_under }

test "sample searches are traced, from the file and then the command line" with scenarios {
  text = """
    campaign C
    group Shoes
      phrase shoes
      exclude any-order free
    group Boots
      any-order boots
    search Red Shoes
    search free shoes
    """
  with_files(text, () => {
    expect run_command("in -s hats --search boots,shoes").stdout.ends_with("""
      Sample searches
        "red shoes" -> Shoes
          Shoes: matches phrase "shoes"
        "free shoes" -> no ad
          Shoes: matches phrase "shoes", blocked by its own any-order "free"
        "hats" -> no ad
        "boots shoes" -> Shoes and Boots (overlap)
          Shoes: matches phrase "shoes"
          Boots: matches any-order "boots"

      Overlaps that couldn't be separated
        Shoes and Boots both get "shoes boots": both have priority 0

      """)
    expect run_command("in -s ,")
      == CommandResult { exit_code: 2, stderr: "keywords: --search needs at least one word\n" }
    expect run_command("in -s a\u{200b}")
      == CommandResult { exit_code: 2, stderr: "keywords: --search has an invisible character\n" }
  })
}

test "a trace names the groups that the sheet sends the search to" (seed: u64) {
  Run { uploaded, samples, report: printed, .. } = run(seed)
  for search in samples {
    names = uploaded.filter(ad => ad.takes(search)).map(ad => ad.name)
    outcome = if names.is_empty() { "no ad" } else { names.join(" and ") }
    warning = if names.size > 1 { " (overlap)" } else { "" }
    expect printed.contains("\n  \"{search}\" -> {outcome}{warning}\n")
  }
}

test "a trace shows each group's first matching keyword, and what blocks it" (seed: u64) {
  Run { written, uploaded, samples, report: printed, .. } = run(seed)
  var lines = lines_under("Sample searches", printed).reversed()
  for search in samples {
    expect lines.pop() is some(headline) and headline.starts_with("\"{search}\" -> ")
    for at, ad in uploaded {
      term = ad.keywords.first_where(keyword => keyword.hits(search)) else continue
      matched = "  {ad.name}: matches {term.shown()}"
      line = lines.pop() else ""
      if ad.takes(search) {
        expect line == matched
      } else {
        expect reasons(search, ad, written[at]).any(reason => line == "{matched}, {reason}")
      }
    }

    for ad in written.filter(one => one.is_off() and one.switched_on().takes(search)) {
      expect (lines.pop() else "") == "  {ad.name}: would match, but is off"
    }
  }

  expect lines == []
}

test "a search that a group turns away by itself isn't blamed on an added exclusion" {
  expect lines_under("Sample searches", report_on([
    "All; any-order shoes; exclude phrase second hand",
    "Red; priority 1; any-order red shoes; exclude phrase second hand; search second hand red shoes",
  ]))[..2]
    == [
      `"second hand red shoes" -> no ad`,
      `  All: matches any-order "shoes", blocked by its own phrase "second hand"`,
    ]
}
