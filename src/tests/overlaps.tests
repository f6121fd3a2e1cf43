// If a search can still reach two groups, the report says so, and why.
import tasks
import server/scenarios { CommandResult, run_command }
import /src/main { crlf, with_files }
import /src/samples { report_on }
import ./helpers/author { Run, run }
import ./helpers/model { pair_in, read_term, searches }
import ./helpers/sections { lines_under, overlaps_title }

test "a higher group's own exclusion leaves an overlap, which the traces show" with scenarios {
  text = """
    campaign Shop
    group All
      any-order shoes
    group Red
      priority 1
      any-order red shoes
      exclude any-order cheap
    search red shoes
    search big red shoes
    """
  rows = crlf("""
    Campaign,Ad Group,Keyword,Criterion Type
    Shop,All,shoes,Broad
    Shop,All,red shoes,Negative Exact
    Shop,Red,red shoes,Broad
    Shop,Red,cheap,Negative Broad
    """)
  printed = """
    Group  Priority  Keywords  Exclusions  Rows  Limit  Dropped  Added
    All           0         1           1     2      -        0      1
    Red           1         1           1     2      -        0      0

    Sample searches
      "red shoes" -> Red
        All: matches any-order "shoes", blocked by added exact "red shoes"
        Red: matches any-order "red shoes"
      "big red shoes" -> All and Red (overlap)
        All: matches any-order "shoes"
        Red: matches any-order "red shoes"
      "cheap red shoes" -> All
        All: matches any-order "shoes"
        Red: matches any-order "red shoes", blocked by its own any-order "cheap"

    Overlaps that couldn't be separated
      Red and All both get "red shoes *": All can't exclude any-order "red shoes"
        It would lose "red shoes cheap", which Red excludes.

    """
  with_files(text, () => {
    expect run_command("in --out /dev/stdout --search 'cheap red shoes'")
      == CommandResult { exit_code: 0, stdout: rows + printed }
  })
}

test "a direct tie doesn't count toward the twenty mixed ones that are shown" with scenarios {
  text = """
    campaign Shop
    group Hats
      phrase hats
    group Boots
      phrase boots
    group Socks
      phrase socks
    group Coats
      phrase coats
    group Belts
      phrase belts
    group Bags
      phrase bags
    group Ties
      phrase ties
    group Sale
      exact cheap ties
    """
  printed = """
    Group  Priority  Keywords  Exclusions  Rows  Limit  Dropped  Added
    Hats          0         1           0     1      -        0      0
    Boots         0         1           0     1      -        0      0
    Socks         0         1           0     1      -        0      0
    Coats         0         1           0     1      -        0      0
    Belts         0         1           0     1      -        0      0
    Bags          0         1           0     1      -        0      0
    Ties          0         1           0     1      -        0      0
    Sale          0         1           0     1      -        0      0

    Overlaps that couldn't be separated
      Ties and Sale both get "cheap ties": both have priority 0
      Hats and Boots both get "hats boots": both have priority 0
      Hats and Socks both get "hats socks": both have priority 0
      Boots and Socks both get "boots socks": both have priority 0
      Hats and Coats both get "hats coats": both have priority 0
      Boots and Coats both get "boots coats": both have priority 0
      Socks and Coats both get "socks coats": both have priority 0
      Hats and Belts both get "hats belts": both have priority 0
      Boots and Belts both get "boots belts": both have priority 0
      Socks and Belts both get "socks belts": both have priority 0
      Coats and Belts both get "coats belts": both have priority 0
      Hats and Bags both get "hats bags": both have priority 0
      Boots and Bags both get "boots bags": both have priority 0
      Socks and Bags both get "socks bags": both have priority 0
      Coats and Bags both get "coats bags": both have priority 0
      Belts and Bags both get "belts bags": both have priority 0
      Hats and Ties both get "hats ties": both have priority 0
      Boots and Ties both get "boots ties": both have priority 0
      Socks and Ties both get "socks ties": both have priority 0
      Coats and Ties both get "coats ties": both have priority 0
      Belts and Ties both get "belts ties": both have priority 0
      and 1 more pair of equal priority, which --verbose lists

    """
  with_files(text, () => {
    expect run_command("in") == CommandResult { exit_code: 0, stdout: printed }
  })
}

test "two groups are listed, with a true example, just when a search reaches both" (seed: u64) {
  Run { written, uploaded, report: printed, .. } = run(seed)
  for at, later in uploaded {
    for earlier in uploaded[..at] {
      (first, second) = if later.priority > earlier.priority {
        (later, earlier)
      } else {
        (earlier, later)
      }

      if printed.cut_text("  {first.name} and {second.name} both get \"").1 is some(rest) {
        example = rest.cut('"').0
        expect first.takes(example) and second.takes(example)

        // Only an exclusion that was written by hand can stand in the way of a priority.
        expect first.priority == second.priority
          or written.any(ad => ad.name == first.name and ad.exclusions.size > 0)
      } else {
        expect not searches.any(search => first.takes(search) and second.takes(search))
      }
    }
  }
}

test "the reason that's given for an overlap is true" (seed: u64) {
  Run { uploaded, report: printed, .. } = run(seed)
  var lines = lines_under(overlaps_title, printed).reversed()
  while lines.pop() is some(line) {
    (first, second) = pair_in(line, uploaded)
    reason = line.cut_text("\": ").1 else ""
    if first.priority == second.priority {
      expect reason == "both have priority {first.priority}"
      continue
    }

    needed = read_term(reason.trim_prefix("{second.name} can't exclude "))
    expect first.keywords.has(needed)
    loss = lines.pop() else ""
    lost = loss.split('"').get(1) else ""
    expect loss == "  It would lose \"{lost}\", which {first.name} excludes."
    expect needed.hits(lost) and second.takes(lost)
    expect not uploaded.any(ad => ad.priority > second.priority and ad.takes(lost))
  }
}

test "groups of equal priority overlap, and direct ties come first" {
  expect lines_under(overlaps_title, report_on([
    "Red; any-order red shoes",
    "Running; any-order running shoes",
    "Plain; exact shoes for running",
    "Hats; exact hats",
  ]))
    == [
      `Running and Plain both get "shoes for running": both have priority 0`,
      `Red and Running both get "red running shoes": both have priority 0`,
    ]
}

test "groups that were separated, by hand or by priority, don't overlap" {
  expect lines_under(overlaps_title, report_on([
    "A; phrase red; exclude phrase blue",
    "B; phrase blue",
  ])) == []
  expect lines_under(overlaps_title, report_on(["A; phrase red", "B; priority -1; phrase blue"]))
    == []
}

test "an overlap between priorities names the search that separating them would lose" {
  expect lines_under(overlaps_title, report_on([
    "All; any-order shoes",
    "Red; priority 1; any-order red shoes; exclude any-order cheap",
  ]))
    == [
      `Red and All both get "red shoes *": All can't exclude any-order "red shoes"`,
      `  It would lose "red shoes cheap", which Red excludes.`,
    ]
}

test "a long list of mixed ties is cut short, unless it's asked for" {
  texts = List.filled_by(7, number => "G{number}; phrase w{number}")
  groups = texts.map(text => text[..])
  expect lines_under(overlaps_title, report_on(groups))[20..]
    == ["and 1 more pair of equal priority, which --verbose lists"]
  expect lines_under(overlaps_title, report_on(groups, is_verbose: true))
      .count(line => line.contains("both get"))
    == 21
}

test "a tie over a dropped keyword's own words isn't left out of the brief report" {
  texts = List.filled_by(7, number => "G{number}; phrase w{number}")
    + ["Red; any-order red; exact red shoes", "Shoes; any-order shoes; exact red shoes"]
  expect lines_under(overlaps_title, report_on(texts.map(text => text[..])))
    .has(`Red and Shoes both get "red shoes": both have priority 0`)
}

test "the brief report's memory goes by the number of groups, and not of their pairs" {
  count = each(200, 400)
  kind = each("phrase", "any-order")
  limits = tasks.Limits { memory: 1_000_000 + count * 10_000 }
  last = tasks.isolated(limits: limits, () => {
    texts = List.filled_by(count, number => "G{number}; {kind} w{number} shoes")
    lines_under(overlaps_title, report_on(texts.map(text => text[..])))[20]
  })

  more = count * (count - 1) / 2 - 20
  expect last == "and {more.with_commas()} more pairs of equal priority, which --verbose lists"
}
