// The report's table, the keywords that no search can reach, and what --verbose adds.
import server/scenarios { CommandResult, run_command }
import /src/main { sheet_header, with_files }
import /src/samples { report_on }
import ./helpers/author { Run, run }
import ./helpers/model { Ad, Term, pair_in, reasons }
import ./helpers/sections { lines_under, overlaps_title, unreachable_title }

// The exclusions in the sheet that nobody wrote.
fn added_to(uploaded: Ad, written: Ad) -> List<Term> {
  uploaded.exclusions.filter(term => not written.exclusions.has(term))
}

// Whether the line is about a tie that no written keyword's own words would show.
fn is_mixed_tie(line: Str, uploaded: [Ad], written: [Ad]) -> Bool {
  if not line.contains("both have priority") { return false }
  (first, second) = pair_in(line, uploaded)
  not written.any(
    ad => ad.keywords.any(term => first.takes(term.words) and second.takes(term.words))
  )
}

fn first_twenty(lines: [Text], noun: Str, owner: Str) -> List<Text> {
  if lines.size <= 20 { return lines }
  plural = if lines.size == 21 { "" } else { "s" }
  lines[..20] + ["and {lines.size - 20} more {noun}{plural} of {owner}, which --verbose lists"]
}

test "the verbose report has what was dropped and added, before its warnings" with scenarios {
  text = """
    campaign Shop
    limit 4
    group Shoes
      priority 1
      exact red shoes
      phrase \{red|} shoes
    group Red
      phrase red \{shoes|boots}
      exact free hats
      exclude any-order free
    """
  printed = """
    Group  Priority  Keywords  Exclusions  Rows  Limit  Dropped  Added
    Shoes         1         1           0     1      4        2      0
    Red           0         3           2     5      4        0      1

    Dropped keywords
      Shoes: phrase "red shoes" is covered by phrase "shoes"
      Shoes: exact "red shoes" is covered by phrase "shoes"

    Added exclusions
      Red: phrase "shoes"

    Keywords that no search can reach
      Red: phrase "red shoes" is blocked by added phrase "shoes"
      Red: exact "free hats" is blocked by its own any-order "free"

    Over the size limit
      Red has 5 rows, and its limit is 4

    """
  with_files(text, () => {
    expect run_command("in --verbose") == CommandResult {
      exit_code: 1,
      stdout: printed,
      stderr: "keywords: over the size limit: Red\n",
    }
  })
}

test "the searches that lose their ad and the unreachable keywords are each cut short"
    with scenarios {
  sizes = List.filled_by(22, at => "{at + 1}")
  text = """
    campaign Shop
    list size = {sizes[..21].join(", ")}
    group Boots
      exact size \{size} boots
      exclude any-order size
    """
  uploaded = sheet_header + sizes.map(size => "Shop,Boots,size {size} boots,Exact\r\n").join("")
  shown = sizes[..20].map(size => "\"size {size} boots\"")
  blocked = `is blocked by its own any-order "size"`
  printed = """
    Group  Priority  Keywords  Exclusions  Rows  Limit  Dropped  Added
    Boots         0        21           1    22      -        0      0

    Changes since the last upload
      Boots: keywords +0 -1, exclusions +1 -0

    Searches that lose their ad
      {shown.map(search => "{search} went to Boots").join("\n  ")}
      and 2 more searches, which --verbose lists

    Keywords that no search can reach
      {shown.map(words => "Boots: exact {words} {blocked}").join("\n  ")}
      and 1 more keyword of Boots, which --verbose lists

    """
  with_files(text, uploaded, () => {
    expect run_command("in --since live.csv") == CommandResult { exit_code: 0, stdout: printed }
  })
}

test "the summary and the added exclusions agree with the sheet" (seed: u64) {
  Run { written, uploaded, report: printed, .. } = run(seed)
  for at, ad in uploaded {
    added = added_to(ad, written[at])
    expect ad.lines_under("Added exclusions", printed) == added.map(term => term.shown())
    expect ad.exclusions.last_items(added.size) == added

    sizes = "{ad.keywords.size} {ad.exclusions.size} {ad.keywords.size + ad.exclusions.size}"
    limit = if ad.limit is some(rows) { "{rows}" } else { "-" }
    dropped = written[at].keywords.size - ad.keywords.size
    row = printed.lines()[at + 1].replace(",", "").words().list().join(" ")
    if ad.is_off() {
      expect row == "{ad.name} (off) {ad.priority} 0 0 0 {limit} 0 0"
    } else {
      expect row == "{ad.name} {ad.priority} {sizes} {limit} {dropped} {added.size}"
    }
  }
}

test "a keyword is pointed out just when all its searches are blocked" (seed: u64) {
  Run { written, uploaded, report: printed, .. } = run(seed)
  for at, ad in uploaded {
    lines = ad.lines_under(unreachable_title, printed)
    blocked = ad.keywords.filter(term => not ad.takes(term.loosest_search()))
    expect lines.size == blocked.size
    for position, term in blocked {
      expect reasons(term.loosest_search(), ad, written[at])
        .any(reason => lines[position] == "{term.shown()} is {reason}")
    }
  }
}

// The other generated tests read the verbose report. This carries what they found over to the brief
// one.
test "the brief report only lacks what was dropped and added, and the ends of long lists" (
  seed: u64,
) {
  Run { written, uploaded, report: full, brief, .. } = run(seed, most_groups: each(5, 16))
  overlaps = lines_under(overlaps_title, full)
  mixed = overlaps.filter(line => is_mixed_tie(line, uploaded, written))
  unreachable = uploaded.flat_map(ad => {
    lines = ad.lines_under(unreachable_title, full).map(rest => "{ad.name}: {rest}")
    first_twenty(lines, "keyword", ad.name)
  })

  var expected = Text(full.cut_text("\n\n").0) + "\n"
  for (title, lines) in [
    ("Sample searches", lines_under("Sample searches", full)),
    (
      overlaps_title,
      overlaps.filter(line => not mixed.has(line)) + first_twenty(mixed, "pair", "equal priority"),
    ),
    (unreachable_title, unreachable),
    ("Over the size limit", lines_under("Over the size limit", full)),
  ] {
    if lines.size > 0 { expected += "\n{title}\n  {lines.join("\n  ")}\n" }
  }

  expect brief == expected
}

test "a keyword whose searches are all blocked is pointed out" {
  expect lines_under(unreachable_title, report_on([
    "All; priority 1; phrase shoes",
    "Red; phrase red shoes; phrase red boots; exact free hats; exclude any-order free",
  ]))
    == [
      `Red: phrase "red shoes" is blocked by added phrase "shoes"`,
      `Red: exact "free hats" is blocked by its own any-order "free"`,
    ]
}

test "a list of twenty is shown whole, and a longer one says how many are left out" {
  count = each(20, 21, 22)
  words = List.filled_by(count, number => "w{number}").join("|")
  lines = lines_under(unreachable_title, report_on(["A; phrase \{{words}} a; exclude phrase a"]))
  expect lines[19] == `A: phrase "w19 a" is blocked by its own phrase "a"`
  expect lines[20..].join("\n") == match count {
    20 => ""
    21 => "and 1 more keyword of A, which --verbose lists"
    else => "and 2 more keywords of A, which --verbose lists"
  }
}
