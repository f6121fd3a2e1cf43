// Words the report that the command prints.
part proofs/report

import unicode
import ./campaign { Campaign }
import ./comparison { Comparison }
import ./conditions { typical_search }
import ./excerpt { Excerpt, brief_lines, left_out }
import ./group { Group, acceptors, accepts }
import ./keyword { Keyword, Word }
import ./overlaps { Found, Overlap, both_accept, is_mixed_tie, is_real, lists_every_overlap }
import ./plan { Plan, is_compiled_from }
import ./router { Router }
import ./sheet
import ./size_limit { Excess, Peaks, is_overflow, is_oversized }
import ./update { Update }
import ./vocabulary { Vocabulary }

type Report {
  plan: read Plan,
  router: read Router,
  off_router: Router,       // of the groups that are off, as they would be if they were on
  comparison: Comparison?,  // with the live sheet, if there is one
  added: List<Set<Keyword>>,
  vocabulary: read Vocabulary,
  is_verbose: Bool,
}
  claim @router.groups == @plan.groups

// The report has this whole line in one of its sections.
spec fn has_line(text: [u8], line: [u8]) -> Bool { text.contains("\n  " + line + "\n") }

// The first line of a trace names just the groups that accept the search.
spec fn headline(search: [Word], groups: [Group], vocabulary: Vocabulary) -> [u8] {
  names = acceptors(groups, search).map(at => groups[at].name)
  ending = if names.size == 0 { "no ad" } else if names.size > 1 { " (overlap)" } else { "" }
  "\"" + vocabulary.spelling(search) + "\" -> " + names.join(" and ") + ending
}

spec fn pair_words(first: Group, second: Group) -> [u8] {
  first.name + " and " + second.name + " both get "
}

spec fn names_pair(text: [u8], first: Group, second: Group) -> Bool {
  text.contains("\n  " + pair_words(first, second))
}

const ties_left_out = " of equal priority, which --verbose lists"

// Any two groups that a search reaches are named together. Only a mixed tie may be left out, and
// then the report says to use --verbose.
spec fn tells_of_overlaps(text: [u8], groups: [Group], written: [Group], is_verbose: Bool) -> Bool {
  every search: [Word] {
    every one in 0..groups.size {
      every other in 0..groups.size {
        if both_accept(groups, one, other, search) {
          names_pair(text, groups[one], groups[other])
            or names_pair(text, groups[other], groups[one])
            or (not is_verbose
              and is_mixed_tie(groups, one, other, written)
              and text.contains(ties_left_out))
        }
      }
    }
  }
}

spec fn size_line(group: Group) -> [u8] {
  count = group.keywords.size + group.exclusions.size
  group.name
    + " has "
    + decimal_with_commas(count)
    + (if count == 1 { " row" } else { " rows" })
    + ", and its limit is "
    + decimal_with_commas(group.limit else 0)
}

spec fn peak_line(group: Group, peak: Int) -> [u8] {
  group.name
    + " reaches "
    + decimal_with_commas(peak)
    + " rows during the update, and its limit is "
    + decimal_with_commas(group.limit else 0)
}

pub fn write(source: Campaign, plan: Plan, is_verbose: Bool, since: Update? = none) -> Text {
  proved require is_compiled_from(plan.groups, source.groups)
  claim every search in source.samples {
    has_line(result, headline(search, plan.groups, source.vocabulary))
  }

  claim tells_of_overlaps(result, plan.groups, source.groups, is_verbose)
  claim every group in plan.groups {
    if is_oversized(group) { has_line(result, size_line(group)) }
  }

  claim every at in 0..plan.groups.size {
    if since?.peaks.get(at) is some(peak) and is_overflow(peak, plan.groups[at]) {
      has_line(result, peak_line(plan.groups[at], peak))
    }
  }

  router = Router(plan.groups)
  live_groups = since?.live.groups() else []
  report = Report {
    plan,
    router,
    off_router: Router(source.off_groups),
    comparison: if since is some(found) { Comparison(found, live_groups, router) } else { none },
    added: plan.adjustments.map(made => Set.of(made.added)),
    vocabulary: source.vocabulary,
    is_verbose,
  }

  found = overlaps.find(router, source.groups, if is_verbose { none } else { brief_lines })
  var text = report.summary()
  if report.comparison is some(comparison) {
    text += section("Changes since the last upload", comparison.changes())
    text += section("Searches that lose their ad", comparison.losses(is_verbose))
  }

  if is_verbose {
    text += section("Dropped keywords", report.dropped())
    text += section("Added exclusions", report.additions())
  }

  text += section("Sample searches", source.samples.flat_map(search => report.trace(search)))
  overlap_lines = report.overlaps(found)
  text += section("Overlaps that couldn't be separated", overlap_lines)
  text += section("Keywords that no search can reach", report.unreachable())
  text += section("Over the size limit", oversized(plan.groups, since?.peaks))
  proof told_in_text(text, overlap_lines, found, plan.groups, source.groups, is_verbose)
  text
}

// A section with nothing in it is left out.
fn section(title: Str, lines: [Text]) -> Text {
  claim every line in lines { has_line(result, line) }

  if lines.is_empty() { return "" }
  var text = "\n{title}\n"
  for line in lines { text.add("  {line}\n") }

  text
}

fn Report.summary(self) -> Text {
  var rows: List<List<Text>> = [
    ["Group", "Priority", "Keywords", "Exclusions", "Rows", "Limit", "Dropped", "Added"],
  ]
  for at, group in @plan.groups {
    adjustments = @plan.adjustments[at]
    rows.push([
      group.marked_name(),
      "{group.priority}",
      group.keywords.size.with_commas(),
      group.exclusions.size.with_commas(),
      sheet.size(group).with_commas(),
      group.limit?.with_commas() else "-",
      adjustments.dropped.size.with_commas(),
      adjustments.added.size.with_commas(),
    ])
  }

  unicode.format_table(
    rows,
    [unicode.Align.left] + List.filled(rows[0].size - 1, unicode.Align.right),
  )
}

fn Report.dropped(self) -> List<Text> {
  var lines = List<Text>()
  for at, group in @plan.groups {
    for dropped in @plan.adjustments[at].dropped {
      cover = @vocabulary.describe(dropped.covered_by)
      lines.push("{group.name}: {@vocabulary.describe(dropped.keyword)} is covered by {cover}")
    }
  }

  lines
}

fn Report.additions(self) -> List<Text> {
  var lines = List<Text>()
  for at, group in @plan.groups {
    for added in @plan.adjustments[at].added {
      lines.push("{group.name}: {@vocabulary.describe(added)}")
    }
  }

  lines
}

fn Report.quoted(self, search: [Word]) -> Text { "\"{@vocabulary.spell(search)}\"" }

fn Report.trace(self, search: [Word]) -> List<Text> {
  claim result.size > 0 and result[0] == headline(search, @plan.groups, @vocabulary)

  reached = @router.destinations(search).map(place => @plan.groups[place.group].name)
  outcome = match reached {
    [] => "no ad"
    [name] => name
    else => "{reached.join(" and ")} (overlap)"
  }

  ["{@quoted(search)} -> {outcome}"]
    + @router.matches(search).map(place => {
      group = @plan.groups[place.group]
      matched = "  {group.name}: matches {@vocabulary.describe(group.keywords[place.keyword])}"
      exclusion = @router.blocker(place.group, search) else return matched
      "{matched}, {@blocked_by(place.group, exclusion)}"
    })
    + @off_matches(search)
    + (@comparison?.earlier_outcome(search) else [])
}

fn Report.off_matches(self, search: [Word]) -> List<Text> {
  @off_router.destinations(search).map(place => {
    "  {@off_router.groups[place.group].name}: would match, but is off"
  })
}

fn Report.blocked_by(self, group: Size, exclusion: Keyword) -> Text {
  origin = if @added[group].has(exclusion) { "added" } else { "its own" }
  "blocked by {origin} {@vocabulary.describe(exclusion)}"
}

fn Report.overlaps(self, found: Found) -> List<Text> {
  proved require every overlap in found.listed { is_real(overlap, @plan.groups) }
  claim is_told(found, result, @plan.groups)

  mixed = found.listed.filter(overlap => overlap.cause is :mixed_tie)
  others = found.listed.filter(overlap => overlap.cause is not :mixed_tie)
  var lines =
    others.flat_map(overlap => @overlap(overlap)) + mixed.flat_map(overlap => @overlap(overlap))
  if found.unlisted_ties > 0 {
    lines.push(
      left_out(Int(found.unlisted_ties), "pair of equal priority", "pairs of equal priority")
    )
  }

  lines
}

fn Report.overlap(self, overlap: Overlap) -> List<Text> {
  require overlap.first < @plan.groups.size, overlap.second < @plan.groups.size
  claim result.size > 0
    and result[0].starts_with(pair_words(@plan.groups[overlap.first], @plan.groups[overlap.second]))

  first = @plan.groups[overlap.first]
  second = @plan.groups[overlap.second]
  pair = "{first.name} and {second.name} both get {@quoted(overlap.search)}"
  match overlap.cause {
    :direct_tie | :mixed_tie => ["{pair}: both have priority {first.priority}"]
    :would_lose(exclusion, search) => [
      "{pair}: {second.name} can't exclude {@vocabulary.describe(exclusion)}",
      "  It would lose {@quoted(search)}, which {first.name} excludes.",
    ]
  }
}

// These are a sign that priorities are the wrong way round. They stay in the sheet, since only a
// keyword of the same group may cause a drop.
fn Report.unreachable(self) -> List<Text> {
  var lines = List<Text>()
  for at, group in @plan.groups {
    var blocked = Excerpt(@is_verbose)
    for keyword in group.keywords {
      search = typical_search([keyword]) else panic("a keyword matches its own words")
      exclusion = @router.blocker(at, search) else continue
      blocked.add(
        () => "{group.name}: {@vocabulary.describe(keyword)} is {@blocked_by(at, exclusion)}"
      )
    }

    lines.append(blocked.finish("keyword of {group.name}", "keywords of {group.name}"))
  }

  lines
}

fn oversized(groups: [Group], peaks: Peaks?) -> List<Text> {
  claim every group in groups {
    if is_oversized(group) {
      any line in result { line == size_line(group) }
    }
  }

  claim every at in 0..groups.size {
    if peaks?.get(at) is some(peak) and is_overflow(peak, groups[at]) {
      any line in result { line == peak_line(groups[at], peak) }
    }
  }

  size_limit.excesses(groups, peaks).map(excess => excess_line(excess, groups[excess.group]))
}

fn excess_line(excess: Excess, group: Group) -> Text {
  limit = excess.limit.with_commas()
  match excess.when {
    :in_the_end =>
      "{group.name} has {excess.rows.with_noun("row", "rows")}, and its limit is {limit}"
    :during_update => {
      peak = excess.rows.with_commas()
      "{group.name} reaches {peak} rows during the update, and its limit is {limit}"
    }
  }
}
