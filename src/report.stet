// Words the report that the command prints.
import unicode
import ./campaign { Campaign }
import ./conditions { typical_search }
import ./keyword { Keyword, Word }
import ./overlaps { Overlap }
import ./plan { Plan, is_compiled_from }
import ./router { Router }
import ./sheet
import ./vocabulary { Vocabulary }

// How much of a long list is shown without --verbose.
const brief_lines = 20

type Report {
  plan: read Plan,
  router: Router,
  added: List<Set<Keyword>>,
  vocabulary: read Vocabulary,
  is_verbose: Bool,
}

pub fn write(source: Campaign, plan: Plan, is_verbose: Bool) -> Text {
  proved require is_compiled_from(plan.groups, source.groups)

  report = Report {
    plan,
    router: Router(plan.groups),
    added: plan.changes.map(changes => Set.of(changes.added)),
    vocabulary: source.vocabulary,
    is_verbose,
  }

  found = overlaps.find(report.router, source.groups)
  var text = report.summary()
  if is_verbose {
    text += section("Dropped keywords", report.dropped())
    text += section("Added exclusions", report.additions())
  }

  text += section("Sample searches", source.samples.flat_map(search => report.trace(search)))
  text += section("Overlaps that couldn't be separated", report.overlaps(found))
  text += section("Keywords that no search can reach", report.unreachable())
  text + section("Over the size limit", report.oversized())
}

// A section with nothing in it is left out.
fn section(title: Str, lines: [Text]) -> Text {
  if lines.is_empty() { return "" }
  "\n{title}\n" + lines.map(line => "  {line}\n").join("")
}

fn Report.abridged(self, lines: [Text], noun: Str, qualifier: Str) -> List<Text> {
  if @is_verbose or lines.size <= brief_lines { return lines }
  more = (lines.size - brief_lines).with_noun("more {noun}")
  lines[..brief_lines] + ["and {more} {qualifier}, which --verbose lists"]
}

fn Report.summary(self) -> Text {
  var rows: List<List<Text>> = [
    ["Group", "Priority", "Keywords", "Exclusions", "Rows", "Limit", "Dropped", "Added"],
  ]
  for at, group in @plan.groups {
    changes = @plan.changes[at]
    rows.push([
      group.name,
      "{group.priority}",
      group.keywords.size.with_commas(),
      group.exclusions.size.with_commas(),
      sheet.size(group).with_commas(),
      group.limit?.with_commas() else "-",
      changes.dropped.size.with_commas(),
      changes.added.size.with_commas(),
    ])
  }

  unicode.format_table(
    rows,
    [unicode.Align.left] + List.filled(rows[0].size - 1, unicode.Align.right),
  )
}

fn Report.dropped(self) -> List<Text> {
  var lines = List<Text>()
  for at, group in @plan.groups {
    for dropped in @plan.changes[at].dropped {
      cover = @vocabulary.describe(dropped.covered_by)
      lines.push("{group.name}: {@vocabulary.describe(dropped.keyword)} is covered by {cover}")
    }
  }

  lines
}

fn Report.additions(self) -> List<Text> {
  var lines = List<Text>()
  for at, group in @plan.groups {
    for added in @plan.changes[at].added {
      lines.push("{group.name}: {@vocabulary.describe(added)}")
    }
  }

  lines
}

fn Report.quoted(self, search: [Word]) -> Text { "\"{@vocabulary.spell(search)}\"" }

fn Report.trace(self, search: [Word]) -> List<Text> {
  reached = @router.destinations(search).map(place => @plan.groups[place.group].name)
  outcome = match reached {
    [] => "no ad"
    [name] => name
    else => "{reached.join(" and ")} (overlap)"
  }

  ["{@quoted(search)} -> {outcome}"] + @router.matches(search).map(place => {
    group = @plan.groups[place.group]
    matched = "  {group.name}: matches {@vocabulary.describe(group.keywords[place.keyword])}"
    exclusion = @router.blocker(place.group, search) else return matched
    "{matched}, {@blocked_by(place.group, exclusion)}"
  })
}

fn Report.blocked_by(self, group: Size, exclusion: Keyword) -> Text {
  origin = if @added[group].has(exclusion) { "added" } else { "its own" }
  "blocked by {origin} {@vocabulary.describe(exclusion)}"
}

fn Report.overlaps(self, found: [Overlap]) -> List<Text> {
  // Almost any two groups of one priority have a mixed tie, so a large campaign has thousands.
  mixed =
    found.filter(overlap => overlap.cause is :mixed_tie).flat_map(overlap => @overlap(overlap))
  found.filter(overlap => overlap.cause is not :mixed_tie).flat_map(overlap => @overlap(overlap))
    + @abridged(mixed, "pair", "of equal priority")
}

fn Report.overlap(self, overlap: Overlap) -> List<Text> {
  first = @plan.groups[overlap.first]
  second = @plan.groups[overlap.second]
  pair = "{first.name} and {second.name} both get {@quoted(overlap.search)}"
  match overlap.cause {
    :direct_tie | :mixed_tie => ["{pair}: both have priority {first.priority}"]
    :would_lose(exclusion, search) => [
      "{pair}: {second.name} can't exclude {@vocabulary.describe(exclusion)}",
      "  It would lose {@quoted(search)}, which {first.name} excludes.",
    ]
  }
}

// These are a sign that priorities are the wrong way round. They stay in the sheet, since only a
// keyword of the same group may cause a drop.
fn Report.unreachable(self) -> List<Text> {
  var lines = List<Text>()
  for at, group in @plan.groups {
    blocked = group.keywords.filter_map(keyword => {
      search = typical_search([keyword]) else panic("a keyword matches its own words")
      exclusion = try @router.blocker(at, search)
      "{group.name}: {@vocabulary.describe(keyword)} is {@blocked_by(at, exclusion)}"
    })

    lines.extend(@abridged(blocked, "keyword", "of {group.name}"))
  }

  lines
}

fn Report.oversized(self) -> List<Text> {
  sheet.oversized(@plan.groups).map(at => {
    group = @plan.groups[at]
    limit = group.limit else panic("an oversized group has a limit")
    rows = sheet.size(group).with_noun("row", "rows")
    "{group.name} has {rows}, and its limit is {limit.with_commas()}"
  })
}
