// Words the report that the command prints.
import unicode
import ./keyword { Word }
import ./plan { Plan }
import ./router { Router }
import ./sheet
import ./vocabulary { Vocabulary }

type Report { plan: read Plan, router: Router, vocabulary: read Vocabulary, is_verbose: Bool }

pub fn write(plan: Plan, samples: [List<Word>], vocabulary: Vocabulary, is_verbose: Bool) -> Text {
  report = Report { plan, router: Router(plan.groups), vocabulary, is_verbose }
  var text = report.summary()
  if is_verbose {
    text += section("Dropped keywords", report.dropped())
    text += section("Added exclusions", report.added())
  }

  text += section("Sample searches", samples.flat_map(search => report.trace(search)))
  text + section("Over the size limit", report.oversized())
}

// A section with nothing in it is left out.
fn section(title: Str, lines: [Text]) -> Text {
  if lines.is_empty() { return "" }
  "\n{title}\n" + lines.map(line => "  {line}\n").join("")
}

fn Report.summary(self) -> Text {
  var rows: List<List<Text>> = [
    ["Group", "Priority", "Keywords", "Exclusions", "Rows", "Limit", "Dropped", "Added"],
  ]
  for at, group in @plan.groups {
    changes = @plan.changes[at]
    rows.push([
      group.name,
      "{group.priority}",
      group.keywords.size.with_commas(),
      group.exclusions.size.with_commas(),
      sheet.size(group).with_commas(),
      group.limit?.with_commas() else "-",
      changes.dropped.size.with_commas(),
      changes.added.size.with_commas(),
    ])
  }

  unicode.format_table(
    rows,
    [unicode.Align.left] + List.filled(rows[0].size - 1, unicode.Align.right),
  )
}

fn Report.dropped(self) -> List<Text> {
  var lines = List<Text>()
  for at, group in @plan.groups {
    for dropped in @plan.changes[at].dropped {
      cover = @vocabulary.describe(dropped.covered_by)
      lines.push("{group.name}: {@vocabulary.describe(dropped.keyword)} is covered by {cover}")
    }
  }

  lines
}

fn Report.added(self) -> List<Text> {
  var lines = List<Text>()
  for at, group in @plan.groups {
    for added in @plan.changes[at].added {
      lines.push("{group.name}: {@vocabulary.describe(added)}")
    }
  }

  lines
}

fn Report.quoted(self, search: [Word]) -> Text { "\"{@vocabulary.spell(search)}\"" }

fn Report.trace(self, search: [Word]) -> List<Text> {
  reached = @router.destinations(search).map(place => @plan.groups[place.group].name)
  outcome = match reached {
    [] => "no ad"
    [name] => name
    else => "{reached.join(" and ")} (overlap)"
  }

  ["{@quoted(search)} -> {outcome}"] + @router.matches(search).map(place => {
    group = @plan.groups[place.group]
    matched = "  {group.name}: matches {@vocabulary.describe(group.keywords[place.keyword])}"
    exclusion = @router.blocker(place.group, search) else return matched
    origin = if @plan.changes[place.group].added.has(exclusion) { "added" } else { "its own" }
    "{matched}, blocked by {origin} {@vocabulary.describe(exclusion)}"
  })
}

fn Report.oversized(self) -> List<Text> {
  sheet.oversized(@plan.groups).map(at => {
    group = @plan.groups[at]
    limit = group.limit else panic("an oversized group has a limit")
    rows = sheet.size(group).with_noun("row", "rows")
    "{group.name} has {rows}, and its limit is {limit.with_commas()}"
  })
}
