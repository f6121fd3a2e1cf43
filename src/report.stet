// Words the report that the command prints.
import unicode
import ./plan { Plan }
import ./vocabulary { Vocabulary }

type Report { plan: read Plan, vocabulary: read Vocabulary, is_verbose: Bool }

pub fn write(plan: Plan, vocabulary: Vocabulary, is_verbose: Bool) -> Text {
  report = Report { plan, vocabulary, is_verbose }
  var text = report.summary()
  if is_verbose { text += section("Dropped keywords", report.dropped()) }
  text
}

// A section with nothing in it is left out.
fn section(title: Str, lines: [Text]) -> Text {
  if lines.is_empty() { return "" }
  "\n{title}\n" + lines.map(line => "  {line}\n").join("")
}

fn Report.summary(self) -> Text {
  var rows: List<List<Text>> = [["Group", "Priority", "Keywords", "Dropped", "Exclusions"]]
  for at, group in @plan.groups {
    changes = @plan.changes[at]
    counts = [group.keywords.size, changes.dropped.size, group.exclusions.size]
    rows.push([group.name, "{group.priority}"] + counts.map(count => count.with_commas()))
  }

  unicode.format_table(
    rows,
    [unicode.Align.left] + List.filled(rows[0].size - 1, unicode.Align.right),
  )
}

fn Report.dropped(self) -> List<Text> {
  var lines = List<Text>()
  for at, group in @plan.groups {
    for dropped in @plan.changes[at].dropped {
      cover = @vocabulary.describe(dropped.covered_by)
      lines.push("{group.name}: {@vocabulary.describe(dropped.keyword)} is covered by {cover}")
    }
  }

  lines
}
