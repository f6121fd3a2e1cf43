// Picks a section out of a report's text.

pub const overlaps_title = "Overlaps that couldn't be separated"

pub const unreachable_title = "Keywords that no search can reach"

// Returns the section's lines, without the indentation that they all have.
pub fn lines_under(title: Str, printed: Str) -> List<Text> {
  (_, some(rest)) = printed.cut_text("\n{title}\n") else return []
  rest.cut_text("\n\n").0.lines().map(line => Text(line.trim_prefix("  ")))
}
