// Cuts the report's long lists short.

// How much of a long list is shown without --verbose.
pub const brief_lines = 20

// The lines of a list that are shown, and a count of the rest.
pub type Excerpt { is_verbose: Bool, lines: List<Text> = [], unlisted: Int = 0 }

pub fn Excerpt.new(is_verbose: Bool) -> Excerpt { Excerpt { is_verbose } }

// A list may have millions of lines, so one is only worded if it's going to be shown.
pub fn Excerpt.add(edit self, line: fn() -> Text) {
  if @is_verbose or @lines.size < brief_lines { @lines.push(line()) } else { @unlisted += 1 }
}

// The arguments say what one line is about, and what several are.
pub fn Excerpt.finish(take self, singular: Str, plural: Str) -> List<Text> {
  if @unlisted > 0 { @lines.push(left_out(@unlisted, singular, plural)) }
  take @lines
}

// The last line of a list that was cut short.
pub fn left_out(count: Int, singular: Str, plural: Str) -> Text {
  claim result.ends_with(
    " " + (if count == 1 { singular } else { plural }) + ", which --verbose lists"
  )

  "and {count.with_noun("more {singular}", "more {plural}")}, which --verbose lists"
}
