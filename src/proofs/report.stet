// Why the overlaps that were found are all in the report's text.
part of report

spec fn is_told(found: Found, lines: [Text], groups: [Group]) -> Bool {
  (found.unlisted_ties <= 0 or any line in lines { line.ends_with(ties_left_out) })
    and every overlap in found.listed {
      overlap.first < groups.size and overlap.second < groups.size and any line in lines {
        line.starts_with(pair_words(groups[overlap.first], groups[overlap.second]))
      }
    }
}

proof fn told_in_text(
  text: [u8],
  lines: [Text],
  found: Found,
  groups: [Group],
  written: [Group],
  is_verbose: Bool,
) {
  require every line in lines { has_line(text, line) }
  require lists_every_overlap(found, groups, written), is_told(found, lines, groups)
  require not is_verbose or found.unlisted_ties == 0
  claim tells_of_overlaps(text, groups, written, is_verbose)
}
