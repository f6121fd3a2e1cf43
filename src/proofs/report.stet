// Why the overlaps that were found are all in the report's text.
part of report

spec fn is_told(overlap: Overlap, lines: [Text], groups: [Group], is_verbose: Bool) -> Bool {
  overlap.first < groups.size and overlap.second < groups.size and any line in lines {
    line.starts_with(pair_words(groups[overlap.first], groups[overlap.second]))
      or (not is_verbose and overlap.cause is :mixed_tie and line.ends_with(ties_left_out))
  }
}

proof fn told_in_text(
  text: [u8],
  lines: [Text],
  found: [Overlap],
  groups: [Group],
  is_verbose: Bool,
) {
  require every line in lines { has_line(text, line) }
  require lists_every_overlap(found, groups)
  require every overlap in found {
    is_real(overlap, groups) and is_told(overlap, lines, groups, is_verbose)
  }

  claim tells_of_overlaps(text, groups, is_verbose)
}
