// Why the overlaps that were found are all in the report's text.
part of report

spec fn is_told(overlap: Overlap, lines: [Text], groups: [Group], is_verbose: Bool) -> Bool {
  overlap.first < groups.size and overlap.second < groups.size and any line in lines {
    line.starts_with(pair_words(groups[overlap.first], groups[overlap.second]))
      or (not is_verbose and overlap.cause is :mixed_tie and line.ends_with(ties_left_out))
  }
}

proof fn told_in_text(
  text: [u8],
  lines: [Text],
  found: [Overlap],
  groups: [Group],
  is_verbose: Bool,
) {
  require every line in lines { has_line(text, line) }
  require lists_every_overlap(found, groups)
  require every overlap in found {
    is_real(overlap, groups) and is_told(overlap, lines, groups, is_verbose)
  }

  claim tells_of_overlaps(text, groups, is_verbose)

  prove every line in lines {
    if line.ends_with(ties_left_out) { text.contains(ties_left_out) }
  } by {
    has_end(text, line, ties_left_out)
  }

  prove every overlap in found {
    every line in lines {
      if line.starts_with(pair_words(groups[overlap.first], groups[overlap.second])) {
        names_pair(text, groups[overlap.first], groups[overlap.second])
      }
    }
  } by {
    has_start(text, line, pair_words(groups[overlap.first], groups[overlap.second]))
  }
}

proof fn has_start(text: [u8], line: [u8], start: [u8]) {
  require has_line(text, line), line.starts_with(start)
  claim text.contains("\n  " + start)

  prove every at in 0..=text.size {
    if appears_at(text, "\n  " + line + "\n", at) { appears_at(text, "\n  " + start, at) }
  }
}

proof fn has_end(text: [u8], line: [u8], end: [u8]) {
  require has_line(text, line), line.ends_with(end)
  claim text.contains(end)

  prove every at in 0..=text.size {
    if appears_at(text, "\n  " + line + "\n", at) {
      appears_at(text, end, at + 3 + line.size - end.size)
    }
  }
}
