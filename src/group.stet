// An ad group, either as its author wrote it, with the patterns expanded, or as it's in the sheet.
import ./keyword { Keyword, Word, any_matches }

// A group that's off keeps its place and its settings. It has no rows, so it accepts no search, and
// no other group gives way to it.
pub data Group {
  name: Text,
  is_off: Bool = false,
  priority: Int = 0,
  limit: Size? = none,  // the most rows that it may have in the sheet
  keywords: List<Keyword> = [],
  exclusions: List<Keyword> = [],
} where not is_off or (keywords.is_empty() and exclusions.is_empty())

pub fn Group.switched_off(self) -> Group {
  Group { name: @name, is_off: true, priority: @priority, limit: @limit }
}

pub fn Group.marked_name(self) -> Text {
  if @is_off { "{@name} (off)" } else { @name }
}

pub spec fn accepts(group: Group, search: [Word]) -> Bool {
  any_matches(group.keywords, search) and not any_matches(group.exclusions, search)
}

pub spec fn is_accepted_above(groups: [Group], priority: Int, search: [Word]) -> Bool {
  any group in groups { group.priority > priority and accepts(group, search) }
}

// The positions of the groups that accept the search.
pub spec fn acceptors(groups: [Group], search: [Word]) -> [Int] {
  claim every at in 0..groups.size { result.has(at) == accepts(groups[at], search) } by {
    prove range_list(0, groups.size)[at] == at
  }

  range_list(0, groups.size).filter(at => accepts(groups[at], search))
}

// Each of the groups only has keywords that were written for it.
pub spec fn has_written_keywords(groups: [Group], written: [Group]) -> Bool {
  groups.size == written.size and every at in 0..groups.size {
    every keyword in groups[at].keywords { written[at].keywords.has(keyword) }
  }
}
