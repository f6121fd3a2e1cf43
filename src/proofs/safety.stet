// The terms in which the walk through the rivals' gaps is proved right, and proved to end.
part of safety

spec fn loses_none_of(exclusion: Keyword, family: Family, own: Group, groups: [Group]) -> Bool {
  every search: [Word] {
    if matches(exclusion, search)
        and matches(family.stem, search)
        and any_matches(family.members, search) {
      is_spare(search, own, groups)
    }
  }
}

// The group can do without any search that matches all these keywords.
spec fn are_spare(keywords: [Keyword], own: Group, groups: [Group]) -> Bool {
  every search: [Word] {
    if all_match(keywords, search) { is_spare(search, own, groups) }
  }
}

spec fn Safety.explains(self, reason: [Keyword], conditions: [Keyword]) -> Bool {
  are_spare(conditions, @own, @groups) and are_spare(reason, @own, @groups)
}

spec fn Safety.is_true_of(self, finding: Finding, conditions: [Keyword]) -> Bool {
  match finding {
    :unwanted(search, _) => all_match(conditions, search)
      and not any_matches(@own.exclusions, search)
      and not is_accepted_above(@groups, @own.priority, search)
    :spare(reason) => @explains(reason, conditions)
  }
}

spec fn is_typical(search: [Word], conditions: [Keyword]) -> Bool {
  all_match(conditions, search) and has_no_accident(search, conditions)
}

// The place is that of a keyword by which a higher group accepts the search.
spec fn Safety.is_rival_for(self, rival: Place, search: [Word]) -> Bool {
  rival.group < @groups.size
    and @groups[rival.group].priority > @own.priority
    and accepts(@groups[rival.group], search)
    and rival.keyword < @groups[rival.group].keywords.size
    and matches(@groups[rival.group].keywords[rival.keyword], search)
}

// A group can't accept a search once one of its exclusions is a condition.
spec fn can_be_rival(group: Group, conditions: [Keyword]) -> Bool {
  every condition in conditions { not group.exclusions.has(condition) }
}

spec fn possible_rivals(groups: [Group], conditions: [Keyword]) -> Int {
  groups.count(group => can_be_rival(group, conditions))
}
