// Decides whether an exclusion may be added to a group. Whatever proposes one has to ask here.
import ./conditions { all_match, typical_search }
import ./families { Family, are_families_of, families_of }
import ./group { Group, accepts, is_accepted_above }
import ./index { KeywordSet }
import ./keyword { Keyword, Word, any_matches, has_all_searches, matches }
import ./router { Router }

// The exclusion takes no search from `own`, unless a group with a higher priority accepts it.
pub spec fn is_safe(exclusion: Keyword, own: Group, groups: [Group]) -> Bool {
  every search: [Word] {
    if matches(exclusion, search) { is_spare(search, own, groups) }
  }
}

// The exclusion would take the search from `own`, and no higher group accepts it.
pub spec fn is_lost(search: [Word], exclusion: Keyword, own: Group, groups: [Group]) -> Bool {
  matches(exclusion, search) and not is_spare(search, own, groups)
}

spec fn is_spare(search: [Word], own: Group, groups: [Group]) -> Bool {
  not accepts(own, search) or is_accepted_above(groups, own.priority, search)
}

// A rival is a group with a higher priority than `own`. Its gaps are those of its exclusions that
// `own` doesn't share, which are the only ones through which a search can be lost.
spec fn are_all_gaps(gaps: [Keyword], rival: Group, own: Group) -> Bool {
  every search: [Word] {
    if any_matches(rival.exclusions, search) {
      any_matches(gaps, search) or any_matches(own.exclusions, search)
    }
  } and every gap in gaps { rival.exclusions.has(gap) }
}

pub type Safety {
  pub readonly own: read Group,
  pub readonly groups: [Group],
  router: read Router,
  own_families: List<Family>,
  own_exclusions: KeywordSet,
  gaps: List<List<Keyword>>,  // by group
}
  claim @router.groups == @groups
  claim are_families_of(@own_families, @own.keywords)
  claim @own_exclusions.keywords == @own.exclusions
  claim @gaps.size == @groups.size
  claim every at in 0..@groups.size {
    if @groups[at].priority > @own.priority { are_all_gaps(@gaps[at], @groups[at], @own) }
  }

pub fn Safety.new(own: Group, router: Router) -> Safety {
  claim result.own == own and result.groups == router.groups

  groups = router.groups
  own_exclusions = KeywordSet.of(own.exclusions)
  gaps = groups.map(group => {
    if group.priority > own.priority { uncovered(group.exclusions, own_exclusions) } else { [] }
  })

  Safety { own, groups, router, own_families: families_of(own.keywords), own_exclusions, gaps }
}

fn uncovered(keywords: [Keyword], covers: KeywordSet) -> List<Keyword> {
  claim every keyword in result { keywords.has(keyword) }
  claim every search: [Word] {
    if any_matches(keywords, search) {
      any_matches(result, search) or any_matches(covers.keywords, search)
    }
  }

  var left = List<Keyword>()
  for keyword in keywords {
    if covers.first_cover(keyword) is none { left.push(keyword) }
  }

  left
}

// Returns a search that the exclusion would take from the group, and that no higher group accepts.
pub fn Safety.lost_search(self, exclusion: Keyword) -> List<Word>? {
  claim (result is none) == is_safe(exclusion, @own, @groups)
  claim if result is some(search) { is_lost(search, exclusion, @own, @groups) }

  // This settles most cases, without going through the group's keywords.
  if @unwanted_search([exclusion]) is none { return none }
  for family in @own_families {
    if @lost_by_family(exclusion, family) is some(search) { return search }
  }

  none
}

fn Safety.lost_by_family(self, exclusion: Keyword, family: Family) -> List<Word>? {
  proved require @own_families.has(family)
  claim if result is some(search) { is_lost(search, exclusion, @own, @groups) }
  claim if result is none {
    every search: [Word] {
      if matches(exclusion, search)
          and matches(family.stem, search)
          and any_matches(family.members, search) {
        is_spare(search, @own, @groups)
      }
    }
  }

  if @unwanted_search([exclusion, family.stem]) is none { return none }
  for member in family.members {
    if @unwanted_search([copy exclusion, member]) is some(search) { return search }
  }

  none
}

// Returns a search that meets the conditions, and that the group doesn't exclude and no higher
// group accepts.
fn Safety.unwanted_search(self, conditions: [Keyword]) -> List<Word>? {
  decreases open_count(@groups, conditions)
  claim if result is some(search) {
    all_match(conditions, search)
      and not any_matches(@own.exclusions, search)
      and not is_accepted_above(@groups, @own.priority, search)
  }

  claim if result is none {
    every search: [Word] {
      if all_match(conditions, search) { is_spare(search, @own, @groups) }
    }
  }

  typical = try typical_search(conditions)
  if @own_exclusions.first_match(typical) is not none { return none }

  // The rival takes all of these searches but those in its gaps. It no longer accepts the typical
  // search once a gap is a condition, so it isn't chosen again and the recursion ends.
  rival = @best_rival(typical) else return typical

  for done, gap in @gaps[rival] {
    invariant every search: [Word] {
      if all_match(conditions, search) and any_matches(@gaps[rival][..done], search) {
        is_spare(search, @own, @groups)
      }
    }

    if @unwanted_search(conditions + [gap]) is some(search) { return search }
  }

  none
}

// Of the higher groups that accept the search, returns the one with the fewest gaps.
fn Safety.best_rival(self, search: [Word]) -> Size? {
  claim (result is not none) == is_accepted_above(@groups, @own.priority, search)
  claim if result is some(rival) {
    rival < @groups.size
      and @groups[rival].priority > @own.priority
      and accepts(@groups[rival], search)
  }

  place = try @router.destinations(search)
    .filter(place => @groups[place.group].priority > @own.priority)
    .min_by(place => @gaps[place.group].size)
  place.group
}

// None of the conditions is one of the group's exclusions.
spec fn is_open(group: Group, conditions: [Keyword]) -> Bool {
  every condition in conditions { not group.exclusions.has(condition) }
}

spec fn open_count(groups: [Group], conditions: [Keyword]) -> Int {
  groups.count(group => is_open(group, conditions))
}
