// Decides whether an exclusion may be added to a group. Whatever proposes one has to ask here.
import ./conditions { all_match, typical_search }
import ./families { Family, are_families_of, families_of }
import ./filing { Filing }
import ./group { Group, accepts, is_accepted_above }
import ./index { KeywordSet }
import ./keyword { Keyword, Word, any_matches, has_all_searches, matches }
import ./router { Place, Router }

// The exclusion takes no search from `own`, unless a group with a higher priority accepts it.
pub spec fn is_safe(exclusion: Keyword, own: Group, groups: [Group]) -> Bool {
  every search: [Word] {
    if matches(exclusion, search) { is_spare(search, own, groups) }
  }
}

// The exclusion would take the search from `own`, and no higher group accepts it.
pub spec fn is_lost(search: [Word], exclusion: Keyword, own: Group, groups: [Group]) -> Bool {
  matches(exclusion, search) and not is_spare(search, own, groups)
}

spec fn is_spare(search: [Word], own: Group, groups: [Group]) -> Bool {
  not accepts(own, search) or is_accepted_above(groups, own.priority, search)
}

// A rival is a group with a higher priority than `own`. Its gaps are those of its exclusions that
// `own` doesn't share, which are the only ones through which a search can be lost.
spec fn are_all_gaps(gaps: [Keyword], rival: Group, own: Group) -> Bool {
  every search: [Word] {
    if any_matches(rival.exclusions, search) {
      any_matches(gaps, search) or any_matches(own.exclusions, search)
    }
  } and every gap in gaps { rival.exclusions.has(gap) }
}

pub type Safety {
  pub readonly own: read Group,
  pub readonly groups: [Group],
  pub readonly router: read Router,
  own_families: List<Family>,
  own_exclusions: KeywordSet,
  gaps: List<List<Keyword>>,  // by group
}
  claim @router.groups == @groups
  claim are_families_of(@own_families, @own.keywords)
  claim @own_exclusions.keywords == @own.exclusions
  claim @gaps.size == @groups.size
  claim every at in 0..@groups.size {
    if @groups[at].priority > @own.priority { are_all_gaps(@gaps[at], @groups[at], @own) }
  }

pub fn Safety.new(own: Group, router: Router) -> Safety {
  claim result.own == own and result.groups == router.groups

  groups = router.groups
  own_exclusions = KeywordSet.of(own.exclusions)
  gaps = groups.map(group => {
    if group.priority > own.priority { uncovered(group.exclusions, own_exclusions) } else { [] }
  })

  Safety { own, groups, router, own_families: families_of(own.keywords), own_exclusions, gaps }
}

fn uncovered(keywords: [Keyword], covers: KeywordSet) -> List<Keyword> {
  claim every keyword in result { keywords.has(keyword) }
  claim every search: [Word] {
    if any_matches(keywords, search) {
      any_matches(result, search) or any_matches(covers.keywords, search)
    }
  }

  var left = List<Keyword>()
  for keyword in keywords {
    if covers.first_cover(keyword) is none { left.push(keyword) }
  }

  left
}

// The group can do without any search that matches all these keywords.
spec fn are_spare(keywords: [Keyword], own: Group, groups: [Group]) -> Bool {
  every search: [Word] {
    if all_match(keywords, search) { is_spare(search, own, groups) }
  }
}

// Keywords that between them make a search spare.
type Reason = List<Keyword>

// What earlier questions about the same group have found.
pub type Memo {
  // The latest reason that was found for each keyword of a rival. Without these, every combination
  // of the rivals' gaps would be tried.
  reasons: Map<Place, Reason> = Map(),
  // How the latest search was lost: a keyword of the group, and the gaps that led past the rivals.
  escape: List<Keyword> = [],
  // The gaps of each rival that has come up, by its position.
  filings: Map<Size, Frozen<Filing>> = Map(),
}

pub fn Memo.new() -> Memo { Memo {} }

pub spec fn Safety.is_sound(self, memo: Memo) -> Bool {
  (every _, reason in memo.reasons { are_spare(reason, @own, @groups) })
    and (memo.escape.is_empty() or @own.keywords.has(memo.escape[0]))
    and every at, filing in memo.filings {
      at < @groups.size and filing.value.is_of(@gaps[at], @groups[at].keywords)
    }
}

pub fn Safety.allows(self, exclusion: Keyword, edit memo: Memo) -> Bool {
  proved require @is_sound(memo)
  claim @is_sound(memo)
  claim result == is_safe(exclusion, @own, @groups)

  // The gaps that lost one search usually lose the next, which saves finding one for each rival.
  if memo.escape.size > 1
      and @explore([copy exclusion] + memo.escape, edit memo) is :unwanted(_, path) {
    memo.escape = path[1..]
    return false
  }

  // This settles most cases, without going through the group's keywords.
  if @explore([exclusion], edit memo) is :spare(_) { return true }
  @lost_search(exclusion, edit memo) is none
}

// Returns a search that the exclusion would take from the group, and that no higher group accepts.
pub fn Safety.lost_search(self, exclusion: Keyword, edit memo: Memo) -> List<Word>? {
  proved require @is_sound(memo)
  claim @is_sound(memo)
  claim (result is none) == is_safe(exclusion, @own, @groups)
  claim if result is some(search) { is_lost(search, exclusion, @own, @groups) }

  for done, family in @own_families {
    invariant every earlier in @own_families[..done] {
      loses_none_of(exclusion, earlier, @own, @groups)
    }

    if @lost_by_family(exclusion, family, edit memo) is some(search) { return search }
  }

  none
}

spec fn loses_none_of(exclusion: Keyword, family: Family, own: Group, groups: [Group]) -> Bool {
  every search: [Word] {
    if matches(exclusion, search)
        and matches(family.stem, search)
        and any_matches(family.members, search) {
      is_spare(search, own, groups)
    }
  }
}

fn Safety.lost_by_family(self, exclusion: Keyword, family: Family, edit memo: Memo) -> List<Word>? {
  proved require @own_families.has(family) and @is_sound(memo)
  claim @is_sound(memo)
  claim if result is some(search) { is_lost(search, exclusion, @own, @groups) }
  claim if result is none { loses_none_of(exclusion, family, @own, @groups) }

  if @explore([exclusion, family.stem], edit memo) is :spare(_) { return none }
  for member in family.members {
    if @explore([copy exclusion, member], edit memo) is :unwanted(search, path) {
      memo.escape = path[1..]
      return search
    }
  }

  none
}

// The path is the conditions, and then the gaps that led to the search.
type Finding = unwanted(search: List<Word>, path: List<Keyword>) | spare(Reason)

// Finds a search that meets the conditions, and that the group doesn't exclude and no higher group
// accepts. If there's none, says why, in as few keywords as it easily can.
fn Safety.explore(self, conditions: [Keyword], edit memo: Memo) -> Finding {
  proved require @is_sound(memo)
  decreases possible_rivals(@groups, conditions)
  claim @is_sound(memo)
  claim if result is :unwanted(search, path) {
    conditions.is_prefix_of(path)
      and all_match(conditions, search)
      and not any_matches(@own.exclusions, search)
      and not is_accepted_above(@groups, @own.priority, search)
  }

  claim if result is :spare(reason) {
    are_spare(conditions, @own, @groups) and are_spare(reason, @own, @groups)
  }

  typical = typical_search(conditions) else return :spare(conditions)
  if @own_exclusions.first_match(typical) is some(exclusion) { return :spare([exclusion]) }
  rival = @best_rival(typical) else return :unwanted(typical, conditions)

  // With an exact condition, the typical search is the only one, so the rival's gaps don't matter.
  if conditions.first_where(condition => condition.kind == :exact) is some(exact) {
    return :spare([exact])
  }

  if memo.reasons.get(rival) is some(known) and applies(known, typical) { return :spare(known) }

  // The rival takes all of these searches but those in its gaps. It no longer accepts the typical
  // search once a gap is a condition, so it isn't chosen again and the recursion ends.
  gaps = @gaps[rival.group]
  var reason: Reason = [@groups[rival.group].keywords[rival.keyword]]
  if gaps.is_empty() { return :spare(reason) }
  filing = @filed_gaps(rival.group, edit memo)
  var untried = filing.value.under(rival.keyword)
  while untried.next() is some(at) {
    decreases untried.size()

    // This is why the gaps that are filed under other keywords can be left out.
    invariant reason.has(@groups[rival.group].keywords[rival.keyword])
    invariant every other: Size {
      if untried.has(other) { other < gaps.size }
    }

    invariant every search: [Word] {
      every other in 0..gaps.size {
        if (all_match(conditions, search) or all_match(reason, search))
            and matches(gaps[other], search) {
          untried.has(other) or is_spare(search, @own, @groups)
        }
      }
    }

    gap = gaps[at]
    match @explore(conditions + [gap], edit memo) {
      :unwanted(search, path) => return :unwanted(search, path)
      // A reason that doesn't need this gap settles the other gaps too.
      :spare(found) if applies(found, typical) => return :spare(found)
      :spare(found) => add_all_but(gap, found, edit reason)
    }
  }

  prove every search: [Word] {
    if (all_match(conditions, search) or all_match(reason, search)) and any_matches(gaps, search) {
      is_spare(search, @own, @groups)
    }
  }

  prove are_spare(reason, @own, @groups)
  memo.reasons[rival] = reason
  :spare(reason)
}

fn Safety.filed_gaps(self, rival: Size, edit memo: Memo) -> Frozen<Filing> {
  proved require rival < @groups.size and @is_sound(memo)
  claim @is_sound(memo) and result.value.is_of(@gaps[rival], @groups[rival].keywords)

  memo.filings.get_or_insert_by(rival, () => Frozen.of(Filing(@gaps[rival], rival, @router)))
}

fn applies(reason: Reason, search: [Word]) -> Bool {
  claim result == all_match(reason, search)

  reason.all(keyword => keyword.is_match(search))
}

// Adds what `found` asks of a search, apart from what the gap gives.
fn add_all_but(gap: Keyword, found: Reason, edit reason: Reason) {
  claim every keyword in old reason { reason.has(keyword) }
  claim every search: [Word] {
    if matches(gap, search) and all_match(reason, search) { all_match(found, search) }
  }

  for keyword in found {
    if keyword.beyond(gap) is some(rest) { _ = reason.push_unique(rest) }
  }
}

// Of the higher groups that accept the search, finds the one with the fewest gaps.
fn Safety.best_rival(self, search: [Word]) -> Place? {
  claim (result is not none) == is_accepted_above(@groups, @own.priority, search)
  claim if result is some(rival) {
    rival.group < @groups.size
      and @groups[rival.group].priority > @own.priority
      and accepts(@groups[rival.group], search)
      and rival.keyword < @groups[rival.group].keywords.size
      and matches(@groups[rival.group].keywords[rival.keyword], search)
  }

  @router.destinations(search)
    .filter(place => @groups[place.group].priority > @own.priority)
    .min_by(place => @gaps[place.group].size)
}

// A group can't accept a search once one of its exclusions is a condition.
spec fn can_be_rival(group: Group, conditions: [Keyword]) -> Bool {
  every condition in conditions { not group.exclusions.has(condition) }
}

spec fn possible_rivals(groups: [Group], conditions: [Keyword]) -> Int {
  groups.count(group => can_be_rival(group, conditions))
}
