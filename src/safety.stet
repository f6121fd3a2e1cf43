// Decides whether an exclusion may be added to a group. Whatever proposes one has to ask here.
//
// It looks for a search that the exclusion would lose. While a higher group accepts the search that
// it has, it tries each of that group's exclusions as one more condition, to get past it.
part shortcuts, proofs/safety

import ./conditions { all_match, has_no_accident, typical_search }
import ./families { Family, are_families_of, families_of }
import ./filing { Filing }
import ./group { Group, accepts, is_accepted_above }
import ./index { KeywordSet }
import ./keyword { Keyword, Word, any_matches, has_all_searches, matches }
import ./router { Place, Router }

// The exclusion takes no search from `own`, unless a group with a higher priority accepts it.
pub spec fn is_safe(exclusion: Keyword, own: Group, groups: [Group]) -> Bool {
  every search: [Word] {
    if matches(exclusion, search) { is_spare(search, own, groups) }
  }
}

// The exclusion would take the search from `own`, and no higher group accepts it.
pub spec fn is_lost(search: [Word], exclusion: Keyword, own: Group, groups: [Group]) -> Bool {
  matches(exclusion, search) and not is_spare(search, own, groups)
}

spec fn is_spare(search: [Word], own: Group, groups: [Group]) -> Bool {
  not accepts(own, search) or is_accepted_above(groups, own.priority, search)
}

// A rival is a group with a higher priority than `own`. Its gaps are those of its exclusions that
// `own` doesn't share, which are the only ones through which a search can be lost.
spec fn are_all_gaps(gaps: [Keyword], rival: Group, own: Group) -> Bool {
  every search: [Word] {
    if any_matches(rival.exclusions, search) {
      any_matches(gaps, search) or any_matches(own.exclusions, search)
    }
  } and every gap in gaps { rival.exclusions.has(gap) }
}

pub type Safety {
  pub readonly own: read Group,
  pub readonly groups: [Group],
  pub readonly router: read Router,
  own_families: List<Family>,
  own_exclusions: KeywordSet,
  gaps: List<List<Keyword>>,  // by group
}
  claim @router.groups == @groups
  claim are_families_of(@own_families, @own.keywords)
  claim @own_exclusions.keywords == @own.exclusions
  claim @gaps.size == @groups.size
  claim every at in 0..@groups.size {
    if @groups[at].priority > @own.priority { are_all_gaps(@gaps[at], @groups[at], @own) }
  }

pub fn Safety.new(own: Group, router: Router) -> Safety {
  claim result.own == own and result.groups == router.groups

  groups = router.groups
  own_exclusions = KeywordSet.of(own.exclusions)
  gaps = groups.map(group => {
    if group.priority > own.priority { uncovered(group.exclusions, own_exclusions) } else { [] }
  })

  Safety { own, groups, router, own_families: families_of(own.keywords), own_exclusions, gaps }
}

fn uncovered(keywords: [Keyword], covers: KeywordSet) -> List<Keyword> {
  claim every keyword in result { keywords.has(keyword) }
  claim every search: [Word] {
    if any_matches(keywords, search) {
      any_matches(result, search) or any_matches(covers.keywords, search)
    }
  }

  var left = List<Keyword>()
  for keyword in keywords {
    if covers.first_cover(keyword) is none { left.push(keyword) }
  }

  left
}

pub fn Safety.allows(self, exclusion: Keyword, edit memo: Memo) -> Bool {
  proved require @is_sound(memo)
  claim @is_sound(memo)
  claim result == is_safe(exclusion, @own, @groups)

  if @escapes_again(exclusion, edit memo) { return false }

  // This settles most cases, without going through the group's keywords.
  if @explore([exclusion], edit memo) is :spare(_) { return true }
  @lost_search(exclusion, edit memo) is none
}

// Returns a search that the exclusion would take from the group, and that no higher group accepts.
pub fn Safety.lost_search(self, exclusion: Keyword, edit memo: Memo) -> List<Word>? {
  proved require @is_sound(memo)
  claim @is_sound(memo)
  claim (result is none) == is_safe(exclusion, @own, @groups)
  claim if result is some(search) { is_lost(search, exclusion, @own, @groups) }

  for done, family in @own_families {
    invariant every earlier in @own_families[..done] {
      loses_none_of(exclusion, earlier, @own, @groups)
    }

    if @lost_by_family(exclusion, family, edit memo) is some(search) { return search }
  }

  none
}

fn Safety.lost_by_family(self, exclusion: Keyword, family: Family, edit memo: Memo) -> List<Word>? {
  proved require @own_families.has(family) and @is_sound(memo)
  claim @is_sound(memo)
  claim if result is some(search) { is_lost(search, exclusion, @own, @groups) }
  claim if result is none { loses_none_of(exclusion, family, @own, @groups) }

  if @explore([exclusion, family.stem], edit memo) is :spare(_) { return none }
  for member in family.members {
    if @explore([copy exclusion, member], edit memo) is :unwanted(search, gaps) {
      memo.latest_escape = Escape { keyword: member, gaps }
      return search
    }
  }

  none
}

// Keywords that between them make a search spare.
type Reason = List<Keyword>

type Finding =
  | unwanted(search: List<Word>, gaps: List<Keyword>)  // The gaps led to it, in this order.
  | spare(Reason)

// Finds a search that meets the conditions, and that the group doesn't exclude and no higher group
// accepts. If there's none, says why, in as few keywords as it easily can.
fn Safety.explore(self, conditions: [Keyword], edit memo: Memo) -> Finding {
  proved require @is_sound(memo)
  decreases (possible_rivals(@groups, conditions), 1)
  claim @is_sound(memo) and @is_true_of(result, conditions)

  typical = typical_search(conditions) else return :spare(conditions)
  if @own_exclusions.first_match(typical) is some(exclusion) { return :spare([exclusion]) }
  rival = @best_rival(typical) else return :unwanted(typical, [])
  if take @quick_reason(conditions, typical, rival, memo) is some(reason) { return :spare(reason) }
  @explore_gaps(conditions, typical, rival, edit memo)
}

// The rival takes all the searches that meet the conditions, but those in its gaps. It no longer
// accepts the typical search once a gap is a condition, so it isn't chosen again and the recursion
// ends.
fn Safety.explore_gaps(
  self,
  conditions: [Keyword],
  typical: [Word],
  rival: Place,
  edit memo: Memo,
) -> Finding {
  proved require @is_sound(memo)
    and is_typical(typical, conditions)
    and @is_rival_for(rival, typical)
  decreases (possible_rivals(@groups, conditions), 0)
  claim @is_sound(memo) and @is_true_of(result, conditions)

  gaps = @gaps[rival.group]
  filing = @filed_gaps(rival.group, edit memo)
  var reason: Reason = [@keyword_at(rival)]
  for at in filing.value.under(rival.keyword) {
    decreases _rest.size()

    // This is why the gaps that are filed under other keywords can be left out.
    invariant reason.has(@keyword_at(rival))
    invariant every other: Size {
      if _rest.has(other) { other < gaps.size }
    }

    invariant every search: [Word] {
      every other in 0..gaps.size {
        if (all_match(conditions, search) or all_match(reason, search))
            and matches(gaps[other], search) {
          _rest.has(other) or is_spare(search, @own, @groups)
        }
      }
    }

    gap = gaps[at]
    match take @explore(conditions + [gap], edit memo) {
      :unwanted(search, later_gaps) => return :unwanted(search, [copy gap] + later_gaps)
      // A reason that doesn't need this gap settles the other gaps too.
      :spare(found) if applies(found, typical) => return :spare(found)
      :spare(found) => add_all_but(gap, found, edit reason)
    }
  }

  prove every search: [Word] {
    if (all_match(conditions, search) or all_match(reason, search)) and any_matches(gaps, search) {
      is_spare(search, @own, @groups)
    }
  }

  prove are_spare(reason, @own, @groups)
  memo.reasons[rival] = reason
  :spare(reason)
}

fn Safety.keyword_at(self, place: Place) -> read Keyword {
  @groups[place.group].keywords[place.keyword]
}

fn applies(reason: Reason, search: [Word]) -> Bool {
  claim result == all_match(reason, search)

  reason.all(keyword => keyword.is_match(search))
}

// Adds what `found` asks of a search, apart from what the gap gives.
fn add_all_but(gap: Keyword, found: Reason, edit reason: Reason) {
  claim every keyword in old reason { reason.has(keyword) }
  claim every search: [Word] {
    if matches(gap, search) and all_match(reason, search) { all_match(found, search) }
  }

  for keyword in found {
    if keyword.beyond(gap) is some(rest) { _ = reason.push_unique(rest) }
  }
}

// Of the higher groups that accept the search, finds the one with the fewest gaps.
fn Safety.best_rival(self, search: [Word]) -> Place? {
  claim (result is not none) == is_accepted_above(@groups, @own.priority, search)
  claim if result is some(rival) { @is_rival_for(rival, search) }

  @router.destinations(search)
    .filter(place => @groups[place.group].priority > @own.priority)
    .min_by(place => @gaps[place.group].size)
}
