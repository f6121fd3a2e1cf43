// Chooses the exclusions that keep a search out of a group when a higher group accepts it.
part proofs/steering

import ./conditions { all_match, typical_search }
import ./group { Group, accepts, has_written_keywords, is_accepted_above }
import ./index { KeywordSet }
import ./keyword { Keyword, Word, any_matches, has_all_searches, matches, other_word }
import ./redundancy { prune }
import ./router { Router }
import ./safety { Memo, Safety, is_safe }

// If `own` is left with a search that a higher group accepts, then the keyword by which that group
// accepts it wasn't safe to exclude.
pub spec fn leaves_nothing_safe(added: [Keyword], own: Group, groups: [Group]) -> Bool {
  every search: [Word] {
    every rival in groups {
      if rival.priority > own.priority
          and accepts(rival, search)
          and accepts(own, search)
          and not any_matches(added, search) {
        every keyword in rival.keywords {
          if matches(keyword, search) { not is_safe(keyword, own, groups) }
        }
      }
    }
  }
}

// `own` accepts the search, although a higher group does too.
spec fn is_stray(search: [Word], own: Group, groups: [Group]) -> Bool {
  accepts(own, search) and is_accepted_above(groups, own.priority, search)
}

// A search for just the words of a written keyword goes to the highest group that accepts it.
pub spec fn steers_plain_searches(
  added: [Keyword],
  own: Group,
  groups: [Group],
  written: [Group],
) -> Bool {
  every group in written {
    every keyword in group.keywords {
      if is_stray(keyword.words, own, groups) { any_matches(added, keyword.words) }
    }
  }
}

// Returns the exclusions to add to each group. `written` are the same groups, with the keywords
// that were dropped too.
pub fn steer(groups: [Group], written: [Group]) -> List<List<Keyword>> {
  proved require has_written_keywords(groups, written)
  claim result.size == groups.size
  claim every at in 0..groups.size {
    every exclusion in result[at] { is_safe(exclusion, groups[at], groups) }
  }

  claim every at in 0..groups.size {
    if groups[at].is_off { result[at].is_empty() }
  }

  claim every at in 0..groups.size { leaves_nothing_safe(result[at], groups[at], groups) }
  claim every at in 0..groups.size {
    steers_plain_searches(result[at], groups[at], groups, written)
  }

  router = Router(groups)
  strays = stray_searches(router, written)
  List.filled_by(groups.size, at => {
    if groups[at].is_off { [] } else { steer_group(groups[at], router, strays[at], written) }
  })
}

// Tries the words of every written keyword as a search. Returns, for each group, those that it
// accepts although a higher group does too.
fn stray_searches(router: Router, written: [Group]) -> List<Set<List<Word>>> {
  claim result.size == router.groups.size
  claim every at in 0..result.size {
    are_strays_of(result[at], router.groups[at], router.groups, written)
  }

  groups = router.groups
  var strays = List.filled(groups.size, Set<List<Word>>())
  for done, group in written {
    invariant strays.size == groups.size and only_has_strays(strays, groups)
    invariant every earlier in written[..done] {
      every other in earlier.keywords { is_noted(other.words, strays, groups) }
    }

    for position, keyword in group.keywords {
      invariant every earlier in written[..done] {
        every other in earlier.keywords { is_noted(other.words, strays, groups) }
      }

      invariant every other in group.keywords[..position] { is_noted(other.words, strays, groups) }

      note_stray(keyword.words, router, edit strays)
    }
  }

  strays
}

fn note_stray(search: List<Word>, router: Router, edit strays: List<Set<List<Word>>>) {
  proved require can_be_keyword(search) and only_has_strays(strays, router.groups)
  claim only_has_strays(strays, router.groups) and is_noted(search, strays, router.groups)
  claim every at in 0..strays.size {
    every other in (old strays)[at] { strays[at].has(other) }
  }

  places = router.destinations(search)
  top = places.map(place => router.groups[place.group].priority).max() else return
  for done, place in places {
    invariant only_has_strays(strays, router.groups)
    invariant every at in 0..strays.size {
      every other in (old strays)[at] { strays[at].has(other) }
    }

    invariant every earlier in places[..done] {
      if router.groups[earlier.group].priority < top { strays[earlier.group].has(search) }
    }

    if router.groups[place.group].priority < top { strays[place.group].add(search) }
  }
}

fn steer_group(
  own: Group,
  router: Router,
  strays: Set<List<Word>>,
  written: [Group],
) -> List<Keyword> {
  proved require router.groups.has(own) and are_strays_of(strays, own, router.groups, written)
  proved require has_written_keywords(router.groups, written)
  claim every exclusion in result { is_safe(exclusion, own, router.groups) }
  claim leaves_nothing_safe(result, own, router.groups)
  claim steers_plain_searches(result, own, router.groups, written)

  var steering = Steering { safety: Safety(own, router), blockers: KeywordSet.of(own.exclusions) }

  inexact = KeywordSet.of(own.keywords.filter(keyword => keyword.kind != :exact))
  for at, rival in router.groups {
    invariant steering.safety.own == own and steering.safety.groups == router.groups
    invariant every earlier in router.groups[..at] {
      if earlier.priority > own.priority {
        steering.has_given_way(earlier.keywords, earlier, inexact.keywords)
      }
    }

    if rival.priority > own.priority { steering.give_way(at, inexact, router) }
  }

  // This covers the exact keywords of both sides. It also saves the plainest search of a keyword
  // that couldn't be excluded as a whole.
  spec before = steering
  for words in strays {
    invariant steering.is_after(before)
    invariant every search in strays {
      _rest.has(search) or any_matches(steering.blockers.keywords, search)
    }

    if steering.blockers.first_match(words) is none {
      steering.add(Keyword { kind: :exact, words })
    }
  }

  prove steers_plain_searches(steering.added, own, router.groups, written)
  prove steers_plain_searches(steering.added, own, router.groups, router.groups)

  // The first pass dealt with the phrase and any-order keywords, and the second with the exact
  // ones.
  proof both_passes_suffice(steering, inexact.keywords)
  prune(steering.added).kept
}

// The work on one group.
type Steering {
  safety: Safety,
  memo: Memo = Memo(),
  added: List<Keyword> = [],
  blockers: KeywordSet,           // the group's own exclusions, and those that were added
  refused: Set<Keyword> = Set(),  // shortenings that weren't safe, which many keywords may lead to
}
  claim every exclusion in @added { is_safe(exclusion, @safety.own, @safety.groups) }
  claim @safety.is_sound(@memo)
  claim @blockers.keywords == @safety.own.exclusions + @added

// Excludes each phrase or any-order keyword of the rival that shares a search with one of ours.
fn Steering.give_way(edit self, rival: Size, own: KeywordSet, router: Router) {
  require rival < router.groups.size
  claim @is_after(old self)
  claim @has_given_way(router.groups[rival].keywords, router.groups[rival], own.keywords)

  spec group = router.groups[rival]
  var ours = own.keywords[..]
  for done, theirs in router.groups[rival].keywords {
    invariant @is_after(old self)
    invariant every keyword in own.keywords { ours.has(keyword) or @has_settled(keyword, group) }
    invariant @has_given_way(group.keywords[..done], group, own.keywords)

    // A keyword of ours that's blocked stays blocked, so it needn't be tried again.
    while ours.size > 0 and not @is_contested([ours[0]], rival, router) {
      invariant every keyword in own.keywords { ours.has(keyword) or @has_settled(keyword, group) }

      prove @has_settled(ours[0], group)
      ours = ours[1..]
    }

    if ours.is_empty() { return }
    if theirs.kind == :exact or not @is_contested([theirs], rival, router) { continue }

    // The first test is a shortcut for the usual case, in which their keyword narrows one of ours.
    is_shared = own.first_cover(theirs) is not none
      or ours.any(keyword => @is_contested([copy theirs, keyword], rival, router))
    if is_shared { @add(theirs) }
    prove @has_given_way([theirs], group, own.keywords)
  }
}

// Whether some search meets the conditions, and is excluded neither here nor by the rival.
fn Steering.is_contested(self, conditions: [Keyword], rival: Size, router: Router) -> Bool {
  require rival < router.groups.size
  claim result or every search: [Word] {
    if all_match(conditions, search) { @is_settled(search, router.groups[rival]) }
  }

  search = typical_search(conditions) else return false
  @blockers.first_match(search) is none and router.blocker(rival, search) is none
}

// Adds the exclusion, in as few words as is safe. Does nothing if it isn't safe even in full.
fn Steering.add(edit self, proposed: Keyword) {
  claim @is_after(old self)
  claim if is_safe(proposed, @safety.own, @safety.groups) {
    every search: [Word] {
      if matches(proposed, search) { any_matches(@blockers.keywords, search) }
    }
  }

  if not @safety.allows(proposed, edit @memo) { return }
  exclusion = shortened(proposed, @safety, edit @memo, edit @refused)
  @blockers.add(exclusion)
  @added.push(exclusion)
}

// Leaves out each word that an any-order exclusion doesn't need, so that the one word "red" can
// stand in for all of `red {kind} shoes`.
fn shortened(
  exclusion: Keyword,
  safety: Safety,
  edit memo: Memo,
  edit refused: Set<Keyword>,
) -> Keyword {
  proved require is_safe(exclusion, safety.own, safety.groups) and safety.is_sound(memo)
  claim safety.is_sound(memo)
  claim is_safe(result, safety.own, safety.groups)
  claim has_all_searches(result, exclusion)

  if exclusion.kind != :any_order { return exclusion }
  var shortest = exclusion
  for needless in exclusion.words.reversed() {
    words = shortest.words.filter(word => word != needless)
    if words.is_empty() { continue }
    shorter = Keyword { kind: :any_order, words }
    if refused.has(shorter) { continue }
    if safety.allows(shorter, edit memo) { shortest = shorter } else { refused.add(shorter) }
  }

  shortest
}
