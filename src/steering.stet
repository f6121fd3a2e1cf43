// Chooses the exclusions that keep a search out of a group when a higher group accepts it.
import ./conditions { typical_search }
import ./group { Group }
import ./index { KeywordSet }
import ./keyword { Keyword, Word }
import ./redundancy { prune }
import ./router { Router }
import ./safety { Safety, is_safe }

// Returns the exclusions to add to each group.
pub fn steer(groups: [Group]) -> List<List<Keyword>> {
  claim result.size == groups.size
  claim every at in 0..groups.size {
    every exclusion in result[at] { is_safe(exclusion, groups[at], groups) }
  }

  router = Router(groups)
  strays = stray_searches(router)
  List.filled_by(groups.size, at => steer_group(groups[at], router, strays[at]))
}

// Tries the words of every keyword as a search. Returns, for each group, those that it accepts
// although a higher group does too.
fn stray_searches(router: Router) -> List<Set<List<Word>>> {
  groups = router.groups
  var strays = List.filled(groups.size, Set<List<Word>>())
  for group in groups {
    for keyword in group.keywords {
      places = router.destinations(keyword.words)
      top = places.map(place => groups[place.group].priority).max() else continue
      for place in places {
        if groups[place.group].priority < top { strays[place.group].add(keyword.words) }
      }
    }
  }

  strays
}

fn steer_group(own: Group, router: Router, strays: Set<List<Word>>) -> List<Keyword> {
  claim every exclusion in result { is_safe(exclusion, own, router.groups) }

  var steering = Steering { safety: Safety(own, router), blockers: KeywordSet.of(own.exclusions) }

  open_keywords = KeywordSet.of(own.keywords.filter(keyword => keyword.kind != :exact))
  for at, rival in router.groups {
    if rival.priority > own.priority { steering.give_way(rival, at, open_keywords, router) }
  }

  // This covers the exact keywords of both sides. It also saves the plainest search of a keyword
  // that couldn't be excluded as a whole.
  for words in strays {
    if steering.blockers.first_match(words) is none {
      steering.add(Keyword { kind: :exact, words })
    }
  }

  prune(steering.added).kept
}

// The work on one group.
type Steering {
  safety: Safety,
  added: List<Keyword> = [],
  blockers: KeywordSet,           // the group's own exclusions, and those that were added
  refused: Set<Keyword> = Set(),  // shortenings that weren't safe, which many keywords may lead to
}
  claim every exclusion in @added { is_safe(exclusion, @safety.own, @safety.groups) }

// Excludes each phrase or any-order keyword of the rival that shares a search with one of ours.
fn Steering.give_way(edit self, rival: Group, at: Size, own: KeywordSet, router: Router) {
  claim @safety.own == old @safety.own and @safety.groups == old @safety.groups

  var ours = own.keywords[..]
  for theirs in rival.keywords {
    // A keyword of ours that's blocked stays blocked, so it needn't be tried again.
    while ours.size > 0 and not @is_contested([ours[0]], at, router) { ours = ours[1..] }
    if ours.is_empty() { return }
    if theirs.kind == :exact or not @is_contested([theirs], at, router) { continue }

    // The first test is a shortcut for the usual case, in which their keyword narrows one of ours.
    is_shared = own.first_cover(theirs) is not none
      or ours.any(keyword => @is_contested([copy theirs, keyword], at, router))
    if is_shared { @add(theirs) }
  }
}

// Whether some search meets the conditions, and is excluded neither here nor by the rival.
fn Steering.is_contested(self, conditions: [Keyword], rival: Size, router: Router) -> Bool {
  search = typical_search(conditions) else return false
  @blockers.first_match(search) is none and router.blocker(rival, search) is none
}

// Adds the exclusion, in as few words as is safe. Does nothing if it isn't safe even in full.
fn Steering.add(edit self, proposed: Keyword) {
  claim @safety.own == old @safety.own and @safety.groups == old @safety.groups

  if @safety.lost_search(proposed) is not none { return }
  exclusion = shortened(proposed, @safety, edit @refused)
  @blockers.add(exclusion)
  @added.push(exclusion)
}

// Leaves out each word that an any-order exclusion doesn't need, so that the one word "red" can
// stand in for all of `red {kind} shoes`.
fn shortened(exclusion: Keyword, safety: Safety, edit refused: Set<Keyword>) -> Keyword {
  proved require is_safe(exclusion, safety.own, safety.groups)
  claim is_safe(result, safety.own, safety.groups)

  if exclusion.kind != :any_order { return exclusion }
  var shortest = exclusion
  for needless in exclusion.words.reversed() {
    words = shortest.words.filter(word => word != needless)
    if words.is_empty() { continue }
    shorter = Keyword { kind: :any_order, words }
    if refused.has(shorter) { continue }
    if safety.lost_search(shorter) is none { shortest = shorter } else { refused.add(shorter) }
  }

  shortest
}
