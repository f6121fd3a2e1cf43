// Finds the pairs of groups that a search can still reach both of. It goes by the finished sheet,
// and takes nothing on trust from the steering.
import ./conditions { typical_search }
import ./group { Group }
import ./keyword { Keyword, Word }
import ./router { Router }
import ./safety { Safety }

pub data Overlap {
  first: Size,  // a group's position. Its priority is at least that of the second.
  second: Size,
  search: List<Word>,  // an example that reaches both
  cause: Cause,
}

pub type Cause =
  | direct_tie  // The priorities are equal, and the example is a keyword's own words.
  | mixed_tie  // The priorities are equal, and the example joins a keyword of each group.
  | would_lose(exclusion: Keyword, search: List<Word>)  // The exclusion that's needed isn't safe.

// `router` is that of the compiled groups.
pub fn find(router: Router, written: [Group]) -> List<Overlap> {
  compiled = router.groups
  direct = direct_examples(router)
  written_router = Router(written)
  var overlaps = List<Overlap>()
  for second, lower in compiled {
    safety = Safety(written[second], written_router)
    for first, higher in compiled {
      is_tie = higher.priority == lower.priority
      if higher.priority < lower.priority or (is_tie and first >= second) { continue }
      example = direct.get((min(first, second), max(first, second)))
      search = example else mixed_example(first, second, router) else continue
      cause = if not is_tie {
        obstacle(matched_keyword(first, search, router), second, safety, router)
      } else if example is none {
        Cause.mixed_tie
      } else {
        Cause.direct_tie
      }

      overlaps.push(Overlap { first, second, search, cause })
    }
  }

  overlaps
}

// Tries the words of every keyword as a search, which settles all that exact keywords can share.
// A pair has its earlier group first.
fn direct_examples(router: Router) -> Map<(Size, Size), List<Word>> {
  var examples = Map<(Size, Size), List<Word>>(), seen = Set<List<Size>>()
  for group in router.groups {
    for keyword in group.keywords {
      reached = router.destinations(keyword.words).map(place => place.group)
      if not seen.add(reached) { continue }
      for at, later in reached {
        for earlier in reached[..at] { _ = examples.get_or_insert((earlier, later), keyword.words) }
      }
    }
  }

  examples
}

// Looks for a search that has a phrase or any-order keyword of each group, and that neither
// excludes.
fn mixed_example(first: Size, second: Size, router: Router) -> List<Word>? {
  var others = router.groups[second].keywords[..]
  for keyword in router.groups[first].keywords {
    if not is_open(keyword, first, second, router) { continue }
    while others.size > 0 and not is_open(others[0], first, second, router) { others = others[1..] }
    for other in others {
      if other.kind == :exact { continue }
      search = unblocked_search([copy keyword, other], first, second, router) else continue
      return shortened(search, shorter => {
        router.destinations(shorter).count(place => place.group == first or place.group == second)
          == 2
      })
    }
  }

  none
}

fn is_open(keyword: Keyword, first: Size, second: Size, router: Router) -> Bool {
  keyword.kind != :exact and unblocked_search([keyword], first, second, router) is not none
}

fn unblocked_search(
  conditions: [Keyword],
  first: Size,
  second: Size,
  router: Router,
) -> List<Word>? {
  search = try typical_search(conditions)
  is_blocked =
    router.blocker(first, search) is not none or router.blocker(second, search) is not none
  if is_blocked { none } else { search }
}

fn matched_keyword(group: Size, search: [Word], router: Router) -> Keyword {
  place = router.matches(search).first_where(place => place.group == group)
    else panic("an example reaches both groups")
  router.groups[group].keywords[place.keyword]
}

// Says why the higher group's keyword wasn't excluded from the lower one.
fn obstacle(exclusion: Keyword, lower: Size, safety: Safety, router: Router) -> Cause {
  lost = safety.lost_search(exclusion) else panic("steering adds each safe exclusion that's needed")
  search = shortened(lost, shorter => {
    reached = router.destinations(shorter)
    exclusion.is_match(shorter)
      and reached.any(place => place.group == lower)
      and reached.all(place => safety.groups[place.group].priority <= safety.own.priority)
  })

  :would_lose(exclusion, search)
}

// Makes an example easier to read, by leaving out the words that it doesn't need.
fn shortened(search: [Word], is_example: fn([Word]) -> Bool) -> List<Word> {
  var kept = List<Word>()
  for at, word in search {
    if not is_example(copy kept + search[at + 1..]) { kept.push(word) }
  }

  kept
}
