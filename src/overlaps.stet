// Finds the pairs of groups that a search can still reach both of. It goes by the finished sheet,
// and takes nothing on trust from the steering.
part proofs/overlaps

import ./conditions { all_match, typical_search }
import ./group { Group, accepts, has_written_keywords }
import ./keyword { Keyword, Word, any_matches, matches }
import ./plan { is_compiled_from }
import ./router { Router }
import ./safety { Memo, Safety, is_lost, is_safe }

pub data Overlap {
  first: Size,  // a group's position. Its priority is at least that of the second.
  second: Size,
  search: List<Word>,  // an example that reaches both
  cause: Cause,
}

pub type Cause =
  | direct_tie  // The priorities are equal, and the example is a written keyword's own words.
  | mixed_tie  // The priorities are equal, and the example joins a keyword of each group.
  | would_lose(exclusion: Keyword, search: List<Word>)  // The exclusion that's needed isn't safe.

pub spec fn both_accept(groups: [Group], first: Int, second: Int, search: [Word]) -> Bool {
  0 <= first < groups.size
    and 0 <= second < groups.size
    and first != second
    and accepts(groups[first], search)
    and accepts(groups[second], search)
}

// Almost any two groups of one priority have a mixed tie, so a large campaign has millions. Those
// past a limit are only counted.
pub data Found { listed: List<Overlap> = [], unlisted_ties: i128 = 0 }

// The groups have the same priority, and no written keyword's own words reach both.
pub spec fn is_mixed_tie(groups: [Group], first: Int, second: Int, written: [Group]) -> Bool {
  0 <= first < groups.size
    and 0 <= second < groups.size
    and groups[first].priority == groups[second].priority
    and every group in written {
      every keyword in group.keywords { not both_accept(groups, first, second, keyword.words) }
    }
}

// Any two groups that a search reaches are listed, unless theirs is a mixed tie and some aren't.
pub spec fn lists_every_overlap(found: Found, groups: [Group], written: [Group]) -> Bool {
  every search: [Word] {
    every one in 0..groups.size {
      every other in 0..groups.size {
        if both_accept(groups, one, other, search) {
          has_pair(found.listed, one, other)
            or has_pair(found.listed, other, one)
            or (found.unlisted_ties > 0 and is_mixed_tie(groups, one, other, written))
        }
      }
    }
  }
}

spec fn has_pair(overlaps: [Overlap], first: Int, second: Int) -> Bool {
  any overlap in overlaps { overlap.first == first and overlap.second == second }
}

// The example does reach both groups, and the cause is a real one.
pub spec fn is_real(overlap: Overlap, groups: [Group]) -> Bool {
  both_accept(groups, overlap.first, overlap.second, overlap.search) and match overlap.cause {
    :direct_tie | :mixed_tie => groups[overlap.first].priority == groups[overlap.second].priority
    :would_lose(exclusion, search) => groups[overlap.first].priority
        > groups[overlap.second].priority
      and groups[overlap.first].keywords.has(exclusion)
      and matches(exclusion, overlap.search)
      and is_lost(search, exclusion, groups[overlap.second], groups)
      and any_matches(groups[overlap.first].exclusions, search)
  }
}

// `router` is that of the compiled groups.
pub fn find(router: Router, written: [Group], most_mixed_ties: Size?) -> Found {
  proved require is_compiled_from(router.groups, written)
  claim never panics except ["deep recursion"]
  claim terminates
  claim lists_every_overlap(result, router.groups, written)
  claim most_mixed_ties is not none or result.unlisted_ties == 0
  claim every overlap in result.listed { is_real(overlap, router.groups) }

  compiled = router.groups
  direct = direct_examples(router, written)
  written_router = Router(written)
  var found = Found {}, room = most_mixed_ties
  for second, lower in compiled {
    if lower.is_off { continue }
    safety = Safety(written[second], written_router)
    var memo = Memo()
    for first, higher in compiled {
      invariant 0 <= found.unlisted_ties <= second * compiled.size + first
      invariant every overlap in found.listed { is_real(overlap, compiled) }
      invariant every done in 0..second {
        every one in 0..compiled.size { is_dealt_with(one, done, found, compiled, written) }
      }

      invariant every one in 0..first { is_dealt_with(one, second, found, compiled, written) }

      is_tie = higher.priority == lower.priority
      if higher.priority < lower.priority or (is_tie and first >= second) { continue }
      direct_example = direct.get((min(first, second), max(first, second)))
      proof examples_suffice(first, second, direct, compiled, written)
      example = direct_example else mixed_example(first, second, router) else continue
      if is_tie and direct_example is none and room is some(left) {
        if left == 0 {
          found.unlisted_ties += 1
          continue
        }

        room = left - 1
      }

      search = direct_example else shortened_example(example, first, second, router)
      cause = if not is_tie {
        obstacle(matched_keyword(first, search, router), second, safety, edit memo)
      } else if direct_example is none {
        Cause.mixed_tie
      } else {
        Cause.direct_tie
      }

      found.listed.push(Overlap { first, second, search, cause })
    }
  }

  found
}

// An example for each pair of groups, with the earlier group first.
type Examples = Map<(Size, Size), List<Word>>

// Tries the words of every written keyword as a search, which settles all that exact keywords can
// share.
fn direct_examples(router: Router, written: [Group]) -> Examples {
  claim are_examples(result, router.groups)
  claim every group in written { has_tried(group.keywords, result, router.groups) }

  var examples = Examples(), seen = Set<List<Size>>()
  for done, group in written {
    invariant are_examples(examples, router.groups)
      and every reached in seen { has_pairs_of(reached, examples) }
    invariant every earlier in written[..done] {
      has_tried(earlier.keywords, examples, router.groups)
    }

    for position, keyword in group.keywords {
      invariant are_examples(examples, router.groups)
        and every reached in seen { has_pairs_of(reached, examples) }
      invariant every earlier in written[..done] {
        has_tried(earlier.keywords, examples, router.groups)
      }

      invariant has_tried(group.keywords[..position], examples, router.groups)

      reached = router.destinations(keyword.words).map(place => place.group)
      prove every at in 0..router.groups.size {
        reached.has(at) == accepts(router.groups[at], keyword.words)
      }

      if seen.add(reached) { add_example(keyword.words, reached, edit examples) }
      prove has_pairs_of(reached, examples)
      prove has_tried([keyword], examples, router.groups)
    }
  }

  examples
}

// Gives the search to each pair of the groups that has no example yet.
fn add_example(search: List<Word>, reached: [Size], edit examples: Examples) {
  proved require every j in 0..reached.size {
    every i in 0..j { reached[i] < reached[j] }
  }

  claim has_pairs_of(reached, examples) and only_gains(examples, old examples, search, reached)

  for at, later in reached {
    for done, earlier in reached[..at] {
      invariant has_pairs_of(reached[..at], examples)
        and only_gains(examples, old examples, search, reached)
      invariant every one in reached[..done] { examples.has((one, later)) }

      _ = examples.get_or_insert((earlier, later), search)
    }
  }
}

// Looks for a search that has a phrase or any-order keyword of each group, and that neither
// excludes.
fn mixed_example(first: Size, second: Size, router: Router) -> List<Word>? {
  require first < router.groups.size, second < router.groups.size, first != second
  claim if result is some(search) { both_accept(router.groups, first, second, search) }
  claim if result is none {
    never_mix(
      router.groups[first].keywords,
      router.groups[second].keywords,
      router.groups[first],
      router.groups[second],
    )
  }

  spec one = router.groups[first]
  spec two = router.groups[second]
  var others = router.groups[second].keywords[..]
  for done, keyword in router.groups[first].keywords {
    invariant are_left(others, one, two) and never_mix(one.keywords[..done], two.keywords, one, two)

    if not can_mix(keyword, first, second, router) { continue }
    while others.size > 0 and not can_mix(others[0], first, second, router) {
      invariant are_left(others, one, two)

      others = others[1..]
    }

    for tried, other in others {
      invariant never_mix([keyword], others[..tried], one, two)

      if other.kind == :exact { continue }
      if unblocked_search([copy keyword, other], first, second, router) is some(search) {
        return search
      }
    }
  }

  none
}

fn shortened_example(search: [Word], first: Size, second: Size, router: Router) -> List<Word> {
  proved require both_accept(router.groups, first, second, search)
  claim both_accept(router.groups, first, second, result)

  shortened(search, shorter => {
    reached = router.destinations(shorter)
    reached.any(place => place.group == first) and reached.any(place => place.group == second)
  })
}

// Whether the keyword can be part of a mixed example.
fn can_mix(keyword: Keyword, first: Size, second: Size, router: Router) -> Bool {
  require first < router.groups.size, second < router.groups.size
  claim result or is_unmixable(keyword, router.groups[first], router.groups[second])

  keyword.kind != :exact and unblocked_search([keyword], first, second, router) is not none
}

fn unblocked_search(
  conditions: [Keyword],
  first: Size,
  second: Size,
  router: Router,
) -> List<Word>? {
  require first < router.groups.size, second < router.groups.size
  claim if result is some(search) {
    all_match(conditions, search)
      and not either_excludes(router.groups[first], router.groups[second], search)
  }

  claim if result is none {
    every search: [Word] {
      if all_match(conditions, search) {
        either_excludes(router.groups[first], router.groups[second], search)
      }
    }
  }

  search = try typical_search(conditions)
  is_blocked =
    router.blocker(first, search) is not none or router.blocker(second, search) is not none
  if is_blocked { none } else { search }
}

fn matched_keyword(group: Size, search: [Word], router: Router) -> Keyword {
  proved require group < router.groups.size and accepts(router.groups[group], search)
  claim router.groups[group].keywords.has(result) and matches(result, search)

  place = router.matches(search).first_where(place => place.group == group)
    else panic("an example reaches both groups")
  router.groups[group].keywords[place.keyword]
}

// Says why the higher group's keyword wasn't excluded from the lower one. `safety` is about
// that group, among the groups as they were written.
fn obstacle(exclusion: Keyword, lower: Size, safety: Safety, edit memo: Memo) -> Cause {
  proved require lower < safety.groups.size and safety.own == safety.groups[lower]
  proved require not is_safe(exclusion, safety.own, safety.groups) and safety.is_sound(memo)
  claim safety.is_sound(memo)
  claim result is :would_lose(named, search)
    and named == exclusion
    and is_lost(search, exclusion, safety.own, safety.groups)

  lost = safety.lost_search(exclusion, edit memo)
    else panic("steering adds each safe exclusion that's needed")
  search = shortened(lost, shorter => {
    if not exclusion.is_match(shorter) { return false }

    // The added exclusions never change which groups are the highest that a search reaches, and
    // it's much quicker to go without them.
    reached = safety.router.destinations(shorter)
    reached.any(place => place.group == lower)
      and reached.all(place => safety.groups[place.group].priority <= safety.own.priority)
  })

  :would_lose(exclusion, search)
}

// Makes an example easier to read, by leaving out the words that it doesn't need.
fn shortened(search: [Word], is_example: fn([Word]) -> Bool) -> List<Word> {
  claim result == search or is_example(result)

  var kept = List<Word>()
  for at, word in search {
    invariant kept + search[at..] == search or is_example(kept + search[at..])

    if not is_example(copy kept + search[at + 1..]) { kept.push(word) }
  }

  kept
}
