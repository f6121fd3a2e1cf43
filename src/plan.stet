// Turns the groups that were written into those of the sheet.
part proofs/plan

import ./group { Group, accepts, has_written_keywords, is_accepted_above }
import ./keyword { Keyword, Word, any_matches, matches }
import ./redundancy { Dropped, is_covered, is_split_into, prune }
import ./safety { is_safe }
import ./steering { leaves_nothing_safe, steers_plain_searches }

// What was done to one group.
pub data Adjustments { dropped: List<Dropped>, added: List<Keyword> }

// Both lists have an item for each group that was written, in the same order.
pub data Plan { groups: List<Group>, adjustments: List<Adjustments> }

// The compiled group has the same settings, and has only lost keywords that it still covers.
spec fn is_faithful(compiled: Group, written: Group) -> Bool {
  compiled.name == written.name
    and compiled.is_off == written.is_off
    and compiled.priority == written.priority
    and compiled.limit == written.limit
    and is_covered(written.keywords, compiled.keywords)
    and every keyword in compiled.keywords { written.keywords.has(keyword) }
}

// The compiled group takes no new search, and gives one up only if a higher group accepts it.
spec fn only_gives_way(compiled: Group, written: Group, groups: [Group]) -> Bool {
  every search: [Word] {
    if accepts(compiled, search) {
      accepts(written, search)
    } else {
      not accepts(written, search) or is_accepted_above(groups, written.priority, search)
    }
  }
}

// The harm that must never happen is that a search that was wanted gets no ad, or a lesser one.
spec fn loses_no_search(compiled: [Group], written: [Group]) -> Bool {
  every search: [Word] {
    every wanted in written {
      if accepts(wanted, search) {
        any group in compiled { accepts(group, search) and group.priority >= wanted.priority }
      }
    }
  }
}

// If a group still takes a search that a higher one does, then the higher one's keywords for it
// couldn't be excluded without losing some search.
spec fn is_steered(compiled: [Group], written: [Group]) -> Bool {
  compiled.size == written.size and every search: [Word] {
    every at in 0..compiled.size {
      every higher in compiled {
        if higher.priority > compiled[at].priority
            and accepts(higher, search)
            and accepts(compiled[at], search) {
          every keyword in higher.keywords {
            if matches(keyword, search) { not is_safe(keyword, written[at], written) }
          }
        }
      }
    }
  }
}

// The other harm is that a broad group takes a search that a more specific one was written for. It
// can't, if it turns away all that the specific one does, as when that has no exclusions.
spec fn keeps_out_of(compiled: Group, written: Group, higher: Group) -> Bool {
  if higher.priority > written.priority and shares_exclusions(written, higher) {
    every search: [Word] { not (accepts(higher, search) and accepts(compiled, search)) }
  }
}

spec fn shares_exclusions(group: Group, other: Group) -> Bool {
  every search: [Word] {
    if any_matches(other.exclusions, search) { any_matches(group.exclusions, search) }
  }
}

// Whatever the exclusions, a search for just the words of a keyword only reaches the highest groups
// that accept it, even if that keyword was dropped.
spec fn sends_plain_searches_up(compiled: [Group], written: [Group]) -> Bool {
  every owner in written {
    every keyword in owner.keywords {
      every group in compiled {
        not (accepts(group, keyword.words)
          and is_accepted_above(written, group.priority, keyword.words))
      }
    }
  }
}

// The adjustments are just what was done. The added exclusions are the group's last ones, and those
// before them are its own, which turn away all that they did.
spec fn is_account_of(adjustments: Adjustments, compiled: Group, written: Group) -> Bool {
  own_count = compiled.exclusions.size - adjustments.added.size
  is_split_into(written.keywords, compiled.keywords, adjustments.dropped)
    and adjustments.dropped.size == written.keywords.size - compiled.keywords.size
    and own_count >= 0
    and compiled.exclusions[own_count..] == adjustments.added
    and is_covered(written.exclusions, compiled.exclusions[..own_count])
    and every exclusion in compiled.exclusions[..own_count] { written.exclusions.has(exclusion) }
}

// What has to be known of the compiled groups in order to explain an overlap.
pub spec fn is_compiled_from(compiled: [Group], written: [Group]) -> Bool {
  is_steered(compiled, written)
    and has_written_keywords(compiled, written)
    and every at in 0..written.size {
      compiled[at].priority == written[at].priority
        and only_gives_way(compiled[at], written[at], written)
    }
}

pub fn compile(written: [Group]) -> Plan {
  claim never panics except ["deep recursion"]
  claim terminates
  claim result.groups.size == written.size
  claim every at in 0..written.size { is_faithful(result.groups[at], written[at]) }
  claim every at in 0..written.size { only_gives_way(result.groups[at], written[at], written) }
  claim loses_no_search(result.groups, written)
  claim is_steered(result.groups, written)
  claim every at in 0..written.size {
    every higher in written { keeps_out_of(result.groups[at], written[at], higher) }
  }

  claim sends_plain_searches_up(result.groups, written)
  claim result.adjustments.size == written.size and every at in 0..written.size {
    is_account_of(result.adjustments[at], result.groups[at], written[at])
  }

  // A group that's off has no row in the sheet, not even an added exclusion.
  claim every at in 0..written.size {
    if written[at].is_off {
      result.groups[at].keywords == [] and result.groups[at].exclusions == []
    }
  }

  pruned = written.map(group => without_redundancy(group))
  lean = pruned.map(((group, _)) => group)
  added = steering.steer(lean, written)
  var groups = List<Group>(), adjustments = List<Adjustments>()
  for at, group in lean {
    invariant groups.size == at and adjustments.size == at and every done in 0..at {
      is_narrowed(groups[done], lean[done], added[done])
        and is_faithful(groups[done], written[done])
        and is_account_of(adjustments[done], groups[done], written[done])
    }

    groups.push(with_exclusions(group, added[at]))
    adjustments.push(Adjustments { dropped: pruned[at].1, added: added[at] })
  }

  prove every at in 0..written.size { only_gives_way(groups[at], written[at], written) } by {
    safe_exclusions_give_way(groups[at], added[at], at, lean, written)
  }

  proof giving_way_loses_nothing(groups, written)
  proof steering_carries_over(groups, added, lean, written)
  Plan { groups, adjustments }
}

fn without_redundancy(group: Group) -> (Group, List<Dropped>) {
  claim is_faithful(result.0, group)
  claim is_equivalent(result.0, group)
  claim is_account_of(Adjustments { dropped: result.1, added: [] }, result.0, group)

  keywords = prune(group.keywords)
  exclusions = prune(group.exclusions)
  (Group { ..group, keywords: keywords.kept, exclusions: exclusions.kept }, keywords.dropped)
}

fn with_exclusions(group: Group, added: [Keyword]) -> Group {
  claim is_narrowed(result, group, added)
  claim result.exclusions == group.exclusions + added

  Group { ..group, exclusions: group.exclusions + added }
}
