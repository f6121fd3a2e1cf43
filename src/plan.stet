// Turns the groups that were written into those of the sheet.
import ./group { Group, accepts, is_accepted_above }
import ./keyword { Keyword, Word, any_matches }
import ./redundancy { Dropped, is_covered, prune }
import ./safety { is_safe }
import ./steering

// What was done to one group.
pub data Changes { dropped: List<Dropped>, added: List<Keyword> }

// Both lists have an item for each group that was written, in the same order.
pub data Plan { groups: List<Group>, changes: List<Changes> }

// The compiled group has the same settings, and has only lost keywords that it still covers.
spec fn is_faithful(compiled: Group, written: Group) -> Bool {
  compiled.name == written.name
    and compiled.priority == written.priority
    and compiled.limit == written.limit
    and is_covered(written.keywords, compiled.keywords)
    and every keyword in compiled.keywords { written.keywords.has(keyword) }
}

// The compiled group takes no new search, and gives one up only if a higher group accepts it.
spec fn only_gives_way(compiled: Group, written: Group, groups: [Group]) -> Bool {
  every search: [Word] {
    if accepts(compiled, search) {
      accepts(written, search)
    } else {
      not accepts(written, search) or is_accepted_above(groups, written.priority, search)
    }
  }
}

// The harm that must never happen is that a search that was wanted gets no ad, or a lesser one.
spec fn loses_no_search(compiled: [Group], written: [Group]) -> Bool {
  every search: [Word] {
    every wanted in written {
      if accepts(wanted, search) {
        any group in compiled { accepts(group, search) and group.priority >= wanted.priority }
      }
    }
  }
}

pub fn compile(written: [Group]) -> Plan {
  claim result.groups.size == written.size
  claim every at in 0..written.size { is_faithful(result.groups[at], written[at]) }
  claim every at in 0..written.size { only_gives_way(result.groups[at], written[at], written) }
  claim loses_no_search(result.groups, written)

  pruned = written.map(group => without_redundancy(group))
  lean = pruned.map(((group, _)) => group)
  added = steering.steer(lean)
  groups = List.filled_by(lean.size, at => with_exclusions(lean[at], added[at]))
  changes = List.filled_by(lean.size, at => Changes { dropped: pruned[at].1, added: added[at] })

  prove every at in 0..written.size { only_gives_way(groups[at], written[at], written) } by {
    safe_exclusions_give_way(groups[at], added[at], at, lean, written)
  }

  proof giving_way_loses_nothing(groups, written)
  Plan { groups, changes }
}

fn without_redundancy(group: Group) -> (Group, List<Dropped>) {
  claim is_faithful(result.0, group)
  claim is_equivalent(result.0, group)

  keywords = prune(group.keywords)
  exclusions = prune(group.exclusions)
  (Group { ..group, keywords: keywords.kept, exclusions: exclusions.kept }, keywords.dropped)
}

fn with_exclusions(group: Group, added: [Keyword]) -> Group {
  claim is_narrowed(result, group, added)

  Group { ..group, exclusions: group.exclusions + added }
}

spec fn is_equivalent(first: Group, second: Group) -> Bool {
  first.priority == second.priority
    and every search: [Word] { accepts(first, search) == accepts(second, search) }
}

spec fn is_narrowed(narrowed: Group, group: Group, added: [Keyword]) -> Bool {
  every search: [Word] {
    accepts(narrowed, search) == (accepts(group, search) and not any_matches(added, search))
  }
}

proof fn safe_exclusions_give_way(
  compiled: Group,
  added: [Keyword],
  at: Int,
  lean: [Group],
  written: [Group],
) {
  require 0 <= at < written.size, lean.size == written.size
  require every i in 0..written.size { is_equivalent(lean[i], written[i]) }
  require is_narrowed(compiled, lean[at], added)
  require every exclusion in added { is_safe(exclusion, lean[at], lean) }
  claim only_gives_way(compiled, written[at], written)
}

// Nothing is above the highest group that accepts a search, so that one keeps it.
proof fn giving_way_loses_nothing(compiled: [Group], written: [Group]) {
  require compiled.size == written.size
  require every at in 0..written.size {
    compiled[at].priority == written[at].priority
      and only_gives_way(compiled[at], written[at], written)
  }

  claim loses_no_search(compiled, written)

  prove every search: [Word] {
    top = top_acceptor(written, search)
    top == -1 or accepts(compiled[top], search)
  }
}

// The position of a group with the highest priority of those that accept the search, or -1.
spec fn top_acceptor(groups: [Group], search: [Word]) -> Int {
  claim -1 <= result < groups.size
  claim result == -1 or accepts(groups[result], search)
  claim every group in groups {
    if accepts(group, search) { result >= 0 and group.priority <= groups[result].priority }
  }

  last = groups.last() else return -1
  top = top_acceptor(groups[..groups.size - 1], search)
  is_new_top = accepts(last, search) and (top == -1 or last.priority > groups[top].priority)
  if is_new_top { groups.size - 1 } else { top }
}
