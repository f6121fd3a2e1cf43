// Why what steering does to the pruned groups holds of the groups that were written.
part of plan

spec fn is_equivalent(first: Group, second: Group) -> Bool {
  first.priority == second.priority
    and shares_exclusions(first, second)
    and shares_exclusions(second, first)
    and every search: [Word] { accepts(first, search) == accepts(second, search) }
}

spec fn is_narrowed(narrowed: Group, group: Group, added: [Keyword]) -> Bool {
  narrowed.priority == group.priority
    and narrowed.keywords == group.keywords
    and every search: [Word] {
      accepts(narrowed, search) == (accepts(group, search) and not any_matches(added, search))
    }
}

proof fn safe_exclusions_give_way(
  compiled: Group,
  added: [Keyword],
  at: Int,
  lean: [Group],
  written: [Group],
) {
  require 0 <= at < written.size, lean.size == written.size
  require every i in 0..written.size { is_equivalent(lean[i], written[i]) }
  require is_narrowed(compiled, lean[at], added)
  require every exclusion in added { is_safe(exclusion, lean[at], lean) }
  claim only_gives_way(compiled, written[at], written)
}

proof fn steering_carries_over(
  compiled: [Group],
  added: [List<Keyword>],
  lean: [Group],
  written: [Group],
) {
  require compiled.size == written.size, added.size == written.size, lean.size == written.size
  require every at in 0..written.size {
    is_equivalent(lean[at], written[at])
      and is_narrowed(compiled[at], lean[at], added[at])
      and leaves_nothing_safe(added[at], lean[at], lean)
      and steers_plain_searches(added[at], lean[at], lean, written)
  }

  claim is_steered(compiled, written)
  claim every at in 0..written.size {
    every higher in written { keeps_out_of(compiled[at], written[at], higher) }
  }

  claim sends_plain_searches_up(compiled, written)

  prove every at in 0..written.size {
    every keyword: Keyword {
      if is_safe(keyword, written[at], written) { is_safe(keyword, lean[at], lean) }
    }
  }

  prove every at in 0..written.size {
    every other in 0..written.size { keeps_out_of(compiled[at], written[at], written[other]) }
  } by {
    shared_exclusions_separate(compiled[at], added[at], lean[at], lean[other], lean)
  }
}

// Each keyword of the higher group is then safe to exclude.
proof fn shared_exclusions_separate(
  compiled: Group,
  added: [Keyword],
  own: Group,
  higher: Group,
  groups: [Group],
) {
  require groups.has(higher),
    is_narrowed(compiled, own, added),
    leaves_nothing_safe(added, own, groups)
  claim keeps_out_of(compiled, own, higher)
}

// Nothing is above the highest group that accepts a search, so that one keeps it.
proof fn giving_way_loses_nothing(compiled: [Group], written: [Group]) {
  require compiled.size == written.size
  require every at in 0..written.size {
    compiled[at].priority == written[at].priority
      and only_gives_way(compiled[at], written[at], written)
  }

  claim loses_no_search(compiled, written)

  prove every search: [Word] {
    top = top_acceptor(written, search)
    top == -1 or accepts(compiled[top], search)
  }
}

// The position of a group with the highest priority of those that accept the search, or -1.
spec fn top_acceptor(groups: [Group], search: [Word]) -> Int {
  claim -1 <= result < groups.size
  claim result == -1 or accepts(groups[result], search)
  claim every group in groups {
    if accepts(group, search) { result >= 0 and group.priority <= groups[result].priority }
  }

  last = groups.last() else return -1
  top = top_acceptor(groups[..groups.size - 1], search)
  is_new_top = accepts(last, search) and (top == -1 or last.priority > groups[top].priority)
  if is_new_top { groups.size - 1 } else { top }
}
