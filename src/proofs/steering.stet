// Why steering leaves out no exclusion that's both needed and safe.
part of steering

spec fn can_be_keyword(words: [Word]) -> Bool { words.size > 0 and not words.has(other_word) }

spec fn are_strays_of(
  strays: Set<List<Word>>,
  own: Group,
  groups: [Group],
  written: [Group],
) -> Bool {
  (every search in strays { can_be_keyword(search) and is_stray(search, own, groups) })
    and every group in written {
      every keyword in group.keywords {
        if is_stray(keyword.words, own, groups) { strays.has(keyword.words) }
      }
    }
}

spec fn only_has_strays(strays: [Set<List<Word>>], groups: [Group]) -> Bool {
  strays.size == groups.size and every at in 0..groups.size {
    every search in strays[at] {
      can_be_keyword(search) and is_stray(search, groups[at], groups)
    }
  }
}

spec fn is_noted(search: List<Word>, strays: [Set<List<Word>>], groups: [Group]) -> Bool {
  strays.size == groups.size and every at in 0..groups.size {
    if is_stray(search, groups[at], groups) { strays[at].has(search) }
  }
}

// It's the same work, and whatever was blocked still is.
spec fn Steering.is_after(self, before: Steering) -> Bool {
  @safety.own == before.safety.own
    and @safety.groups == before.safety.groups
    and every search: [Word] {
      if any_matches(before.blockers.keywords, search) { any_matches(@blockers.keywords, search) }
    }
}

// The search is no longer a reason to give way to the rival, since one of the two excludes it.
spec fn Steering.is_settled(self, search: [Word], rival: Group) -> Bool {
  any_matches(@blockers.keywords, search) or any_matches(rival.exclusions, search)
}

spec fn Steering.has_settled(self, keyword: Keyword, rival: Group) -> Bool {
  every search: [Word] {
    if matches(keyword, search) { @is_settled(search, rival) }
  }
}

// Of the phrase and any-order keywords in `theirs`, none that's safe to exclude shares a search
// with `ours` any more.
spec fn Steering.has_given_way(self, theirs: [Keyword], rival: Group, ours: [Keyword]) -> Bool {
  every keyword in theirs {
    if keyword.kind != :exact and is_safe(keyword, @safety.own, @safety.groups) {
      every search: [Word] {
        if matches(keyword, search) and any_matches(ours, search) { @is_settled(search, rival) }
      }
    }
  }
}

// An exact keyword of either side only matches its own words, which the second pass has tried.
proof fn both_passes_suffice(steering: Steering, inexact: [Keyword]) {
  own = steering.safety.own
  groups = steering.safety.groups

  require every keyword in own.keywords { keyword.kind == :exact or inexact.has(keyword) }
  require groups.has(own), steers_plain_searches(steering.added, own, groups, groups)
  require every rival in groups {
    if rival.priority > own.priority { steering.has_given_way(rival.keywords, rival, inexact) }
  }

  claim leaves_nothing_safe(steering.added, own, groups)

  prove every search: [Word] {
    if is_stray(search, own, groups) and not any_matches(steering.added, search) {
      any_matches(inexact, search)
        and not any_matches(steering.blockers.keywords, search)
        and every rival in groups {
          every keyword in rival.keywords { keyword.kind != :exact or not matches(keyword, search) }
        }
    }
  }
}
