// Why the two kinds of example find every overlap between them.
part of overlaps

// `find` has listed or counted the pair, or takes it the other way round, or no search reaches
// both.
spec fn is_dealt_with(
  first: Int,
  second: Int,
  found: Found,
  groups: [Group],
  written: [Group],
) -> Bool {
  has_pair(found.listed, first, second)
    or (found.unlisted_ties > 0
      and is_mixed_tie(groups, first, second, written)
      and is_mixed_tie(groups, second, first, written))
    or every search: [Word] {
      if both_accept(groups, first, second, search) {
        groups[first].priority < groups[second].priority
          or (groups[first].priority == groups[second].priority and first > second)
      }
    }
}

spec fn are_examples(examples: Examples, groups: [Group]) -> Bool {
  every pair, search in examples { both_accept(groups, pair.0, pair.1, search) }
}

// Any two groups that accept the words of one of these keywords have an example.
spec fn has_tried(keywords: [Keyword], examples: Examples, groups: [Group]) -> Bool {
  every keyword in keywords {
    every later in 0..groups.size {
      every earlier in 0..later {
        if both_accept(groups, earlier, later, keyword.words) { examples.has((earlier, later)) }
      }
    }
  }
}

spec fn has_pairs_of(reached: [Size], examples: Examples) -> Bool {
  every later in reached {
    every earlier in reached {
      if earlier < later { examples.has((earlier, later)) }
    }
  }
}

spec fn only_gains(examples: Examples, before: Examples, search: [Word], reached: [Size]) -> Bool {
  (every pair, _ in before { examples.has(pair) }) and every pair, example in examples {
    before.get(pair) == example
      or (example == search and pair.0 < pair.1 and reached.has(pair.0) and reached.has(pair.1))
  }
}

spec fn either_excludes(one: Group, two: Group, search: [Word]) -> Bool {
  any_matches(one.exclusions, search) or any_matches(two.exclusions, search)
}

// The keyword can't be part of a mixed example.
spec fn is_unmixable(keyword: Keyword, one: Group, two: Group) -> Bool {
  keyword.kind == :exact or every search: [Word] {
    if matches(keyword, search) { either_excludes(one, two, search) }
  }
}

// `others` are the second group's keywords, less some that are unmixable.
spec fn are_left(others: [Keyword], one: Group, two: Group) -> Bool {
  (every other in others { two.keywords.has(other) })
    and every other in two.keywords { others.has(other) or is_unmixable(other, one, two) }
}

// No mixed example has a keyword from each of these lists.
spec fn never_mix(keywords: [Keyword], others: [Keyword], one: Group, two: Group) -> Bool {
  every keyword in keywords {
    every other in others {
      keyword.kind == :exact or other.kind == :exact or every search: [Word] {
        if matches(keyword, search) and matches(other, search) { either_excludes(one, two, search) }
      }
    }
  }
}

// A search that matches an exact keyword is that keyword's own words.
proof fn examples_suffice(
  first: Size,
  second: Size,
  direct: Examples,
  groups: [Group],
  written: [Group],
) {
  require first < groups.size, second < groups.size
  require has_written_keywords(groups, written)
  require every group in written { has_tried(group.keywords, direct, groups) }
  claim if not direct.has((min(first, second), max(first, second)))
      and groups[first].priority == groups[second].priority {
    is_mixed_tie(groups, first, second, written) and is_mixed_tie(groups, second, first, written)
  }

  claim if not direct.has((min(first, second), max(first, second)))
      and never_mix(
        groups[first].keywords,
        groups[second].keywords,
        groups[first],
        groups[second],
      ) {
    every search: [Word] { not both_accept(groups, first, second, search) }
  }
}
