// Removes the keywords that add no searches to a list.
import ./index { KeywordSet, distinct_words }
import ./keyword { Keyword, Word, any_matches, has_all_searches }

pub data Dropped { keyword: Keyword, covered_by: Keyword }
pub data Pruned { kept: List<Keyword>, dropped: List<Dropped> }

// Each of `written` is among `kept`, or has all its searches matched by a single one that is.
pub spec fn is_covered(written: [Keyword], kept: [Keyword]) -> Bool {
  every keyword in written {
    any broad in kept { has_all_searches(broad, keyword) }
  }
}

// Each keyword is either kept or dropped, and only once. A dropped one names a cover that's kept.
pub spec fn is_split_into(keywords: [Keyword], kept: [Keyword], dropped: [Dropped]) -> Bool {
  is_permutation(kept + dropped.map(one => one.keyword), keywords) and every one in dropped {
    kept.has(one.covered_by) and has_all_searches(one.covered_by, one.keyword)
  }
}

// The kept keywords come out with the broadest first, and otherwise in the order that they had.
pub fn prune(keywords: [Keyword]) -> Pruned {
  claim is_covered(keywords, result.kept)
  claim every keyword in result.kept { keywords.has(keyword) }
  claim is_split_into(keywords, result.kept, result.dropped)
  claim every search: [Word] {
    any_matches(result.kept, search) == any_matches(keywords, search)
  }

  var kept = KeywordSet.of([]), dropped = List<Dropped>()
  sorted = broadest_first(keywords)
  for done, keyword in sorted {
    invariant is_split_into(sorted[..done], kept.keywords, dropped)

    if kept.first_cover(keyword) is some(covered_by) {
      dropped.push(Dropped { keyword, covered_by })
    } else {
      kept.add(keyword)
    }
  }

  Pruned { kept: kept.keywords, dropped }
}

// No keyword covers one before it in this order, unless the two match the very same searches. So a
// single pass leaves nothing redundant.
fn broadest_first(keywords: [Keyword]) -> List<Keyword> {
  claim is_permutation(result, keywords)

  keywords.sorted_by(keyword => {
    (distinct_words(keyword.words).size, Int(keyword.kind), keyword.words.size)
  })
}
