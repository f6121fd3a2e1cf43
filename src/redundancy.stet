// Removes the keywords that add no searches to a list.
import ./index { KeywordSet, distinct_words }
import ./keyword { Keyword, Word, any_matches, has_all_searches }

pub data Dropped { keyword: Keyword, covered_by: Keyword }
pub data Pruned { kept: List<Keyword>, dropped: List<Dropped> }

// Each of `written` is among `kept`, or has all its searches matched by a single one that is.
pub spec fn is_covered(written: [Keyword], kept: [Keyword]) -> Bool {
  every keyword in written {
    any broad in kept { has_all_searches(broad, keyword) }
  }
}

// The kept keywords come out with the broadest first, and otherwise in the order that they had.
pub fn prune(keywords: [Keyword]) -> Pruned {
  claim is_covered(keywords, result.kept)
  claim every keyword in result.kept { keywords.has(keyword) }
  claim every search: [Word] {
    any_matches(result.kept, search) == any_matches(keywords, search)
  }

  var kept = KeywordSet.of([]), dropped = List<Dropped>()
  for keyword in broadest_first(keywords) {
    if kept.first_cover(keyword) is some(covered_by) {
      dropped.push(Dropped { keyword, covered_by })
    } else {
      kept.add(keyword)
    }
  }

  Pruned { kept: kept.keywords, dropped }
}

// No keyword covers one before it in this order, unless the two match the very same searches. So a
// single pass leaves nothing redundant.
fn broadest_first(keywords: [Keyword]) -> List<Keyword> {
  claim is_permutation(result, keywords)

  keywords.sorted_by(keyword => {
    (distinct_words(keyword.words).size, Int(keyword.kind), keyword.words.size)
  })
}
