// Reasons about all the searches that match several keywords at once. There are endlessly many, but
// one typical search can speak for them all.
import ./keyword { Keyword, Word, matches }
import ./vocabulary { other_word }

pub spec fn all_match(conditions: [Keyword], search: [Word]) -> Bool {
  every condition in conditions { matches(condition, search) }
}

// Returns a search that meets the conditions, and matches nothing by accident: any keyword that
// matches it matches every search that meets them. Returns none if no search meets them.
pub fn typical_search(conditions: [Keyword]) -> List<Word>? {
  claim if result is none {
    every search: [Word] { not all_match(conditions, search) }
  }

  if conditions.first_where(condition => condition.kind == :exact) is some(exact) {
    if not conditions.all(condition => condition.is_match(exact.words)) { return none }
    return exact.words
  }

  // The other words break up phrases that weren't asked for, and rule out any exact match.
  var search: List<Word> = [other_word]
  for condition in conditions {
    for word in condition.words {
      search.push(word)
      if condition.kind == :any_order { search.push(other_word) }
    }

    if condition.kind == :phrase { search.push(other_word) }
  }

  search
}

// Returns true if the keyword matches every search that meets the conditions.
pub fn imply(conditions: [Keyword], keyword: Keyword) -> Bool {
  claim if result {
    every search: [Word] {
      if all_match(conditions, search) { matches(keyword, search) }
    }
  }

  if keyword.ignores_order() {
    keyword.words.all(word => conditions.any(condition => condition.words.has(word)))
  } else {
    conditions.any(condition => keyword.covers(condition))
  }
}
