// Reasons about all the searches that match several keywords at once. There are endlessly many, but
// one typical search can speak for them all.
part proofs/conditions

import ./keyword { Keyword, Word, match_carries_over, matches, occurs_at, other_word }

pub spec fn all_match(conditions: [Keyword], search: [Word]) -> Bool {
  every condition in conditions { matches(condition, search) }
}

// The keyword matches every search that meets the conditions.
pub spec fn follows_from(keyword: Keyword, conditions: [Keyword]) -> Bool {
  every search: [Word] {
    if all_match(conditions, search) { matches(keyword, search) }
  }
}

// No keyword matches the search by accident.
pub spec fn has_no_accident(search: [Word], conditions: [Keyword]) -> Bool {
  every keyword: Keyword {
    if matches(keyword, search) { follows_from(keyword, conditions) }
  }
}

// Returns a search that meets the conditions, and matches nothing by accident: any keyword that
// matches it matches every search that meets them. Returns none if no search meets them.
pub fn typical_search(conditions: [Keyword]) -> List<Word>? {
  claim if result is none {
    every search: [Word] { not all_match(conditions, search) }
  }

  claim if result is some(typical) {
    all_match(conditions, typical) and has_no_accident(typical, conditions)
  }

  if conditions.first_where(condition => condition.kind == :exact) is some(exact) {
    if not conditions.all(condition => condition.is_match(exact.words)) { return none }
    return exact.words
  }

  // The other words break up phrases that weren't asked for, and rule out any exact match.
  var search: List<Word> = [other_word]
  for done, condition in conditions {
    // Each piece follows an other word, so it can't join the one before it in a phrase.
    invariant search.last() == other_word and has_no_accident(search, conditions)

    spec before = search

    if condition.kind == :phrase {
      // A phrase is one piece, where each word of an any-order keyword is a piece of its own.
      proof piece_adds_no_accident(search, condition, conditions)
      search.extend(condition.words)
      search.push(other_word)
      prove occurs_at(condition.words, search, before.size)
    } else {
      for at, word in condition.words {
        invariant every earlier in condition.words[..at] { search.has(earlier) }

        proof piece_adds_no_accident(search, Keyword { kind: :phrase, words: [word] }, conditions)
        search.push(word)
        search.push(other_word)
      }
    }

    prove every earlier in conditions[..done] { matches(earlier, search) } by {
      match_survives(earlier, before, search)
    }
  }

  search
}
