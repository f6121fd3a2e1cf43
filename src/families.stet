// Sorts keywords into families that share words. A pattern such as `{kind} shoes` gives thousands
// of keywords, and a question about them all can often be settled by asking about "shoes".
import ./keyword { Keyword, Word, has_all_searches }

// The stem is an any-order keyword of the words that every member has.
pub data Family { stem: Keyword, members: List<Keyword> }

pub spec fn are_families_of(families: [Family], keywords: [Keyword]) -> Bool {
  (every keyword in keywords {
    any family in families {
      family.members.has(keyword) and has_all_searches(family.stem, keyword)
    }
  })
    and every family in families {
      every member in family.members { keywords.has(member) }
    }
}

// Each keyword goes in the family of its commonest word.
pub fn families_of(keywords: [Keyword]) -> List<Family> {
  claim are_families_of(result, keywords)

  counts = word_counts(keywords)
  var families = List<Family>()
  by_word = keywords.group_by(keyword => commonest(keyword.words, counts))
  prove every keyword in keywords {
    any _, members in by_word { members.has(keyword) }
  }

  prove every _, members in by_word {
    every member in members { keywords.has(member) }
  }

  prove every common, members in by_word {
    members.size > 0 and every member in members { member.words.has(common) }
  }

  for common, members in by_word {
    invariant every family in families {
      every member in family.members { keywords.has(member) }
    }

    invariant every word, done in by_word {
      _rest.has(word) or any family in families {
        family.members == done and every member in done { has_all_searches(family.stem, member) }
      }
    }

    prove every member in members { member.words.has(common) }
    families.push(Family { stem: stem_of(members), members })
  }

  families
}

spec fn are_counted(words: [Word], counts: Map<Word, Int>) -> Bool {
  every word in words { counts.has(word) }
}

fn word_counts(keywords: [Keyword]) -> Map<Word, Int> {
  claim every keyword in keywords { are_counted(keyword.words, result) }

  var counts = Map<Word, Int>()
  for done, keyword in keywords {
    invariant every earlier in keywords[..done] { are_counted(earlier.words, counts) }

    for at, word in keyword.words {
      invariant every earlier in keywords[..done] { are_counted(earlier.words, counts) }
      invariant are_counted(keyword.words[..at], counts)

      counts.increment(word)
    }
  }

  counts
}

fn commonest(words: [Word], counts: Map<Word, Int>) -> Word {
  claim words.has(result)

  words.max_by(word => counts[word]) else panic("a keyword has a word")
}

fn stem_of(members: [Keyword]) -> Keyword {
  proved require members.size > 0 and any word in members[0].words {
    every member in members { member.words.has(word) }
  }

  claim never panics
  claim every member in members { has_all_searches(result, member) }

  words = members[0].words.filter(word => members.all(member => member.words.has(word)))
  Keyword { kind: :any_order, words }
}

test "keywords are sorted by their commonest word, under all the words that they share" {
  keywords = [
    Keyword { kind: :phrase, words: [1, 8, 9] },
    Keyword { kind: :exact, words: [5] },
    Keyword { kind: :any_order, words: [2, 8, 9] },
  ]
  expect families_of(keywords).map(family => (family.stem.words, family.members.size))
    == [([8, 9], 2), ([5], 1)]
}
