// Sorts keywords into families that share words. A pattern such as `{kind} shoes` gives thousands
// of keywords, and a question about them all can often be settled by asking about "shoes".
import ./keyword { Keyword, Word, has_all_searches }

// The stem is an any-order keyword of the words that every member has.
pub data Family { stem: Keyword, members: List<Keyword> }

pub spec fn are_families_of(families: [Family], keywords: [Keyword]) -> Bool {
  (every keyword in keywords {
    any family in families {
      family.members.has(keyword) and has_all_searches(family.stem, keyword)
    }
  })
    and every family in families {
      every member in family.members { keywords.has(member) }
    }
}

// Each keyword goes in the family of its commonest word.
pub fn families_of(keywords: [Keyword]) -> List<Family> {
  claim are_families_of(result, keywords)

  var counts = Map<Word, Int>()
  for keyword in keywords {
    for word in keyword.words { counts.increment(word) }
  }

  var families = List<Family>()
  for _, members in keywords.group_by(keyword => commonest(keyword.words, counts)) {
    families.push(Family { stem: stem_of(members), members })
  }

  families
}

fn commonest(words: [Word], counts: Map<Word, Int>) -> Word {
  words.max_by(word => counts[word]) else panic("a keyword has a word")
}

// The members have to share a word.
fn stem_of(members: [Keyword]) -> Keyword {
  claim every member in members { has_all_searches(result, member) }

  words = members[0].words.filter(word => members.all(member => member.words.has(word)))
  Keyword { kind: :any_order, words }
}

test "keywords are sorted by their commonest word, under all the words that they share" {
  keywords = [
    Keyword { kind: :phrase, words: [1, 8, 9] },
    Keyword { kind: :exact, words: [5] },
    Keyword { kind: :any_order, words: [2, 8, 9] },
  ]
  expect families_of(keywords).map(family => (family.stem.words, family.members.size))
    == [([8, 9], 2), ([5], 1)]
}
