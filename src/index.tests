import ./samples { SmallKeyword, SmallWord }

test "an index finds just the keywords that match" (
  drawn: List<SmallKeyword>,
  words: List<SmallWord>,
) {
  keywords = drawn.map(small => small.keyword())
  var index = Index<Int>()
  for at, keyword in keywords { index.add(keyword, at) }

  for search in [words.map(word => Word(word))] + keywords.map(keyword => keyword.words) {
    found = index.matching(search)
    for at, keyword in keywords { expect found.has(at) == keyword.is_match(search) }
  }
}

test "a set of any size gives the earliest keyword that matches, even among words that share a mark" (
  drawn: [SmallKeyword; 24],
) {
  keywords = drawn.map(small => {
    Keyword { kind: small.kind, words: small.keyword().words.map(word => Word(word * 32)) }
  })

  for size in [3, few_keywords, few_keywords + 1, keywords.size] {
    set = KeywordSet.of(keywords[..size])
    for search in keywords.map(keyword => keyword.words) {
      expect set.first_match(search)
        == keywords[..size].first_where(keyword => keyword.is_match(search))
    }
  }
}
