import ./samples { SmallKeyword, SmallWord }

test "an index finds just the keywords that match" (
  drawn: List<SmallKeyword>,
  words: List<SmallWord>,
) {
  keywords = drawn.map(small => small.keyword())
  var index = Index<Int>()
  for at, keyword in keywords { index.add(keyword, at) }

  for search in [words.map(word => Word(word))] + keywords.map(keyword => keyword.words) {
    found = index.matching(search)
    for at, keyword in keywords { expect found.has(at) == keyword.is_match(search) }
  }
}
