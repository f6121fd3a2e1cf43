import ./samples { SmallKeyword }

// Works out from the conditions themselves whether the keyword matches every search that meets
// them.
fn imply(conditions: [Keyword], keyword: Keyword) -> Bool {
  if keyword.ignores_order() {
    keyword.words.all(word => conditions.any(condition => condition.words.has(word)))
  } else {
    conditions.any(condition => keyword.covers(condition))
  }
}

test "a keyword matches the typical search just when the conditions imply it" (
  first: SmallKeyword,
  second: SmallKeyword,
  probe: SmallKeyword,
) {
  conditions = [first.keyword(), second.keyword()]
  if typical_search(conditions) is some(search) {
    expect conditions.all(condition => condition.is_match(search))
    expect probe.keyword().is_match(search) == imply(conditions, probe.keyword())
  }
}

test "two phrases that meet don't imply the phrase that spans them" {
  conditions = [Keyword { kind: :phrase, words: [1, 2] }, Keyword { kind: :phrase, words: [3] }]
  expect typical_search(conditions) == [other_word, 1, 2, other_word, 3, other_word]
  expect imply(conditions, Keyword { kind: :any_order, words: [2, 3] })
  expect not imply(conditions, Keyword { kind: :phrase, words: [2, 3] })
}
