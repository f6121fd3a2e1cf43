import ./samples { SmallKeyword }

test "of two keywords that cover each other, one stays" {
  forward = Keyword { kind: :any_order, words: [1, 2] }
  backward = Keyword { kind: :any_order, words: [2, 1] }
  expect prune([forward, backward])
    == Pruned { kept: [forward], dropped: [Dropped { keyword: backward, covered_by: forward }] }
}

test "no keyword that's kept covers another" (drawn: List<SmallKeyword>) {
  Pruned { kept, dropped } = prune(drawn.map(small => small.keyword()))
  expect kept.size + dropped.size == drawn.size
  expect dropped.all(one => kept.has(one.covered_by) and one.covered_by.covers(one.keyword))
  for keyword in kept { expect kept.count(other => other.covers(keyword)) == 1 }
}
