// The terms in which an index's tries are tied to its entries.
part of index

// Which trie a node is in, and the words that lead to it from the root.
spec data Label { kind: Match, words: List<Word> }

// The way to an entry: the words that it's filed under, and the node before and after each.
spec data Trail { words: List<Word>, nodes: List<Node> }

spec fn root_labels() -> List<Label> {
  [
    Label { kind: :any_order, words: [] },
    Label { kind: :phrase, words: [] },
    Label { kind: :exact, words: [] },
  ]
}

spec fn are_labels_of(labels: [Label], children: Children) -> Bool {
  labels.size >= 3 and labels[..3] == root_labels() and every edge, child in children {
    edge.0 < labels.size
      and child < labels.size
      and labels[child].kind == labels[edge.0].kind
      and labels[child].words == labels[edge.0].words + [edge.1]
  }
}

spec fn are_marks_of(marks: [u64], children: Children) -> Bool {
  every edge, _ in children { edge.0 < marks.size and (marks[edge.0] & mark(edge.1)) != 0 }
}

spec fn is_ascending(words: [Word]) -> Bool {
  every j in 0..words.size {
    every i in 0..j { words[i] < words[j] }
  }
}

spec fn have_same_words(first: [Word], second: [Word]) -> Bool {
  (every word in first { second.has(word) }) and (every word in second { first.has(word) })
}

spec fn is_filed_under(keyword: Keyword, words: [Word]) -> Bool {
  if keyword.kind == :any_order {
    words.size > 0 and is_ascending(words) and have_same_words(words, keyword.words)
  } else {
    words == keyword.words
  }
}

spec fn is_walk(nodes: [Node], words: [Word], children: Children) -> Bool {
  nodes.size == words.size + 1
    and every i in 0..words.size { children.get((nodes[i], words[i])) == nodes[i + 1] }
}

spec fn leads_to<T: Equal>(
  trail: Trail,
  entry: Entry<T>,
  children: Children,
  values: [List<T>],
) -> Bool {
  is_filed_under(entry.keyword, trail.words)
    and is_walk(trail.nodes, trail.words, children)
    and trail.nodes[0] == Int(entry.keyword.kind)
    and trail.nodes[trail.words.size] < values.size
    and values[trail.nodes[trail.words.size]].has(entry.value)
}

spec fn is_labeled<T: Equal>(value: T, label: Label, entries: [Entry<T>]) -> Bool {
  any entry in entries {
    entry.value == value
      and entry.keyword.kind == label.kind
      and is_filed_under(entry.keyword, label.words)
  }
}

spec fn has_matches_of<T: Equal>(
  kind: Match,
  values: [T],
  entries: [Entry<T>],
  search: [Word],
) -> Bool {
  every entry in entries {
    if entry.keyword.kind == kind and matches(entry.keyword, search) { values.has(entry.value) }
  }
}

// The trail has come to the node after `depth` words, and its other words are among `words`.
spec fn goes_on(trail: Trail, depth: Int, node: Node, words: [Word]) -> Bool {
  0 <= depth
    and trail.nodes.get(depth) == node
    and every i in depth..trail.words.size { words.has(trail.words[i]) }
}
