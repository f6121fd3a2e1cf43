// Finds the keywords that match a search without trying each one.
part proofs/index

import ./keyword { Keyword, Match, Word, any_matches, has_all_searches, matches, occurs_at }

type Node = Size
type Children = Map<(Node, Word), Node>

pub data Entry<T> { keyword: Keyword, value: T }

// Three tries, one for each kind of match. An any-order keyword is filed under its words in sorted
// order, so that a search's subsets can be walked in that order too.
pub type Index<T: Equal> {
  children: Children = Map(),
  values: List<List<T>> = [[], [], []],  // by node, starting with the three roots
  marks: List<u64> = [0, 0, 0],          // by node, those of the words that lead on from it
  pub readonly entries: ProofOnly<List<Entry<T>>> = proof_only([]),
  trails: ProofOnly<List<Trail>> = proof_only([]),             // by entry
  labels: ProofOnly<List<Label>> = proof_only(root_labels()),  // by node
}
  claim @labels.size == @values.size and are_labels_of(@labels, @children)
  claim @marks.size == @values.size and are_marks_of(@marks, @children)
  // Whatever was added can be reached.
  claim @trails.size == @entries.size
    and every at in 0..@entries.size { leads_to(@trails[at], @entries[at], @children, @values) }
  // Nothing else can.
  claim every node in 0..@values.size {
    every value in @values[node] { is_labeled(value, @labels[node], @entries) }
  }

pub fn Index.new() -> Index<T> {
  claim result.entries.size == 0

  Index {}
}

fn root(kind: Match) -> Node { Int(kind) }

// Most of a long search's words lead nowhere from a given node, and this shows it without a lookup.
fn mark(word: Word) -> u64 { u64(1) << (word % 64) }

pub fn distinct_words(words: [Word]) -> List<Word> {
  claim is_ascending(result) and have_same_words(result, words)

  var distinct = words.sorted()
  distinct.dedup()
  distinct
}

pub fn Index.add(edit self, keyword: Keyword, take value: T) {
  claim @entries == old @entries + [Entry { keyword, value: old value }]

  path = if keyword.kind == :any_order { distinct_words(keyword.words) } else { keyword.words }
  var node = root(keyword.kind)
  spec var nodes: List<Node> = [node]
  for at, word in path {
    invariant @labels.size == @values.size and are_labels_of(@labels, @children)
    invariant @marks.size == @values.size and are_marks_of(@marks, @children)
    invariant node < @labels.size
      and @labels[node].kind == keyword.kind
      and @labels[node].words == path[..at]
    invariant is_walk(nodes, path[..at], @children)
      and nodes[0] == Int(keyword.kind)
      and nodes[at] == node
    invariant every i in 0..@entries.size { leads_to(@trails[i], @entries[i], @children, @values) }
    invariant every other in 0..@values.size {
      every held in @values[other] { is_labeled(held, @labels[other], @entries) }
    }

    @marks[node] |= mark(word)
    node = @children.get_or_insert((node, word), @values.size)
    if node == @values.size {
      @values.push([])
      @marks.push(0)
      @labels = proof_only(@labels + [Label { kind: keyword.kind, words: path[..at + 1] }])
    }

    spec nodes = nodes + [node]
  }

  @entries = proof_only(@entries + [Entry { keyword, value }])
  @trails = proof_only(@trails + [Trail { words: path, nodes }])
  @values[node].push(value)
}

// Each of the values is that of a keyword that matches the search.
pub spec fn only_has_matches<T: Equal>(values: [T], entries: [Entry<T>], search: [Word]) -> Bool {
  every value in values {
    any entry in entries { entry.value == value and matches(entry.keyword, search) }
  }
}

// Returns the value of each keyword that matches. That of a phrase is there as many times as the
// phrase is in the search.
pub fn Index.matching<T: Copy + Owned>(self, search: [Word]) -> List<T> {
  claim only_has_matches(result, @entries, search)
  claim every entry in @entries {
    if matches(entry.keyword, search) { result.has(entry.value) }
  }

  var found = List<T>()
  if @children.is_empty() { return found }
  @collect_subsets(root(:any_order), distinct_words(search), proof_only(search), edit found)
  prove has_matches_of(:any_order, found, @entries, search)
  for start in 0..search.size {
    invariant every entry in @entries {
      every earlier in 0..start {
        if entry.keyword.kind == :phrase and occurs_at(entry.keyword.words, search, earlier) {
          found.has(entry.value)
        }
      }
    }

    @collect_phrases(search, start, edit found)
  }

  @collect_exact(search, edit found)
  found
}

// `words` are the search's words that sort after those which led to `parent`.
fn Index.collect_subsets<T: Copy + Owned>(
  self,
  parent: Node,
  words: [Word],
  search: ProofOnly<List<Word>>,
  edit found: List<T>,
) {
  proved require parent < @labels.size and @labels[parent].kind == :any_order
  proved require is_ascending(words)
  proved require (every word in words { search.has(word) })
    and (every word in @labels[parent].words { search.has(word) })
  proved require only_has_matches(found, @entries, search)
  claim only_has_matches(found, @entries, search)
  claim every value in old found { found.has(value) }
  claim every i in 0..@entries.size {
    every depth in 0..@trails[i].words.size {
      if @entries[i].keyword.kind == :any_order and goes_on(@trails[i], depth, parent, words) {
        found.has(@entries[i].value)
      }
    }
  }

  marks = @marks[parent]
  if marks == 0 { return }
  for at, word in words {
    invariant only_has_matches(found, @entries, search)
    invariant every i in 0..@entries.size {
      every depth in 0..@trails[i].words.size {
        if @entries[i].keyword.kind == :any_order
            and goes_on(@trails[i], depth, parent, words)
            and words[..at].has(@trails[i].words[depth]) {
          found.has(@entries[i].value)
        }
      }
    }

    if (marks & mark(word)) == 0 { continue }
    node = @children.get((parent, word)) else continue
    found.extend(@values[node])
    prove every i in 0..@entries.size {
      every depth in 0..@trails[i].words.size {
        if @entries[i].keyword.kind == :any_order
            and goes_on(@trails[i], depth, parent, words)
            and @trails[i].words[depth] == word {
          goes_on(@trails[i], depth + 1, node, words[at + 1..])
        }
      }
    }

    @collect_subsets(node, words[at + 1..], search, edit found)
  }
}

fn Index.collect_phrases<T: Copy + Owned>(self, search: [Word], start: Size, edit found: List<T>) {
  proved require start < search.size and only_has_matches(found, @entries, search)
  claim only_has_matches(found, @entries, search)
  claim every value in old found { found.has(value) }
  claim every entry in @entries {
    if entry.keyword.kind == :phrase and occurs_at(entry.keyword.words, search, start) {
      found.has(entry.value)
    }
  }

  var node = root(:phrase)
  for depth, word in search[start..] {
    invariant node < @labels.size
      and @labels[node].kind == :phrase
      and @labels[node].words == search[start..start + depth]
    invariant every i in 0..@entries.size {
      if @entries[i].keyword.kind == :phrase
          and occurs_at(@entries[i].keyword.words, search, start) {
        if depth < @trails[i].words.size {
          @trails[i].nodes[depth] == node
        } else {
          found.has(@entries[i].value)
        }
      }
    }

    node = @children.get((node, word)) else return
    prove occurs_at(@labels[node].words, search, start)
    found.extend(@values[node])
  }
}

fn Index.collect_exact<T: Copy + Owned>(self, search: [Word], edit found: List<T>) {
  proved require only_has_matches(found, @entries, search)
  claim only_has_matches(found, @entries, search)
  claim every value in old found { found.has(value) }
  claim has_matches_of(:exact, found, @entries, search)

  var node = root(:exact)
  for depth, word in search {
    invariant node < @labels.size
      and @labels[node].kind == :exact
      and @labels[node].words == search[..depth]
    invariant every i in 0..@entries.size {
      if @entries[i].keyword.kind == :exact and @entries[i].keyword.words == search {
        @trails[i].nodes[depth] == node
      }
    }

    node = @children.get((node, word)) else return
  }

  found.extend(@values[node])
}

// A list of keywords that can be searched.
pub type KeywordSet { pub readonly keywords: List<Keyword> = [], positions: Index<Size> = Index() }
  claim @positions.entries.size == @keywords.size and every at in 0..@keywords.size {
    @positions.entries[at].keyword == @keywords[at] and @positions.entries[at].value == at
  }

pub fn KeywordSet.of(keywords: [Keyword]) -> KeywordSet {
  claim result.keywords == keywords

  var set = KeywordSet {}
  for keyword in keywords { set.add(keyword) }
  set
}

pub fn KeywordSet.add(edit self, take keyword: Keyword) {
  claim @keywords == old @keywords + [old keyword]

  @positions.add(keyword, @keywords.size)
  @keywords.push(keyword)
}

// Returns a keyword that matches every search that `narrow` does.
pub fn KeywordSet.first_cover(self, narrow: Keyword) -> Keyword? {
  claim if result is some(broad) { @keywords.has(broad) and has_all_searches(broad, narrow) }

  for position in @positions.matching(narrow.words) {
    if @keywords[position].covers(narrow) { return @keywords[position] }
  }

  none
}

// It's quicker to try this many keywords one by one than to sort a search and look up its words.
const few_keywords = 16

// Of the keywords that match, returns the one that's earliest in the list.
pub fn KeywordSet.first_match(self, search: [Word]) -> read Keyword? {
  claim if result is some(keyword) { @keywords.has(keyword) and matches(keyword, search) }
  claim (result is not none) == any_matches(@keywords, search)

  if @keywords.size <= few_keywords {
    return @keywords.first_where(keyword => keyword.is_match(search))
  }

  @keywords[try @positions.matching(search).min()]
}
