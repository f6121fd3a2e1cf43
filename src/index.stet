// Finds the keywords that match a search without trying each one.
//
// Nothing here is proved. Code that has a claim treats what it finds as a suggestion, and confirms
// it.
import ./keyword { Keyword, Match, Word, has_all_searches }

type Node = Size

// Three tries, one for each kind of match. An any-order keyword is filed under its words in sorted
// order, so that a search's subsets can be walked in that order too.
pub type Index<T> {
  children: Map<(Node, Word), Node> = Map(),
  values: List<List<T>> = [[], [], []],  // by node, starting with the three roots
}

pub fn Index.new() -> Index<T> { Index {} }

fn root(kind: Match) -> Node { Int(kind) }

pub fn distinct_words(words: [Word]) -> List<Word> {
  var distinct = words.sorted()
  distinct.dedup()
  distinct
}

pub fn Index.add(edit self, keyword: Keyword, take value: T) {
  path = if keyword.kind == :any_order { distinct_words(keyword.words) } else { keyword.words }
  var node = root(keyword.kind)
  for word in path {
    node = @children.get_or_insert((node, word), @values.size)
    if node == @values.size { @values.push([]) }
  }

  @values[node].push(value)
}

// Returns the value of each keyword that matches. That of a phrase is there as many times as the
// phrase is in the search.
pub fn Index.matching<T: Copy + Owned>(self, search: [Word]) -> List<T> {
  var found = List<T>()
  if @children.is_empty() { return found }
  @collect_subsets(root(:any_order), distinct_words(search), edit found)
  for start in 0..search.size {
    var node = root(:phrase)
    for word in search[start..] {
      node = @children.get((node, word)) else break
      found.extend(@values[node])
    }
  }

  var node = root(:exact)
  for word in search { node = @children.get((node, word)) else return found }
  found.extend(@values[node])
  found
}

fn Index.collect_subsets<T: Copy + Owned>(self, parent: Node, words: [Word], edit found: List<T>) {
  for at, word in words {
    node = @children.get((parent, word)) else continue
    found.extend(@values[node])
    @collect_subsets(node, words[at + 1..], edit found)
  }
}

// A list of keywords that can be searched.
pub type KeywordSet { pub readonly keywords: List<Keyword> = [], positions: Index<Size> = Index() }

pub fn KeywordSet.of(keywords: [Keyword]) -> KeywordSet {
  claim result.keywords == keywords

  var set = KeywordSet {}
  for keyword in keywords { set.add(keyword) }
  set
}

pub fn KeywordSet.add(edit self, take keyword: Keyword) {
  claim @keywords == old @keywords + [old keyword]

  @positions.add(keyword, @keywords.size)
  @keywords.push(keyword)
}

// Returns a keyword that matches every search that `narrow` does.
pub fn KeywordSet.first_cover(self, narrow: Keyword) -> Keyword? {
  claim if result is some(broad) { @keywords.has(broad) and has_all_searches(broad, narrow) }

  for position in @positions.matching(narrow.words) {
    if @keywords[position].covers(narrow) { return @keywords[position] }
  }

  none
}

pub fn KeywordSet.first_match(self, search: [Word]) -> read Keyword? {
  claim if result is some(keyword) { @keywords.has(keyword) }

  @keywords[try @positions.matching(search).first()]
}
