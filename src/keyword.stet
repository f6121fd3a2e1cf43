// Keywords, and the searches that they match. An exclusion is a keyword too, and matches in the
// same way.

// A word's number in the campaign's vocabulary. A search is a list of words.
pub type Word = Size

// Stands for any word that's in no keyword. It's shown as *, which a pattern can't contain.
pub const other_word: Word = 0

// The cases go from the loosest to the strictest.
pub table Match | label: Str {
  any_order     | "any-order"
  phrase        | "phrase"
  exact         | "exact"
}

pub data Keyword { kind: Match, words: List<Word> }
  where words.size > 0 and not words.has(other_word)

// What the three kinds of matching mean. Every claim about searches rests on this.
pub spec fn matches(keyword: Keyword, search: [Word]) -> Bool {
  match keyword.kind {
    :any_order => every word in keyword.words { search.has(word) }
    :phrase => any start in 0..search.size { occurs_at(keyword.words, search, start) }
    :exact => search == keyword.words
  }
}

pub spec fn occurs_at(phrase: [Word], search: [Word], start: Int) -> Bool {
  0 <= start <= search.size - phrase.size
    and every i in 0..phrase.size { search[start + i] == phrase[i] }
}

pub spec fn any_matches(keywords: [Keyword], search: [Word]) -> Bool {
  any keyword in keywords { matches(keyword, search) }
}

// Every search that `narrow` matches is matched by `broad` too.
pub spec fn has_all_searches(broad: Keyword, narrow: Keyword) -> Bool {
  every search: [Word] {
    if matches(narrow, search) { matches(broad, search) }
  }
}

pub fn Keyword.is_match(self, search: [Word]) -> Bool {
  claim result == matches(self, search)

  match @kind {
    :any_order => @words.all(word => search.has(word))
    :phrase => has_phrase(search, @words)
    :exact => search == @words
  }
}

fn has_phrase(search: [Word], phrase: [Word]) -> Bool {
  require phrase.size > 0
  claim result == any start in 0..search.size { occurs_at(phrase, search, start) }

  for start in 0..search.size - phrase.size + 1 {
    if search[start..start + phrase.size] == phrase { return true }
  }

  false
}

// Returns true if this keyword matches every search that `narrow` does.
pub fn Keyword.covers(self, narrow: Keyword) -> Bool {
  claim if result { has_all_searches(self, narrow) }

  can_cover = match narrow.kind {
    :exact => true
    :phrase => @kind != :exact
    :any_order => @ignores_order()
  }

  prove every search: [Word] {
    if can_cover and matches(self, narrow.words) and matches(narrow, search) {
      matches(self, search)
    }
  } by {
    match_carries_over(self, narrow, search)
  }

  can_cover and @is_match(narrow.words)
}

// Returns what this keyword still asks of a search that matches `given`, if anything.
pub fn Keyword.beyond(self, given: Keyword) -> Keyword? {
  claim every search: [Word] {
    if matches(given, search) and (if result is some(rest) { matches(rest, search) }) {
      matches(self, search)
    }
  }

  if @kind != :any_order {
    return if @covers(given) { none } else { self }
  }

  words = @words.filter(word => not given.words.has(word))
  if words.is_empty() { none } else { Keyword { kind: :any_order, words } }
}

pub proof fn match_carries_over(broad: Keyword, narrow: Keyword, search: [Word]) {
  require matches(broad, narrow.words), matches(narrow, search)
  require narrow.kind == :exact
    or (narrow.kind == :phrase and broad.kind != :exact)
    or broad.ignores_order()
  claim matches(broad, search)

  if narrow.kind == :phrase and broad.kind == :phrase {
    prove every outer in 0..search.size {
      every inner in 0..narrow.words.size {
        if occurs_at(narrow.words, search, outer) and occurs_at(broad.words, narrow.words, inner) {
          occurs_at(broad.words, search, outer + inner)
        }
      }
    }
  }
}

// A phrase of one word has no order to keep.
pub fn Keyword.ignores_order(self) -> Bool {
  @kind == :any_order or (@kind == :phrase and @words.size == 1)
}
