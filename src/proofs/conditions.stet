// Why a typical search meets its conditions, and matches nothing by accident.
part of conditions

proof fn match_survives(keyword: Keyword, search: [Word], longer: [Word]) {
  require keyword.kind != :exact, matches(keyword, search), search.is_prefix_of(longer)
  claim matches(keyword, longer)
}

// A phrase can't span another word, so it matches either what was there or the new piece.
proof fn piece_adds_no_accident(search: [Word], piece: Keyword, conditions: [Keyword]) {
  require search.last() == other_word, has_no_accident(search, conditions)
  require piece.kind == :phrase, follows_from(piece, conditions)
  claim has_no_accident(search + piece.words + [other_word], conditions)

  prove every keyword: Keyword {
    if matches(keyword, search + piece.words + [other_word]) { follows_from(keyword, conditions) }
  } by {
    keyword_follows(keyword, search, piece, conditions)
  }
}

proof fn keyword_follows(keyword: Keyword, search: [Word], piece: Keyword, conditions: [Keyword]) {
  require search.last() == other_word, has_no_accident(search, conditions)
  require piece.kind == :phrase, follows_from(piece, conditions)
  require matches(keyword, search + piece.words + [other_word])
  claim follows_from(keyword, conditions)

  longer = search + piece.words + [other_word]
  match keyword.kind {
    :exact => prove longer[longer.size - 1] == other_word
    :any_order => {
      prove every word in keyword.words {
        if search.has(word) {
          matches(Keyword { kind: :any_order, words: [word] }, search)
            and follows_from(Keyword { kind: :any_order, words: [word] }, conditions)
        }
      }
    }
    :phrase => {
      prove every start in 0..longer.size {
        if occurs_at(keyword.words, longer, start) {
          occurs_at(keyword.words, search, start)
            or occurs_at(keyword.words, piece.words, start - search.size)
        }
      }

      if not matches(keyword, search) {
        prove every other: [Word] {
          if all_match(conditions, other) { matches(keyword, other) }
        } by {
          match_carries_over(keyword, piece, other)
        }
      }
    }
  }
}
