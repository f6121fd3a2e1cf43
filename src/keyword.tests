const red = 1
const running = 2
const shoes = 3
const cheap = 4

test "each kind matches the searches that it should" {
  exact = Keyword { kind: :exact, words: [red, shoes] }
  phrase = Keyword { kind: :phrase, words: [red, shoes] }
  any_order = Keyword { kind: :any_order, words: [red, shoes] }

  expect exact.is_match([red, shoes]) and not exact.is_match([cheap, red, shoes])
  expect phrase.is_match([cheap, red, shoes]) and not phrase.is_match([red, running, shoes])
  expect any_order.is_match([shoes, running, red]) and not any_order.is_match([running, shoes])
  expect not exact.is_match([]) and not phrase.is_match([]) and not any_order.is_match([])
}

test "a word that's repeated in an any-order keyword is only needed once" {
  expect Keyword { kind: :any_order, words: [red, red] }.is_match([red])
  expect not Keyword { kind: :phrase, words: [red, red] }.is_match([red])
}

// Every list of one to `max_size` words, from the words 1 to `word_count`.
fn word_lists(word_count: Int, max_size: Int) -> List<List<Word>> {
  var lists: List<List<Word>> = [[]], done = 0
  while done < lists.size and lists[done].size < max_size {
    for word in 1..=word_count { lists.push(lists[done] + [Word(word)]) }
    done += 1
  }

  lists[1..]
}

// The claim on `covers` would allow it to say no every time.
test "a keyword covers another exactly when no search tells against that" {
  keywords = word_lists(2, 3).flat_map(words => Match.all.map(kind => Keyword { kind, words }))
  searches = word_lists(3, 5)
  for broad in keywords {
    for narrow in keywords {
      expect broad.covers(narrow)
        == searches.all(search => broad.is_match(search) or not narrow.is_match(search))
    }
  }
}
