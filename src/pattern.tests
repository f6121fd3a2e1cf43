fn expanded(pattern: Str) -> Text {
  var vocabulary = Vocabulary(), lists = Lists(), budget = Budget(5_000_000)
  lists.add("colour", ["red", "navy blue"].map(entry => pattern_words(entry, edit vocabulary)))
  expand([pattern], lists, edit vocabulary, edit budget)
    .map(phrase => vocabulary.spell(phrase))
    .join(", ")
}

test "a pattern gives every combination of its choices" {
  expect expanded("Running  Shoes") == "running shoes"
  expect expanded(`{ Colour } shoes`) == "red shoes, navy blue shoes"
  expect expanded(`{buy|shop for} {colour}`)
    == "buy red, buy navy blue, shop for red, shop for navy blue"
}

test "a part may be optional, but a phrase is never empty" {
  expect expanded(`{colour?} shoes`) == "shoes, red shoes, navy blue shoes"
  expect expanded(`{buy|} shoes`) == "buy shoes, shoes"
  expect expanded(`{a|b?} {c|}`) == "c, a c, a, b c, b"
}

test "a list's name is a word anywhere but as a whole choice" {
  expect expanded(`colour {colour chart|colours}`) == "colour colour chart, colour colours"
  expect expanded(each(`{colour|} shoes`, `{size| COLOUR ?}`)) fails :list_as_choice("colour")
}

test "a mistake in a pattern is refused" {
  expect expanded(each("", " ", `{|}`)) fails :no_words
  expect expanded(`{colour} `.repeat(each(23, 57, 70))) fails :too_many(5_000_000)
  expect expanded(`{colour shoes`) fails :unclosed_brace
  expect expanded(each(`{colour}s`, `non{colour}`, `{colour}{colour}`)) fails :joined_brace
  expect expanded(`{color} shoes`) fails :unknown_list("color")
  expect expanded(`colour} shoes`) fails :bad_character('}')
  expect expanded(`{a|{colour} }`) fails :bad_character('{')
  expect expanded("[red shoes]") fails :bad_character('[')
  expect expanded("“red shoes”") fails :bad_character('“')
  expect expanded("shoes\u{37e}") fails :bad_character('\u{37e}')
  expect expanded("red *") fails :bad_character('*')
  expect expanded("shoes -free") fails :bad_start("-free")
}
