import ./keyword { other_word }

test "a search is read without its case, spacing or punctuation" {
  var vocabulary = Vocabulary()
  search = search_words(" Men's\u{a0}CAFE\u{301}  shoes, (c++)? *", edit vocabulary)
  expect vocabulary.spell(search) == "men's caf\u{e9} shoes c++ *"
  expect search.last() == other_word
  expect search_words("red\u{37e}shoes", edit vocabulary)
    == search_words("red;shoes", edit vocabulary)
}

test "a Turkish capital I with a dot is the capital of a plain i" {
  var vocabulary = Vocabulary()
  search = search_words("\u{130}stanbul I\u{307}ZM\u{130}R", edit vocabulary)
  expect vocabulary.spell(search) == "istanbul izmir"
}

test "every capital is the same word as its small letter, however its accents are typed" {
  var vocabulary = Vocabulary()
  for code in 0..0x110000 {
    capital = Char.of(u32(code)) else continue
    small = unicode.lower_char(capital)
    if small == capital { continue }
    for typed in ["{capital}", unicode.nfd("{capital}")] {
      words = pattern_words(typed, edit vocabulary)
      expect vocabulary.spell(words) == unicode.nfc("{small}")
    }
  }
}
