// Gives each word a number, so that the rest of the program compares numbers and not text.
import unicode
import ./keyword { Keyword, Word, other_word }

pub type Vocabulary { spellings: Set<Text> }

pub fn Vocabulary.new() -> Vocabulary { Vocabulary { spellings: Set.of(["*"]) } }

// In a word, but not in a name, a curly apostrophe is read as a straight one.
pub fn straightened(text: Str) -> Text { text.replace("‘", "'").replace("’", "'") }

// Spellings that differ only in case, or in how an accent or an apostrophe was typed, are the same
// word.
pub fn Vocabulary.word(edit self, typed: Str) -> Word {
  // `lower` would keep the dot of a Turkish capital I as an accent on the i.
  spelling = unicode.nfc(unicode.lower(unicode.nfc(straightened(typed))).replace("i\u{307}", "i"))
  @spellings.add(spelling)
  @spellings.position(spelling) else panic("the word was just added")
}

// A sheet's own spelling is always the same word again, even if `word` would take another dot off
// it.
pub fn Vocabulary.word_in_sheet(edit self, spelled: Str) -> Word {
  @spellings.position(spelled) else @spellings.position(straightened(spelled)) else @word(spelled)
}

// Names that differ only in case or spacing have the same key.
pub fn name_key(name: Str) -> Text { unicode.name_key(unicode.words(name).join(" ")) }

// Punctuation that no keyword can contain. In a search, it's as good as a space.
pub fn is_punctuation(c: Char) -> Bool {
  c is ',' | ';' | '?' | '!' | '"' | '“' | '”' | '|' | '(' | ')' | '[' | ']' | '{' | '}'
    or c == '\u{37e}'  // A Greek question mark, which `word` would turn into a semicolon.
}

// These are refused, since a word that has one looks like another word and doesn't match it.
pub fn first_invisible(text: Str) -> Char? {
  var previous = ' '
  for c in text.chars {
    if is_invisible(c) and not shapes(c, previous) { return c }
    previous = c
  }

  none
}

fn is_invisible(c: Char) -> Bool {
  // Unicode doesn't call the Braille blank ignorable, nor the marks for annotations and pictures.
  if c is '\u{2800}' | '\u{fff9}'..='\u{fffc}' { return true }
  c != '\t' and (c.is_unsafe_to_print() or unicode.is_default_ignorable(c))
}

// A joiner can't follow a straight apostrophe, so in a word it can't follow a curly one either.
pub fn first_invisible_in_words(text: Str) -> Char? { first_invisible(straightened(text)) }

// The same, for words that `word` has spelled. A joiner may follow an accent or an i's dot that was
// typed separately, and it then follows the letter itself in the sheet.
pub fn first_untypable(spelled: Str) -> Char? {
  if first_invisible_in_words(spelled) is none { return none }
  first_invisible_in_words(unicode.nfd(spelled).replace("i", "i\u{307}"))
}

// Persian, the Indic scripts, emoji and others need invisible joiners and selectors to be spelled.
fn shapes(c: Char, previous: Char) -> Bool {
  is_shaper = c is '\u{180e}' | '\u{200c}' | '\u{200d}' | '\u{e0020}'..='\u{e007f}'
    or unicode.category(c) == :nonspacing_mark
  needs_none = Int(previous) < 128
    or previous.is_space()
    or unicode.script(previous) is :latin | :greek | :cyrillic
  is_shaper and not needs_none
}

pub fn Vocabulary.search(edit self, typed: Str) -> List<Word> {
  unicode
    .split_where(typed, c => c.is_space() or is_punctuation(c))
    .filter(part => not part.is_empty())
    .map(part => @word(part))
}

pub spec fn Vocabulary.spelling(self, words: [Word]) -> [u8] {
  words.map(word => if word < @spellings.size { @spellings.key_at(word)[..] } else { "" }).join(" ")
}

pub fn Vocabulary.spell(self, words: [Word]) -> Text {
  claim result == @spelling(words)

  words.map(word => @spellings.key_at(word)[..]).join(" ")
}

pub fn Vocabulary.describe(self, keyword: Keyword) -> Text {
  "{keyword.kind.label} \"{@spell(keyword.words)}\""
}

test "a search is read without its case, spacing or punctuation" {
  var vocabulary = Vocabulary()
  search = vocabulary.search(" Men's\u{a0}CAFE\u{301}  shoes, (c++)? *")
  expect vocabulary.spell(search) == "men's caf\u{e9} shoes c++ *"
  expect search.last() == other_word
  expect vocabulary.search("red\u{37e}shoes") == vocabulary.search("red;shoes")
}

test "a Turkish capital I with a dot is the capital of a plain i" {
  var vocabulary = Vocabulary()
  expect vocabulary.spell(vocabulary.search("\u{130}stanbul I\u{307}ZM\u{130}R"))
    == "istanbul izmir"
}

test "every capital is the same word as its small letter, however its accents are typed" {
  var vocabulary = Vocabulary()
  for code in 0..0x110000 {
    capital = Char.of(u32(code)) else continue
    small = unicode.lower_char(capital)
    if small == capital { continue }
    for typed in ["{capital}", unicode.nfd("{capital}")] {
      expect vocabulary.spell([vocabulary.word(typed)]) == unicode.nfc("{small}")
    }
  }
}
