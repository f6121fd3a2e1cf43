// How text is read: which characters are refused, and which spellings are the same. Each place that
// has words has one function here, which makes all the checks that it needs.
import unicode
import ./keyword { Word }
import ./vocabulary { Vocabulary }

// What can be wrong with any text.
pub type TextError = no_words | invisible(Char)

// The subject is what was being read, such as "the line".
pub fn TextError.message(self, subject: Str) -> Text {
  match self {
    :no_words => "expected at least one word"
    :invisible(c) => "{subject} has an invisible character, U+{Int(c).hex(4).upper_ascii()}"
  }
}

// Why a keyword can't have a word that a search could.
pub type WordError = bad_character(Char) | bad_start(Text) | hashtag(Text)

pub fn WordError.message(self) -> Text {
  match self {
    :bad_character(c) => "a keyword can't contain {c}"
    :bad_start(word) => "\"{word}\" starts with a sign, which an upload would take for an operator"
    :hashtag(word) =>
      "\"{word}\" can't be in a keyword: put a space after the # to start a comment, "
        + "or leave the # out"
  }
}

// Checks a whole line of a campaign file. That covers its names, and also comments and indentation,
// where a lone CR would hide a line or indent it.
pub fn check_line(line: Str) {
  if first_invisible(line) is some(c) { fail TextError.invisible(c) }
}

// Reads a part of a pattern, which may have no words.
pub fn pattern_words(typed: Str, edit vocabulary: Vocabulary) -> List<Word> {
  check_visible_words(typed)
  unicode.words(typed).map(word => {
    check_keyword_word(word)
    vocabulary.word(spelling(word))
  })
}

// Reads a sample search, from the campaign file or the command line.
pub fn search_words(typed: Str, edit vocabulary: Vocabulary) -> List<Word> {
  words = unicode
    .split_where(typed, c => c.is_space() or is_punctuation(c))
    .filter(part => not part.is_empty())
  if words.is_empty() { fail TextError.no_words }
  check_visible_words(typed)
  words.map(word => vocabulary.word(spelling(word)))
}

// Reads a keyword of the live sheet. A person may have typed it, or this program may have spelled
// it.
pub fn live_words(cell: Str, edit vocabulary: Vocabulary) -> List<Word> {
  // A joiner may be typed after a separate accent or an i's dot, and `spelling` then leaves it
  // right after the letter. So it's only refused if it still would be with those put back.
  check_visible_words(cell) catch _ {
    check_visible_words(unicode.nfd(cell).replace("i", dotted_i))
  }

  words = unicode.words(cell).map(word => {
    check_keyword_word(word)
    live_word(word, edit vocabulary)
  })

  if words.is_empty() { fail TextError.no_words }
  words
}

// A word that this program wrote mustn't go through `spelling` again, which takes a dot off an i
// each time. Otherwise an unchanged row would be removed and added.
fn live_word(word: Str, edit vocabulary: Vocabulary) -> Word {
  if vocabulary.find(word) is some(known) { return known }

  // Earlier versions spelled words in the same way, except that they kept curly apostrophes.
  if vocabulary.find(straightened(word)) is some(known) { return known }
  vocabulary.word(spelling(word))
}

// Words that differ only in case, or in how an accent or an apostrophe was typed, get one spelling.
fn spelling(typed: Str) -> Text {
  unicode.nfc(with_plain_i(unicode.lower(unicode.nfc(straightened(typed)))))
}

// Names that differ only in case or spacing have the same key.
pub fn name_key(name: Str) -> Text { unicode.name_key(unicode.words(name).join(" ")) }

// A choice is compared with the names of lists by this key. It also ignores the differences that
// names keep and words don't.
pub fn choice_key(choice: Str) -> Text { with_plain_i(name_key(straightened(choice))) }

// In a word, but not in a name, a curly apostrophe is read as a straight one.
fn straightened(text: Str) -> Text { text.replace("‘", "'").replace("’", "'") }

// Unicode's lower case of a Turkish capital I, which keeps its dot as an accent.
const dotted_i = "i\u{307}"

// In a word, but not in a name, that's a plain i.
fn with_plain_i(lowered: Str) -> Text { lowered.replace(dotted_i, "i") }

fn check_keyword_word(word: Str) {
  for c in word.chars {
    if is_punctuation(c) or c == '*' { fail WordError.bad_character(c) }
  }

  if word[0] is '-' | '+' | '=' | '@' { fail WordError.bad_start(word) }
  if word[0] == '#' and not starts_with_rank(word) { fail WordError.hashtag(word) }
}

// A rank, such as #1, is the only kind of word that begins with #.
pub fn starts_with_rank(text: Str) -> Bool { text.bytes is ['#', '0'..='9', ..] }

// Punctuation that no keyword can contain. In a search, it's as good as a space.
pub fn is_punctuation(c: Char) -> Bool {
  c is ',' | ';' | '?' | '!' | '"' | '“' | '”' | '|' | '(' | ')' | '[' | ']' | '{' | '}'
    or c == '\u{37e}'  // A Greek question mark, which `spelling` would turn into a semicolon.
}

// A joiner can't follow a straight apostrophe, so in a word it can't follow a curly one either.
fn check_visible_words(text: Str) {
  if first_invisible(straightened(text)) is some(c) { fail TextError.invisible(c) }
}

// These are refused, since a word that has one looks like another word and doesn't match it.
fn first_invisible(text: Str) -> Char? {
  var previous = ' '
  for c in text.chars {
    if is_invisible(c) and not shapes(c, previous) { return c }
    previous = c
  }

  none
}

fn is_invisible(c: Char) -> Bool {
  // Unicode doesn't call the Braille blank ignorable, nor the marks for annotations and pictures.
  if c is '\u{2800}' | '\u{fff9}'..='\u{fffc}' { return true }
  c != '\t' and (c.is_unsafe_to_print() or unicode.is_default_ignorable(c))
}

// Persian, the Indic scripts, emoji and others need invisible joiners and selectors to be spelled.
fn shapes(c: Char, previous: Char) -> Bool {
  is_shaper = c is '\u{180e}' | '\u{200c}' | '\u{200d}' | '\u{e0020}'..='\u{e007f}'
    or unicode.category(c) == :nonspacing_mark
  needs_none = Int(previous) < 128
    or previous.is_space()
    or unicode.script(previous) is :latin | :greek | :cyrillic
  is_shaper and not needs_none
}
