// Gives each word a number, so that the rest of the program compares numbers and not text.
import ./keyword { Keyword, Word }

pub type Vocabulary { spellings: Set<Text> }

// The first word is `keyword.other_word`.
pub fn Vocabulary.new() -> Vocabulary { Vocabulary { spellings: Set.of(["*"]) } }

// Returns the number of a word that `reading` has spelled, and gives it one if it's new.
pub fn Vocabulary.word(edit self, spelling: Str) -> Word {
  @spellings.add(spelling)
  @find(spelling) else panic("the word was just added")
}

pub fn Vocabulary.find(self, spelling: Str) -> Word? { @spellings.position(spelling) }

pub spec fn Vocabulary.spelling(self, words: [Word]) -> [u8] {
  words.map(word => if word < @spellings.size { @spellings.key_at(word)[..] } else { "" }).join(" ")
}

pub fn Vocabulary.spell(self, words: [Word]) -> Text {
  claim result == @spelling(words)

  words.map(word => @spellings.key_at(word)[..]).join(" ")
}

pub fn Vocabulary.describe(self, keyword: Keyword) -> Text {
  "{keyword.kind.label} \"{@spell(keyword.words)}\""
}
