// Generated keywords and searches. They use so few words that they often overlap.
import ./keyword { Keyword, Match, Word }

pub type SmallWord = Int where 1 <= it <= 4

pub data SmallKeyword { kind: Match, first: SmallWord, second: SmallWord?, third: SmallWord? }

pub fn SmallKeyword.keyword(self) -> Keyword {
  words = [some(@first), @second, @third].filter_map(word => word.map(number => Word(number)))
  Keyword { kind: @kind, words }
}
