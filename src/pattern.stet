// Expands a pattern, such as `{buy|order} {colour?} shoes`, into the phrases that it stands for.
import unicode
import ./budget { Budget, Limit }
import ./keyword { Word }
import ./reading { TextError, choice_key, name_key, pattern_words }
import ./vocabulary { Vocabulary }

pub type Phrase = List<Word>

// The word lists that are complete.
pub type Lists {
  entries: Map<Text, Frozen<List<Phrase>>>,  // by `name_key` of the list's name
  names: Map<Text, Text>,                    // as they were written, by `choice_key`
}

pub fn Lists.new() -> Lists { Lists { entries: Map(), names: Map() } }

pub fn Lists.has(self, name: Str) -> Bool { @entries.has(name_key(name)) }

pub fn Lists.add(edit self, name: Str, take phrases: List<Phrase>) {
  @entries[name_key(name)] = Frozen.of(phrases)
  @names[choice_key(name)] = name
}

pub type PatternError =
  | too_many(Limit)
  | unclosed_brace
  | joined_brace
  | unknown_list(Text)
  | list_as_choice(Text)

pub fn PatternError.message(self) -> Text {
  match self {
    :too_many(limit) => "this line takes the file over its limit of {limit.with_commas()} "
      + "combinations: use fewer or shorter lists, or split the campaign into several files"
    :unclosed_brace => "a \{ is never closed"
    :joined_brace => "braces stand for whole words, so put spaces around them"
    :unknown_list(name) => "no list called \"{name}\" is defined above this line"
    :list_as_choice(name) => "\"{name}\" is a list, so it can't be a choice: write \{{name}} in a "
      + "pattern of its own, or \{{name}?} to make it optional, or rename the list if you meant "
      + "the word"
  }
}

// One part of a pattern. It shares a list's entries, so that a pattern that's too large can be
// refused without copying them.
type Slot { choices: Frozen<List<Phrase>>, is_optional: Bool = false }

fn Slot.size(self) -> Int {
  @choices.value.size + if @is_optional { 1 } else { 0 }
}

// Leaving the part out comes first.
fn Slot.choice(self, number: Int) -> [Word] {
  if not @is_optional { return @choices.value[number] }
  if number == 0 { [] } else { @choices.value[number - 1] }
}

// A pattern that has been read, and whose combinations have been taken from the budget.
type Pattern { slots: List<Slot>, count: Size }

// Returns the phrases of a line's patterns. None is expanded until all are known to fit the budget.
pub fn expand(
  line: [Str],
  lists: Lists,
  edit vocabulary: Vocabulary,
  edit budget: Budget,
) -> List<Phrase> {
  claim if succeeds { result.size <= budget.spent - old budget.spent }

  var patterns = List<Pattern>()
  for text in line {
    invariant patterns.sum(pattern => pattern.count) == budget.spent - old budget.spent

    slots = read_slots(text, lists, edit vocabulary)
    count = combination_count(slots) else fail PatternError.too_many(budget.limit)
    if not budget.spend(count) { fail PatternError.too_many(budget.limit) }
    if slots.all(slot => slot.choices.value.all(choice => choice.is_empty())) {
      fail TextError.no_words
    }

    patterns.push(Pattern { slots, count })
  }

  var phrases = List<Phrase>()
  for at, pattern in patterns {
    invariant phrases.size <= patterns[..at].sum(done => done.count)

    phrases.append(pattern.phrases())
  }

  phrases
}

// Returns every way of filling in the pattern that leaves at least one word. The last choice in the
// pattern varies fastest.
fn Pattern.phrases(self) -> List<Phrase> {
  claim result.size <= @count

  var phrases = List<Phrase>()
  phrases.reserve(@count)
  for number in 0..@count {
    var phrase = Phrase(), stride = @count
    for slot in @slots {
      stride /= slot.size()
      phrase.extend(slot.choice(number / stride % slot.size()))
    }

    if not phrase.is_empty() { phrases.push(phrase) }
  }

  phrases
}

// Returns none if there are too many to count.
fn combination_count(slots: [Slot]) -> Size? {
  var count: Size = 1
  for slot in slots { count = try Size.of(try count.checked_mul(slot.size())) }
  count
}

// Returns the choices for each part of the pattern. Plain words are a part with a single choice.
fn read_slots(pattern: Str, lists: Lists, edit vocabulary: Vocabulary) -> List<Slot> {
  var slots = List<Slot>(), rest = pattern
  loop {
    (plain, opened) = rest.cut('{')
    slots.push(Slot { choices: Frozen.of([pattern_words(plain, edit vocabulary)]) })
    braced = opened else return slots
    (inside, some(after)) = braced.cut('}') else fail PatternError.unclosed_brace
    if not (is_gap(plain.char_list().last()) and is_gap(after.chars.first())) {
      fail PatternError.joined_brace
    }

    slots.push(read_choices(unicode.trim(inside), lists, edit vocabulary))
    rest = after
  }
}

fn is_gap(neighbor: Char?) -> Bool { neighbor?.is_space() else true }

// Reads what's between braces: a list's name or `a|b`, with a ? after it if it may be left out.
fn read_choices(inside: Str, lists: Lists, edit vocabulary: Vocabulary) -> Slot {
  body = inside.trim_suffix("?")
  is_optional = inside.ends_with("?")
  if not body.has('|') {
    entries = lists.entries.get(name_key(body)) else fail PatternError.unknown_list(body)
    return Slot { choices: entries, is_optional }
  }

  choices = body.split('|').map(choice => {
    if lists.names.get(choice_key(choice)) is some(name) { fail PatternError.list_as_choice(name) }
    pattern_words(choice, edit vocabulary)
  })

  Slot { choices: Frozen.of(choices), is_optional }
}
