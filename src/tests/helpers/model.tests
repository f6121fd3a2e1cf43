// The spec's rules, worked out on text and by brute force. This shares no code with the program.
import ./sections { lines_under }

pub data Term { kind: Text, words: Text }

pub data Ad {
  name: Text,
  priority: Int,
  limit: Int?,
  keywords: List<Term>,
  exclusions: List<Term>,
  idle: Idle? = none,  // if the group is off, its terms are here instead
}

pub data Idle { keywords: List<Term>, exclusions: List<Term> }

pub fn Term.hits(self, search: Str) -> Bool {
  match @kind {
    "exact" => search == @words
    "phrase" => " {search} ".contains(" {@words} ")
    else => @words.words().all(word => search.words().has(word))
  }
}

pub fn Term.shown(self) -> Text { "{@kind} \"{@words}\"" }

pub fn read_term(shown: Str) -> Term {
  [kind, words, _] = shown.split('"').list() else panic("a keyword is shown in quotes")
  Term { kind: kind.trim(), words }
}

// The search that has the term's words and as little else as its kind allows. An exclusion that
// matches it matches all of the term's searches.
pub fn Term.loosest_search(self) -> Text {
  match @kind {
    "exact" => @words
    "phrase" => "z {@words} z"
    else => "z {@words.replace(" ", " z ")} z"
  }
}

pub fn Ad.takes(self, search: Str) -> Bool {
  @keywords.any(term => term.hits(search)) and not @exclusions.any(term => term.hits(search))
}

pub fn Ad.is_off(self) -> Bool { @idle is not none }

pub fn Ad.switched_on(self) -> Ad {
  idle = @idle else return self
  Ad { ..self, keywords: idle.keywords, exclusions: idle.exclusions, idle: none }
}

// What follows the group's name, in each line that's about it.
pub fn Ad.lines_under(self, title: Str, printed: Str) -> List<Text> {
  lines_under(title, printed)
    .filter_map(line => line.strip_prefix("{@name}: ").map(rest => Text(rest)))
}

// Every search of up to four words. No keyword has the word z.
fn short_searches() -> List<Text> {
  var found: List<Text> = ["a", "b", "c", "d", "z"]
  for at in 0..5 + 25 + 125 {
    for word in "abcdz".chars { found.push("{found[at]} {word}") }
  }

  found
}

pub const searches = short_searches()

// Each true way of saying why the group turns the search away. An added exclusion is only the
// reason if the group would have had the search without the added ones.
pub fn reasons(search: Str, uploaded: Ad, written: Ad) -> List<Text> {
  origin = if written.takes(search) { "added" } else { "its own" }
  uploaded.exclusions
    .filter(term => term.hits(search) and written.exclusions.has(term) == (origin == "its own"))
    .map(term => "blocked by {origin} {term.shown()}")
}

// The two groups that an overlap's line starts with.
pub fn pair_in(line: Str, ads: [Ad]) -> (Ad, Ad) {
  [first, _, second, ..] = line.words().list() else panic("the line names two groups")
  (ads[first[1..].to_int() else -1], ads[second[1..].to_int() else -1])
}
