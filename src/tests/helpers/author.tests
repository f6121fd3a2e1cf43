// Generates campaign files, and runs the program on them.
import random
import /src/campaign { Campaign }
import /src/plan { Plan }
import /src/report
import /src/sheet
import ./model { Ad, Idle, Term, searches }

// A pattern is drawn together with the phrases that it stands for, so the model never parses one.
pub data Pattern { text: Text, phrases: List<Text> }

// A line that has to be refused, and something that the message has to say.
pub data Slip { line: Int, hint: Text }

// Draws a campaign file, and notes what it means. Without `has_shorthand`, every pattern is plain
// words, and each group has its own settings. Only an author who `is_careless` makes slips.
pub data Author {
  rng: random.Rng,
  has_shorthand: Bool,
  has_off_groups: Bool,
  is_careless: Bool = false,
  text: Text = "campaign C\n",
  lists: Map<Text, List<Text>> = Map(),  // the complete ones, by name
  slips: List<Slip> = [],
  combinations: List<Int> = [],  // the line of each one in the file
  shared_combinations: Int = 0,
}

// The line that's being written.
pub fn Author.line(self) -> Int { @text.count("\n") + 1 }

fn Author.slip(edit self, hint: Str) { @slips.push(Slip { line: @line(), hint }) }

fn Author.count(edit self, combinations: Int) { @combinations.grow_by(combinations, @line()) }

pub fn Author.retyped(edit self, words: Str) -> Text {
  space = [" ", "  ", "\t", "\u{a0}"][@rng.below(4)]
  [Text(words), words.upper_ascii(), " {words} "][@rng.below(3)].replace(" ", space)
}

pub fn Author.words(edit self, most: Int) -> Pattern {
  words = List.filled_by(1 + @rng.below(most), _ => ["a", "b", "c", "d"][@rng.below(4)]).join(" ")
  is_shouted = @has_shorthand and @rng.below(8) == 0
  Pattern { text: if is_shouted { words.upper_ascii() } else { words }, phrases: [words] }
}

fn Author.choice(edit self, most_words: Int) -> Pattern {
  [words] = @words(most_words).phrases else panic("plain words are one phrase")
  if @lists.has(words) { @slip("\"{words}\"") }
  Pattern { text: @retyped(words), phrases: [words] }
}

fn Author.braces(edit self) -> Pattern {
  var inside = if @lists.size > 0 and @rng.below(2) == 0 {
    number = @rng.below(@lists.size)
    Pattern { text: @retyped(@lists.key_at(number)), phrases: @lists.value_at(number) }
  } else {
    first = @choice(1)
    second = if @rng.below(4) == 0 { Pattern { text: "", phrases: [""] } } else { @choice(2) }
    Pattern { text: "{first.text}|{second.text}", phrases: first.phrases + second.phrases }
  }

  if @rng.below(3) == 0 {
    inside = Pattern { text: "{inside.text}?", phrases: [""] + inside.phrases }
  }

  Pattern { text: "\{{inside.text}}", phrases: inside.phrases }
}

fn Author.pattern(edit self, most_parts: Int) -> Pattern {
  if not @has_shorthand { return @words(3) }
  var text = "", phrases: List<Text> = [""]
  for _ in 0..=@rng.below(most_parts) {
    part = if @rng.below(2) == 0 { @words(1) } else { @braces() }
    text += " {part.text}"
    phrases = phrases.flat_map(start => part.phrases.map(end => Text("{start} {end}".trim())))
  }

  @count(phrases.size)
  Pattern { text, phrases: phrases.filter(phrase => not phrase.is_empty()) }
}

// A careless author names lists with the words that patterns use.
pub fn Author.write_list(edit self) {
  name = if @is_careless { @words(2).phrases[0] } else { "l{@lists.size}" }
  if @lists.has(name) { return }
  @text += "list {name} ="
  var phrases = List<Text>()
  for number in 0..=@rng.below(2) {
    if number > 0 { @text += [",", ", # and\n  "][@rng.below(2)] }
    entry = @pattern(1)
    @text += entry.text
    phrases.extend(entry.phrases)
  }

  @text += "\n"
  @lists[name] = phrases
}

fn Author.write_terms(edit self, start: Str, line_count: Int) -> List<Term> {
  var terms = List<Term>()
  for _ in 0..line_count {
    kind = ["exact", "phrase", "any-order", "any-order"][@rng.below(4)]
    pattern = @pattern(3)
    @text += "{start}{kind} {pattern.text}\n"
    terms.extend(pattern.phrases.map(words => Term { kind, words }))
  }

  terms
}

fn Author.write_setting(edit self, start: Str, value: Int) -> Int? {
  if @has_shorthand and @rng.below(2) == 0 { return none }
  @text += "{start} {value}\n"
  value
}

// Returns what a group is like unless it says otherwise.
pub fn Author.write_top(edit self) -> Ad {
  plain = Ad { name: "", priority: 0, limit: none, keywords: [], exclusions: [] }
  if not @has_shorthand { return plain }
  for _ in 0..@rng.below(3) { @write_list() }
  priority = @write_setting("priority", @rng.below(4) - 1) else 0
  limit = @write_setting("limit", @rng.below(12))
  in_lists = @combinations.size
  exclusions = @write_terms("exclude ", @rng.below(4) - 1)
  @shared_combinations = @combinations.size - in_lists
  Ad { ..plain, priority, limit, exclusions }
}

pub fn Author.write_group(edit self, name: Str, top: Ad) -> Ad {
  if @text.contains("\ngroup ") { @count(@shared_combinations) }
  @text += "group {name}\n"
  is_off = @has_off_groups and @rng.below(3) == 0
  off_place = if is_off { @rng.below(3) } else { -1 }
  if off_place == 0 { @text += " off\n" }
  priority = @write_setting(" priority", @rng.below(4) - 1) else top.priority
  limit = @write_setting(" limit", @rng.below(8)) else top.limit
  keywords = @write_terms(" ", 1 + @rng.below(4))
  if off_place == 1 { @text += " off # for now\n" }
  exclusions = top.exclusions + @write_terms(" exclude ", @rng.below(5) - 2)
  if off_place == 2 { @text += " off\n" }
  if not is_off { return Ad { name, priority, limit, keywords, exclusions } }
  Ad { name, priority, limit, keywords: [], exclusions: [], idle: Idle { keywords, exclusions } }
}

// A test that uses this is run with and without shorthand, and with and without groups that are
// off.
pub fn any_author(seed: u64) -> Author {
  Author {
    rng: random.new(seed),
    has_shorthand: each(false, true),
    has_off_groups: each(false, true),
  }
}

// A generated campaign, as the model knows it and as the program compiled it.
pub data Compiled {
  written: List<Ad>,
  samples: List<Text>,
  source: Campaign,
  plan: Plan,
  csv: Text,
}

pub fn Author.compile(edit self, fewest_groups: Int, most_groups: Int) -> Compiled {
  top = @write_top()
  count = fewest_groups + @rng.below(most_groups - fewest_groups + 1)
  written = List.filled_by(count, number => @write_group("G{number}", top))
  samples = List.filled_by(10, _ => searches[@rng.below(searches.size)])
  source = campaign.parse(@text + samples.map(search => "search {search}\n").join(""))
  compiled = plan.compile(source.groups)
  csv = sheet.to_csv(source.name, compiled.groups, source.vocabulary)
  Compiled { written, samples, source, plan: compiled, csv }
}

fn read_back(ad: Ad, csv: Str) -> Ad {
  var uploaded = Ad { ..ad, keywords: [], exclusions: [] }
  for row in csv.lines() {
    [_, name, words, label] = row.split(',').list() else panic("a row has four cells")
    if name != ad.name { continue }
    kind = label.trim_prefix("Negative ").lower_ascii().replace("broad", "any-order")
    term = Term { kind, words }
    if label.starts_with("Negative") {
      uploaded.exclusions.push(term)
    } else {
      uploaded.keywords.push(term)
    }
  }

  uploaded
}

// `uploaded` are the groups as they were read back from the sheet. `report` is the verbose one.
pub data Run {
  written: List<Ad>,
  uploaded: List<Ad>,
  samples: List<Text>,
  report: Text,
  brief: Text,
}

pub fn run(seed: u64, most_groups: Int = 5) -> Run {
  var author = any_author(seed)
  Compiled { written, samples, source, plan, csv } = author.compile(2, most_groups)
  Run {
    written,
    uploaded: written.map(ad => read_back(ad, csv)),
    samples,
    report: report.write(source, plan, true),
    brief: report.write(source, plan, false),
  }
}
