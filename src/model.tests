// Checks whole runs against the spec's rules. The model works on text, by brute force, and shares
// no code with the program: it reads the sheet back, and tries every short search on it.
import random
import ./campaign
import ./plan
import ./report
import ./sheet

data Term { kind: Text, words: Text }
data Ad { name: Text, priority: Int, limit: Int?, keywords: List<Term>, exclusions: List<Term> }

fn Term.hits(self, search: Str) -> Bool {
  match @kind {
    "exact" => search == @words
    "phrase" => " {search} ".contains(" {@words} ")
    else => @words.words().all(word => search.words().has(word))
  }
}

fn Ad.takes(self, search: Str) -> Bool {
  @keywords.any(term => term.hits(search)) and not @exclusions.any(term => term.hits(search))
}

// Every search of up to four words. No keyword has the word z.
fn short_searches() -> List<Text> {
  var found: List<Text> = ["a", "b", "c", "d", "z"]
  for at in 0..5 + 25 + 125 {
    for word in "abcdz".chars { found.push("{found[at]} {word}") }
  }

  found
}

const searches = short_searches()

// A pattern is drawn together with the phrases that it stands for, so the model never parses one.
data Pattern { text: Text, phrases: List<Text> }

// Draws a campaign file, and notes what it means. Without `has_shorthand`, every pattern is plain
// words, and each group has its own settings.
type Author {
  rng: random.Rng,
  has_shorthand: Bool,
  text: Text = "campaign C\n",
  lists: List<List<Text>> = [],  // The first is called l0.
}

fn Author.words(edit self, most: Int) -> Pattern {
  words = List.filled_by(1 + @rng.below(most), _ => ["a", "b", "c", "d"][@rng.below(4)]).join(" ")
  is_shouted = @has_shorthand and @rng.below(8) == 0
  Pattern { text: if is_shouted { words.upper_ascii() } else { words }, phrases: [words] }
}

fn Author.braces(edit self) -> Pattern {
  var inside = if @lists.size > 0 and @rng.below(2) == 0 {
    number = @rng.below(@lists.size)
    Pattern { text: "{["l", "L"][@rng.below(2)]}{number}", phrases: @lists[number] }
  } else {
    first = @words(1)
    second = if @rng.below(4) == 0 { Pattern { text: "", phrases: [""] } } else { @words(2) }
    Pattern { text: "{first.text}|{second.text}", phrases: first.phrases + second.phrases }
  }

  if @rng.below(3) == 0 {
    inside = Pattern { text: "{inside.text}?", phrases: [""] + inside.phrases }
  }

  Pattern { text: "\{{inside.text}}", phrases: inside.phrases }
}

fn Author.pattern(edit self, most_parts: Int) -> Pattern {
  if not @has_shorthand { return @words(3) }
  var text = "", phrases: List<Text> = [""]
  for _ in 0..=@rng.below(most_parts) {
    part = if @rng.below(2) == 0 { @words(1) } else { @braces() }
    text += " {part.text}"
    phrases = phrases.flat_map(start => part.phrases.map(end => Text("{start} {end}".trim())))
  }

  Pattern { text, phrases: phrases.filter(phrase => not phrase.is_empty()) }
}

fn Author.write_list(edit self) {
  entries = List.filled_by(1 + @rng.below(2), _ => @pattern(1))
  comma = [",", ", # and\n  "][@rng.below(2)]
  @text += "list l{@lists.size} = {entries.map(entry => entry.text).join(comma)}\n"
  @lists.push(entries.flat_map(entry => entry.phrases))
}

fn Author.write_terms(edit self, start: Str, line_count: Int) -> List<Term> {
  var terms = List<Term>()
  for _ in 0..line_count {
    kind = ["exact", "phrase", "any-order", "any-order"][@rng.below(4)]
    pattern = @pattern(3)
    @text += "{start}{kind} {pattern.text}\n"
    terms.extend(pattern.phrases.map(words => Term { kind, words }))
  }

  terms
}

fn Author.write_setting(edit self, start: Str, value: Int) -> Int? {
  if @has_shorthand and @rng.below(2) == 0 { return none }
  @text += "{start} {value}\n"
  value
}

// Returns what a group is like unless it says otherwise.
fn Author.write_top(edit self) -> Ad {
  plain = Ad { name: "", priority: 0, limit: none, keywords: [], exclusions: [] }
  if not @has_shorthand { return plain }
  for _ in 0..@rng.below(3) { @write_list() }
  priority = @write_setting("priority", @rng.below(4) - 1) else 0
  limit = @write_setting("limit", @rng.below(12))
  Ad { ..plain, priority, limit, exclusions: @write_terms("exclude ", @rng.below(4) - 1) }
}

fn Author.write_group(edit self, name: Str, top: Ad) -> Ad {
  @text += "group {name}\n"
  priority = @write_setting(" priority", @rng.below(4) - 1) else top.priority
  limit = @write_setting(" limit", @rng.below(8)) else top.limit
  keywords = @write_terms(" ", 1 + @rng.below(4))
  exclusions = top.exclusions + @write_terms(" exclude ", @rng.below(5) - 2)
  Ad { name, priority, limit, keywords, exclusions }
}

fn read_back(ad: Ad, csv: Str) -> Ad {
  var uploaded = Ad { ..ad, keywords: [], exclusions: [] }
  for row in csv.lines() {
    [_, name, words, label] = row.split(',').list() else panic("a row has four cells")
    if name != ad.name { continue }
    kind = label.trim_prefix("Negative ").lower_ascii().replace("broad", "any-order")
    term = Term { kind, words }
    if label.starts_with("Negative") {
      uploaded.exclusions.push(term)
    } else {
      uploaded.keywords.push(term)
    }
  }

  uploaded
}

data Run { written: List<Ad>, uploaded: List<Ad>, samples: List<Text>, report: Text }

// Each test is run both with and without shorthand.
fn run(seed: u64) -> Run {
  var author = Author { rng: random.new(seed), has_shorthand: each(false, true) }
  top = author.write_top()
  written = List.filled_by(2 + author.rng.below(4), number => author.write_group("G{number}", top))
  samples = List.filled_by(10, _ => searches[author.rng.below(searches.size)])
  source = campaign.parse(author.text + samples.map(search => "search {search}\n").join(""))
  compiled = plan.compile(source.groups)
  csv = sheet.to_csv(source.name, compiled.groups, source.vocabulary)
  uploaded = written.map(ad => read_back(ad, csv))
  Run { written, uploaded, samples, report: report.write(source, compiled, true) }
}

test "a group gains no search, and only loses one to a higher group that gets it" (seed: u64) {
  Run { written, uploaded, .. } = run(seed)
  for search in searches {
    for at, ad in uploaded {
      if ad.takes(search) {
        expect written[at].takes(search)
      } else if written[at].takes(search) {
        expect uploaded.any(other => other.priority > ad.priority and other.takes(search))
      }
    }
  }
}

test "a keyword is missing only if one that's in the sheet has all its searches" (seed: u64) {
  Run { written, uploaded, .. } = run(seed)
  for at, ad in written {
    for term in ad.keywords {
      wanted = [term.words] + searches.filter(search => term.hits(search))
      expect uploaded[at].keywords.any(kept => wanted.all(search => kept.hits(search)))
    }
  }
}

test "two groups are listed, with a true example, just when a search reaches both" (seed: u64) {
  Run { written, uploaded, report: printed, .. } = run(seed)
  for at, later in uploaded {
    for earlier in uploaded[..at] {
      (first, second) = if later.priority > earlier.priority {
        (later, earlier)
      } else {
        (earlier, later)
      }

      if printed.cut_text("  {first.name} and {second.name} both get \"").1 is some(rest) {
        example = rest.cut('"').0
        expect first.takes(example) and second.takes(example)

        // Only an exclusion that was written by hand can stand in the way of a priority.
        expect first.priority == second.priority
          or written.any(ad => ad.name == first.name and ad.exclusions.size > 0)
      } else {
        expect not searches.any(search => first.takes(search) and second.takes(search))
      }
    }
  }
}

test "a group is reported just when it has more rows than its limit" (seed: u64) {
  Run { uploaded, report: printed, .. } = run(seed)
  for ad in uploaded {
    rows = ad.keywords.size + ad.exclusions.size
    expect printed.contains("\n  {ad.name} has {rows} row")
      == (ad.limit is some(limit) and rows > limit)
  }
}

test "a trace names the groups that the sheet sends the search to" (seed: u64) {
  Run { uploaded, samples, report: printed, .. } = run(seed)
  for search in samples {
    names = uploaded.filter(ad => ad.takes(search)).map(ad => ad.name)
    outcome = if names.is_empty() { "no ad" } else { names.join(" and ") }
    warning = if names.size > 1 { " (overlap)" } else { "" }
    expect printed.contains("\n  \"{search}\" -> {outcome}{warning}\n")
  }
}
