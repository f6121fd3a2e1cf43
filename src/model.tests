// Checks whole runs against the spec's rules. The model works on text, by brute force, and shares
// no code with the program: it reads the sheet back, and tries every short search on it.
import random
import ./campaign
import ./live
import ./plan
import ./report
import ./sheet
import ./update

data Term { kind: Text, words: Text }

data Ad {
  name: Text,
  priority: Int,
  limit: Int?,
  keywords: List<Term>,
  exclusions: List<Term>,
  idle: Idle? = none,  // if the group is off, its terms are here instead
}

data Idle { keywords: List<Term>, exclusions: List<Term> }

fn Term.hits(self, search: Str) -> Bool {
  match @kind {
    "exact" => search == @words
    "phrase" => " {search} ".contains(" {@words} ")
    else => @words.words().all(word => search.words().has(word))
  }
}

fn Ad.takes(self, search: Str) -> Bool {
  @keywords.any(term => term.hits(search)) and not @exclusions.any(term => term.hits(search))
}

fn Ad.is_off(self) -> Bool { @idle is not none }

fn Ad.switched_on(self) -> Ad {
  idle = @idle else return self
  Ad { ..self, keywords: idle.keywords, exclusions: idle.exclusions, idle: none }
}

// Every search of up to four words. No keyword has the word z.
fn short_searches() -> List<Text> {
  var found: List<Text> = ["a", "b", "c", "d", "z"]
  for at in 0..5 + 25 + 125 {
    for word in "abcdz".chars { found.push("{found[at]} {word}") }
  }

  found
}

const searches = short_searches()

// A pattern is drawn together with the phrases that it stands for, so the model never parses one.
data Pattern { text: Text, phrases: List<Text> }

// A line that has to be refused, and something that the message has to say.
data Slip { line: Int, hint: Text }

// Draws a campaign file, and notes what it means. Without `has_shorthand`, every pattern is plain
// words, and each group has its own settings. Only an author who `is_careless` makes slips.
type Author {
  rng: random.Rng,
  has_shorthand: Bool,
  has_off_groups: Bool,
  is_careless: Bool = false,
  text: Text = "campaign C\n",
  lists: Map<Text, List<Text>> = Map(),  // the complete ones, by name
  slips: List<Slip> = [],
  combinations: List<Int> = [],  // the line of each one in the file
  shared_combinations: Int = 0,
}

// The line that's being written.
fn Author.line(self) -> Int { @text.count("\n") + 1 }

fn Author.slip(edit self, hint: Str) { @slips.push(Slip { line: @line(), hint }) }

fn Author.count(edit self, combinations: Int) { @combinations.grow_by(combinations, @line()) }

fn Author.retyped(edit self, words: Str) -> Text {
  space = [" ", "  ", "\t", "\u{a0}"][@rng.below(4)]
  [Text(words), words.upper_ascii(), " {words} "][@rng.below(3)].replace(" ", space)
}

fn Author.words(edit self, most: Int) -> Pattern {
  words = List.filled_by(1 + @rng.below(most), _ => ["a", "b", "c", "d"][@rng.below(4)]).join(" ")
  is_shouted = @has_shorthand and @rng.below(8) == 0
  Pattern { text: if is_shouted { words.upper_ascii() } else { words }, phrases: [words] }
}

fn Author.choice(edit self, most_words: Int) -> Pattern {
  [words] = @words(most_words).phrases else panic("plain words are one phrase")
  if @lists.has(words) { @slip("\"{words}\"") }
  Pattern { text: @retyped(words), phrases: [words] }
}

fn Author.braces(edit self) -> Pattern {
  var inside = if @lists.size > 0 and @rng.below(2) == 0 {
    number = @rng.below(@lists.size)
    Pattern { text: @retyped(@lists.key_at(number)), phrases: @lists.value_at(number) }
  } else {
    first = @choice(1)
    second = if @rng.below(4) == 0 { Pattern { text: "", phrases: [""] } } else { @choice(2) }
    Pattern { text: "{first.text}|{second.text}", phrases: first.phrases + second.phrases }
  }

  if @rng.below(3) == 0 {
    inside = Pattern { text: "{inside.text}?", phrases: [""] + inside.phrases }
  }

  Pattern { text: "\{{inside.text}}", phrases: inside.phrases }
}

fn Author.pattern(edit self, most_parts: Int) -> Pattern {
  if not @has_shorthand { return @words(3) }
  var text = "", phrases: List<Text> = [""]
  for _ in 0..=@rng.below(most_parts) {
    part = if @rng.below(2) == 0 { @words(1) } else { @braces() }
    text += " {part.text}"
    phrases = phrases.flat_map(start => part.phrases.map(end => Text("{start} {end}".trim())))
  }

  @count(phrases.size)
  Pattern { text, phrases: phrases.filter(phrase => not phrase.is_empty()) }
}

// A careless author names lists with the words that patterns use.
fn Author.write_list(edit self) {
  name = if @is_careless { @words(2).phrases[0] } else { "l{@lists.size}" }
  if @lists.has(name) { return }
  @text += "list {name} ="
  var phrases = List<Text>()
  for number in 0..=@rng.below(2) {
    if number > 0 { @text += [",", ", # and\n  "][@rng.below(2)] }
    entry = @pattern(1)
    @text += entry.text
    phrases.extend(entry.phrases)
  }

  @text += "\n"
  @lists[name] = phrases
}

fn Author.write_terms(edit self, start: Str, line_count: Int) -> List<Term> {
  var terms = List<Term>()
  for _ in 0..line_count {
    kind = ["exact", "phrase", "any-order", "any-order"][@rng.below(4)]
    pattern = @pattern(3)
    @text += "{start}{kind} {pattern.text}\n"
    terms.extend(pattern.phrases.map(words => Term { kind, words }))
  }

  terms
}

fn Author.write_setting(edit self, start: Str, value: Int) -> Int? {
  if @has_shorthand and @rng.below(2) == 0 { return none }
  @text += "{start} {value}\n"
  value
}

// Returns what a group is like unless it says otherwise.
fn Author.write_top(edit self) -> Ad {
  plain = Ad { name: "", priority: 0, limit: none, keywords: [], exclusions: [] }
  if not @has_shorthand { return plain }
  for _ in 0..@rng.below(3) { @write_list() }
  priority = @write_setting("priority", @rng.below(4) - 1) else 0
  limit = @write_setting("limit", @rng.below(12))
  in_lists = @combinations.size
  exclusions = @write_terms("exclude ", @rng.below(4) - 1)
  @shared_combinations = @combinations.size - in_lists
  Ad { ..plain, priority, limit, exclusions }
}

fn Author.write_group(edit self, name: Str, top: Ad) -> Ad {
  if @text.contains("\ngroup ") { @count(@shared_combinations) }
  @text += "group {name}\n"
  is_off = @has_off_groups and @rng.below(3) == 0
  off_place = if is_off { @rng.below(3) } else { -1 }
  if off_place == 0 { @text += " off\n" }
  priority = @write_setting(" priority", @rng.below(4) - 1) else top.priority
  limit = @write_setting(" limit", @rng.below(8)) else top.limit
  keywords = @write_terms(" ", 1 + @rng.below(4))
  if off_place == 1 { @text += " off # for now\n" }
  exclusions = top.exclusions + @write_terms(" exclude ", @rng.below(5) - 2)
  if off_place == 2 { @text += " off\n" }
  if not is_off { return Ad { name, priority, limit, keywords, exclusions } }
  Ad { name, priority, limit, keywords: [], exclusions: [], idle: Idle { keywords, exclusions } }
}

// A test that uses this is run with and without shorthand, and with and without groups that are
// off.
fn any_author(seed: u64) -> Author {
  Author {
    rng: random.new(seed),
    has_shorthand: each(false, true),
    has_off_groups: each(false, true),
  }
}

test "a file is refused at its first slip, and otherwise means just what was written" (seed: u64) {
  var author = Author {
    rng: random.new(seed),
    has_shorthand: true,
    has_off_groups: each(false, true),
    is_careless: true,
  }

  top = author.write_top()
  written = List.filled_by(1 + author.rng.below(3), number => {
    if author.rng.below(3) == 0 { author.write_list() }
    author.write_group("G{number}", top)
  })

  total = author.combinations.size
  limit = each(total, total - 1, author.rng.below(total))
  if author.combinations.get(limit) is some(line) {
    author.slips.push(Slip { line, hint: "limit of {limit.with_commas()} combinations" })
  }

  source = campaign.parse(author.text, limit) catch e {
    expect e.line == author.slips.map(slip => slip.line).min()
    expect author.slips.any(slip => slip.line == e.line and e.message.contains(slip.hint))
    return
  }

  expect author.slips == []
  expect source.groups.map(group => group.is_off) == written.map(ad => ad.is_off())
  idle = written.filter(ad => ad.is_off()).map(ad => ad.switched_on())
  expect (source.groups + source.off_groups).map(group => {
    (group.keywords + group.exclusions).map(keyword => source.vocabulary.describe(keyword))
  }) == (written + idle).map(ad => (ad.keywords + ad.exclusions).map(term => term.shown()))
}

fn refused_line(text: Str) -> Int? {
  _ = campaign.parse(text) catch e { return e.line }
  none
}

test "no line of a group is taken for an entry after a stray comma" (seed: u64) {
  var author = any_author(seed)
  top = author.write_top()
  first_line = author.line()
  for number in 0..2 { _ = author.write_group("G{number}", top) }
  lines = author.text.lines()
  for at in first_line..lines.size {
    if lines[at].starts_with("group ") { continue }
    gap = ["", "\n", " # a note\n"][author.rng.below(3)]
    above = "{lines[..at].join("\n")}\nlist stray = a,{["", "\n b,"][author.rng.below(2)]}\n{gap}"
    line = lines[at].replace(" ", [" ", "\t", "\u{a0}"][author.rng.below(3)])
    expect refused_line("{above}{line}\n{lines[at + 1..].join("\n")}") == above.count("\n") + 1
  }
}

fn read_back(ad: Ad, csv: Str) -> Ad {
  var uploaded = Ad { ..ad, keywords: [], exclusions: [] }
  for row in csv.lines() {
    [_, name, words, label] = row.split(',').list() else panic("a row has four cells")
    if name != ad.name { continue }
    kind = label.trim_prefix("Negative ").lower_ascii().replace("broad", "any-order")
    term = Term { kind, words }
    if label.starts_with("Negative") {
      uploaded.exclusions.push(term)
    } else {
      uploaded.keywords.push(term)
    }
  }

  uploaded
}

data Run { written: List<Ad>, uploaded: List<Ad>, samples: List<Text>, report: Text, brief: Text }

fn run(seed: u64, most_groups: Int = 5) -> Run {
  var author = any_author(seed)
  top = author.write_top()
  count = 2 + author.rng.below(most_groups - 1)
  written = List.filled_by(count, number => author.write_group("G{number}", top))
  samples = List.filled_by(10, _ => searches[author.rng.below(searches.size)])
  source = campaign.parse(author.text + samples.map(search => "search {search}\n").join(""))
  compiled = plan.compile(source.groups)
  csv = sheet.to_csv(source.name, compiled.groups, source.vocabulary)
  uploaded = written.map(ad => read_back(ad, csv))
  Run {
    written,
    uploaded,
    samples,
    report: report.write(source, compiled, true),
    brief: report.write(source, compiled, false),
  }
}

test "a group gains no search, and only loses one to a higher group that gets it" (seed: u64) {
  Run { written, uploaded, .. } = run(seed)
  for search in searches {
    for at, ad in uploaded {
      if ad.takes(search) {
        expect written[at].takes(search)
      } else if written[at].takes(search) {
        expect uploaded.any(other => other.priority > ad.priority and other.takes(search))
      }
    }
  }
}

test "the words of any keyword that was written only reach the highest groups" (seed: u64) {
  Run { written, uploaded, .. } = run(seed)
  for term in written.flat_map(ad => ad.keywords) {
    top = written.filter(ad => ad.takes(term.words)).map(ad => ad.priority).max()
    expect uploaded.all(ad => ad.priority == top or not ad.takes(term.words))
  }
}

test "a keyword is missing only if one that's in the sheet has all its searches" (seed: u64) {
  Run { written, uploaded, .. } = run(seed)
  for at, ad in written {
    for term in ad.keywords {
      wanted = [term.words] + searches.filter(search => term.hits(search))
      expect uploaded[at].keywords.any(kept => wanted.all(search => kept.hits(search)))
    }
  }
}

test "two groups are listed, with a true example, just when a search reaches both" (seed: u64) {
  Run { written, uploaded, report: printed, .. } = run(seed)
  for at, later in uploaded {
    for earlier in uploaded[..at] {
      (first, second) = if later.priority > earlier.priority {
        (later, earlier)
      } else {
        (earlier, later)
      }

      if printed.cut_text("  {first.name} and {second.name} both get \"").1 is some(rest) {
        example = rest.cut('"').0
        expect first.takes(example) and second.takes(example)

        // Only an exclusion that was written by hand can stand in the way of a priority.
        expect first.priority == second.priority
          or written.any(ad => ad.name == first.name and ad.exclusions.size > 0)
      } else {
        expect not searches.any(search => first.takes(search) and second.takes(search))
      }
    }
  }
}

test "a group that's off has no row, and is only named in the table and the traces" (seed: u64) {
  Run { uploaded, report: printed, .. } = run(seed)
  for ad in uploaded.filter(one => one.is_off()) {
    expect ad.keywords == [] and ad.exclusions == []
    for line in printed.lines().filter(one => one.contains(ad.name)) {
      expect line.starts_with("{ad.name} (off) ")
        or line == "    {ad.name}: would match, but is off"
    }
  }
}

test "switching groups off gives the same sheet as deleting them" (seed: u64) {
  var author = Author {
    rng: random.new(seed),
    has_shorthand: each(false, true),
    has_off_groups: true,
  }

  top = author.write_top()
  var without = copy author.text
  for number in 0..5 {
    start = author.text.size
    if not author.write_group("G{number}", top).is_off() { without += author.text[start..] }
  }

  sheets = [copy author.text, without].map(text => {
    // A file needs at least one group.
    source = campaign.parse(text + "group Last\n exact a\n")
    sheet.to_csv(source.name, plan.compile(source.groups).groups, source.vocabulary)
  })

  expect sheets[0] == sheets[1]
}

test "a group is reported just when it has more rows than its limit" (seed: u64) {
  Run { uploaded, report: printed, .. } = run(seed)
  for ad in uploaded {
    rows = ad.keywords.size + ad.exclusions.size
    expect printed.contains("\n  {ad.name} has {rows} row")
      == (ad.limit is some(limit) and rows > limit)
  }
}

test "a trace names the groups that the sheet sends the search to" (seed: u64) {
  Run { uploaded, samples, report: printed, .. } = run(seed)
  for search in samples {
    names = uploaded.filter(ad => ad.takes(search)).map(ad => ad.name)
    outcome = if names.is_empty() { "no ad" } else { names.join(" and ") }
    warning = if names.size > 1 { " (overlap)" } else { "" }
    expect printed.contains("\n  \"{search}\" -> {outcome}{warning}\n")
  }
}

fn lines_under(title: Str, printed: Str) -> List<Text> {
  (_, some(rest)) = printed.cut_text("\n{title}\n") else return []
  rest.cut_text("\n\n").0.lines().map(line => Text(line.trim_prefix("  ")))
}

// What follows the group's name, in each line that's about it.
fn Ad.lines_under(self, title: Str, printed: Str) -> List<Text> {
  lines_under(title, printed)
    .filter_map(line => line.strip_prefix("{@name}: ").map(rest => Text(rest)))
}

fn Term.shown(self) -> Text { "{@kind} \"{@words}\"" }

fn read_term(shown: Str) -> Term {
  [kind, words, _] = shown.split('"').list() else panic("a keyword is shown in quotes")
  Term { kind: kind.trim(), words }
}

// The search that has the term's words and as little else as its kind allows. An exclusion that
// matches it matches all of the term's searches.
fn Term.loosest_search(self) -> Text {
  match @kind {
    "exact" => @words
    "phrase" => "z {@words} z"
    else => "z {@words.replace(" ", " z ")} z"
  }
}

test "the keywords in the sheet and those listed as dropped are just those written" (seed: u64) {
  Run { written, uploaded, report: printed, .. } = run(seed)
  for at, ad in uploaded {
    var accounted = ad.keywords.map(term => term.shown())
    for line in ad.lines_under("Dropped keywords", printed) {
      (dropped, some(cover)) = line.cut_text(" is covered by ") else panic("it names a cover")
      expect ad.keywords.has(read_term(cover))
      expect read_term(cover).hits(read_term(dropped).loosest_search())
      accounted.push(dropped)
    }

    expect accounted.sorted() == written[at].keywords.map(term => term.shown()).sorted()
    for term in ad.keywords {
      expect ad.keywords.count(other => other.hits(term.loosest_search())) == 1
    }
  }
}

// The exclusions in the sheet that nobody wrote.
fn added_to(uploaded: Ad, written: Ad) -> List<Term> {
  uploaded.exclusions.filter(term => not written.exclusions.has(term))
}

test "the summary and the added exclusions agree with the sheet" (seed: u64) {
  Run { written, uploaded, report: printed, .. } = run(seed)
  for at, ad in uploaded {
    added = added_to(ad, written[at])
    expect ad.lines_under("Added exclusions", printed) == added.map(term => term.shown())
    expect ad.exclusions.last_items(added.size) == added

    sizes = "{ad.keywords.size} {ad.exclusions.size} {ad.keywords.size + ad.exclusions.size}"
    limit = if ad.limit is some(rows) { "{rows}" } else { "-" }
    dropped = written[at].keywords.size - ad.keywords.size
    row = printed.lines()[at + 1].replace(",", "").words().list().join(" ")
    if ad.is_off() {
      expect row == "{ad.name} (off) {ad.priority} 0 0 0 {limit} 0 0"
    } else {
      expect row == "{ad.name} {ad.priority} {sizes} {limit} {dropped} {added.size}"
    }
  }
}

// Each true way of saying why the group turns the search away. An added exclusion is only the
// reason if the group would have had the search without the added ones.
fn reasons(search: Str, uploaded: Ad, written: Ad) -> List<Text> {
  origin = if written.takes(search) { "added" } else { "its own" }
  uploaded.exclusions
    .filter(term => term.hits(search) and written.exclusions.has(term) == (origin == "its own"))
    .map(term => "blocked by {origin} {term.shown()}")
}

test "a trace shows each group's first matching keyword, and what blocks it" (seed: u64) {
  Run { written, uploaded, samples, report: printed, .. } = run(seed)
  var lines = lines_under("Sample searches", printed).reversed()
  for search in samples {
    expect lines.pop() is some(headline) and headline.starts_with("\"{search}\" -> ")
    for at, ad in uploaded {
      term = ad.keywords.first_where(keyword => keyword.hits(search)) else continue
      matched = "  {ad.name}: matches {term.shown()}"
      line = lines.pop() else ""
      if ad.takes(search) {
        expect line == matched
      } else {
        expect reasons(search, ad, written[at]).any(reason => line == "{matched}, {reason}")
      }
    }

    for ad in written.filter(one => one.is_off() and one.switched_on().takes(search)) {
      expect (lines.pop() else "") == "  {ad.name}: would match, but is off"
    }
  }

  expect lines == []
}

const unreachable_title = "Keywords that no search can reach"
const overlaps_title = "Overlaps that couldn't be separated"

test "a keyword is pointed out just when all its searches are blocked" (seed: u64) {
  Run { written, uploaded, report: printed, .. } = run(seed)
  for at, ad in uploaded {
    lines = ad.lines_under(unreachable_title, printed)
    blocked = ad.keywords.filter(term => not ad.takes(term.loosest_search()))
    expect lines.size == blocked.size
    for position, term in blocked {
      expect reasons(term.loosest_search(), ad, written[at])
        .any(reason => lines[position] == "{term.shown()} is {reason}")
    }
  }
}

// The two groups that an overlap's line starts with.
fn pair_in(line: Str, ads: [Ad]) -> (Ad, Ad) {
  [first, _, second, ..] = line.words().list() else panic("the line names two groups")
  (ads[first[1..].to_int() else -1], ads[second[1..].to_int() else -1])
}

test "the reason that's given for an overlap is true" (seed: u64) {
  Run { uploaded, report: printed, .. } = run(seed)
  var lines = lines_under(overlaps_title, printed).reversed()
  while lines.pop() is some(line) {
    (first, second) = pair_in(line, uploaded)
    reason = line.cut_text("\": ").1 else ""
    if first.priority == second.priority {
      expect reason == "both have priority {first.priority}"
      continue
    }

    needed = read_term(reason.trim_prefix("{second.name} can't exclude "))
    expect first.keywords.has(needed)
    loss = lines.pop() else ""
    lost = loss.split('"').get(1) else ""
    expect loss == "  It would lose \"{lost}\", which {first.name} excludes."
    expect needed.hits(lost) and second.takes(lost)
    expect not uploaded.any(ad => ad.priority > second.priority and ad.takes(lost))
  }
}

// Whether the line is about a tie that no written keyword's own words would show.
fn is_mixed_tie(line: Str, uploaded: [Ad], written: [Ad]) -> Bool {
  if not line.contains("both have priority") { return false }
  (first, second) = pair_in(line, uploaded)
  not written.any(
    ad => ad.keywords.any(term => first.takes(term.words) and second.takes(term.words))
  )
}

fn first_twenty(lines: [Text], noun: Str, owner: Str) -> List<Text> {
  if lines.size <= 20 { return lines }
  plural = if lines.size == 21 { "" } else { "s" }
  lines[..20] + ["and {lines.size - 20} more {noun}{plural} of {owner}, which --verbose lists"]
}

// The tests above read the verbose report. This one carries what they found over to the brief one.
test "the brief report only lacks the changes, and the ends of long lists" (seed: u64) {
  Run { written, uploaded, report: full, brief, .. } = run(seed, most_groups: each(5, 16))
  overlaps = lines_under(overlaps_title, full)
  mixed = overlaps.filter(line => is_mixed_tie(line, uploaded, written))
  unreachable = uploaded.flat_map(ad => {
    lines = ad.lines_under(unreachable_title, full).map(rest => "{ad.name}: {rest}")
    first_twenty(lines, "keyword", ad.name)
  })

  var expected = Text(full.cut_text("\n\n").0) + "\n"
  for (title, lines) in [
    ("Sample searches", lines_under("Sample searches", full)),
    (
      overlaps_title,
      overlaps.filter(line => not mixed.has(line)) + first_twenty(mixed, "pair", "equal priority"),
    ),
    (unreachable_title, unreachable),
    ("Over the size limit", lines_under("Over the size limit", full)),
  ] {
    if lines.size > 0 { expected += "\n{title}\n  {lines.join("\n  ")}\n" }
  }

  expect brief == expected
}

// A row of either sheet, as it's spelled there.
data Line { campaign: Text, group: Text, words: Text, label: Text }

fn folded(text: Str) -> Text {
  text.replace("\u{a0}", " ").lower_ascii().words().list().join(" ")
}

fn Line.meaning(self) -> Text { "{folded(@group)},{folded(@words)},{folded(@label)}" }
fn Line.is_exclusion(self) -> Bool { folded(@label).starts_with("negative") }
fn Line.is_of(self, group: Str) -> Bool { folded(@group) == folded(group) }
fn Line.is_in(self, lines: [Line]) -> Bool { lines.any(line => line.meaning() == @meaning()) }
fn Line.has_group_in(self, lines: [Line]) -> Bool { lines.any(line => line.is_of(@group)) }
fn Line.cells(self) -> Text { "{@campaign},{@group},{@words},{@label}" }

fn read_line(text: Str) -> Line {
  [name, group, words, label] = text.split(',').list() else panic("a row has four cells")
  Line { campaign: name, group, words, label }
}

// The rows that a group that's off may have had while it was on.
fn Ad.idle_lines(self) -> List<Line> {
  idle = @idle else return []
  [("", idle.keywords), ("Negative ", idle.exclusions)].flat_map(((sign, terms)) => {
    terms.map(term => Line {
      campaign: "C",
      group: @name,
      words: term.words,
      label: sign + term.kind.replace("any-order", "broad"),
    })
  })
}

// The groups, in the order and spelling of their first rows.
fn ads_in(lines: [Line]) -> List<Ad> {
  var ads = Map<Text, Ad>()
  for line in lines {
    empty = Ad { name: line.group, priority: 0, limit: none, keywords: [], exclusions: [] }
    edit ad = ads.get_or_insert(folded(line.group), empty)
    term = Term { kind: folded(line.label).trim_prefix("negative "), words: folded(line.words) }
    if line.is_exclusion() { ad.exclusions.push(term) } else { ad.keywords.push(term) }
  }

  ads.values()
}

fn takers(ads: [Ad], search: Str) -> List<Text> {
  ads.filter(ad => ad.takes(search)).map(ad => ad.name)
}

// Does what an importer would with a line of the changes, which has to have an effect.
fn import_line(change: Str, edit lines: List<Line>) {
  (action, some(cells)) = change.cut(',') else panic("a change has an action")
  line = read_line(cells)
  expect action == if line.is_in(lines) { "Remove" } else { "Add" }
  if action == "Add" { lines.push(line) } else { lines.retain(one => not one.is_in([line])) }
}

// `report` is the verbose one with a live sheet, and `usual` is the same without.
data Upload {
  written: List<Ad>,
  samples: List<Text>,
  before: List<Line>,  // without its repeats
  after: List<Line>,
  changes: List<Text>,
  report: Text,
  usual: Text,
}

// The live sheet has some rows of the new one, some of the groups that are off, and some of an
// unrelated sheet. They're in any order and spelling, and are mixed with repeats and another
// campaign's rows.
fn upload(seed: u64) -> Upload {
  var author = any_author(seed)
  top = author.write_top()
  written = List.filled_by(1 + author.rng.below(4), number => author.write_group("G{number}", top))
  samples = List.filled_by(10, _ => searches[author.rng.below(searches.size)])
  source = campaign.parse(author.text + samples.map(search => "search {search}\n").join(""))
  compiled = plan.compile(source.groups)
  after = sheet.to_csv(source.name, compiled.groups, source.vocabulary)
    .lines()[1..]
    .map(row => read_line(row))

  kept_share = author.rng.below(5)
  var drawn =
    (after + written.flat_map(ad => ad.idle_lines())).filter(_ => author.rng.below(4) < kept_share)
  for _ in 0..author.rng.below(12) {
    kind = ["Exact", "Phrase", "Broad", "Broad"][author.rng.below(4)]
    label = if author.rng.below(3) == 0 { "Negative {kind}" } else { Text(kind) }
    drawn.push(Line {
      campaign: "C",
      group: "G{author.rng.below(6)}",
      words: author.words(2).text,
      label,
    })
  }

  drawn += drawn.filter(_ => author.rng.below(4) == 0)
  author.rng.shuffle(edit drawn)
  var text = "Criterion Type,Bid,Keyword,Campaign,Ad Group\n", before = List<Line>()
  for one in drawn {
    line = Line {
      campaign: ["C", "c"][author.rng.below(2)],
      group: author.retyped(one.group),
      words: author.retyped(one.words),
      label: author.retyped(one.label),
    }

    text += "{line.label},1,{line.words},{line.campaign},{line.group}\n"
    text += "Exact,2,d d d,D,{line.group}\n"
    if not line.is_in(before) { before.push(line) }
  }

  since = update.between(live.parse(text, source), compiled.groups)
  Upload {
    written,
    samples,
    before,
    after,
    changes: since.to_csv(source.name, compiled.groups).lines()[1..].map(row => Text(row)),
    report: report.write(source, compiled, true, since),
    usual: report.write(source, compiled, true),
  }
}

test "the changes give the new sheet, and no search loses its ad on the way" (seed: u64) {
  Upload { before, after, changes, .. } = upload(seed)
  var lines = copy before, served = copy searches
  for ads in [ads_in(before), ads_in(after)] {
    served.retain(search => ads.any(ad => ad.takes(search)))
  }

  for change in changes {
    import_line(change, edit lines)
    ads = ads_in(lines)
    expect served.first_where(search => not ads.any(ad => ad.takes(search))) is none
  }

  expect lines.map(line => line.meaning()).sorted() == after.map(line => line.meaning()).sorted()
}

test "the changes are the six steps, each in its sheet's order and spelling" (seed: u64) {
  Upload { before, after, changes, .. } = upload(seed)
  added = after.filter(line => not line.is_in(before))
  removed = before.filter(line => not line.is_in(after))
  expect changes
    == [
      ("Add", added.filter(line => line.is_exclusion() and not line.has_group_in(before))),
      ("Add", added.filter(line => not line.is_exclusion())),
      ("Remove", removed.filter(line => line.is_exclusion() and line.has_group_in(after))),
      ("Add", added.filter(line => line.is_exclusion() and line.has_group_in(before))),
      ("Remove", removed.filter(line => not line.is_exclusion())),
      ("Remove", removed.filter(line => line.is_exclusion() and not line.has_group_in(after))),
    ].flat_map(((action, lines)) => lines.map(line => "{action},{line.cells()}"))
}

fn Upload.change_lines(self) -> List<Text> {
  var lines = List<Text>()
  gone =
    ads_in(@before).filter(ad => not @written.any(other => folded(other.name) == folded(ad.name)))
  for ad in @written + gone {
    old_rows = @before.filter(line => line.is_of(ad.name))
    new_rows = @after.filter(line => line.is_of(ad.name))
    added = new_rows.filter(line => not line.is_in(old_rows))
    removed = old_rows.filter(line => not line.is_in(new_rows))
    if added.is_empty() and removed.is_empty() { continue }
    counts = [false, true].map(kind => {
      "+{added.count(line => line.is_exclusion() == kind)} "
        + "-{removed.count(line => line.is_exclusion() == kind)}"
    })

    mark = if ad.is_off() {
      " (off)"
    } else if old_rows.is_empty() {
      " (new)"
    } else if new_rows.is_empty() {
      " (gone)"
    } else {
      ""
    }

    lines.push("{ad.name}{mark}: keywords {counts[0]}, exclusions {counts[1]}")
  }

  if lines.is_empty() { ["none"] } else { lines }
}

fn Upload.loss_lines(self) -> List<Text> {
  var lines = List<Text>()
  for line in @before.filter(one => not one.is_exclusion()) {
    search = folded(line.words)
    names = takers(ads_in(@before), search)
    if names.size > 0 and takers(ads_in(@after), search).is_empty() {
      lines.push_unique("\"{search}\" went to {names.join(" and ")}")
    }
  }

  lines
}

fn Upload.trace_lines(self) -> List<Text> {
  var usual = lines_under("Sample searches", @usual).reversed(), lines = List<Text>()
  for search in @samples {
    lines.push(usual.pop() else "")
    while usual.last()?.starts_with(" ") else false { lines.push(usual.pop() else "") }
    names = takers(ads_in(@before), search)
    if names.map(name => folded(name)).sorted()
        != takers(ads_in(@after), search).map(name => folded(name)).sorted() {
      lines.push("  Before: {if names.is_empty() { "no ad" } else { names.join(" and ") }}")
    }
  }

  lines
}

fn Upload.size_lines(self) -> List<Text> {
  @written.filter_map(ad => {
    limit = try ad.limit
    usual = lines_under("Over the size limit", @usual)
    if usual.first_where(line => line.starts_with("{ad.name} has ")) is some(line) { return line }
    var lines = copy @before, peak = 0
    for change in @changes {
      import_line(change, edit lines)
      if change.starts_with("Add,C,{ad.name},") {
        peak = max(peak, lines.count(line => line.is_of(ad.name)))
      }
    }

    if peak <= limit { return none }
    "{ad.name} reaches {peak} rows during the update, and its limit is {limit}"
  })
}

test "with a live sheet, the report gains just the changes and their effects" (seed: u64) {
  found = upload(seed)
  var expected = Text(found.usual.cut_text("\n\n").0) + "\n"
  for (title, lines) in [
    ("Changes since the last upload", found.change_lines()),
    ("Searches that lose their ad", found.loss_lines()),
    ("Dropped keywords", lines_under("Dropped keywords", found.usual)),
    ("Added exclusions", lines_under("Added exclusions", found.usual)),
    ("Sample searches", found.trace_lines()),
    (overlaps_title, lines_under(overlaps_title, found.usual)),
    (unreachable_title, lines_under(unreachable_title, found.usual)),
    ("Over the size limit", found.size_lines()),
  ] {
    if lines.size > 0 { expected += "\n{title}\n  {lines.join("\n  ")}\n" }
  }

  expect found.report == expected
}
