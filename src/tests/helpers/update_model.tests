// Generates a live sheet for a campaign, and works out by brute force what an update should do and
// say. The program is only run in `upload`, to get what the tests check.
import /src/live
import /src/report
import /src/update
import ./author { Compiled, any_author }
import ./model { Ad, Term }
import ./sections { lines_under }

// A row of either sheet, as it's spelled there.
pub data Line { campaign: Text, group: Text, words: Text, label: Text }

fn folded(text: Str) -> Text {
  text.replace("\u{a0}", " ").lower_ascii().words().list().join(" ")
}

pub fn Line.meaning(self) -> Text { "{folded(@group)},{folded(@words)},{folded(@label)}" }

pub fn Line.is_exclusion(self) -> Bool { folded(@label).starts_with("negative") }

fn Line.is_of(self, group: Str) -> Bool { folded(@group) == folded(group) }

pub fn Line.is_in(self, lines: [Line]) -> Bool { lines.any(line => line.meaning() == @meaning()) }

pub fn Line.has_group_in(self, lines: [Line]) -> Bool { lines.any(line => line.is_of(@group)) }

pub fn Line.cells(self) -> Text { "{@campaign},{@group},{@words},{@label}" }

fn read_line(text: Str) -> Line {
  [name, group, words, label] = text.split(',').list() else panic("a row has four cells")
  Line { campaign: name, group, words, label }
}

// The rows that a group that's off may have had while it was on.
fn Ad.idle_lines(self) -> List<Line> {
  idle = @idle else return []
  [("", idle.keywords), ("Negative ", idle.exclusions)].flat_map(((sign, terms)) => {
    terms.map(term => Line {
      campaign: "C",
      group: @name,
      words: term.words,
      label: sign + term.kind.replace("any-order", "broad"),
    })
  })
}

// The groups, in the order and spelling of their first rows.
pub fn ads_in(lines: [Line]) -> List<Ad> {
  var ads = Map<Text, Ad>()
  for line in lines {
    empty = Ad { name: line.group, priority: 0, limit: none, keywords: [], exclusions: [] }
    edit ad = ads.get_or_insert(folded(line.group), empty)
    term = Term { kind: folded(line.label).trim_prefix("negative "), words: folded(line.words) }
    if line.is_exclusion() { ad.exclusions.push(term) } else { ad.keywords.push(term) }
  }

  ads.values()
}

fn takers(ads: [Ad], search: Str) -> List<Text> {
  ads.filter(ad => ad.takes(search)).map(ad => ad.name)
}

// Does what an importer would with a line of the changes, which has to have an effect.
pub fn import_line(change: Str, edit lines: List<Line>) {
  (action, some(cells)) = change.cut(',') else panic("a change has an action")
  line = read_line(cells)
  expect action == if line.is_in(lines) { "Remove" } else { "Add" }
  if action == "Add" { lines.push(line) } else { lines.retain(one => not one.is_in([line])) }
}

// `report` is the verbose one with a live sheet, and `usual` is the same without.
pub data Upload {
  written: List<Ad>,
  samples: List<Text>,
  before: List<Line>,  // without its repeats
  after: List<Line>,
  changes: List<Text>,
  report: Text,
  usual: Text,
}

// The live sheet has some rows of the new one, some of the groups that are off, and some of an
// unrelated sheet. They're in any order and spelling, and are mixed with repeats and another
// campaign's rows.
pub fn upload(seed: u64) -> Upload {
  var author = any_author(seed)
  Compiled { written, samples, source, plan, csv } = author.compile(1, 4)
  after = csv.lines()[1..].map(row => read_line(row))
  kept_share = author.rng.below(5)
  var drawn =
    (after + written.flat_map(ad => ad.idle_lines())).filter(_ => author.rng.below(4) < kept_share)
  for _ in 0..author.rng.below(12) {
    kind = ["Exact", "Phrase", "Broad", "Broad"][author.rng.below(4)]
    label = if author.rng.below(3) == 0 { "Negative {kind}" } else { Text(kind) }
    drawn.push(Line {
      campaign: "C",
      group: "G{author.rng.below(6)}",
      words: author.words(2).text,
      label,
    })
  }

  drawn += drawn.filter(_ => author.rng.below(4) == 0)
  author.rng.shuffle(edit drawn)
  var text = "Criterion Type,Bid,Keyword,Campaign,Ad Group\n", before = List<Line>()
  for one in drawn {
    line = Line {
      campaign: ["C", "c"][author.rng.below(2)],
      group: author.retyped(one.group),
      words: author.retyped(one.words),
      label: author.retyped(one.label),
    }

    text += "{line.label},1,{line.words},{line.campaign},{line.group}\n"
    text += "Exact,2,d d d,D,{line.group}\n"
    if not line.is_in(before) { before.push(line) }
  }

  since = update.between(live.parse(text, source), plan.groups)
  Upload {
    written,
    samples,
    before,
    after,
    changes: since.to_csv(source.name, plan.groups).lines()[1..].map(row => Text(row)),
    report: report.write(source, plan, true, since),
    usual: report.write(source, plan, true),
  }
}

pub fn Upload.change_lines(self) -> List<Text> {
  var lines = List<Text>()
  gone =
    ads_in(@before).filter(ad => not @written.any(other => folded(other.name) == folded(ad.name)))
  for ad in @written + gone {
    old_rows = @before.filter(line => line.is_of(ad.name))
    new_rows = @after.filter(line => line.is_of(ad.name))
    added = new_rows.filter(line => not line.is_in(old_rows))
    removed = old_rows.filter(line => not line.is_in(new_rows))
    if added.is_empty() and removed.is_empty() { continue }
    counts = [false, true].map(kind => {
      "+{added.count(line => line.is_exclusion() == kind)} "
        + "-{removed.count(line => line.is_exclusion() == kind)}"
    })

    mark = if ad.is_off() {
      " (off)"
    } else if old_rows.is_empty() {
      " (new)"
    } else if new_rows.is_empty() {
      " (gone)"
    } else {
      ""
    }

    lines.push("{ad.name}{mark}: keywords {counts[0]}, exclusions {counts[1]}")
  }

  if lines.is_empty() { ["none"] } else { lines }
}

pub fn Upload.loss_lines(self) -> List<Text> {
  var lines = List<Text>()
  for line in @before.filter(one => not one.is_exclusion()) {
    search = folded(line.words)
    names = takers(ads_in(@before), search)
    if names.size > 0 and takers(ads_in(@after), search).is_empty() {
      lines.push_unique("\"{search}\" went to {names.join(" and ")}")
    }
  }

  lines
}

pub fn Upload.trace_lines(self) -> List<Text> {
  var usual = lines_under("Sample searches", @usual).reversed(), lines = List<Text>()
  for search in @samples {
    lines.push(usual.pop() else "")
    while usual.last()?.starts_with(" ") else false { lines.push(usual.pop() else "") }
    names = takers(ads_in(@before), search)
    if names.map(name => folded(name)).sorted()
        != takers(ads_in(@after), search).map(name => folded(name)).sorted() {
      lines.push("  Before: {if names.is_empty() { "no ad" } else { names.join(" and ") }}")
    }
  }

  lines
}

pub fn Upload.size_lines(self) -> List<Text> {
  @written.filter_map(ad => {
    limit = try ad.limit
    usual = lines_under("Over the size limit", @usual)
    if usual.first_where(line => line.starts_with("{ad.name} has ")) is some(line) { return line }
    var lines = copy @before, peak = 0
    for change in @changes {
      import_line(change, edit lines)
      if change.starts_with("Add,C,{ad.name},") {
        peak = max(peak, lines.count(line => line.is_of(ad.name)))
      }
    }

    if peak <= limit { return none }
    "{ad.name} reaches {peak} rows during the update, and its limit is {limit}"
  })
}
