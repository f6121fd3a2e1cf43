// Checks whole runs against the spec's rules. The model works on text, by brute force, and shares
// no code with the program: it reads the sheet back, and tries every short search on it.
import random
import ./campaign
import ./plan
import ./report
import ./sheet

data Term { kind: Text, words: Text }
data Ad { name: Text, priority: Int, limit: Int, keywords: List<Term>, exclusions: List<Term> }

fn Term.hits(self, search: Str) -> Bool {
  match @kind {
    "exact" => search == @words
    "phrase" => " {search} ".contains(" {@words} ")
    else => @words.words().all(word => search.words().has(word))
  }
}

fn Ad.takes(self, search: Str) -> Bool {
  @keywords.any(term => term.hits(search)) and not @exclusions.any(term => term.hits(search))
}

// Every search of up to four words. No keyword has the word z.
fn short_searches() -> List<Text> {
  var found: List<Text> = ["a", "b", "c", "d", "z"]
  for at in 0..5 + 25 + 125 {
    for word in "abcdz".chars { found.push("{found[at]} {word}") }
  }

  found
}

const searches = short_searches()

fn random_term(edit rng: random.Rng) -> Term {
  words = List.filled_by(1 + rng.below(3), _ => ["a", "b", "c", "d"][rng.below(4)])
  Term { kind: ["exact", "phrase", "any-order", "any-order"][rng.below(4)], words: words.join(" ") }
}

fn random_ads(edit rng: random.Rng) -> List<Ad> {
  List.filled_by(2 + rng.below(4), number => Ad {
    name: "G{number}",
    priority: rng.below(4) - 1,
    limit: rng.below(8),
    keywords: List.filled_by(1 + rng.below(4), _ => random_term(edit rng)),
    exclusions: List.filled_by(max(rng.below(5) - 2, 0), _ => random_term(edit rng)),
  })
}

fn campaign_text(ads: [Ad], samples: [Text]) -> Text {
  var text = "campaign C\n"
  for ad in ads {
    text += "group {ad.name}\n priority {ad.priority}\n limit {ad.limit}\n"
    for term in ad.keywords { text += " {term.kind} {term.words}\n" }
    for term in ad.exclusions { text += " exclude {term.kind} {term.words}\n" }
  }

  text + samples.map(search => "search {search}\n").join("")
}

fn read_back(ad: Ad, csv: Str) -> Ad {
  var uploaded = Ad { ..ad, keywords: [], exclusions: [] }
  for row in csv.lines() {
    [_, name, words, label] = row.split(',').list() else panic("a row has four cells")
    if name != ad.name { continue }
    kind = label.trim_prefix("Negative ").lower_ascii().replace("broad", "any-order")
    term = Term { kind, words }
    if label.starts_with("Negative") {
      uploaded.exclusions.push(term)
    } else {
      uploaded.keywords.push(term)
    }
  }

  uploaded
}

data Run { written: List<Ad>, uploaded: List<Ad>, samples: List<Text>, report: Text }

fn run(seed: u64) -> Run {
  var rng = random.new(seed)
  written = random_ads(edit rng)
  samples = List.filled_by(10, _ => searches[rng.below(searches.size)])
  source = campaign.parse(campaign_text(written, samples))
  compiled = plan.compile(source.groups)
  csv = sheet.to_csv(source.name, compiled.groups, source.vocabulary)
  uploaded = written.map(ad => read_back(ad, csv))
  Run { written, uploaded, samples, report: report.write(source, compiled, true) }
}

test "a group gains no search, and only loses one to a higher group that gets it" (seed: u64) {
  Run { written, uploaded, .. } = run(seed)
  for search in searches {
    for at, ad in uploaded {
      if ad.takes(search) {
        expect written[at].takes(search)
      } else if written[at].takes(search) {
        expect uploaded.any(other => other.priority > ad.priority and other.takes(search))
      }
    }
  }
}

test "a keyword is missing only if one that's in the sheet has all its searches" (seed: u64) {
  Run { written, uploaded, .. } = run(seed)
  for at, ad in written {
    for term in ad.keywords {
      wanted = searches.filter(search => term.hits(search))
      expect uploaded[at].keywords.any(kept => wanted.all(search => kept.hits(search)))
    }
  }
}

test "two groups are listed, with a true example, just when a search reaches both" (seed: u64) {
  Run { written, uploaded, report: printed, .. } = run(seed)
  for at, later in uploaded {
    for earlier in uploaded[..at] {
      (first, second) = if later.priority > earlier.priority {
        (later, earlier)
      } else {
        (earlier, later)
      }

      if printed.cut_text("  {first.name} and {second.name} both get \"").1 is some(rest) {
        example = rest.cut('"').0
        expect first.takes(example) and second.takes(example)

        // Only an exclusion that was written by hand can stand in the way of a priority.
        expect first.priority == second.priority
          or written.any(ad => ad.name == first.name and ad.exclusions.size > 0)
      } else {
        expect not searches.any(search => first.takes(search) and second.takes(search))
      }
    }
  }
}

test "a group is reported just when it has more rows than its limit" (seed: u64) {
  Run { uploaded, report: printed, .. } = run(seed)
  for ad in uploaded {
    rows = ad.keywords.size + ad.exclusions.size
    expect printed.contains("\n  {ad.name} has {rows} row") == (rows > ad.limit)
  }
}

test "a trace names the groups that the sheet sends the search to" (seed: u64) {
  Run { uploaded, samples, report: printed, .. } = run(seed)
  for search in samples {
    names = uploaded.filter(ad => ad.takes(search)).map(ad => ad.name)
    outcome = if names.is_empty() { "no ad" } else { names.join(" and ") }
    warning = if names.size > 1 { " (overlap)" } else { "" }
    expect printed.contains("\n  \"{search}\" -> {outcome}{warning}\n")
  }
}
