// Inputs that the tests share. The generated ones use so few words that they often overlap.
import random
import ./campaign { Campaign }
import ./group { Group }
import ./keyword { Keyword, Match, Word }
import ./live
import ./plan
import ./report
import ./update { Update }

pub type SmallWord = Int where 1 <= it <= 4

pub data SmallKeyword { kind: Match, first: SmallWord, second: SmallWord?, third: SmallWord? }

pub fn SmallKeyword.keyword(self) -> Keyword {
  words = [some(@first), @second, @third].filter_map(word => word.map(number => Word(number)))
  Keyword { kind: @kind, words }
}

// Reads groups that are written on one line each, with a semicolon for each line break.
pub fn campaign_of(groups: [Str]) -> Campaign {
  text = groups.map(group => "group {group.replace(";", "\n")}\n").join("")
  campaign.parse("campaign Test\n{text}") catch e { panic("{e.message}") }
}

// The report on groups that are written as for `campaign_of`.
pub fn report_on(groups: [Str], is_verbose: Bool = false) -> Text {
  source = campaign_of(groups)
  report.write(source, plan.compile(source.groups), is_verbose)
}

// The update from a live sheet that has these rows, which are written without their campaign.
pub fn update_of(rows: [Str], source: Campaign, compiled: [Group]) -> Update {
  text = "Campaign,Ad Group,Keyword,Criterion Type\n" + rows.map(row => "Test,{row}\n").join("")
  update.between(live.parse(text, source) catch e { panic("{e.message}") }, compiled)
}

// Two to four groups over the words a to d, some with exclusions and some with the same priority.
pub fn random_campaign(seed: u64, most_exclusions: Int = 2) -> Campaign {
  var rng = random.new(seed), groups = List<Text>()
  for number in 0..2 + rng.below(3) {
    var group = "G{number}; priority {rng.below(3)}"
    for _ in 0..=rng.below(3) { group += "; {random_keyword(edit rng)}" }
    for _ in 0..max(rng.below(most_exclusions + 3) - 2, 0) {
      group += "; exclude {random_keyword(edit rng)}"
    }

    groups.push(group)
  }

  campaign_of(groups.map(group => group[..]))
}

fn random_keyword(edit rng: random.Rng) -> Text {
  var text = Text(["exact", "phrase", "any-order", "any-order"][rng.below(4)])
  for _ in 0..=rng.below(3) { text += " {["a", "b", "c", "d"][rng.below(4)]}" }
  text
}
