// Writes the upload sheet, which has a row for each keyword and each exclusion.
import csv
import ./group { Group }
import ./keyword { Keyword, Match }
import ./vocabulary { Vocabulary }

data Row { keyword: Keyword, is_exclusion: Bool }

fn rows(group: Group) -> List<Row> {
  group.keywords.map(keyword => Row { keyword, is_exclusion: false })
    + group.exclusions.map(keyword => Row { keyword, is_exclusion: true })
}

pub fn size(group: Group) -> Int {
  claim result == rows(group).size

  group.keywords.size + group.exclusions.size
}

// Returns the position of each group that has more rows than its limit.
pub fn oversized(groups: [Group]) -> List<Int> {
  claim every at in 0..groups.size {
    result.has(at) == (groups[at].limit is some(limit) and rows(groups[at]).size > limit)
  }

  var found = List<Int>()
  for at, group in groups {
    if group.limit is some(limit) and size(group) > limit { found.push(at) }
  }

  found
}

table type_name(kind: Match, is_exclusion: Bool) -> Str {
  :exact     | false => "Exact"
  :phrase    | false => "Phrase"
  :any_order | false => "Broad"
  :exact     | true  => "Negative Exact"
  :phrase    | true  => "Negative Phrase"
  :any_order | true  => "Negative Broad"
}

pub fn to_csv(campaign_name: Str, groups: [Group], vocabulary: Vocabulary) -> Text {
  // The sheet is for an importer, which would take the marks of `for_people` as part of a keyword.
  var writer = csv.Writer.for_programs(',')
  writer.write_row(["Campaign", "Ad Group", "Keyword", "Criterion Type"])
  for group in groups {
    for row in rows(group) {
      writer.write_cell(campaign_name)
      writer.write_cell(group.name)
      writer.write_cell(vocabulary.spell(row.keyword.words))
      writer.write_cell(type_name(row.keyword.kind, row.is_exclusion))
      writer.end_row()
    }
  }

  writer.take_text()
}
