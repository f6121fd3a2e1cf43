// Writes the upload sheet, which has a row for each keyword and each exclusion.
import csv
import ./group { Group }
import ./keyword { Keyword, Match }
import ./vocabulary { Vocabulary }

pub spec data Row { keyword: Keyword, is_exclusion: Bool }

// The rows that count toward a group's limit are the very ones that are written for it.
pub spec fn rows(group: Group) -> List<Row> {
  group.keywords.map(keyword => Row { keyword, is_exclusion: false })
    + group.exclusions.map(keyword => Row { keyword, is_exclusion: true })
}

pub fn size(group: Group) -> Int {
  claim result == rows(group).size

  group.keywords.size + group.exclusions.size
}

pub table type_name(kind: Match, is_exclusion: Bool) -> Str {
  :exact     | false => "Exact"
  :phrase    | false => "Phrase"
  :any_order | false => "Broad"
  :exact     | true  => "Negative Exact"
  :phrase    | true  => "Negative Phrase"
  :any_order | true  => "Negative Broad"
}

spec fn cell(text: [u8]) -> [u8] { csv.format_cell_in_row(text, false, ',') }

spec fn criterion(row: Row) -> [u8] {
  (if row.is_exclusion { "Negative " } else { "" }) + match row.keyword.kind {
    :exact => "Exact"
    :phrase => "Phrase"
    :any_order => "Broad"
  }
}

spec fn line(campaign_name: Str, group: Group, row: Row, vocabulary: Vocabulary) -> [u8] {
  csv.format_cell_in_row(campaign_name, true, ',')
    + ","
    + cell(group.name)
    + ","
    + cell(vocabulary.spelling(row.keyword.words))
    + ","
    + cell(criterion(row))
    + "\r\n"
}

spec fn lines(campaign_name: Str, group: Group, some_rows: [Row], vocabulary: Vocabulary) -> [u8] {
  some_rows.flat_map(row => line(campaign_name, group, row, vocabulary))
}

spec fn body(campaign_name: Str, groups: [Group], vocabulary: Vocabulary) -> [u8] {
  groups.flat_map(group => lines(campaign_name, group, rows(group), vocabulary))
}

pub const header: List<Text> = ["Campaign", "Ad Group", "Keyword", "Criterion Type"]

// The column that a file of changes has in front of those.
pub const action_heading = "Action"

spec fn is_ready(writer: csv.Writer) -> Bool {
  not writer.escapes_formulas()
    and writer.separator_byte() == ','
    and writer.row_ending() == :crlf
    and writer.is_between_rows()
}

pub fn to_csv(campaign_name: Str, groups: [Group], vocabulary: Vocabulary) -> Text {
  claim result
    == csv.format_row(header, header.size, ',') + "\r\n" + body(campaign_name, groups, vocabulary)

  // The sheet is for an importer, which would take the marks of `for_people` as part of a keyword.
  var writer = csv.Writer.for_programs(',')
  writer.write_row(header)
  spec start = writer.pending_text()
  for done, group in groups {
    invariant is_ready(writer)
      and writer.pending_text() == start + body(campaign_name, groups[..done], vocabulary)

    write_rows(edit writer, campaign_name, group, group.keywords, false, vocabulary)
    write_rows(edit writer, campaign_name, group, group.exclusions, true, vocabulary)
  }

  writer.take_text()
}

fn write_rows(
  edit writer: csv.Writer,
  campaign_name: Str,
  group: Group,
  keywords: [Keyword],
  is_exclusion: Bool,
  vocabulary: Vocabulary,
) {
  proved require is_ready(writer)
  claim is_ready(writer)
  claim writer.pending_text()
    == (old writer).pending_text() + lines(
      campaign_name,
      group,
      keywords.map(keyword => Row { keyword, is_exclusion }),
      vocabulary,
    )

  for done, keyword in keywords {
    invariant is_ready(writer)
    invariant writer.pending_text()
      == (old writer).pending_text() + lines(
        campaign_name,
        group,
        keywords[..done].map(one => Row { keyword: one, is_exclusion }),
        vocabulary,
      )

    spec before = writer.pending_text()
    writer.write_cell(campaign_name)
    writer.write_cell(group.name)
    writer.write_cell(vocabulary.spell(keyword.words))
    writer.write_cell(type_name(keyword.kind, is_exclusion))
    writer.end_row()
    prove writer.pending_text()
      == before + line(campaign_name, group, Row { keyword, is_exclusion }, vocabulary)
  }
}
