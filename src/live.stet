// Reads the live sheet, which is the one that was last uploaded.
import csv
import printf
import unicode
import ./campaign { Campaign, Mistake }
import ./group { Group }
import ./keyword { Keyword, Match }
import ./reading { TextError, WordError, name_key }
import ./sheet
import ./vocabulary { Vocabulary }

// What makes two rows the same, in either sheet. A group's number is its position in the campaign,
// and the groups that are gone have the numbers after those.
pub data Row { group: Size, keyword: Keyword, is_exclusion: Bool }

// Both maps are in the live sheet's order, and have what it first spelled.
pub type Live {
  pub readonly rows: Map<Row, List<Text>>,  // each one's cells, in the order of `sheet.header`
  pub readonly names: Map<Size, Text>,      // by the group's number
  pub readonly vocabulary: Vocabulary,      // the campaign's words, and then the others
}
  claim every row, _ in @rows { @names.has(row.group) }

// Unlike a campaign file, the live sheet may have other control characters than tabs in a name.
pub fn Live.shown_name(self, group: Size) -> Text {
  @names[group].split('\t').map(part => printf.replace_control_chars(part)).join("\t")
}

// Returns the groups in the order of `names`.
pub fn Live.groups(self) -> List<Group> {
  var groups = @names.map((number, _) => Group { name: @shown_name(number) })
  for row, _ in @rows {
    edit group = groups[@names.position(row.group) else panic("each row's group has a name")]
    if row.is_exclusion {
      group.exclusions.push(row.keyword)
    } else {
      group.keywords.push(row.keyword)
    }
  }

  groups
}

// What's wrong with the row that's being read.
type BadRow { message: Text }

type Reader {
  live: Live,
  campaign_key: Text,
  numbers: Set<Text>,  // the `name_key` of each group, in the order of their numbers
  types: Map<Text, (Match, Bool)>,
  columns: List<Size> = [],  // where each of `sheet.header` is, once the header has been read
  width: Size = 0,
  has_other_campaigns: Bool = false,
}

pub fn parse(bytes: [u8], source: Campaign) -> Live {
  text = bytes.utf8() else {
    lines = bytes.split('\n').list()
    line = lines.find_where(one => one.utf8() is none).map(index => index + 1)
    fail Mistake { line, message: "the line isn't UTF-8" }
  }

  var reader = Reader(source), rows = csv.reader(text, ',')
  while rows.next() catch e { fail Mistake { line: e.line, message: "{e.kind.message()}" } } {
    reader.read_row(rows.row) catch e {
      message = match e {
        BadRow(bad) => bad.message
        TextError(error) => error.message("the keyword")
        WordError(error) => error.message()
      }

      fail Mistake { line: rows.line, message }
    }
  }

  if reader.columns.is_empty() {
    fail Mistake { line: 1, message: "expected the columns {sheet.header.join(", ")}" }
  }

  if reader.has_other_campaigns and reader.live.rows.is_empty() {
    fail Mistake { line: none, message: "no row is of the campaign \"{source.name}\"" }
  }

  take reader.live
}

fn Reader.new(source: Campaign) -> Reader {
  var types = Map<Text, (Match, Bool)>()
  for kind in Match.all {
    for is_exclusion in [false, true] {
      types[name_key(sheet.type_name(kind, is_exclusion))] = (kind, is_exclusion)
    }
  }

  Reader {
    live: Live { rows: Map(), names: Map(), vocabulary: source.vocabulary },
    campaign_key: name_key(source.name),
    numbers: Set.of(source.groups.map(group => name_key(group.name))),
    types,
  }
}

fn Reader.read_row(edit self, cells: [Text]) {
  if cells.all(cell => unicode.trim(cell).is_empty()) { return }
  if @columns.is_empty() { return @read_header(cells) }
  if cells.size != @width {
    fail BadRow {
      message: "the row has {cells.size.with_noun("cell")}, and the header has {@width}",
    }
  }

  spelled = @columns.map(column => cells[column])
  [campaign_name, group_name, keyword_cell, type_name] =
    spelled else panic("a sheet has four columns")
  if name_key(campaign_name) != @campaign_key {
    @has_other_campaigns = true
    return
  }

  group = @number(group_name)
  (kind, is_exclusion) = @types.get(name_key(type_name)) else fail BadRow {
    message: "\"{type_name}\" isn't a type: expected Exact, Phrase or Broad, with Negative in "
      + "front for an exclusion",
  }

  words = reading.live_words(keyword_cell, edit @live.vocabulary)

  // allow(slow-guard): it only goes through one keyword's words, which were just read.
  row = Row { group, keyword: Keyword { kind, words }, is_exclusion }
  if not @live.names.has(group) { @live.names[group] = group_name }
  if not @live.rows.has(row) { @live.rows[row] = spelled }
}

fn Reader.read_header(edit self, cells: [Text]) {
  keys = cells.map(cell => name_key(cell))
  if keys.has(name_key(sheet.action_heading)) {
    fail BadRow {
      message: "there's a column called \"{sheet.action_heading}\", as in a file of changes: give "
        + "--since the whole sheet that was last uploaded",
    }
  }

  @width = cells.size
  @columns = sheet.header.map(heading => {
    key = name_key(heading)
    if keys.count(other => other == key) > 1 {
      fail BadRow { message: "there's more than one column called \"{heading}\"" }
    }

    keys.find(key) else fail BadRow { message: "there's no column called \"{heading}\"" }
  })
}

fn Reader.number(edit self, group_name: Str) -> Size {
  key = name_key(group_name)
  if key.is_empty() { fail BadRow { message: "the group has no name" } }
  @numbers.add(key)
  @numbers.position(key) else panic("the group was just added")
}
