// Works out the changes that turn the live sheet into the new one.
import csv
import ./group { Group }
import ./live { Live, Row }
import ./sheet

// An importer may stop anywhere, so these are in an order that leaves no search without an ad. The
// first three take no search from any group. After them, each group of the new sheet accepts all
// that it's going to.
pub table Step      | is_add: Bool {
  prepare_new_group | true
  add_keyword       | true
  remove_exclusion  | false
  add_exclusion     | true
  remove_keyword    | false
  clear_gone_group  | false
}

pub data Change { step: Step, row: Row }

pub data Update {
  live: Live,
  changes: List<Change>,
  peaks: Map<Size, Int>,  // the most rows that an Add row leaves each group with, if it has one
}

pub fn between(take live: Live, groups: [Group]) -> Update {
  changes = changes_between(live, groups)
  peaks = peaks_of(changes, live)
  Update { live, changes, peaks }
}

fn changes_between(live: Live, groups: [Group]) -> List<Change> {
  wanted = rows_of(groups)
  var changes = List<Change>()
  for row in wanted {
    if not live.rows.has(row) {
      changes.push(Change { step: step_to_add(row.is_exclusion, live.names.has(row.group)), row })
    }
  }

  for row, _ in live.rows {
    if not wanted.has(row) {
      changes.push(Change { step: step_to_remove(row.is_exclusion, row.group < groups.size), row })
    }
  }

  // The sort is stable, so each step's rows keep the order of their sheet.
  changes.sort_by_int(change => Int(change.step))
  changes
}

table step_to_add(is_exclusion: Bool, group_stays: Bool) -> Step {
  true  | false => :prepare_new_group
  false | _     => :add_keyword
  true  | true  => :add_exclusion
}

table step_to_remove(is_exclusion: Bool, group_stays: Bool) -> Step {
  true  | true  => :remove_exclusion
  false | _     => :remove_keyword
  true  | false => :clear_gone_group
}

// Returns the new sheet's rows, in its order.
fn rows_of(groups: [Group]) -> Set<Row> {
  var rows = Set<Row>()
  for at, group in groups {
    for keyword in group.keywords { rows.put(Row { group: at, keyword, is_exclusion: false }) }
    for keyword in group.exclusions { rows.put(Row { group: at, keyword, is_exclusion: true }) }
  }

  rows
}

fn peaks_of(changes: [Change], live: Live) -> Map<Size, Int> {
  var sizes = Map<Size, Int>(), peaks = Map<Size, Int>()
  for row, _ in live.rows { sizes.increment(row.group) }
  for change in changes {
    group = change.row.group
    size = (sizes.get(group) else 0) + if change.step.is_add { 1 } else { -1 }
    sizes[group] = size
    if change.step.is_add { peaks[group] = max(size, peaks.get(group) else size) }
  }

  peaks
}

// Returns the peak of the group at this position, if it's over a limit that the group ends within.
pub fn overflow(since: Update?, at: Size, group: Group) -> Int? {
  limit = try group.limit
  peak = try (try since).peaks.get(at)
  if sheet.size(group) <= limit < peak { peak } else { none }
}

// The group at this position is over its limit, in the end or during the update.
pub spec fn is_ever_oversized(group: Group, at: Size, since: Update?) -> Bool {
  sheet.is_oversized(group)
    or (group.limit is some(limit) and since?.peaks.get(at) is some(peak) and peak > limit)
}

pub fn oversized(groups: [Group], since: Update?) -> List<Size> {
  claim every at in 0..groups.size { result.has(at) == is_ever_oversized(groups[at], at, since) }

  in_the_end = Set.of(sheet.oversized(groups))
  var found = List<Size>()
  for at, group in groups {
    if in_the_end.has(at) or overflow(since, at, group) is not none { found.push(at) }
  }

  found
}

// How many rows of one kind a group gains and loses.
pub data Counts { added: Size = 0, removed: Size = 0 }
pub data Tally { keywords: Counts = Counts {}, exclusions: Counts = Counts {} }

// Returns a tally for each group that changes, by its number.
pub fn Update.tallies(self) -> Map<Size, Tally> {
  var tallies = Map<Size, Tally>()
  for change in @changes {
    edit tally = tallies.get_or_insert(change.row.group, Tally {})
    edit counts = if change.row.is_exclusion { tally.exclusions } else { tally.keywords }
    if change.step.is_add { counts.added += 1 } else { counts.removed += 1 }
  }

  tallies
}

pub fn Update.to_csv(self, campaign_name: Str, groups: [Group]) -> Text {
  var writer = csv.Writer.for_programs(',')
  writer.write_row(["Action"] + sheet.header)
  for change in @changes {
    row = change.row
    if change.step.is_add {
      writer.write_cell("Add")
      writer.write_cell(campaign_name)
      writer.write_cell(groups[row.group].name)
      writer.write_cell(@live.vocabulary.spell(row.keyword.words))
      writer.write_cell(sheet.type_name(row.keyword.kind, row.is_exclusion))
    } else {
      writer.write_cell("Remove")
      for cell in @live.rows[row] { writer.write_cell(cell) }
    }

    writer.end_row()
  }

  writer.take_text()
}
