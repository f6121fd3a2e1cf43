// Works out the changes that turn the live sheet into the new one.
part proofs/update

import csv
import ./group { Group, accepts }
import ./keyword { Keyword, Word, matches }
import ./live { Live, Row }
import ./sheet
import ./size_limit { Peaks, is_ever_oversized }

// An importer may stop anywhere, so these are in an order that leaves no search without an ad. The
// first three take no search from any group. After them, each group of the new sheet accepts all
// that it's going to.
pub table Step      | is_add: Bool {
  prepare_new_group | true
  add_keyword       | true
  remove_exclusion  | false
  add_exclusion     | true
  remove_keyword    | false
  clear_gone_group  | false
}

pub data Change { step: Step, row: Row }

pub data Update { live: Live, changes: List<Change>, peaks: Peaks }

spec fn is_in_sheet(row: Row, groups: [Group]) -> Bool {
  row.group < groups.size
    and if row.is_exclusion {
      groups[row.group].exclusions.has(row.keyword)
    } else {
      groups[row.group].keywords.has(row.keyword)
    }
}

// Whether the campaign has the row once these changes have been imported.
spec fn is_live(row: Row, live: Live, imported: [Change]) -> Bool {
  last = imported.last() else return live.rows.has(row)
  if last.row == row { last.step.is_add } else { is_live(row, live, imported[..imported.size - 1]) }
}

// Whether the group gets the search once these changes have been imported.
spec fn serves(group: Size, search: [Word], live: Live, imported: [Change]) -> Bool {
  (any keyword: Keyword {
    matches(keyword, search)
      and is_live(Row { group, keyword, is_exclusion: false }, live, imported)
  })
    and not any keyword: Keyword {
      matches(keyword, search)
        and is_live(Row { group, keyword, is_exclusion: true }, live, imported)
    }
}

// The harm that must never happen is that an import stops, and leaves a search without the ad that
// it had and the one that it's going to have.
spec fn is_safe_to_stop(imported: [Change], live: Live, groups: [Group]) -> Bool {
  every search: [Word] {
    every earlier: Size {
      every later in 0..groups.size {
        if serves(earlier, search, live, []) and accepts(groups[later], search) {
          serves(earlier, search, live, imported) or serves(later, search, live, imported)
        }
      }
    }
  }
}

// The group's rows in the live sheet, plus those that were added, less those that were removed.
spec fn size_after(group: Size, live: Live, imported: [Change]) -> Int {
  live.rows.keys().count(row => row.group == group)
    + imported.count(change => change.row.group == group and change.step.is_add)
    - imported.count(change => change.row.group == group and not change.step.is_add)
}

// Each group that has an Add row has a peak, which is the most rows that one of those leaves it
// with.
spec fn are_peaks(peaks: Peaks, changes: [Change], live: Live) -> Bool {
  (every at in 0..changes.size {
    group = changes[at].row.group
    if changes[at].step.is_add {
      peaks.get(group) is some(peak) and size_after(group, live, changes[..at + 1]) <= peak
    }
  })
    and every group, peak in peaks {
      any at in 0..changes.size {
        changes[at].step.is_add
          and changes[at].row.group == group
          and size_after(group, live, changes[..at + 1]) == peak
      }
    }
}

pub fn between(take live: Live, groups: [Group]) -> Update {
  claim identical(result.live, old live)
  claim every row: Row {
    is_live(row, result.live, result.changes) == is_in_sheet(row, groups)
  }

  claim every stop in 0..=result.changes.size {
    is_safe_to_stop(result.changes[..stop], result.live, groups)
  }

  claim are_peaks(result.peaks, result.changes, result.live)

  // A row that's in both sheets is left alone, so that it keeps its history.
  claim every change in result.changes {
    result.live.rows.has(change.row) != is_in_sheet(change.row, groups)
  }

  // A group that's off gains no row, and so is never over its limit.
  claim every at in 0..groups.size {
    if groups[at].is_off {
      (every change in result.changes { not (change.step.is_add and change.row.group == at) })
        and not is_ever_oversized(groups[at], result.peaks.get(at))
    }
  }

  changes = changes_between(live, groups)
  prove every row: Row { is_live(row, live, changes) == is_in_sheet(row, groups) } by {
    changed_once(row, changes, live, groups)
  }

  prove every stop in 0..=changes.size { is_safe_to_stop(changes[..stop], live, groups) } by {
    stopping_is_safe(stop, changes, live, groups)
  }

  peaks = peaks_of(changes, live)
  Update { live, changes, peaks }
}

fn changes_between(live: Live, groups: [Group]) -> List<Change> {
  claim are_needed(result, live, groups) and has_every_change(result, live, groups)
  claim is_in_order(result)

  wanted = rows_of(groups)
  var changes = List<Change>()
  for row in wanted {
    invariant every done in wanted {
      _rest.has(done) or live.rows.has(done) or has_change(changes, done)
    }

    if not live.rows.has(row) {
      changes.push(Change { step: step_to_add(row.is_exclusion, live.names.has(row.group)), row })
    }
  }

  for row, _ in live.rows {
    invariant every done in wanted { live.rows.has(done) or has_change(changes, done) }
    invariant every done, _ in live.rows {
      _rest.has(done) or wanted.has(done) or has_change(changes, done)
    }

    if not wanted.has(row) {
      changes.push(Change { step: step_to_remove(row.is_exclusion, is_on(row.group, groups)), row })
    }
  }

  // The sort is stable, so each step's rows keep the order of their sheet.
  changes.sort_by_int(change => Int(change.step))
  changes
}

// A group that's off leaves the live campaign in the same steps as one that's gone.
fn is_on(group: Size, groups: [Group]) -> Bool { group < groups.size and not groups[group].is_off }

table step_to_add(is_exclusion: Bool, group_stays: Bool) -> Step {
  true  | false => :prepare_new_group
  false | _     => :add_keyword
  true  | true  => :add_exclusion
}

table step_to_remove(is_exclusion: Bool, group_stays: Bool) -> Step {
  true  | true  => :remove_exclusion
  false | _     => :remove_keyword
  true  | false => :clear_gone_group
}

// Returns the new sheet's rows, in its order.
fn rows_of(groups: [Group]) -> Set<Row> {
  claim every row: Row { result.has(row) == is_in_sheet(row, groups) }

  var rows = Set<Row>()
  for at, group in groups {
    add_rows(edit rows, at, group.keywords, false)
    add_rows(edit rows, at, group.exclusions, true)
  }

  rows
}

fn add_rows(edit rows: Set<Row>, group: Size, keywords: [Keyword], is_exclusion: Bool) {
  claim every row: Row {
    rows.has(row)
      == ((old rows).has(row)
        or (row.group == group and row.is_exclusion == is_exclusion and keywords.has(row.keyword)))
  }

  for keyword in keywords { rows.put(Row { group, keyword, is_exclusion }) }
}

fn peaks_of(changes: [Change], live: Live) -> Peaks {
  claim are_peaks(result, changes, live)

  var sizes = Map<Size, Int>(), peaks = Peaks()
  for done in 0..live.rows.size {
    invariant every group: Size {
      (sizes.get(group) else 0) == live.rows.keys()[..done].count(row => row.group == group)
    }

    sizes.increment(live.rows.key_at(done).group)
  }

  for done, change in changes {
    invariant every group: Size {
      (sizes.get(group) else 0) == size_after(group, live, changes[..done])
    }

    invariant are_peaks(peaks, changes[..done], live)

    group = change.row.group
    size = (sizes.get(group) else 0) + if change.step.is_add { 1 } else { -1 }
    sizes[group] = size
    if change.step.is_add { peaks[group] = max(size, peaks.get(group) else size) }
  }

  peaks
}

// How many rows of one kind a group gains and loses.
pub data Counts { added: Size = 0, removed: Size = 0 }
pub data Tally { keywords: Counts = Counts {}, exclusions: Counts = Counts {} }

// Returns a tally for each group that changes, by its number.
pub fn Update.tallies(self) -> Map<Size, Tally> {
  var tallies = Map<Size, Tally>()
  for change in @changes {
    edit tally = tallies.get_or_insert(change.row.group, Tally {})
    edit counts = if change.row.is_exclusion { tally.exclusions } else { tally.keywords }
    if change.step.is_add { counts.added += 1 } else { counts.removed += 1 }
  }

  tallies
}

pub fn Update.to_csv(self, campaign_name: Str, groups: [Group]) -> Text {
  var writer = csv.Writer.for_programs(',')
  writer.write_row([Text(sheet.action_heading)] + sheet.header)
  for change in @changes {
    row = change.row
    if change.step.is_add {
      writer.write_cell("Add")
      writer.write_cell(campaign_name)
      writer.write_cell(groups[row.group].name)
      writer.write_cell(@live.vocabulary.spell(row.keyword.words))
      writer.write_cell(sheet.type_name(row.keyword.kind, row.is_exclusion))
    } else {
      writer.write_cell("Remove")
      for cell in @live.rows[row] { writer.write_cell(cell) }
    }

    writer.end_row()
  }

  writer.take_text()
}
