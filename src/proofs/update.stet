// Why the order of the steps makes it safe for an import to stop anywhere.
part of update

// Each change is of a row that only one sheet has, and is in the right step.
spec fn are_needed(changes: [Change], live: Live, groups: [Group]) -> Bool {
  every change in changes {
    row = change.row
    if live.rows.has(row) {
      not is_in_sheet(row, groups)
        and change.step == step_to_remove(row.is_exclusion, stays(row.group, groups))
    } else {
      is_in_sheet(row, groups)
        and change.step == step_to_add(row.is_exclusion, live.names.has(row.group))
    }
  }
}

spec fn stays(group: Size, groups: [Group]) -> Bool {
  group < groups.size and not groups[group].is_off
}

spec fn has_change(changes: [Change], row: Row) -> Bool {
  any change in changes { change.row == row }
}

spec fn has_every_change(changes: [Change], live: Live, groups: [Group]) -> Bool {
  every row: Row {
    if live.rows.has(row) != is_in_sheet(row, groups) { has_change(changes, row) }
  }
}

spec fn is_in_order(changes: [Change]) -> Bool {
  every j in 0..changes.size {
    every i in 0..j { Int(changes[i].step) <= Int(changes[j].step) }
  }
}

// No change undoes another, so a row is as in the new sheet from its change on.
proof fn changed_once(row: Row, imported: [Change], live: Live, groups: [Group]) {
  require are_needed(imported, live, groups)
  claim is_live(row, live, imported)
    == if has_change(imported, row) { is_in_sheet(row, groups) } else { live.rows.has(row) }

  if imported.size > 0 {
    changed_once(row, imported[..imported.size - 1], live, groups)
  }
}

// Until the third step ends, the old groups lose no search. From then on, the new ones lack none.
proof fn stopping_is_safe(stop: Int, changes: [Change], live: Live, groups: [Group]) {
  require 0 <= stop <= changes.size
  require are_needed(changes, live, groups), has_every_change(changes, live, groups)
  require is_in_order(changes)
  claim is_safe_to_stop(changes[..stop], live, groups)

  imported = changes[..stop]
  prove every row: Row {
    is_live(row, live, imported)
      == if has_change(imported, row) { is_in_sheet(row, groups) } else { live.rows.has(row) }
  } by {
    changed_once(row, imported, live, groups)
  }

  if every change in imported { Int(change.step) <= Int(Step.remove_exclusion) } {
    // No keyword has gone yet, and only new groups have gained exclusions.
    prove every search: [Word] {
      every group: Size {
        if serves(group, search, live, []) { serves(group, search, live, imported) }
      }
    }
  } else {
    prove every row: Row {
      if is_in_sheet(row, groups) and not row.is_exclusion { is_live(row, live, imported) }
    }

    // Only a group that's gone or off still has stale exclusions, and it's to get no search.
    prove every row: Row {
      if row.is_exclusion and stays(row.group, groups) and is_live(row, live, imported) {
        is_in_sheet(row, groups)
      }
    }

    // Each group of the new sheet has all its keywords, and no exclusion that it won't keep.
    prove every search: [Word] {
      every group in 0..groups.size {
        if accepts(groups[group], search) { serves(group, search, live, imported) }
      }
    }
  }
}
