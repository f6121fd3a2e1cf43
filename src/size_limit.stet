// Decides which groups are over their size limit, either in the sheet or on the way to it.
import ./group { Group }
import ./sheet

// The most rows that an update's Add rows leave each group with, by its position. A group that has
// no Add row has no peak.
pub type Peaks = Map<Size, Int>

pub type When = in_the_end | during_update

// The group at this position has more rows than its limit.
pub data Excess { group: Size, when: When, rows: Int, limit: Size }

pub spec fn is_oversized(group: Group) -> Bool {
  group.limit is some(limit) and sheet.rows(group).size > limit
}

// The group ends within its limit, but this peak of the update is over it.
pub spec fn is_overflow(peak: Int, group: Group) -> Bool {
  group.limit is some(limit) and peak > limit and not is_oversized(group)
}

// The group is over its limit, in the end or during the update.
pub spec fn is_ever_oversized(group: Group, peak: Int?) -> Bool {
  is_oversized(group) or (group.limit is some(limit) and peak is some(most) and most > limit)
}

// The excess is of the right kind, and has the right numbers.
spec fn is_true_of(excess: Excess, group: Group, peak: Int?) -> Bool {
  group.limit == excess.limit and match excess.when {
    :in_the_end => is_oversized(group) and excess.rows == sheet.rows(group).size
    :during_update => peak == excess.rows and is_overflow(excess.rows, group)
  }
}

// They're in the order of the groups. There are no peaks if the run isn't an update.
pub fn excesses(groups: [Group], peaks: Peaks?) -> List<Excess> {
  claim every at in 0..groups.size {
    is_ever_oversized(groups[at], peaks?.get(at)) == any excess in result { excess.group == at }
  }

  claim every excess in result {
    excess.group < groups.size
      and is_true_of(excess, groups[excess.group], peaks?.get(excess.group))
  }

  var found = List<Excess>()
  for at, group in groups {
    limit = group.limit else continue
    rows = sheet.size(group)
    if rows > limit {
      found.push(Excess { group: at, when: :in_the_end, rows, limit })
    } else if peaks?.get(at) is some(peak) and peak > limit {
      found.push(Excess { group: at, when: :during_update, rows: peak, limit })
    }
  }

  found
}
