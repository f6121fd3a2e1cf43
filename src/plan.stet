// Turns the groups that were written into those of the sheet.
import ./group { Group, accepts }
import ./keyword { Word }
import ./redundancy { Dropped, is_covered, prune }

// What was done to one group.
pub data Changes { dropped: List<Dropped> }

// Both lists have an item for each group that was written, in the same order.
pub data Plan { groups: List<Group>, changes: List<Changes> }

// The compiled group has the same settings, and has only lost keywords that it still covers.
spec fn is_faithful(compiled: Group, written: Group) -> Bool {
  compiled.name == written.name
    and compiled.priority == written.priority
    and compiled.limit == written.limit
    and is_covered(written.keywords, compiled.keywords)
    and every keyword in compiled.keywords { written.keywords.has(keyword) }
}

pub fn compile(written: [Group]) -> Plan {
  claim result.groups.size == written.size
  claim every at in 0..written.size { is_faithful(result.groups[at], written[at]) }

  var groups = List<Group>(), changes = List<Changes>()
  for group in written {
    (pruned, dropped) = without_redundancy(group)
    groups.push(pruned)
    changes.push(Changes { dropped })
  }

  Plan { groups, changes }
}

fn without_redundancy(group: Group) -> (Group, List<Dropped>) {
  claim is_faithful(result.0, group)
  claim every search: [Word] { accepts(result.0, search) == accepts(group, search) }

  keywords = prune(group.keywords)
  exclusions = prune(group.exclusions)
  (Group { ..group, keywords: keywords.kept, exclusions: exclusions.kept }, keywords.dropped)
}
