// Counts a file's combinations, so that they can be refused before they're expanded.

pub const max_combinations = 5_000_000

pub type Limit = Size where it <= max_combinations

pub type Budget { pub readonly limit: Limit, pub readonly spent: Size }
  claim @spent <= @limit

pub fn Budget.new(limit: Limit) -> Budget { Budget { limit, spent: 0 } }

// Returns false, and spends nothing, if that would go over the limit.
pub fn Budget.spend(edit self, combinations: Size) -> Bool {
  claim result == (old @spent + combinations <= @limit)
  claim @spent == old @spent + if result { combinations } else { 0 }

  if combinations > @limit - @spent { return false }
  @spent += combinations
  true
}
