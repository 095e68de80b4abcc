// Gives each set of leaves a number, so that two sets are compared by comparing two numbers.
//
// A set is stored as two smaller ones, made by halving its even leaves and its odd leaves, and no
// pair of halves is stored twice. So equal sets always get the same number and different sets never
// do, which a fingerprint couldn't promise. Sets share most of their halves, and all the groups of
// a tree with n leaves take at most about n log n entries, however deep it is.

pub type SetId = u32

pub const empty: SetId = 0
const only_zero: SetId = 1

// The set that has 2n for each n in `evens`, and 2n + 1 for each n in `odds`.
data Halves { evens: SetId, odds: SetId }

// A set's id is its position here.
pub type LeafSets { entries: Map<Halves, ()> }

pub fn LeafSets.new() -> LeafSets {
  // These two sets are their own even halves, and are where every walk ends.
  var entries = Map<Halves, ()>()
  entries[Halves { evens: empty, odds: empty }] = ()
  entries[Halves { evens: only_zero, odds: empty }] = ()
  LeafSets { entries }
}

fn LeafSets.halves(self, set: SetId) -> Halves { @entries.key_at(set) }

fn LeafSets.joined(edit self, evens: SetId, odds: SetId) -> SetId {
  SetId(@entries.position_or_insert(Halves { evens, odds }, ()))
}

// Returns the set that has only this leaf.
pub fn LeafSets.single(edit self, leaf: Size) -> SetId {
  if leaf == 0 { return only_zero }
  half = @single(leaf / 2)
  if leaf % 2 == 0 { @joined(half, empty) } else { @joined(empty, half) }
}

pub fn LeafSets.union(edit self, first: SetId, second: SetId) -> SetId {
  if first == empty or first == second { return second }
  if second == empty { return first }

  a = @halves(first)
  b = @halves(second)
  evens = @union(a.evens, b.evens)
  odds = @union(a.odds, b.odds)
  @joined(evens, odds)
}

// If `larger` is `smaller` with one more leaf, returns that leaf.
pub fn LeafSets.extra_leaf(self, smaller: SetId, larger: SetId) -> Size? {
  if larger == empty or larger == smaller { return none }
  if larger == only_zero {
    return if smaller == empty { 0 } else { none }
  }

  a = @halves(smaller)
  b = @halves(larger)
  if a.odds == b.odds { return 2 * try @extra_leaf(a.evens, b.evens) }
  if a.evens == b.evens { return 2 * (try @extra_leaf(a.odds, b.odds)) + 1 }
  none
}
