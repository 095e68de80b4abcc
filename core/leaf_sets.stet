// Gives each set of leaves a number, so that two sets are compared by comparing two numbers.
//
// A set is stored as two smaller ones, made by halving its even leaves and its odd leaves, and no
// pair of halves is stored twice. So equal sets always get the same number and different sets never
// do, which a fingerprint couldn't promise. Sets share most of their halves, and all the groups of
// a tree with n leaves take at most about n log n entries, however deep it is.

part proofs/leaf_sets

import ./shape { same_leaves }

pub type SetId = u32

pub const empty: SetId = 0
const only_zero: SetId = 1

// The set that has 2n for each n in `evens`, and 2n + 1 for each n in `odds`.
data Halves { evens: SetId, odds: SetId }

// A set's id is its position here.
pub type LeafSets { entries: Map<Halves, ()> }
  claim is_table(@entries.keys())

pub fn LeafSets.new() -> LeafSets {
  // These two sets are their own even halves, and are where every walk ends.
  var entries = Map<Halves, ()>()
  entries[Halves { evens: empty, odds: empty }] = ()
  entries[Halves { evens: only_zero, odds: empty }] = ()
  LeafSets { entries }
}

fn LeafSets.halves(self, set: SetId) -> Halves {
  require set < @entries.size

  @entries.key_at(set)
}

fn LeafSets.joined(edit self, evens: SetId, odds: SetId) -> SetId {
  proved require @knows(evens) and @knows(odds)
  claim @knows(result) and @extends(old self)
  claim every leaf: Leaf {
    @has(result, leaf)
      == (old self).has(if leaf.number % 2 == 0 { evens } else { odds }, leaf.half())
  }

  spec before = @entries.keys()
  set = SetId(@entries.position_or_insert(Halves { evens, odds }, ()))
  prove every known: SetId, leaf: Leaf {
    if known < before.size {
      in_table(@entries.keys(), known, leaf) == in_table(before, known, leaf)
    }
  } by {
    growth_keeps_members(before, @entries.keys(), known, leaf)
  }

  set
}

// Returns the set that has only this leaf.
// allow(deep-input): each level takes one bit off the leaves' numbers.
pub fn LeafSets.single(edit self, leaf: Size) -> SetId {
  claim terminates
  claim @knows(result) and @extends(old self)
  claim every other: Leaf { @has(result, other) == (other.number == leaf) }

  if leaf == 0 { return only_zero }
  half = @single(leaf / 2)
  if leaf % 2 == 0 { @joined(half, empty) } else { @joined(empty, half) }
}

// allow(deep-input): each level takes one bit off the leaves' numbers.
pub fn LeafSets.union(edit self, first: SetId, second: SetId) -> SetId {
  proved require @knows(first) and @knows(second)
  claim terminates
  claim @knows(result) and @extends(old self)
  claim every leaf: Leaf {
    @has(result, leaf) == ((old self).has(first, leaf) or (old self).has(second, leaf))
  }

  decreases first + second

  if first == empty or first == second { return second }
  if second == empty { return first }

  prove every leaf: Leaf {
    @has(first, leaf) == @has(@halves(first).holding(leaf), leaf.half())
  }

  prove every leaf: Leaf {
    @has(second, leaf) == @has(@halves(second).holding(leaf), leaf.half())
  }

  a = @halves(first)
  b = @halves(second)
  evens = @union(a.evens, b.evens)
  odds = @union(a.odds, b.odds)
  @joined(evens, odds)
}

// If `larger` is `smaller` with one more leaf, returns that leaf.
// allow(deep-input): each level takes one bit off the leaves' numbers.
pub fn LeafSets.extra_leaf(self, smaller: SetId, larger: SetId) -> Size? {
  require smaller < @entries.size, larger < @entries.size
  proved require @has_only_sizes(larger)
  claim terminates
  claim if result is some(number) { @adds(smaller, larger, Leaf { number }) }
  claim every leaf: Leaf {
    if @adds(smaller, larger, leaf) { result is some(number) and number == leaf.number }
  }

  decreases larger

  proof halves_differ_by_the_leaf(self, smaller, larger)
  if larger == empty or larger == smaller { return none }
  if larger == only_zero {
    return if smaller == empty { 0 } else { none }
  }

  proof halves_have_smaller_leaves(self, larger)
  a = @halves(smaller)
  b = @halves(larger)
  if a.odds == b.odds { return 2 * try @extra_leaf(a.evens, b.evens) }
  if a.evens == b.evens { return 2 * (try @extra_leaf(a.odds, b.odds)) + 1 }
  none
}

// The claims above are written in these terms.

// A leaf's number, without the limit that an Int has.
pub spec data Leaf { number: Int } where number >= 0

spec fn Leaf.half(self) -> Leaf { Leaf { number: @number / 2 } }

spec fn Halves.holding(self, leaf: Leaf) -> SetId {
  if leaf.number % 2 == 0 { @evens } else { @odds }
}

// No entry is repeated, and each after the first two is made of earlier ones.
spec fn is_table(table: [Halves]) -> Bool {
  table.size >= 2
    and table[0] == Halves { evens: empty, odds: empty }
    and table[1] == Halves { evens: only_zero, odds: empty }
    and (every set in 2..table.size { table[set].evens < set and table[set].odds < set })
    and every a in 0..table.size {
      every b in 0..a { table[a] != table[b] }
    }
}

spec fn in_table(table: [Halves], set: SetId, leaf: Leaf) -> Bool {
  decreases set

  if set == empty or set >= table.size { return false }
  if set == only_zero { return leaf.number == 0 }
  half = table[set].holding(leaf)
  half < set and in_table(table, half, leaf.half())
}

pub spec fn LeafSets.knows(self, set: SetId) -> Bool { set < @entries.size }

pub spec fn LeafSets.has(self, set: SetId, leaf: Leaf) -> Bool {
  in_table(@entries.keys(), set, leaf)
}

pub spec fn LeafSets.stands_for(self, set: SetId, leaves: [Size]) -> Bool {
  @knows(set) and every leaf: Leaf {
    @has(set, leaf) == any number in leaves { number == leaf.number }
  }
}

// Whether each of a set's leaves fits in a Size.
pub spec fn LeafSets.has_only_sizes(self, set: SetId) -> Bool {
  every leaf: Leaf {
    if @has(set, leaf) { leaf.number <= 1 << 56 }
  }
}

// Whether `larger` is `smaller` with this leaf added.
pub spec fn LeafSets.adds(self, smaller: SetId, larger: SetId, added: Leaf) -> Bool {
  opaque

  not @has(smaller, added)
    and every leaf: Leaf { @has(larger, leaf) == (@has(smaller, leaf) or leaf == added) }
}

// Every id that `before` gave out still means the same set.
pub spec fn LeafSets.extends(self, before: LeafSets) -> Bool {
  @entries.size >= before.entries.size and every set: SetId, leaf: Leaf {
    if before.knows(set) { @has(set, leaf) == before.has(set, leaf) }
  }
}
