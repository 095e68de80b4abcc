// Why two sets have the same id exactly when they have the same leaves.

part of leaf_sets

proof fn growth_keeps_members(before: [Halves], after: [Halves], set: SetId, leaf: Leaf) {
  require before.is_prefix_of(after), set < before.size
  claim in_table(after, set, leaf) == in_table(before, set, leaf)
  decreases set

  half = before[set].holding(leaf)
  if half < set { growth_keeps_members(before, after, half, leaf.half()) }
}

// A leaf that's in just one of two different sets.
spec fn difference(table: [Halves], a: SetId, b: SetId) -> Leaf {
  decreases a + b

  if not (is_table(table) and a < table.size and b < table.size) or max(a, b) <= only_zero {
    Leaf { number: 0 }
  } else if table[a].evens != table[b].evens {
    Leaf { number: 2 * difference(table, table[a].evens, table[b].evens).number }
  } else {
    Leaf { number: 2 * difference(table, table[a].odds, table[b].odds).number + 1 }
  }
}

proof fn different_ids_differ(table: [Halves], a: SetId, b: SetId) {
  require is_table(table), a < table.size, b < table.size, a != b
  claim in_table(table, a, difference(table, a, b)) != in_table(table, b, difference(table, a, b))
  decreases a + b

  if max(a, b) > only_zero {
    leaf = difference(table, a, b)
    different_ids_differ(table, table[a].holding(leaf), table[b].holding(leaf))
  }
}

pub proof fn ids_are_exact(sets: LeafSets, a: SetId, b: SetId) {
  require sets.knows(a), sets.knows(b)
  claim (a == b) == every leaf: Leaf { sets.has(a, leaf) == sets.has(b, leaf) }

  if a != b { different_ids_differ(sets.entries.keys(), a, b) }
}

pub proof fn ids_compare_leaves(sets: LeafSets, a: SetId, in_a: [Size], b: SetId, in_b: [Size]) {
  require sets.stands_for(a, in_a), sets.stands_for(b, in_b)
  claim (a == b) == same_leaves(in_a, in_b)

  ids_are_exact(sets, a, b)
  prove every number in in_a { sets.has(a, Leaf { number }) }
  prove every number in in_b { sets.has(b, Leaf { number }) }
}

spec fn Leaf.doubled(self, bit: Int) -> Leaf {
  require 0 <= bit <= 1

  Leaf { number: 2 * @number + bit }
}

proof fn halves_hold_the_leaves(sets: LeafSets, set: SetId) {
  require sets.knows(set)
  claim every leaf: Leaf {
    sets.has(set, leaf) == sets.has(sets.halves(set).holding(leaf), leaf.half())
  }
}

// One set adds a leaf to another just if one of its halves does, and the other halves are the same.
proof fn one_half_adds_the_leaf(sets: LeafSets, smaller: SetId, larger: SetId, added: Leaf) {
  require sets.knows(smaller), sets.knows(larger)

  spec a = sets.halves(smaller)
  spec b = sets.halves(larger)
  spec neighbor = added.half().doubled(1 - added.number % 2)
  claim sets.adds(smaller, larger, added)
    == (sets.adds(a.holding(added), b.holding(added), added.half())
      and a.holding(neighbor) == b.holding(neighbor))

  halves_hold_the_leaves(sets, smaller)
  halves_hold_the_leaves(sets, larger)
  ids_are_exact(sets, a.holding(neighbor), b.holding(neighbor))
  bit = added.number % 2
  prove every leaf: Leaf {
    sets.has(a.holding(added), leaf) == sets.has(smaller, leaf.doubled(bit))
      and sets.has(b.holding(added), leaf) == sets.has(larger, leaf.doubled(bit))
  }

  prove every leaf: Leaf {
    sets.has(a.holding(neighbor), leaf) == sets.has(smaller, leaf.doubled(1 - bit))
      and sets.has(b.holding(neighbor), leaf) == sets.has(larger, leaf.doubled(1 - bit))
  }
}

// What each line of `extra_leaf` relies on.
proof fn halves_differ_by_the_leaf(sets: LeafSets, smaller: SetId, larger: SetId) {
  require sets.knows(smaller), sets.knows(larger)

  spec a = sets.halves(smaller)
  spec b = sets.halves(larger)
  claim every leaf: Leaf {
    if sets.adds(smaller, larger, leaf) {
      larger != empty
        and larger != smaller
        and if larger == only_zero { smaller == empty and leaf.number == 0 }
    }
  } by {
    ids_are_exact(sets, smaller, empty)
  }

  claim sets.adds(empty, only_zero, Leaf { number: 0 })
  claim every leaf: Leaf {
    if sets.adds(smaller, larger, leaf) {
      if leaf.number % 2 == 0 {
        a.odds == b.odds and sets.adds(a.evens, b.evens, leaf.half())
      } else {
        a.odds != b.odds and a.evens == b.evens and sets.adds(a.odds, b.odds, leaf.half())
      }
    }
  } by {
    one_half_adds_the_leaf(sets, smaller, larger, leaf)
  }

  claim every leaf: Leaf {
    if a.odds == b.odds and sets.adds(a.evens, b.evens, leaf) {
      sets.adds(smaller, larger, leaf.doubled(0))
    }
  }

  claim every leaf: Leaf {
    if a.evens == b.evens and sets.adds(a.odds, b.odds, leaf) {
      sets.adds(smaller, larger, leaf.doubled(1))
    }
  } by {
    one_half_adds_the_leaf(sets, smaller, larger, leaf.doubled(1))
  }
}

proof fn halves_have_smaller_leaves(sets: LeafSets, set: SetId) {
  require sets.knows(set), sets.has_only_sizes(set)
  claim sets.has_only_sizes(sets.halves(set).evens) and sets.has_only_sizes(sets.halves(set).odds)

  prove every leaf: Leaf {
    sets.has(sets.halves(set).evens, leaf) == sets.has(set, leaf.doubled(0))
  }

  prove every leaf: Leaf {
    sets.has(sets.halves(set).odds, leaf) == sets.has(set, leaf.doubled(1))
  }
}
