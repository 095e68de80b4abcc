// Why two sets have the same id exactly when they have the same leaves.

part of leaf_sets

proof fn growth_keeps_members(before: [Halves], after: [Halves], set: SetId, leaf: Leaf) {
  require before.is_prefix_of(after), set < before.size
  claim in_table(after, set, leaf) == in_table(before, set, leaf)
  decreases set

  half = before[set].holding(leaf)
  if half < set { growth_keeps_members(before, after, half, leaf.half()) }
}

// A leaf that's in just one of two different sets.
spec fn difference(table: [Halves], a: SetId, b: SetId) -> Leaf {
  decreases a + b

  if not (is_table(table) and a < table.size and b < table.size) or max(a, b) <= only_zero {
    Leaf { number: 0 }
  } else if table[a].evens != table[b].evens {
    Leaf { number: 2 * difference(table, table[a].evens, table[b].evens).number }
  } else {
    Leaf { number: 2 * difference(table, table[a].odds, table[b].odds).number + 1 }
  }
}

proof fn different_ids_differ(table: [Halves], a: SetId, b: SetId) {
  require is_table(table), a < table.size, b < table.size, a != b
  claim in_table(table, a, difference(table, a, b)) != in_table(table, b, difference(table, a, b))
  decreases a + b

  if max(a, b) > only_zero {
    leaf = difference(table, a, b)
    different_ids_differ(table, table[a].holding(leaf), table[b].holding(leaf))
  }
}

pub proof fn ids_are_exact(sets: LeafSets, a: SetId, b: SetId) {
  require sets.knows(a), sets.knows(b)
  claim (a == b) == every leaf: Leaf { sets.has(a, leaf) == sets.has(b, leaf) }

  if a != b { different_ids_differ(sets.entries.keys(), a, b) }
}

pub proof fn ids_compare_leaves(sets: LeafSets, a: SetId, in_a: [Size], b: SetId, in_b: [Size]) {
  require sets.stands_for(a, in_a), sets.stands_for(b, in_b)
  claim (a == b) == same_leaves(in_a, in_b)

  ids_are_exact(sets, a, b)
  prove every number in in_a { sets.has(a, Leaf { number }) }
  prove every number in in_b { sets.has(b, Leaf { number }) }
}
