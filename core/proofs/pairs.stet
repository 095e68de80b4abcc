// Why looking among the neighbors of each group finds every pair that differs by one leaf.

part of gains

spec fn Outline.describes(self, census: Census, set: SetId) -> Bool {
  census.is_group(set)
    and @size == census.size_of(set)
    and @bounds.low <= @bounds.high < census.leaf_count()
    and census.has(set, @bounds.low)
    and census.has(set, @bounds.high)
    and every leaf in 0..census.leaf_count() {
      if census.has(set, leaf) { @bounds.low <= leaf <= @bounds.high }
    }
}

spec fn are_outlines(census: Census, outlines: Map<SetId, Outline>) -> Bool {
  every set, outline in outlines { outline.describes(census, set) }
}

// Whether a group would be left with one leaf, or with all, by the removal of a leaf.
spec fn dissolves(size: Int, leaf_count: Int, has_leaf: Bool) -> Bool {
  if has_leaf { size == 2 } else { size == leaf_count - 1 }
}

spec fn is_lost(census: Census, needed: Int, set: SetId, leaf: Int) -> Bool {
  census.support(set) >= needed
    and dissolves(census.size_of(set), census.leaf_count(), census.has(set, leaf))
}

spec fn are_losses(census: Census, needed: Int, sets: [SetId], losses: [Int]) -> Bool {
  losses.size == census.leaf_count() and every leaf, loss in losses {
    loss == -sets.count(set => is_lost(census, needed, set, leaf))
  }
}

proof fn a_group_outlines_its_set(census: Census, which: Int, at: Int, bounds: Bounds) {
  require 0 <= which < census.shapes.size, 0 <= at < census.groups[which].size

  spec shape = census.shapes[which]
  spec group = shape.groups[at]
  spec set = census.groups[which][at]

  require bounds.are_drawn_from(shape.order, group), bounds.take_in(shape.order, group)

  claim Outline { size: group.size(), bounds }.describes(census, set)
  claim every leaf in 0..shape.order.size { census.has(set, leaf) == shape.holds(group, leaf) }

  sets_hold_their_groups(census, which, at)
  sets_have_their_groups_size(census, which, at)
}

spec fn is_pair(census: Census, pair: Pair) -> Bool {
  opaque

  any leaf in 0..census.leaf_count() { census.adds(pair.smaller, pair.larger, leaf) }
}

// How many of the first `end` shapes have both groups of a pair.
spec fn count_both(census: Census, pair: Pair, end: Int) -> Int {
  require 0 <= end <= census.shapes.size

  census.groups[..end].count(sets => sets.has(pair.smaller) and sets.has(pair.larger))
}

spec fn are_overlaps(census: Census, overlaps: Map<Pair, Int>, end: Int) -> Bool {
  require 0 <= end <= census.shapes.size

  every pair: Pair {
    0 <= (overlaps.get(pair) else 0) <= end
      and if is_pair(census, pair) { (overlaps.get(pair) else 0) == count_both(census, pair, end) }
  }
}

// Whether the smaller group is before `end`, and comes just after the larger with one leaf fewer.
spec fn are_neighbors(shape: Shape, sets: [SetId], pair: Pair, end: Int) -> Bool {
  sets.size == shape.groups.size and any at in 1..sets.size {
    at < end
      and sets[at] == pair.smaller
      and sets[at - 1] == pair.larger
      and shape.groups[at].end <= shape.groups[at - 1].end
      and shape.groups[at].size() == shape.groups[at - 1].size() - 1
  }
}

proof fn smaller_follows_larger(census: Census, which: Int, inner: Int, outer: Int, added: Int) {
  require 0 <= which < census.shapes.size

  spec shape = census.shapes[which]
  spec sets = census.groups[which]

  require 0 <= inner < sets.size,
    0 <= outer < sets.size,
    census.adds(sets[inner], sets[outer], added)

  claim inner == outer + 1 and shape.groups[inner].end <= shape.groups[outer].end
  claim shape.groups[inner].size() == shape.groups[outer].size() - 1

  sets_hold_their_groups(census, which, outer)
  sets_have_their_groups_size(census, which, inner)
  sets_have_their_groups_size(census, which, outer)
  adding_a_leaf_adds_one(census, sets[inner], sets[outer], added)
  first = shape.order[shape.groups[inner].start]
  prove shape.holds(shape.groups[inner], first) and shape.holds(shape.groups[outer], first)
  prove shape.groups[outer + 1].is_within(shape.groups[outer])
}

proof fn pairs_are_neighbors(census: Census, which: Int) {
  require 0 <= which < census.shapes.size

  spec sets = census.groups[which]
  claim every pair: Pair {
    if is_pair(census, pair) {
      are_neighbors(census.shapes[which], sets, pair, sets.size)
        == (sets.has(pair.smaller) and sets.has(pair.larger))
    }
  } by {
    if sets.has(pair.smaller) and sets.has(pair.larger) {
      added = range_list(0, census.leaf_count())
          .find_where(leaf => census.adds(pair.smaller, pair.larger, leaf))
        else 0
      prove every leaf in 0..census.leaf_count() {
        range_list(0, census.leaf_count())[leaf] == leaf
      }

      smaller_follows_larger(
        census,
        which,
        sets.find(pair.smaller) else 0,
        sets.find(pair.larger) else 0,
        added,
      )
    }
  }
}

spec fn are_pairs(census: Census, pairs: Map<Pair, Size>) -> Bool {
  every pair, leaf in pairs {
    census.is_group(pair.smaller)
      and census.is_group(pair.larger)
      and census.adds(pair.smaller, pair.larger, leaf)
  }
}

spec fn finds(census: Census, pairs: Map<Pair, Size>, pair: Pair) -> Bool {
  if is_pair(census, pair) { pairs.has(pair) }
}

spec fn has_pairs_with(
  census: Census,
  pairs: Map<Pair, Size>,
  set: SetId,
  others: [SetId],
  are_smaller: Bool,
) -> Bool {
  every other in others {
    if are_smaller {
      finds(census, pairs, Pair { smaller: other, larger: set })
    } else {
      finds(census, pairs, Pair { smaller: set, larger: other })
    }
  }
}

spec fn has_pairs_of(census: Census, pairs: Map<Pair, Size>, set: SetId) -> Bool {
  every pair: Pair {
    if (pair.smaller == set or pair.larger == set)
        and census.is_group(pair.smaller)
        and census.is_group(pair.larger) {
      finds(census, pairs, pair)
    }
  }
}

// Whether these are pairs, and none that's missing could have enough support together.
spec fn are_merging_pairs(census: Census, needed: Int, pairs: Map<Pair, Size>) -> Bool {
  are_pairs(census, pairs) and every pair: Pair {
    if census.is_group(pair.smaller)
        and census.is_group(pair.larger)
        and census.support(pair.smaller) + census.support(pair.larger) >= needed {
      finds(census, pairs, pair)
    }
  }
}

spec fn lists_only(index: Map<SizeAndEnd, List<SetId>>, outlines: Map<SetId, Outline>) -> Bool {
  every _, sets in index {
    every set in sets { outlines.has(set) }
  }
}

spec fn lists_at(index: Map<SizeAndEnd, List<SetId>>, key: SizeAndEnd, set: SetId) -> Bool {
  index.get(key) is some(sets) and sets.has(set)
}

spec fn lists(index: Map<SizeAndEnd, List<SetId>>, set: SetId, outline: Outline) -> Bool {
  lists_at(index, (outline.size, outline.bounds.low), set)
    and lists_at(index, (outline.size, outline.bounds.high), set)
}

proof fn pairs_share_an_end(census: Census, pair: Pair, smaller: Outline, larger: Outline) {
  require is_pair(census, pair),
    smaller.describes(census, pair.smaller),
    larger.describes(census, pair.larger)
  claim larger.size == smaller.size + 1
  claim larger.bounds.low == smaller.bounds.low or larger.bounds.high == smaller.bounds.high

  prove every leaf in 0..census.leaf_count() {
    if census.adds(pair.smaller, pair.larger, leaf) { larger.size == smaller.size + 1 }
  }
}

proof fn neighbors_have_each_pair(
  census: Census,
  outlines: Map<SetId, Outline>,
  index: Map<SizeAndEnd, List<SetId>>,
  pairs: Map<Pair, Size>,
  set: SetId,
) {
  require are_outlines(census, outlines),
    outlines.has(set),
    every other in census.supports.keys() { outlines.has(other) }
  require every other, outline in outlines { lists(index, other, outline) }

  spec keys = outlines[set].neighbor_keys()

  require every at in 0..4 {
    if index.get(keys[at]) is some(others) {
      has_pairs_with(census, pairs, set, others, keys[at].0 < outlines[set].size)
    }
  }

  claim has_pairs_of(census, pairs, set)

  prove every pair: Pair {
    if (pair.smaller == set or pair.larger == set)
        and census.is_group(pair.smaller)
        and census.is_group(pair.larger)
        and is_pair(census, pair) {
      pairs.has(pair)
    }
  } by {
    pairs_share_an_end(census, pair, outlines[pair.smaller], outlines[pair.larger])
  }
}
