// Works out how the number of agreed groups would change without each leaf, for all the leaves at
// once.
//
// Removing a leaf leaves most groups with the support that they had. There are two exceptions. A
// group dissolves if it's left with one leaf or with all of them. And two groups that differ only
// by that leaf become one, which pools their support.

part proofs/pairs, proofs/gains

import ./agreement { agreed_on, all_but, all_masks, is_agreed }
import ./census {
  Census, adding_a_leaf_adds_one, groups_are_their_leaves, ids_are_distinct, ids_are_groups,
  picked_ids_count_the_agreed, sets_have_their_groups_masks, sets_have_their_groups_size,
  sets_hold_their_groups,
}
import ./leaf_sets { SetId }
import ./shape { Bounds, Shape, Span, are_aligned }

// How many groups are agreed now, and how many more would be without each leaf.
pub data Gains { agreed: Int, of_leaves: List<Int> }

// What's needed to find the groups that are nearly the same as one.
data Outline { size: Size, bounds: Bounds }

type SizeAndEnd = (Int, Size)

// Two groups, of which the larger has one more leaf.
data Pair { smaller: SetId, larger: SetId }

pub fn measure(shapes: [Shape], needed: Size) -> Gains {
  proved require are_aligned(shapes) and needed > 0

  spec leaf_count = shapes[0].order.size
  claim 0 <= result.agreed <= 1 << 48
    and result.of_leaves.all(gain => -(1 << 50) <= gain <= 1 << 48)
  claim result.agreed == agreed_on(shapes, needed, range_list(0, leaf_count))
  claim result.of_leaves.size == leaf_count and every leaf, gain in result.of_leaves {
    result.agreed + gain == agreed_on(shapes, needed, all_but(leaf_count, leaf))
  }

  census = Census.of(shapes)
  (outlines, losses) = survey(census, needed)
  overlaps = count_overlaps(census)
  pairs = merging_pairs(census, outlines, needed)

  var gains = copy losses
  for at, entry in pairs.entry_list() {
    invariant gains.size == losses.size
    invariant every leaf, gain in gains { losses[leaf] - 2 * at <= gain <= losses[leaf] + at }
    invariant every leaf, gain in gains {
      gain == losses[leaf] + merging_gain(census, needed, pairs.entry_list()[..at], leaf)
    }

    (pair, leaf) = (entry.key, entry.value)
    (smaller, larger) = (census.supports[pair.smaller], census.supports[pair.larger])
    pooled = smaller + larger - (overlaps.get(pair) else 0)
    prove is_pair(census, pair) and pooled == pooled_support(census, pair)
    gains[leaf] += Int(pooled >= needed) - Int(smaller >= needed) - Int(larger >= needed)
  }

  proof changes_give_the_new_count(census, needed, outlines.keys(), pairs)
  Gains { agreed: census.count_agreed(needed), of_leaves: gains }
}

// Returns the outline of each group, and what each leaf's removal would lose: -1 for each agreed
// group that would dissolve.
fn survey(census: Census, needed: Size) -> (Map<SetId, Outline>, List<Int>) {
  claim are_outlines(census, result.0) and every set in census.supports.keys() { result.0.has(set) }
  claim are_losses(census, needed, result.0.keys(), result.1)

  proof ids_are_groups(census)
  var outlines = Map<SetId, Outline>(), losses = List.filled(census.shapes[0].order.size, 0)
  for which, shape in census.shapes {
    invariant are_outlines(census, outlines) and are_losses(census, needed, outlines.keys(), losses)
    invariant every sets in census.groups[..which] {
      every set in sets { outlines.has(set) }
    }

    for at, bounds in shape.bounds(shape.order) {
      invariant are_outlines(census, outlines)
        and are_losses(census, needed, outlines.keys(), losses)
      invariant every sets in census.groups[..which] {
        every set in sets { outlines.has(set) }
      }

      invariant every set in census.groups[which][..at] { outlines.has(set) }

      (set, group) = (census.groups[which][at], shape.groups[at])
      if outlines.has(set) { continue }
      proof a_group_outlines_its_set(census, which, at, bounds)
      outlines[set] = Outline { size: group.size(), bounds }
      if census.supports[set] >= needed { count_dissolving(edit losses, shape, group) }
    }
  }

  prove every set in census.supports.keys() { census.groups[census.owner(set)].has(set) }
  (outlines, losses)
}

// Takes one from the count of each leaf without which a group would have just one leaf, or all
// that are left.
fn count_dissolving(edit counts: [Int], shape: Shape, group: Span) {
  proved require shape.groups.has(group) and counts.size == shape.order.size
  claim counts.size == old counts.size
  claim every leaf, count in counts {
    count
      == (old counts)[leaf] - Int(dissolves(group.size(), counts.size, shape.holds(group, leaf)))
  }

  if group.size() == 2 {
    counts[shape.order[group.start]] -= 1
    counts[shape.order[group.start + 1]] -= 1
  }

  if group.size() == shape.order.size - 1 {
    counts[shape.order[if group.start == 0 { group.end } else { 0 }]] -= 1
  }
}

// Counts the shapes that have both groups of a pair, whose support mustn't be pooled twice.
fn count_overlaps(census: Census) -> Map<Pair, Int> {
  claim are_overlaps(census, result, census.shapes.size)

  var overlaps = Map<Pair, Int>()
  for which, shape in census.shapes {
    invariant are_overlaps(census, overlaps, which)

    sets = census.groups[which]
    spec before = overlaps
    proof ids_are_distinct(census, which)

    // A group with just one leaf outside its child has no other group as a child, so the two are
    // neighbors in the list.
    for at in 1..shape.groups.size {
      invariant every pair: Pair {
        (overlaps.get(pair) else 0)
          == (before.get(pair) else 0) + Int(are_neighbors(shape, sets, pair, at))
      }

      (outer, inner) = (shape.groups[at - 1], shape.groups[at])
      if inner.end <= outer.end and inner.size() == outer.size() - 1 {
        overlaps.increment(Pair { smaller: sets[at], larger: sets[at - 1] })
      }
    }

    proof pairs_are_neighbors(census, which)
  }

  overlaps
}

// Finds the pairs that could have enough support together, each with the leaf that parts them.
fn merging_pairs(census: Census, outlines: Map<SetId, Outline>, needed: Size) -> Map<Pair, Size> {
  proved require are_outlines(census, outlines)
    and every set in census.supports.keys() { outlines.has(set) }
  claim are_merging_pairs(census, needed, result)

  // The groups of a pair share their lowest leaf or their highest.
  by_size_and_end = index(outlines)
  var pairs = Map<Pair, Size>()
  for set, outline in outlines {
    invariant are_pairs(census, pairs)
    invariant every done, _ in outlines {
      if not _rest.has(done) and 2 * census.support(done) >= needed {
        has_pairs_of(census, pairs, done)
      }
    }

    // One of the two has at least half of the support, so it's enough to look from those.
    if 2 * census.supports[set] < needed { continue }
    spec before = pairs
    keys = outline.neighbor_keys()
    for at, key in keys {
      invariant are_pairs(census, pairs) and every pair, _ in before { pairs.has(pair) }
      invariant every done in 0..at {
        if by_size_and_end.get(keys[done]) is some(others) {
          has_pairs_with(census, pairs, set, others, keys[done].0 < outline.size)
        }
      }

      others = by_size_and_end.get(key) else continue
      add_pairs(edit pairs, census, set, others, key.0 < outline.size)
    }

    proof neighbors_have_each_pair(census, outlines, by_size_and_end, pairs, set)
  }

  pairs
}

// Lists each group by its size and its lowest leaf, and by its size and its highest. A shape has at
// most one group of a given size around a given leaf, so no list is longer than the list of shapes.
fn index(outlines: Map<SetId, Outline>) -> Map<SizeAndEnd, List<SetId>> {
  claim lists_only(result, outlines)
    and every set, outline in outlines { lists(result, set, outline) }

  var by_size_and_end = Map<SizeAndEnd, List<SetId>>()
  for set, outline in outlines {
    invariant lists_only(by_size_and_end, outlines)
    invariant every done, its in outlines { _rest.has(done) or lists(by_size_and_end, done, its) }

    by_size_and_end.get_or_insert((outline.size, outline.bounds.low), []).push(set)
    by_size_and_end.get_or_insert((outline.size, outline.bounds.high), []).push(set)
  }

  by_size_and_end
}

// Where a group with one leaf fewer or one more would be listed.
fn Outline.neighbor_keys(self) -> [SizeAndEnd; 4] {
  [
    (@size - 1, @bounds.low),
    (@size - 1, @bounds.high),
    (@size + 1, @bounds.low),
    (@size + 1, @bounds.high),
  ]
}

// Adds each pair that a group makes with one of the others, which are all smaller or all larger.
fn add_pairs(
  edit pairs: Map<Pair, Size>,
  census: Census,
  set: SetId,
  others: [SetId],
  are_smaller: Bool,
) {
  proved require census.is_group(set)
    and others.all(other => census.is_group(other))
    and are_pairs(census, pairs)
  claim are_pairs(census, pairs) and every pair, _ in old pairs { pairs.has(pair) }
  claim has_pairs_with(census, pairs, set, others, are_smaller)

  for other in others {
    invariant are_pairs(census, pairs) and every pair, _ in old pairs { pairs.has(pair) }

    pair = if are_smaller {
      Pair { smaller: other, larger: set }
    } else {
      Pair { smaller: set, larger: other }
    }

    if census.extra_leaf(pair.smaller, pair.larger) is some(leaf) { pairs[pair] = leaf }
  }
}
