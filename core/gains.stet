// Works out how the number of agreed groups would change without each leaf, for all the leaves at
// once.
//
// Removing a leaf leaves most groups with the support that they had. There are two exceptions. A
// group dissolves if it's left with one leaf or with all of them. And two groups that differ only
// by that leaf become one, which pools their support.

import ./census { Census }
import ./leaf_sets { SetId }
import ./shape { Bounds, Shape, Span, are_aligned }

// How many groups are agreed now, and how many more would be without each leaf.
pub data Gains { agreed: Int, of_leaves: List<Int> }

// What's needed to find the groups that are nearly the same as one.
data Outline { size: Size, bounds: Bounds }

// Two groups, of which the larger has one more leaf.
data Pair { smaller: SetId, larger: SetId }

pub fn measure(shapes: [Shape], needed: Size) -> Gains {
  proved require are_aligned(shapes) and needed > 0

  census = Census.of(shapes)
  var gains = List.filled(shapes[0].order.size, 0), outlines = Map<SetId, Outline>()
  for which, shape in shapes {
    for at, bounds in shape.bounds(shape.order) {
      (set, group) = (census.groups[which][at], shape.groups[at])
      if outlines.has(set) { continue }
      outlines[set] = Outline { size: group.size(), bounds }
      if census.supports[set] >= needed {
        for leaf in dissolving_leaves(shape, group) { gains[leaf] -= 1 }
      }
    }
  }

  overlaps = count_overlaps(census)
  for pair, leaf in merging_pairs(census, outlines, needed) {
    (smaller, larger) = (census.supports[pair.smaller], census.supports[pair.larger])
    pooled = smaller + larger - (overlaps.get(pair) else 0)
    gains[leaf] += Int(pooled >= needed) - Int(smaller >= needed) - Int(larger >= needed)
  }

  Gains { agreed: census.count_agreed(needed), of_leaves: gains }
}

// Returns the leaves without which a group would have just one leaf, or all that are left.
fn dissolving_leaves(shape: Shape, group: Span) -> List<Size> {
  var leaves = List<Size>()
  if group.size() == 2 { leaves.extend(shape.leaves_in(group)) }
  if group.size() == shape.order.size - 1 {
    leaves.push(shape.order[if group.start == 0 { group.end } else { 0 }])
  }

  leaves
}

// Counts the shapes that have both groups of a pair, whose support mustn't be pooled twice.
fn count_overlaps(census: Census) -> Map<Pair, Int> {
  var overlaps = Map<Pair, Int>()
  for which, shape in census.shapes {
    sets = census.groups[which]

    // A group with just one leaf outside its child has no other group as a child, so the two are
    // neighbors in the list.
    for at in 1..shape.groups.size {
      (outer, inner) = (shape.groups[at - 1], shape.groups[at])
      if inner.end <= outer.end and inner.size() == outer.size() - 1 {
        overlaps.increment(Pair { smaller: sets[at], larger: sets[at - 1] })
      }
    }
  }

  overlaps
}

// Finds the pairs that could have enough support together, each with the leaf that parts them.
fn merging_pairs(census: Census, outlines: Map<SetId, Outline>, needed: Size) -> Map<Pair, Size> {
  // The groups of a pair share their lowest leaf or their highest. A shape has at most one group of
  // a given size around a given leaf, so none of these lists is longer than the list of shapes.
  var by_size_and_end = Map<(Int, Size), List<SetId>>()
  for set, outline in outlines {
    for end in [outline.bounds.low, outline.bounds.high] {
      by_size_and_end.get_or_insert((outline.size, end), []).push(set)
    }
  }

  var pairs = Map<Pair, Size>()
  for set, outline in outlines {
    // One of the two has at least half of the support, so it's enough to look from those.
    if 2 * census.supports[set] < needed { continue }
    for size in [outline.size - 1, outline.size + 1] {
      for end in [outline.bounds.low, outline.bounds.high] {
        others = by_size_and_end.get((size, end)) else continue
        for other in others {
          pair = if size < outline.size {
            Pair { smaller: other, larger: set }
          } else {
            Pair { smaller: set, larger: other }
          }

          if census.sets.extra_leaf(pair.smaller, pair.larger) is some(leaf) { pairs[pair] = leaf }
        }
      }
    }
  }

  pairs
}
