// Finds the removed leaves that sit in the same spot among the kept ones, in every shape. Putting
// back either of two such *twins* makes the same groups, so one count serves for them all.

part proofs/twins

import ./agreement {
  agreed_on, all_masks, have_same_groups, mask_of, masks_are_equal, masks_of,
  same_groups_agree_alike,
}
import ./links { Links, root }
import ./shape { Shape, Span, position_in }

// A leaf hangs from a node, or from the branch above it. Where several nodes have the same kept
// leaves, only the innermost counts, and the others are part of that branch.
data Spot { node: Size, is_above: Bool }

// For each removed leaf, returns where its first twin is in the list. That may be the leaf itself.
pub fn first_twin_of_each(shapes: [Shape], kept: [Size], removed: [Size]) -> List<Size> {
  proved require kept.size > 0
  proved require every shape in shapes { are_leaves(shape, kept) and are_leaves(shape, removed) }
  claim result.size == removed.size and every at, twin in result {
    twin == at or (twin < at and are_twins(shapes, kept, removed[at], removed[twin]))
  }

  spots = shapes.map(shape => spots_in(shape, kept, removed))
  var first_at = Map<List<Spot>, Size>(), found = List<Size>()
  for at in 0..removed.size {
    invariant found.size == at and every done, twin in found {
      twin <= done and every of_shape in spots { of_shape[twin] == of_shape[done] }
    }

    invariant every key, first in first_at {
      first < at
        and key.size == spots.size
        and every which, spot in key { spot == spots[which][first] }
    }

    found.push(first_at.get_or_insert(spots.map(of_shape => of_shape[at]), at))
  }

  prove every at, twin in found {
    every which, shape in shapes {
      stands_in_for(shape, kept, removed[at], removed[twin])
        and stands_in_for(shape, kept, removed[twin], removed[at])
    }
  } by {
    // Each stands in for the other.
    one_spot_makes_twins(shape, kept, spots[which][at], removed[at], removed[twin])
    one_spot_makes_twins(shape, kept, spots[which][at], removed[twin], removed[at])
  }

  found
}

// Returns the spot of each removed leaf in one shape.
fn spots_in(shape: Shape, kept: [Size], removed: [Size]) -> List<Spot> {
  proved require kept.size > 0 and are_leaves(shape, kept) and are_leaves(shape, removed)
  claim result.size == removed.size
    and every at, spot in result { spot.is_of(shape, kept, removed[at]) }

  links = shape.links()
  counts = count_kept(shape, kept)
  anchors = anchors_of(shape, kept, links, counts)
  cores = cores_of(shape, kept, links, counts)
  removed.map(leaf => {
    anchor = anchors[links.leaf_parents[leaf]]
    spot = Spot { node: cores[anchor], is_above: cores[anchor] != anchor }
    proof anchors_give_the_spot(shape, links, kept, leaf, anchor, spot)
    spot
  })
}

// Returns each node's *anchor*, which is the nearest node at or above it that has a kept leaf.
fn anchors_of(shape: Shape, kept: [Size], links: Links, counts: [Size]) -> List<Size> {
  proved require kept.size > 0 and are_leaves(shape, kept)
  proved require links.is_valid() and shape.has_links(links) and are_counts(counts, shape, kept)
  claim result.size == counts.size
    and every node, anchor in result { is_anchor(shape, kept, shape.span_of(node), anchor) }

  var anchors: List<Size> = [root]
  for node in 1..counts.size {
    invariant anchors.size == node
      and every done, anchor in anchors { is_anchor(shape, kept, shape.span_of(done), anchor) }

    above = anchors[links.node_parents[node]]
    proof if counts[node] == 0 {
      an_empty_node_has_its_parents_anchor(shape, links, kept, node, above)
    }

    anchors.push(if counts[node] > 0 { node } else { above })
  }

  anchors
}

// Returns each node's *core*, which is the innermost node that has the same kept leaves.
fn cores_of(shape: Shape, kept: [Size], links: Links, counts: [Size]) -> List<Size> {
  proved require links.is_valid() and shape.has_links(links) and are_counts(counts, shape, kept)
  claim result.size == counts.size
    and every node, core in result { is_core(shape, kept, node, core) }

  var cores = List<Size>.filled_by(counts.size, node => node)
  for node in reverse 1..counts.size {
    // Each node starts as its own core, and only takes that of a child with the same kept leaves.
    invariant cores.size == counts.size
      and every other, core in cores { is_core(shape, kept, other, core) }

    parent = links.node_parents[node]
    if counts[node] == counts[parent] { cores[parent] = cores[node] }
  }

  cores
}

// Returns how many kept leaves each node has.
fn count_kept(shape: Shape, kept: [Size]) -> List<Size> {
  proved require are_leaves(shape, kept)
  claim are_counts(result, shape, kept)

  var is_kept = List.filled(shape.order.size, false)
  for done, leaf in kept {
    invariant is_kept.size == shape.order.size
      and every other, mark in is_kept { mark == kept[..done].has(other) }

    is_kept[leaf] = true
  }

  // How many kept leaves are before each position.
  var before = List<Size>.filled(shape.order.size + 1, 0)
  for position, leaf in shape.order {
    invariant before[0] == 0 and are_running_counts(before, shape, kept, position)

    before[position + 1] = before[position] + Int(is_kept[leaf])
  }

  var counts: List<Size> = [before[shape.order.size]]
  counts += shape.groups.map(group => Size(before[group.end] - before[group.start]))
  proof running_counts_give_the_counts(before, counts, shape, kept)
  counts
}

// The claims above are written in these terms.

pub spec fn are_twins(shapes: [Shape], kept: [Int], a: Int, b: Int) -> Bool {
  every shape in shapes {
    stands_in_for(shape, kept, a, b) and stands_in_for(shape, kept, b, a)
  }
}

// Whether `twin` makes each group with the kept leaves that `leaf` does.
pub spec fn stands_in_for(shape: Shape, kept: [Int], twin: Int, leaf: Int) -> Bool {
  opaque

  every group in shape.groups {
    if has_kept(shape, group, kept) {
      has_match(shape, kept, group, shape.holds(group, leaf), twin)
    }
  }
}

// Whether a node has the same kept leaves as this group, and has or lacks this leaf as is asked.
pub spec fn has_match(shape: Shape, kept: [Int], group: Span, is_held: Bool, leaf: Int) -> Bool {
  any node in 0..shape.groups.size + 1 {
    have_same_kept(shape, group, shape.span_of(node), kept)
      and shape.holds(shape.span_of(node), leaf) == is_held
  }
}

pub spec fn has_kept(shape: Shape, group: Span, kept: [Int]) -> Bool {
  any leaf in kept { shape.holds(group, leaf) }
}

pub spec fn have_same_kept(shape: Shape, a: Span, b: Span, kept: [Int]) -> Bool {
  every leaf in kept { shape.holds(a, leaf) == shape.holds(b, leaf) }
}
