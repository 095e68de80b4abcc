// Counts the groups of one shape that conflict with another shape, in linear time.

part proofs/conflicts

import ./links { root }
import ./shape {
  Bounds, Shape, Span, is_tied_ahead, matching_is_same_leaves, position_in, same_leaves,
}

// Returns how many groups of `shape` overlap a group of `rival`, where neither holds the other.
pub fn count(shape: Shape, rival: Shape) -> Int {
  proved require shape.order.size == rival.order.size
  claim result == shape.groups.count(group => shape.conflicts_with(group, rival))

  // This numbers the rival's leaves by their positions in `shape`, and so orders its children by
  // them. A group that fits the rival is made of whole children of one node, and those children are
  // now neighbors.
  lined_up = rival.select(shape.order)
  positions = lined_up.positions()
  bridges = bridges_in(lined_up)
  var conflicting = 0
  for at, bounds in shape.bounds(positions) {
    invariant conflicting == shape.groups[..at].count(group => shape.conflicts_with(group, rival))

    proof lining_up_keeps_conflicts(shape, shape.groups[at], rival, lined_up)
    proof conflicts_show_in_the_line(lined_up, shape.groups[at], positions, bounds)
    (start, end) = (bounds.low, bounds.high + 1)
    is_unbroken = end - start == shape.groups[at].size()
    cuts_a_group = bridges[start].end < end or bridges[end].start > start
    if not is_unbroken or cuts_a_group { conflicting += 1 }
  }

  conflicting
}

// For each position, returns the smallest group that has both that leaf and the one before it, or
// the whole shape if none does. One more entry stands for the end.
fn bridges_in(shape: Shape) -> List<Span> {
  claim result.size == shape.order.size + 1
  claim every position, bridge in result { is_bridge(shape, position, bridge) }

  links = shape.links()
  var bridges = List.filled(shape.order.size + 1, Span { start: 0, end: shape.order.size })
  for position, leaf in shape.order {
    invariant every at, bridge in bridges {
      if at < position { is_bridge(shape, at, bridge) } else { bridge == shape.span_of(root) }
    }

    var node = links.leaf_parents[leaf]
    while node != root and shape.groups[node - 1].start == position {
      invariant node <= shape.groups.size and shape.span_of(node).covers(position)
      invariant every later in node + 1..shape.groups.size + 1 {
        not joins(shape.span_of(later), position)
      }

      decreases node

      node = links.parent_of(node)
    }

    if node != root { bridges[position] = shape.groups[node - 1] }
  }

  bridges
}
