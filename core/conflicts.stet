// Counts the groups of one shape that conflict with another shape, in linear time.

import ./links { root }
import ./shape { Shape, Span }

// Returns how many groups of `shape` overlap a group of `rival`, where neither holds the other.
pub fn count(shape: Shape, rival: Shape) -> Int {
  // This numbers the rival's leaves by their positions in `shape`, and so orders its children by
  // them. A group that fits the rival is made of whole children of one node, and those children are
  // now neighbors.
  lined_up = rival.select(shape.order)
  var positions = List<Size>.filled(lined_up.order.size, 0)
  for position, leaf in lined_up.order { positions[leaf] = position }

  bridges = bridges_in(lined_up)
  var conflicting = 0
  for at, bounds in shape.bounds(positions) {
    (start, end) = (bounds.low, bounds.high + 1)
    is_unbroken = end - start == shape.groups[at].size()
    cuts_a_group = bridges[start].end < end or bridges[end].start > start
    if not is_unbroken or cuts_a_group { conflicting += 1 }
  }

  conflicting
}

// For each position, returns the smallest group that has both that leaf and the one before it, or
// the whole shape if none does. One more entry stands for the end.
fn bridges_in(shape: Shape) -> List<Span> {
  links = shape.links()
  var bridges = List.filled(shape.order.size + 1, Span { start: 0, end: shape.order.size })
  for position, leaf in shape.order {
    var node = links.leaf_parents[leaf]
    while node != root and shape.groups[node - 1].start == position {
      node = links.node_parents[node]
    }

    if node != root { bridges[position] = shape.groups[node - 1] }
  }

  bridges
}
