// Why widening each group by its children gives the bounds of all its leaves.

part of shape

spec fn Shape.are_tight(self, bounds: [Bounds], numbers: [Size]) -> Bool {
  bounds.size == @groups.size
    and every at, group in @groups { bounds[at].are_drawn_from(numbers, group) }
}

// Whether each leaf before `end` is within its parent's bounds.
spec fn Shape.take_in_leaves(
  self,
  bounds: [Bounds],
  links: Links,
  numbers: [Size],
  end: Int,
) -> Bool {
  numbers.size == @order.size
    and links.leaf_parents.size == @order.size
    and every position, leaf in @order {
      parent = links.leaf_parents[leaf]
      if position < end and root < parent <= bounds.size {
        bounds[parent - 1].low <= numbers[position] <= bounds[parent - 1].high
      }
    }
}

// Whether each node from `first` on is within its parent's bounds.
spec fn take_in_nodes(bounds: [Bounds], links: Links, first: Int) -> Bool {
  links.node_parents.size == bounds.size + 1 and every node, parent in links.node_parents {
    if node >= first and root < parent < node {
      bounds[parent - 1].low <= bounds[node - 1].low
        and bounds[node - 1].high <= bounds[parent - 1].high
    }
  }
}

proof fn bounds_grow_upward(bounds: [Bounds], links: Links, node: Int, above: Int) {
  require take_in_nodes(bounds, links, 1),
    root < above <= node <= bounds.size,
    is_under(links.node_parents, node, above)
  claim bounds[above - 1].low <= bounds[node - 1].low
    and bounds[node - 1].high <= bounds[above - 1].high
  decreases node

  if node != above {
    bounds_grow_upward(bounds, links, links.node_parents[node], above)
  }
}

proof fn bounds_reach_each_leaf(shape: Shape, bounds: [Bounds], links: Links, numbers: [Size]) {
  require shape.has_links(links), take_in_nodes(bounds, links, 1)
  require shape.take_in_leaves(bounds, links, numbers, shape.order.size)
  claim every at, group in shape.groups {
    every position, leaf in shape.order {
      if group.covers(position) { bounds[at].low <= numbers[position] <= bounds[at].high }
    }
  } by {
    nodes_nest_as_spans_do(shape, links, links.leaf_parents[leaf], at + 1)
    bounds_grow_upward(bounds, links, links.leaf_parents[leaf], at + 1)
  }
}

proof fn a_full_run_matches(shape: Shape, group: Span, other: Shape, run: Span) {
  require shape.order.size == other.order.size, group.end <= shape.order.size
  require run.size() == group.size(),
    every leaf in shape.leaves_in(group) { other.holds(run, leaf) }
  claim shape.matches(group, other, run)

  pigeonhole_in_range(
    shape.leaves_in(group),
    leaf => position_in(other.order, leaf),
    run.start,
    run.end,
  )
}
