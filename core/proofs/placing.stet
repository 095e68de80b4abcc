// Why the spans that `Shape.of` lists are the groups of a shape.

part of shape

spec fn Layout.spans(self, node: Int, group: Span) -> Bool {
  @is_placed(node) and group.start == @starts[node] and group.end == @end(node)
}

// Whether `groups` has the span of each node that's a group, and nothing else.
spec fn Layout.has_spans(self, groups: [Span]) -> Bool {
  @is_placed(root)
    and (every group in groups {
      2 <= group.end - group.start < @sizes[root]
        and any node in 0..@sizes.size { @spans(node, group) }
    })
    and every node, size in @sizes {
      if @is_placed(node) and 2 <= size < @sizes[root] {
        any group in groups { @spans(node, group) }
      }
    }
}

spec fn is_apart_or_inside(later: Span, earlier: Span) -> Bool {
  later.end <= earlier.start
    or earlier.end <= later.start
    or (later.is_within(earlier) and later != earlier)
}

spec fn has_outer_first(groups: [Span]) -> Bool {
  every at, later in groups {
    every earlier in 0..at { is_apart_or_inside(later, groups[earlier]) }
  }
}

spec fn Layout.lists(self, groups: [Span]) -> Bool {
  @has_spans(groups) and has_outer_first(groups)
}

proof fn placing_a_node_lists(
  layout: Layout,
  links: Links,
  node: Int,
  before: [Span],
  after: [Span],
) {
  require layout.fits(links), 0 < node < layout.sizes.size, not layout.is_placed(node)

  spec parent = links.node_parents[node]

  require layout.is_placed(parent), layout.lists(before)

  spec placed = layout.with_node(node, parent)

  require placed.fits(links)
  require if 2 <= layout.sizes[node] < layout.sizes[parent] {
    after.last() is some(group) and placed.spans(node, group) and after == before + [group]
  } else {
    after == before
  }

  claim placed.lists(after)

  prove every group in before {
    every other in 0..layout.sizes.size {
      if layout.spans(other, group) { placed.spans(other, group) }
    }
  }

  if after.size > before.size {
    prove every other in 0..layout.sizes.size {
      every group in before {
        if layout.spans(other, group) { is_apart_or_inside(after[before.size], group) }
      }
    }
  }
}

proof fn full_layout_has_each_leaf(layout: Layout, links: Links, order: [Size]) {
  require layout.fits(links),
    layout.positions.size == order.size,
    order.size == links.leaf_parents.size
  require every leaf, position in layout.positions {
    0 <= position < order.size and order[position] == leaf
  }

  claim has_each_leaf_once(order)
  claim every leaf, position in layout.positions { position_in(order, leaf) == position }

  pigeonhole_in_range(layout.positions, position => position, 0, order.size)
}

// Climbs from a node that has just the higher of two leaves, to the child that came first.
proof fn some_ancestor_came_first(layout: Layout, links: Links, node: Int, high: Int, low: Int) {
  require layout.fits(links), layout.is_placed(node), 0 <= low < high < layout.positions.size
  require layout.positions[high] <= layout.positions[low]
  require links.holds(node, high), not links.holds(node, low)
  claim any above in 1..layout.sizes.size {
    layout.is_placed(above)
      and links.holds(above, high)
      and not links.holds(above, low)
      and layout.lowest[above] < low
      and links.holds(above, layout.lowest[above])
  }

  decreases node

  root_is_above(links, links.leaf_parents[low])
  if layout.lowest[node] >= low {
    parent_is_above(links, links.leaf_parents[high], node)
    some_ancestor_came_first(layout, links, links.node_parents[node], high, low)
  }
}

proof fn full_layout_is_a_shape(layout: Layout, links: Links, order: [Size], groups: [Span]) {
  require layout.fits(links),
    layout.positions.size == order.size,
    order.size == links.leaf_parents.size
  require every leaf, position in layout.positions {
    0 <= position < order.size and order[position] == leaf
  }

  require layout.has_spans(groups)
  claim has_each_leaf_once(order)
  claim are_nodes_of(order, groups, links)
  claim has_lowest_first(order, groups)

  full_layout_has_each_leaf(layout, links, order)
  prove every node in 0..layout.sizes.size {
    every group in groups {
      if layout.spans(node, group) { is_node(order, group, links, node) }
    }
  }

  prove every node in 0..layout.sizes.size {
    every leaf in 0..order.size {
      if links.holds(node, leaf) { layout.is_placed(node) }
    }
  } by {
    ancestors_are_placed(layout, links, links.leaf_parents[leaf], node)
  }

  prove every node, size in layout.sizes {
    if links.is_group(node) { layout.is_placed(node) and 2 <= size < order.size }
  }

  prove every high in 0..order.size {
    every low in 0..high {
      if layout.positions[high] <= layout.positions[low] { is_tied_ahead(order, groups, high, low) }
    }
  } by {
    some_ancestor_came_first(layout, links, links.leaf_parents[high], high, low)
  }
}
