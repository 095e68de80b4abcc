// Why a shape's links have its groups, on all of its leaves or just some.

part of shape

// Whether the nodes so far, and the leaves before `end`, have their parents.
pub spec fn Shape.is_linked_up_to(self, links: Links, end: Int) -> Bool {
  links.leaf_parents.size == @order.size
    and 0 < links.node_parents.size <= @groups.size + 1
    and (every parent in links.leaf_parents { parent < links.node_parents.size })
    and (every node in 1..links.node_parents.size {
      parent = links.node_parents[node]
      parent < node
        and @span_of(node).is_within(@span_of(parent))
        and every between in parent + 1..node { @span_of(between).end <= @span_of(node).start }
    })
    and every position, leaf in @order {
      if position < end {
        parent = links.leaf_parents[leaf]
        @span_of(parent).covers(position)
          and every later in parent + 1..@groups.size + 1 { not @span_of(later).covers(position) }
      }
    }
}

// Whether `node` is the last of the nodes so far that hasn't ended by this position.
spec fn Shape.is_open(self, links: Links, node: Int, position: Int) -> Bool {
  0 <= node < links.node_parents.size
    and (node == root or @span_of(node).covers(position))
    and every later in node + 1..links.node_parents.size { @span_of(later).end <= position }
}

// Whether the groups with a node all start before `end`, and none of the rest does before `start`.
spec fn Shape.has_opened(self, links: Links, end: Int, start: Int) -> Bool {
  every at, group in @groups {
    if at + 1 < links.node_parents.size { group.start < end } else { group.start >= start }
  }
}

proof fn nodes_nest_as_spans_do(shape: Shape, links: Links, node: Int, ancestor: Int) {
  require shape.has_links(links), 0 <= node <= shape.groups.size, 0 <= ancestor <= shape.groups.size
  claim is_under(links.node_parents, node, ancestor)
    == (ancestor <= node and shape.span_of(node).is_within(shape.span_of(ancestor)))
  decreases node

  if node != root {
    nodes_nest_as_spans_do(shape, links, links.node_parents[node], ancestor)
  }
}

pub proof fn links_hold_the_groups(shape: Shape, links: Links) {
  require shape.has_links(links)
  claim every node in 0..shape.groups.size + 1 {
    every leaf in 0..shape.order.size {
      links.holds(node, leaf) == shape.holds(shape.span_of(node), leaf)
    }
  } by {
    nodes_nest_as_spans_do(shape, links, links.leaf_parents[leaf], node)
  }
}

proof fn nodes_are_selected(
  whole: Shape,
  all: Links,
  leaves: [Size],
  links: Links,
  selected: Shape,
) {
  require whole.has_links(all), every leaf in leaves { leaf < whole.order.size }
  require links.node_parents == all.node_parents, links.leaf_parents.size == leaves.size
  require every number, leaf in leaves { links.leaf_parents[number] == all.leaf_parents[leaf] }
  require selected.has_nodes_of(links)
  claim selected.is_selection(whole, leaves)

  prove every node in 0..whole.groups.size + 1 {
    every number, leaf in leaves {
      links.holds(node, number) == whole.holds(whole.span_of(node), leaf)
    }
  } by {
    links_hold_the_groups(whole, all)
  }

  prove every group in selected.groups { not is_node(selected.order, group, links, root) } by {
    group_is_proper(selected, group)
  }

  prove every at, source in whole.groups {
    if whole.survives(source, leaves) { links.is_group(at + 1) }
  }
}
