// Why the nearest agreed ancestors, taken over all the shapes, put just its own leaves under each
// agreed group.

part of assembly

spec fn has_sizes(census: Census, sizes: Map<SetId, Size>, which: Int, end: Int) -> Bool {
  require 0 <= which < census.shapes.size

  every at, set in census.groups[which] {
    if at < end and sizes.get(set) is some(size) { size == census.shapes[which].groups[at].size() }
  }
}

proof fn a_set_has_one_size(census: Census, which: Int, at: Int) {
  require 0 <= which < census.shapes.size, 0 <= at < census.groups[which].size

  spec group = census.shapes[which].groups[at]
  claim every other, shape in census.shapes {
    every i, theirs in shape.groups {
      if census.groups[other][i] == census.groups[which][at] { theirs.size() == group.size() }
    }
  } by {
    ids_match_as_groups_do(census, other, i, which, at)
    matching_groups_have_one_size(shape, theirs, census.shapes[which], group)
  }
}

spec fn encloses(shape: Shape, outer: Int, inner: Int) -> Bool {
  0 <= outer < inner < shape.groups.size and shape.groups[inner].is_within(shape.groups[outer])
}

// Whether a group that some shape has inside another is later in the list.
spec fn has_outer_first(census: Census, agreed: [SetId]) -> Bool {
  every which, sets in census.groups {
    every inner in 0..sets.size {
      every outer in 0..inner {
        if encloses(census.shapes[which], outer, inner) and agreed.has(sets[inner]) {
          node_of(agreed, sets[outer]) < node_of(agreed, sets[inner])
        }
      }
    }
  }
}

// The node of a set, or the root if it isn't agreed.
spec fn node_of(agreed: [SetId], set: SetId) -> Int {
  opaque

  claim is_node_of(agreed, set, result)

  (agreed.find(set) else -1) + 1
}

spec fn is_node_of(agreed: [SetId], set: SetId, node: Int) -> Bool {
  if node == root {
    not agreed.has(set)
  } else {
    0 < node <= agreed.size and agreed[node - 1] == set
  }
}

spec fn grow_inward(shape: Shape, nodes: [Size]) -> Bool {
  every inner, node in nodes {
    every outer in 0..inner {
      if encloses(shape, outer, inner) and node != root { nodes[outer] < node }
    }
  }
}

// Whether `node` is the greatest of the nodes of those groups before `end` that cover a position.
spec fn is_nearest(node: Int, shape: Shape, nodes: [Size], position: Int, end: Int) -> Bool {
  0 <= end <= nodes.size == shape.groups.size
    and (node == root
      or any at in 0..end { shape.groups[at].covers(position) and nodes[at] == node })
    and every at in 0..end {
      if shape.groups[at].covers(position) { nodes[at] <= node }
    }
}

spec fn are_nearest(nearest: [Size], shape: Shape, nodes: [Size]) -> Bool {
  every own, node in nearest {
    is_nearest(node, shape, nodes, shape.span_of(own).start, own)
  }
}

proof fn parent_has_the_nearest(shape: Shape, own: Links, nodes: [Size], nearest: [Size], at: Int) {
  require shape.has_links(own),
    are_nearest(nearest, shape, nodes),
    0 <= at < nodes.size,
    nearest.size == at + 1
  require nodes.size == shape.groups.size
  claim is_nearest(nearest[own.node_parents[at + 1]], shape, nodes, shape.groups[at].start, at)
}

proof fn leaf_parent_has_the_nearest(
  shape: Shape,
  own: Links,
  nodes: [Size],
  nearest: [Size],
  leaf: Int,
) {
  require shape.has_links(own), are_nearest(nearest, shape, nodes), nearest.size == nodes.size + 1
  require nodes.size == shape.groups.size, 0 <= leaf < shape.order.size
  claim is_nearest(
    nearest[own.leaf_parents[leaf]],
    shape,
    nodes,
    position_in(shape.order, leaf),
    nodes.size,
  )

  parent = own.leaf_parents[leaf]
  prove every other in 0..nodes.size {
    shape.span_of(other + 1).covers(position_in(shape.order, leaf))
      == (other < parent and shape.groups[other].covers(shape.span_of(parent).start))
  }
}

// Whether each node's parent is the nearer of its old one and those that it has in the first `end`
// groups of the shape.
spec fn has_narrowed_nodes(
  before: [Size],
  after: [Size],
  shape: Shape,
  nodes: [Size],
  end: Int,
) -> Bool {
  after.size == before.size
    and 0 <= end <= nodes.size
    and (every node, parent in after {
      parent == before[node]
        or (parent > before[node] and node != root and any inner in 0..end {
          any outer in 0..inner {
            encloses(shape, outer, inner) and nodes[inner] == node and nodes[outer] == parent
          }
        })
    })
    and every inner in 0..end {
      every outer in 0..inner {
        if encloses(shape, outer, inner) and root < nodes[inner] < after.size {
          nodes[outer] <= after[nodes[inner]]
        }
      }
    }
}

// The same, for the leaves before `end`.
spec fn has_narrowed_leaves(
  before: [Size],
  after: [Size],
  shape: Shape,
  nodes: [Size],
  end: Int,
) -> Bool {
  after.size == before.size
    and nodes.size == shape.groups.size
    and (every leaf, parent in after {
      parent == before[leaf]
        or (parent > before[leaf]
          and any at, group in shape.groups { shape.holds(group, leaf) and nodes[at] == parent })
    })
    and every leaf, parent in after {
      every at, group in shape.groups {
        if leaf < end and shape.holds(group, leaf) { nodes[at] <= parent }
      }
    }
}

// Whether a leaf should be under a node.
spec fn belongs(census: Census, agreed: [SetId], node: Int, leaf: Int) -> Bool {
  node == root or (0 < node <= agreed.size and census.has(agreed[node - 1], leaf))
}

spec fn has_sets(links: Links, census: Census, agreed: [SetId]) -> Bool {
  links.leaf_parents.size == census.leaf_count()
    and links.node_parents.size == agreed.size + 1
    and every node in 0..agreed.size + 1 {
      every leaf in 0..census.leaf_count() {
        links.holds(node, leaf) == belongs(census, agreed, node, leaf)
      }
    }
}

// Whether each parent so far should have all the leaves of its child.
spec fn has_parents_around(links: Links, census: Census, agreed: [SetId]) -> Bool {
  links.is_valid()
    and links.leaf_parents.size == census.leaf_count()
    and links.node_parents.size == agreed.size + 1
    and (every leaf, parent in links.leaf_parents { belongs(census, agreed, parent, leaf) })
    and every node in 1..agreed.size + 1 {
      every leaf in 0..census.leaf_count() {
        if belongs(census, agreed, node, leaf) {
          belongs(census, agreed, links.node_parents[node], leaf)
        }
      }
    }
}

// Whether no parent is further out than an agreed ancestor in one of the shapes.
spec fn has_heard(links: Links, census: Census, agreed: [SetId], which: Int) -> Bool {
  opaque

  require 0 <= which < census.shapes.size

  (shape, sets) = (census.shapes[which], census.groups[which])
  links.node_parents.size == agreed.size + 1
    and (every leaf, parent in links.leaf_parents {
      every at, group in shape.groups {
        if shape.holds(group, leaf) { node_of(agreed, sets[at]) <= parent }
      }
    })
    and every inner in 0..sets.size {
      every outer in 0..inner {
        if encloses(shape, outer, inner) and node_of(agreed, sets[inner]) != root {
          node_of(agreed, sets[outer]) <= links.node_parents[node_of(agreed, sets[inner])]
        }
      }
    }
}

proof fn narrowing_hears_a_shape(
  before: Links,
  after: Links,
  census: Census,
  agreed: [SetId],
  which: Int,
  nodes: [Size],
) {
  require 0 <= which < census.shapes.size, has_parents_around(before, census, agreed)

  spec shape = census.shapes[which]

  require nodes.size == shape.groups.size, grow_inward(shape, nodes)
  require every at, set in census.groups[which] { nodes[at] == node_of(agreed, set) }
  require has_narrowed_nodes(before.node_parents, after.node_parents, shape, nodes, nodes.size)
  require has_narrowed_leaves(
    before.leaf_parents, after.leaf_parents, shape, nodes, shape.order.size,
  )

  claim has_parents_around(after, census, agreed)
  claim has_heard(after, census, agreed, which)
  claim every done in 0..which {
    if has_heard(before, census, agreed, done) { has_heard(after, census, agreed, done) }
  }

  prove every at, group in shape.groups {
    every leaf in 0..shape.order.size {
      nodes[at] == root or belongs(census, agreed, nodes[at], leaf) == shape.holds(group, leaf)
    }
  } by {
    sets_hold_their_groups(census, which, at)
  }
}

// Some shape has both groups, and there the one that's earlier in the list is around the other.
proof fn parent_is_nearest(
  links: Links,
  census: Census,
  agreed: [SetId],
  inner: Int,
  outer: Int,
  leaf: Int,
) {
  require has_heard_all(links, census, agreed),
    0 < outer <= inner <= agreed.size,
    0 <= leaf < census.leaf_count()
  require belongs(census, agreed, inner, leaf), belongs(census, agreed, outer, leaf)
  claim inner <= links.leaf_parents[leaf]
  claim outer == inner or outer <= links.node_parents[inner]

  (a, b) = (agreed[inner - 1], agreed[outer - 1])
  majorities_meet(census, a, b)
  which = census.groups.find_where(sets => sets.has(a) and sets.has(b)) else 0
  (i, j) = (census.groups[which].find(a) else 0, census.groups[which].find(b) else 0)
  sets_hold_their_groups(census, which, i)
  sets_hold_their_groups(census, which, j)
  prove node_of(agreed, a) == inner and node_of(agreed, b) == outer
  prove not encloses(census.shapes[which], i, j)
  prove outer == inner or encloses(census.shapes[which], j, i)
  unfold has_heard(links, census, agreed, which)
}

spec fn has_heard_all(links: Links, census: Census, agreed: [SetId]) -> Bool {
  agreed.all_distinct(set => set)
    and has_outer_first(census, agreed)
    and (every set in agreed { 2 * census.support(set) > census.shapes.size })
    and has_parents_around(links, census, agreed)
    and every which in 0..census.shapes.size { has_heard(links, census, agreed, which) }
}

proof fn climb_meets_each_set(
  links: Links,
  census: Census,
  agreed: [SetId],
  node: Int,
  above: Int,
  leaf: Int,
) {
  require has_heard_all(links, census, agreed), 0 <= node <= agreed.size, 0 <= above <= agreed.size
  require 0 <= leaf < census.leaf_count(), belongs(census, agreed, node, leaf)
  claim is_under(links.node_parents, node, above)
    == (above <= node and belongs(census, agreed, above, leaf))
  decreases node

  if above < node {
    if above != root and belongs(census, agreed, above, leaf) {
      parent_is_nearest(links, census, agreed, node, above, leaf)
    }

    climb_meets_each_set(links, census, agreed, links.node_parents[node], above, leaf)
  }
}

proof fn nearest_parents_give_the_sets(links: Links, census: Census, agreed: [SetId]) {
  require has_heard_all(links, census, agreed)
  claim has_sets(links, census, agreed)

  prove every node in 0..agreed.size + 1 {
    every leaf in 0..census.leaf_count() {
      links.holds(node, leaf) == belongs(census, agreed, node, leaf)
    }
  } by {
    if node != root and belongs(census, agreed, node, leaf) {
      parent_is_nearest(links, census, agreed, node, node, leaf)
    }

    climb_meets_each_set(links, census, agreed, links.leaf_parents[leaf], node, leaf)
  }
}
