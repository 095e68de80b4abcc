// Assembles the groups with enough support into one shape.

part proofs/assembly, proofs/parents

import ./census {
  Census, are_groups, ids_match_as_groups_do, majorities_meet, sets_hold_their_groups,
  support_is_true,
}
import ./leaf_sets { SetId }
import ./links { Links, is_under, root }
import ./shape {
  Shape, are_aligned, group_is_proper, is_node, matching_groups_have_one_size,
  matching_is_same_leaves, position_in, same_leaves, same_leaves_have_one_support, support,
}

// A shape, and the support of each of its groups.
pub data Assembly { shape: Shape, supports: List<Int> }

// Returns the shape whose groups are those in at least `needed` of the shapes.
pub fn assemble(shapes: [Shape], needed: Size) -> Assembly {
  require shapes.size < 2 * needed, needed <= shapes.size
  proved require are_aligned(shapes)
  claim result.shape.order.size == shapes[0].order.size
  claim has_true_supports(result.shape, result.supports, shapes)
  claim result.supports.all(count => count >= needed)
  claim has_all_agreed(result.shape, shapes, needed)

  var census = Census.of(shapes)
  agreed = largest_first(census, census.agreed(needed))
  links = link(census, agreed)
  shape = Shape.of(links)
  proof nodes_are_the_agreed_groups(census, needed, agreed, links, shape)

  sets = census.sets_of(shape)
  proof supports_are_true(census, shape, sets)
  Assembly { shape, supports: sets.map(set => census.supports[set]) }
}

// Orders some groups so that of two that are nested, the inner is later.
fn largest_first(census: Census, sets: [SetId]) -> List<SetId> {
  claim is_permutation(result, sets) and has_outer_first(census, result)

  var sizes = Map<SetId, Size>.of(sets, set => (set, 0))
  for which, shape in census.shapes {
    invariant every set in sets { sizes.has(set) }
    invariant every done in 0..which { has_sizes(census, sizes, done, census.groups[done].size) }

    for at, set in census.groups[which] {
      invariant every other in sets { sizes.has(other) }
      invariant every done in 0..which { has_sizes(census, sizes, done, census.groups[done].size) }
      invariant has_sizes(census, sizes, which, at)

      proof a_set_has_one_size(census, which, at)
      if edit sizes.get(set) is some(size) { size = shape.groups[at].size() }
    }
  }

  sets.sorted_by(set => -sizes[set])
}

// Finds the parent of each leaf and each agreed group, where the group at position i is node i + 1.
// Both it and its parent are in more than half of the shapes, so some shape has both. Its parent is
// therefore the smallest of the nearest agreed ancestors that it has in any shape.
fn link(census: Census, agreed: [SetId]) -> Links {
  proved require agreed.all_distinct(set => set) and has_outer_first(census, agreed)
  proved require every set in agreed { 2 * census.support(set) > census.shapes.size }
  claim result.is_valid() and has_sets(result, census, agreed)

  var nodes = Map<SetId, Size>()
  for at, set in agreed {
    invariant every other: SetId { is_node_of(agreed[..at], other, nodes.get(other) else root) }

    nodes[set] = at + 1
  }

  var links = Links {
    leaf_parents: List.filled(census.shapes[0].order.size, root),
    node_parents: List.filled(agreed.size + 1, root),
  }

  for which, shape in census.shapes {
    invariant has_parents_around(links, census, agreed)
    invariant every done in 0..which { has_heard(links, census, agreed, done) }

    spec before = links
    own_nodes = census.groups[which].map(set => nodes.get(set) else root)
    narrow(edit links, shape, own_nodes)
    proof narrowing_hears_a_shape(before, links, census, agreed, which, own_nodes)
  }

  proof nearest_parents_give_the_sets(links, census, agreed)
  links
}

// Gives each leaf and each node its nearest agreed ancestor in this shape, if that's nearer than
// the parent it has. `nodes` has the node of each group, or the root for one that isn't agreed.
fn narrow(edit links: Links, shape: Shape, nodes: [Size]) {
  proved require nodes.size == shape.groups.size and links.leaf_parents.size == shape.order.size
  proved require every node in nodes { node < links.node_parents.size }
  proved require grow_inward(shape, nodes)
  claim has_narrowed_nodes((old links).node_parents, links.node_parents, shape, nodes, nodes.size)
  claim has_narrowed_leaves(
    (old links).leaf_parents,
    links.leaf_parents,
    shape,
    nodes,
    shape.order.size,
  )

  own = shape.links()

  // For each of this shape's nodes, the nearest agreed group at or above it.
  var nearest: List<Size> = [root]
  for at, node in nodes {
    invariant nearest.size == at + 1 and are_nearest(nearest, shape, nodes)

    // The groups so far have offered their nearest agreed ancestors as parents.
    invariant has_narrowed_nodes((old links).node_parents, links.node_parents, shape, nodes, at)

    above = nearest[own.node_parents[at + 1]]
    proof parent_has_the_nearest(shape, own, nodes, nearest, at)
    if node == root {
      nearest.push(above)
    } else {
      links.node_parents[node] = max(links.node_parents[node], above)
      nearest.push(node)
    }
  }

  for leaf, parent in own.leaf_parents {
    invariant has_narrowed_leaves((old links).leaf_parents, links.leaf_parents, shape, nodes, leaf)

    proof leaf_parent_has_the_nearest(shape, own, nodes, nearest, leaf)
    links.leaf_parents[leaf] = max(links.leaf_parents[leaf], nearest[parent])
  }
}

pub spec fn has_true_supports(shape: Shape, supports: [Int], shapes: [Shape]) -> Bool {
  supports.size == shape.groups.size
    and every at, group in shape.groups { supports[at] == support(shapes, shape.leaves_in(group)) }
}

// Whether `shape` has every group that at least `needed` of the shapes have.
pub spec fn has_all_agreed(shape: Shape, shapes: [Shape], needed: Int) -> Bool {
  every source in shapes {
    every group in source.groups {
      if support(shapes, source.leaves_in(group)) >= needed {
        shape.has_group(source.leaves_in(group))
      }
    }
  }
}
