// Assembles the groups with enough support into one shape.

part proofs/assembly

import ./census { Census, are_groups, id_finds_group, support_is_true }
import ./leaf_sets { SetId }
import ./links { Links, root }
import ./shape { Shape, support }

// A shape, and the support of each of its groups.
pub data Assembly { shape: Shape, supports: List<Int> }

// Returns the shape whose groups are those in at least `needed` of the shapes.
pub fn assemble(shapes: [Shape], needed: Size) -> Assembly {
  require shapes.size < 2 * needed, needed <= shapes.size
  claim has_true_supports(result.shape, result.supports, shapes)
  claim result.supports.all(count => count >= needed)
  claim has_all_agreed(result.shape, shapes, needed)
  claim has_only_seen_pairs(result.shape, shapes) by {
    agreed_groups_meet(result.shape, result.supports, shapes)
  }

  var census = Census.of(shapes)
  agreed = census.agreed(needed)
  shape = Shape.of(link(census, agreed))

  sets = census.sets_of(shape)
  if Set.of(sets) != Set.of(agreed) { panic("the assembled groups aren't the agreed ones") }
  proof supports_are_true(census, shape, sets)
  proof nothing_agreed_is_missing(census, shape, sets, needed)
  Assembly { shape, supports: sets.map(set => census.supports[set]) }
}

// Finds the parent of each leaf and each agreed group. Both it and its parent are in more than half
// of the shapes, so some shape has both. Its parent is therefore the smallest of the nearest agreed
// ancestors that it has in any shape.
fn link(census: Census, agreed: [SetId]) -> Links {
  nodes = number_largest_first(census, agreed)
  var links = Links {
    leaf_parents: List.filled(census.shapes[0].order.size, root),
    node_parents: List.filled(nodes.size + 1, root),
  }

  for which, shape in census.shapes {
    own = shape.links()

    // For each of this shape's nodes, the nearest agreed group at or above it.
    var nearest: List<Size> = [root]
    for at, set in census.groups[which] {
      above = nearest[own.node_parents[at + 1]]
      if nodes.get(set) is some(node) {
        links.node_parents[node] = max(links.node_parents[node], above)
        nearest.push(node)
      } else {
        nearest.push(above)
      }
    }

    for leaf, parent in own.leaf_parents {
      links.leaf_parents[leaf] = max(links.leaf_parents[leaf], nearest[parent])
    }
  }

  links
}

// Gives each agreed group a node, so that of two nested groups, the inner has the higher number.
fn number_largest_first(census: Census, agreed: [SetId]) -> Map<SetId, Size> {
  var sizes = Map<SetId, Size>.of(agreed, set => (set, 0))
  for which, shape in census.shapes {
    for at, set in census.groups[which] {
      if edit sizes.get(set) is some(size) { size = shape.groups[at].size() }
    }
  }

  var nodes = Map<SetId, Size>()
  for at, set in agreed.sorted_by(set => -sizes[set]) { nodes[set] = at + 1 }
  nodes
}

pub spec fn has_true_supports(shape: Shape, supports: [Int], shapes: [Shape]) -> Bool {
  supports.size == shape.groups.size
    and every at, group in shape.groups { supports[at] == support(shapes, shape.leaves_in(group)) }
}

// Whether `shape` has every group that at least `needed` of the shapes have.
pub spec fn has_all_agreed(shape: Shape, shapes: [Shape], needed: Int) -> Bool {
  every source in shapes {
    every group in source.groups {
      if support(shapes, source.leaves_in(group)) >= needed {
        shape.has_group(source.leaves_in(group))
      }
    }
  }
}

// Whether any two groups of `tree` are both in one of the shapes.
pub spec fn has_only_seen_pairs(tree: Shape, shapes: [Shape]) -> Bool {
  every a in tree.groups {
    every b in tree.groups {
      any shape in shapes {
        shape.has_group(tree.leaves_in(a)) and shape.has_group(tree.leaves_in(b))
      }
    }
  }
}
