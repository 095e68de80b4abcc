// Assembles the groups with enough support into one shape.

import ./census { Census }
import ./leaf_sets { SetId }
import ./shape { Links, Shape, root }

// A shape, and the support of each of its groups.
pub data Assembly { shape: Shape, supports: List<Int> }

// Returns the shape whose groups are those in at least `needed` of the shapes.
pub fn assemble(shapes: [Shape], needed: Size) -> Assembly {
  require shapes.size < 2 * needed, needed <= shapes.size

  var census = Census.of(shapes)
  agreed = census.agreed(needed)
  shape = Shape.of(link(census, agreed))

  sets = census.sets_of(shape)
  if Set.of(sets) != Set.of(agreed) { panic("the assembled groups aren't the agreed ones") }
  Assembly { shape, supports: sets.map(set => census.supports[set]) }
}

// Finds the parent of each leaf and each agreed group. Both it and its parent are in more than half
// of the shapes, so some shape has both. Its parent is therefore the smallest of the nearest agreed
// ancestors that it has in any shape.
fn link(census: Census, agreed: [SetId]) -> Links {
  nodes = number_largest_first(census, agreed)
  var links = Links {
    leaf_parents: List.filled(census.shapes[0].order.size, root),
    node_parents: List.filled(nodes.size + 1, root),
  }

  for which, shape in census.shapes {
    own = shape.links()

    // For each of this shape's nodes, the nearest agreed group at or above it.
    var nearest: List<Size> = [root]
    for at, set in census.groups[which] {
      above = nearest[own.node_parents[at + 1]]
      if nodes.get(set) is some(node) {
        links.node_parents[node] = max(links.node_parents[node], above)
        nearest.push(node)
      } else {
        nearest.push(above)
      }
    }

    for leaf, parent in own.leaf_parents {
      links.leaf_parents[leaf] = max(links.leaf_parents[leaf], nearest[parent])
    }
  }

  links
}

// Gives each agreed group a node, so that of two nested groups, the inner has the higher number.
fn number_largest_first(census: Census, agreed: [SetId]) -> Map<SetId, Size> {
  var sizes = Map<SetId, Size>.of(agreed, set => (set, 0))
  for which, shape in census.shapes {
    for at, set in census.groups[which] {
      if edit sizes.get(set) is some(size) { size = shape.groups[at].size() }
    }
  }

  var nodes = Map<SetId, Size>()
  for at, set in agreed.sorted_by(set => -sizes[set]) { nodes[set] = at + 1 }
  nodes
}
