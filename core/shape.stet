// The shape of a rooted tree whose leaves are numbered from 0.
//
// The leaves are lined up so that each group is a run of neighbors. That takes the same memory for
// a chain as for a balanced tree, and nothing that reads it has to recurse.

import ./links { Links, root }

// The positions from `start` up to `end` in a Shape's order of leaves.
pub data Span { start: Size, end: Size } where start <= end

pub fn Span.size(self) -> Size { @end - @start }

// A shape has only one form for each family of groups, so `==` ignores the order of children.
pub type Shape {
  // The leaves, with each node's children in the order of their lowest leaves.
  pub readonly order: List<Size>,
  // The groups of two leaves or more, short of all of them. Each comes before the groups inside it.
  pub readonly groups: List<Span>,
} where every group in groups { group.end <= order.size }

Shape is Equal

// Puts a tree into its one form. Placing the leaves from the lowest up, each with those of its
// ancestors that have no place yet, orders the children without a sort.
pub fn Shape.of(links: Links) -> Shape {
  require links.is_valid()

  sizes = links.node_sizes()
  var order = List<Size>.filled(links.leaf_parents.size, 0), groups = List<Span>()

  // For each node that has been placed, the position where its next child goes.
  var next_free = List<Size?>.filled(sizes.size, none), unplaced = List<Size>()
  next_free[root] = 0

  for leaf, leaf_parent in links.leaf_parents {
    var ancestor = leaf_parent
    while next_free[ancestor] is none {
      unplaced.push(ancestor)
      ancestor = links.node_parents[ancestor]
    }

    start = next_free[ancestor] else panic("the climb ends at a node that has been placed")
    for node in reverse unplaced {
      end = start + sizes[node]
      if 2 <= sizes[node] < sizes[ancestor] { groups.push(Span { start, end }) }
      next_free[ancestor] = end
      ancestor = node
    }

    unplaced.clear()
    order[start] = leaf
    next_free[leaf_parent] = start + 1
  }

  groups.sort_by_int(group => group.start)  // The sort is stable, so outer groups stay first.
  Shape { order, groups }
}

// Returns the leaves of one of this shape's groups.
pub fn Shape.leaves_in(self, group: Span) -> [Size] { @order[group.start..group.end] }

// Returns the tree as links, in which the group at position i is node i + 1.
pub fn Shape.links(self) -> Links {
  var links = Links { leaf_parents: List.filled(@order.size, root) }, open_node = root
  for position, leaf in @order {
    while @groups.get(links.node_parents.size - 1) is some(next) and next.start == position {
      open_node = links.add_node(open_node)
    }

    links.leaf_parents[leaf] = open_node
    while open_node != root and @groups[open_node - 1].end == position + 1 {
      open_node = links.node_parents[open_node]
    }
  }

  links
}

// Returns the shape on just these leaves, which are numbered anew by their positions in the list.
pub fn Shape.select(self, leaves: [Size]) -> Shape {
  var links = @links()
  links.leaf_parents = leaves.map(leaf => links.leaf_parents[leaf])
  Shape.of(links)
}

// The least and the greatest of some numbers.
pub data Bounds { low: Size, high: Size }

fn Bounds.widen(edit self, other: Bounds) {
  @low = min(@low, other.low)
  @high = max(@high, other.high)
}

// Given a number for each position, returns the bounds of each group's numbers.
pub fn Shape.bounds(self, numbers: [Size]) -> List<Bounds> {
  require numbers.size == @order.size

  links = @links()
  of_leaves = numbers.map(number => Bounds { low: number, high: number })
  var of_groups = @groups.map(group => of_leaves[group.start])
  for position, leaf in @order {
    parent = links.leaf_parents[leaf]
    if parent != root { of_groups[parent - 1].widen(of_leaves[position]) }
  }

  for node in reverse 1..links.node_parents.size {
    parent = links.node_parents[node]
    if parent != root { of_groups[parent - 1].widen(of_groups[node - 1]) }
  }

  of_groups
}

// The claims about groups are written in these terms.

pub spec fn same_leaves(a: [Size], b: [Size]) -> Bool {
  (every leaf in a { b.has(leaf) }) and every leaf in b { a.has(leaf) }
}

pub spec fn Shape.has_group(self, leaves: [Size]) -> Bool {
  any group in @groups { same_leaves(@leaves_in(group), leaves) }
}

// How many of this shape's groups the other has too.
pub spec fn Shape.count_groups_in(self, other: Shape) -> Int {
  @groups.count(group => other.has_group(@leaves_in(group)))
}

// Whether every group of `other` is a group of this shape too.
pub spec fn Shape.has_groups_of(self, other: Shape) -> Bool {
  every group in other.groups { @has_group(other.leaves_in(group)) }
}

// How many of the shapes have these leaves as a group.
pub spec fn support(shapes: [Shape], leaves: [Size]) -> Int {
  shapes.count(shape => shape.has_group(leaves))
}
