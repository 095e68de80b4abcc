// Why the smallest group around a leaf in a restricted shape is its home by name.

part of concord

// Whether each group that holds `leaf` holds `other` too.
spec fn stays_with(shape: Shape, leaf: Int, other: Int) -> Bool {
  every group in shape.groups {
    if shape.holds(group, leaf) { shape.holds(group, other) }
  }
}

// Whether these are the other leaves that stay with `leaf`, in ascending order.
spec fn are_neighbors(shape: Shape, leaf: Int, others: [Int]) -> Bool {
  removal.is_choice(others, shape.order.size) and every other in 0..shape.order.size {
    others.has(other) == (other != leaf and stays_with(shape, leaf, other))
  }
}

proof fn last_group_is_the_smallest(shape: Shape, leaf: Int, around: Span) {
  require 0 <= leaf < shape.order.size
  require around == (shape.groups.last_where(group => shape.holds(group, leaf))
    else Span { start: 0, end: shape.order.size })
  claim every other in 0..shape.order.size {
    shape.leaves_in(around).has(other) == stays_with(shape, leaf, other)
  }

  claim shape.leaves_in(around).all_distinct(other => other)
}

proof fn staying_goes_by_name(
  tree: Tree,
  kept: [Text],
  leaves: [Text],
  shape: Shape,
  leaf: Int,
  other: Int,
) {
  require tree.restricts_to(leaves, shape), 0 <= leaf < leaves.size, 0 <= other < leaves.size
  require is_ascending(leaves), every name in kept { leaves.has(name) }
  require every number, name in leaves { kept.has(name) == (number != leaf) }
  claim stays_with(shape, leaf, other) == tree.is_near(leaves[leaf], kept, leaves[other])

  prove every group in shape.groups {
    any second in 0..leaves.size { second != leaf and shape.holds(group, second) }
  } by {
    group_is_proper(shape, group)
  }

  prove every source in tree.shape.groups {
    if tree.holds(source, leaves[leaf])
        and (any name in kept { tree.holds(source, name) })
        and not tree.holds(source, leaves[other]) {
      tree.survives(source, leaves)
    }
  }
}

proof fn neighbors_are_the_home(
  tree: Tree,
  kept: [Text],
  leaves: [Text],
  shape: Shape,
  leaf: Int,
  neighbors: [Int],
  names: [Text],
) {
  require tree.restricts_to(leaves, shape), 0 <= leaf < leaves.size
  require is_ascending(leaves), is_ascending(kept), every name in kept { leaves.has(name) }
  require every number, name in leaves { kept.has(name) == (number != leaf) }
  require are_neighbors(shape, leaf, neighbors), names.size == neighbors.size
  require every at, other in neighbors { names[at] == leaves[other] }
  claim names == tree.home_of(leaves[leaf], kept)

  home = tree.home_of(leaves[leaf], kept)
  prove every other, name in leaves { neighbors.has(other) == home.has(name) } by {
    staying_goes_by_name(tree, kept, leaves, shape, leaf, other)
  }

  prove every name in home { names.has(name) } by { prove neighbors.has(number_of(leaves, name)) }
  same_members_sorted(names, home, (a, b) => a < b)
}
