// Why no distance is over the greatest possible, or depends on which tree comes first.

part of concord

proof fn distance_is_bounded(a: Shape, b: Shape) {
  require a.order.size == b.order.size
  claim 0 <= a.distance_to(b) <= 2 * max(a.order.size - 2, 0)

  few_groups_fit(a)
  few_groups_fit(b)
}

// A shape's distance to itself adds nothing to its total.
proof fn total_is_bounded(shapes: [Shape], which: Int, leaf_count: Int) {
  require 0 <= which < shapes.size, every shape in shapes { shape.order.size == leaf_count }

  spec own = shapes[which]
  spec greatest = 2 * max(leaf_count - 2, 0)
  claim 0 <= shapes.sum(other => own.distance_to(other)) <= greatest * (shapes.size - 1)

  prove own.distance_to(own) == 0
  prove every other in shapes { 0 <= own.distance_to(other) <= greatest } by {
    distance_is_bounded(own, other)
  }
}

proof fn restricts_one_way(tree: Tree, names: [Text], a: Shape, b: Shape) {
  require tree.restricts_to(names, a), tree.restricts_to(names, b)
  claim b.has_groups_of(a)

  prove every ours in a.groups { b.has_group(a.leaves_in(ours)) } by {
    group_is_proper(a, ours)
    prove every source in tree.shape.groups {
      if tree.leaves_as(source, names, a, ours) { tree.survives(source, names) }
    }

    prove every theirs in b.groups {
      if b.matches(theirs, a, ours) { same_leaves(b.leaves_in(theirs), a.leaves_in(ours)) }
    } by {
      matching_is_same_leaves(b, theirs, a, ours)
    }
  }
}

proof fn has_one_restriction(tree: Tree, names: [Text], a: Shape, b: Shape) {
  require tree.restricts_to(names, a), tree.restricts_to(names, b)
  claim a == b

  restricts_one_way(tree, names, a, b)
  restricts_one_way(tree, names, b, a)  // So each has all of the other's groups.
  has_one_form(a, b)
}

proof fn aligning_ignores_the_order(first: Tree, second: Tree) {
  claim if align([first, second]) returns forward and align([second, first]) returns backward {
    forward.leaves == backward.leaves
      and forward.shapes[0] == backward.shapes[1]
      and forward.shapes[1] == backward.shapes[0]
  }

  if align([first, second]) returns forward and align([second, first]) returns backward {
    same_members_sorted(forward.leaves, backward.leaves, (a, b) => a < b)
    has_one_restriction(first, forward.leaves, forward.shapes[0], backward.shapes[1])
    has_one_restriction(second, forward.leaves, forward.shapes[1], backward.shapes[0])
  }
}
