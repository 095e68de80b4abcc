// How a tree's names go with its shape's numbers.

part of concord

proof fn names_have_their_numbers(names: [Text]) {
  require is_ascending(names)
  claim every number, name in names { number_of(names, name) == number }
}

proof fn numbers_ascend(leaves: [Text], names: [Text]) {
  require is_ascending(leaves), is_ascending(names), every name in names { leaves.has(name) }
  claim every at, name in names {
    every before in 0..at { number_of(leaves, names[before]) < number_of(leaves, name) }
  }
}

proof fn all_leaves_keep_the_shape(tree: Tree, names: [Text]) {
  require is_ascending(names), every name in names { tree.leaves.has(name) }
  require names.size == tree.leaves.size
  claim tree.restricts_to(names, tree.shape)

  pigeonhole(names, name => name, tree.leaves)
  same_members_sorted(names, tree.leaves, (a, b) => a < b)
  names_have_their_numbers(names)
  prove every group in tree.shape.groups { tree.leaves_as(group, names, tree.shape, group) }
}
