// How a tree's names go with its shape's numbers.

part of concord

// Whether the tree's groups are just those nodes of `links` that have two leaves or more, but not
// all. `names` has the name of each leaf of `links`.
spec fn Tree.has_nodes_of(self, links: Links, names: [Text]) -> Bool {
  (every group in @shape.groups {
    any node in 0..links.node_parents.size { @is_node(group, links, names, node) }
  })
    and every node in 0..links.node_parents.size {
      if links.is_group(node) {
        any group in @shape.groups { @is_node(group, links, names, node) }
      }
    }
}

spec fn Tree.is_node(self, group: Span, links: Links, names: [Text], node: Int) -> Bool {
  every leaf, name in names { @holds(group, name) == links.holds(node, leaf) }
}

proof fn names_have_their_numbers(names: [Text]) {
  require is_ascending(names)
  claim every number, name in names { number_of(names, name) == number }
}

proof fn all_leaves_keep_the_shape(tree: Tree, names: [Text]) {
  require is_ascending(names), every name in names { tree.leaves.has(name) }
  require names.size == tree.leaves.size
  claim tree.restricts_to(names, tree.shape)

  pigeonhole(names, name => name, tree.leaves)
  same_members_sorted(names, tree.leaves, (a, b) => a < b)
}

proof fn groups_match_by_name(a: Tree, b: Tree) {
  require a.leaves == b.leaves
  claim a.has_groups_of(b) == a.shape.has_groups_of(b.shape)

  names_have_their_numbers(a.leaves)
  prove every ours in a.shape.groups {
    every theirs in b.shape.groups {
      same_leaves(a.shape.leaves_in(ours), b.shape.leaves_in(theirs))
        == every name in a.leaves { a.holds(ours, name) == b.holds(theirs, name) }
    }
  } by {
    matching_is_same_leaves(a.shape, ours, b.shape, theirs)
  }
}

proof fn sorting_keeps_the_nodes(
  tree: Tree,
  names: [Text],
  by_name: [Int],
  given: Links,
  sorted: Links,
) {
  require by_name.size == names.size,
    tree.leaves.size == names.size,
    given.leaf_parents.size == names.size
  require sorted.node_parents == given.node_parents, tree.shape.has_nodes_of(sorted)
  require every number, at in by_name {
    0 <= at < names.size
      and tree.leaves[number] == names[at]
      and sorted.leaf_parents[number] == given.leaf_parents[at]
  }

  require every at in 0..names.size { by_name.has(at) }
  claim tree.has_nodes_of(given, names)

  prove every at, name in names {
    number_of(tree.leaves, name) < names.size and by_name[number_of(tree.leaves, name)] == at
  }

  prove every node in 0..given.node_parents.size {
    every at, name in names {
      given.holds(node, at) == sorted.holds(node, number_of(tree.leaves, name))
    }
  }

  prove every node in 0..given.node_parents.size {
    if given.is_group(node) { sorted.is_group(node) }
  }
}

proof fn root_is_no_group(tree: Tree, names: [Text], links: Links) {
  require links.is_valid(), links.leaf_parents.size == names.size, tree.has_just(names)
  claim not links.is_group(root)
    and every group in tree.shape.groups { not tree.is_node(group, links, names, root) }

  names_have_their_numbers(tree.leaves)
  prove every leaf, parent in links.leaf_parents { links.holds(root, leaf) } by {
    root_is_above(links, parent)
  }

  prove every group in tree.shape.groups { not tree.is_node(group, links, names, root) } by {
    group_is_proper(tree.shape, group)
  }
}

proof fn nodes_are_the_clusters(tree: Tree, names: [Text], merges: [(Int, Int)], links: Links) {
  require links.is_valid(),
    merging.has_clusters(links, names.size, merges),
    tree.has_just(names),
    tree.has_nodes_of(links, names)
  claim tree.has_clusters(names, merges)

  root_is_no_group(tree, names, links)

  prove every at in 0..merges.size {
    if merging.is_group(names.size, merges, names.size + at) { links.is_group(merges.size - at) }
  }
}
