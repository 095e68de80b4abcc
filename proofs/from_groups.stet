// Why nesting the groups' numbers nests their names.

part of concord

spec fn are_members(leaves: [Text], groups: [List<Text>], members: [Set<Size>]) -> Bool {
  members.size == groups.size
    and every at, group in groups { is_numbered(leaves, group, members[at]) }
}

spec fn is_numbered(leaves: [Text], group: [Text], set: Set<Size>) -> Bool {
  (every leaf in set { leaf < leaves.size })
    and (every name in group { leaves.has(name) })
    and every leaf, name in leaves { set.has(leaf) == group.has(name) }
}

// Whether each number that's used is in just the sets whose groups have its name. Unlike
// `are_members`, this holds even if a leaf is repeated.
spec fn are_told_apart_by_name(leaves: [Text], groups: [List<Text>], members: [Set<Size>]) -> Bool {
  members.size == groups.size and every set in members {
    every leaf in set {
      leaf < leaves.size
        and every at, group in groups { members[at].has(leaf) == group.has(leaves[leaf]) }
    }
  }
}

proof fn members_conflict_as_groups_do(leaves: [Text], groups: [List<Text>], members: [Set<Size>]) {
  require are_members(leaves, groups, members)
  claim every i, a in groups {
    every j, b in groups { conflict(a, b) == nesting.conflict(members[i], members[j]) }
  } by {
    numbers_overlap_as_names_do(leaves, a, members[i], b, members[j])
    numbers_overlap_as_names_do(leaves, b, members[j], a, members[i])
  }
}

proof fn numbers_overlap_as_names_do(
  leaves: [Text],
  a: [Text],
  in_a: Set<Size>,
  b: [Text],
  in_b: Set<Size>,
) {
  require is_numbered(leaves, a, in_a), is_numbered(leaves, b, in_b)
  claim (any name in a { b.has(name) }) == any leaf in in_a { in_b.has(leaf) }
  claim (any name in a { not b.has(name) }) == any leaf in in_a { not in_b.has(leaf) }

  prove every leaf in in_a {
    a.has(leaves[leaf]) and in_b.has(leaf) == b.has(leaves[leaf])
  }
}

proof fn nodes_are_the_groups(
  tree: Tree,
  leaves: [Text],
  groups: [List<Text>],
  members: [Set<Size>],
  links: Links,
) {
  require are_members(leaves, groups, members),
    links.is_valid(),
    links.leaf_parents.size == leaves.size
  require nesting.has_nodes_for(links, members),
    tree.has_just(leaves),
    tree.has_nodes_of(links, leaves)
  claim tree.is_made_of(groups)

  root_is_no_group(tree, leaves, links)
  prove every at, names in groups {
    every node in 1..links.node_parents.size {
      if nesting.is_node_of(links, node, members[at]) {
        (every group in tree.shape.groups {
          if tree.is_node(group, links, leaves, node) { tree.is_named(group, names) }
        })
          and if (any a in names {
            any b in names { a != b }
          }) and any leaf in tree.leaves { not names.has(leaf) } {
            links.is_group(node)
          }
      }
    }
  }
}
