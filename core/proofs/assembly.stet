// Why a shape whose nodes are the agreed sets has just the agreed groups.

part of assembly

proof fn supports_are_true(census: Census, shape: Shape, sets: [SetId]) {
  require are_groups(census.sets, sets, shape)
  claim every at, group in shape.groups {
    (census.supports.get(sets[at]) else 0) == support(census.shapes, shape.leaves_in(group))
  } by {
    support_is_true(census, sets[at], shape.leaves_in(group))
  }
}

proof fn node_is_its_group(
  census: Census,
  agreed: [SetId],
  links: Links,
  tree: Shape,
  which: Int,
  at: Int,
  node: Int,
) {
  require has_sets(links, census, agreed), tree.has_nodes_of(links)
  require 0 <= which < census.shapes.size, 0 <= at < census.groups[which].size
  require 0 < node <= agreed.size, agreed[node - 1] == census.groups[which][at]

  spec source = census.shapes[which]
  spec leaves = source.leaves_in(source.groups[at])
  claim tree.has_group(leaves)
  claim every group in tree.groups {
    if is_node(tree.order, group, links, node) {
      support(census.shapes, tree.leaves_in(group)) == census.support(agreed[node - 1])
    }
  }

  prove every leaf in 0..tree.order.size {
    links.holds(node, leaf) == source.holds(source.groups[at], leaf)
  }

  group_is_proper(source, source.groups[at])
  prove every group in tree.groups {
    if is_node(tree.order, group, links, node) {
      same_leaves(tree.leaves_in(group), leaves)
        and support(census.shapes, tree.leaves_in(group)) == census.support(agreed[node - 1])
    }
  } by {
    matching_is_same_leaves(tree, group, source, source.groups[at])
    support_is_true(census, agreed[node - 1], leaves)
    same_leaves_have_one_support(census.shapes, tree.leaves_in(group), leaves)
  }
}

proof fn nodes_are_the_agreed_groups(
  census: Census,
  needed: Int,
  agreed: [SetId],
  links: Links,
  tree: Shape,
) {
  require needed > 0, every set: SetId { agreed.has(set) == (census.support(set) >= needed) }
  require links.is_valid(), has_sets(links, census, agreed), tree.has_nodes_of(links)
  claim every group in tree.groups { support(census.shapes, tree.leaves_in(group)) >= needed }
  claim has_all_agreed(tree, census.shapes, needed)

  prove every group in tree.groups { not is_node(tree.order, group, links, root) } by {
    group_is_proper(tree, group)
  }

  prove every node in 1..agreed.size + 1 {
    every group in tree.groups {
      if is_node(tree.order, group, links, node) {
        support(census.shapes, tree.leaves_in(group)) >= needed
      }
    }
  } by {
    set = agreed[node - 1]
    which = census.groups.find_where(sets => sets.has(set)) else 0
    node_is_its_group(
      census,
      agreed,
      links,
      tree,
      which,
      census.groups[which].find(set) else 0,
      node,
    )
  }

  prove every which, source in census.shapes {
    every at, group in source.groups {
      if support(census.shapes, source.leaves_in(group)) >= needed {
        tree.has_group(source.leaves_in(group))
      }
    }
  } by {
    set = census.groups[which][at]
    support_is_true(census, set, source.leaves_in(group))
    node_is_its_group(census, agreed, links, tree, which, at, node_of(agreed, set))
  }
}
