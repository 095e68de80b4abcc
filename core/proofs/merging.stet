// Why giving both parts of each merge its node as their parent puts its leaves under that node.

part of merging

// Whether each cluster's parent is the merge before `end` that uses it, or else the root.
spec fn are_parents(parents: [Size], leaf_count: Int, merges: [(Int, Int)], end: Int) -> Bool {
  0 <= end <= merges.size
    and parents.size == leaf_count + merges.size
    and (every cluster, parent in parents {
      parent == root
        or (0 <= merges.size - parent < end and is_part(merges[merges.size - parent], cluster))
    })
    and every at, merge in merges {
      if at < end {
        parents.get(merge.0) == merges.size - at and parents.get(merge.1) == merges.size - at
      }
    }
}

spec fn is_split(links: Links, parents: [Size], merges: [(Int, Int)]) -> Bool {
  leaf_count = links.leaf_parents.size
  are_valid(leaf_count, merges)
    and are_parents(parents, leaf_count, merges, merges.size)
    and links.node_parents.size == merges.size + 1
    and (every leaf, parent in links.leaf_parents { parent == parents[leaf] })
    and every node in 1..merges.size + 1 {
      links.node_parents[node] == parents[parents.size - node]
    }
}

proof fn node_has_its_cluster(
  links: Links,
  parents: [Size],
  merges: [(Int, Int)],
  node: Int,
  leaf: Int,
) {
  spec leaf_count = links.leaf_parents.size

  require links.is_valid(),
    is_split(links, parents, merges),
    0 < node <= merges.size,
    0 <= leaf < leaf_count

  claim links.holds(node, leaf) == holds(leaf_count, merges, parents.size - node, leaf)

  decreases merges.size - node

  (merge, first) = (merges[merges.size - node], links.leaf_parents[leaf])
  prove every cluster in [merge.0, merge.1] {
    holds(leaf_count, merges, cluster, leaf)
      == if cluster < leaf_count {
        cluster == leaf
      } else {
        links.holds(parents.size - cluster, leaf)
      }
  } by {
    if cluster >= leaf_count {
      node_has_its_cluster(links, parents, merges, parents.size - cluster, leaf)
    }
  }

  if merge.0 >= leaf_count and links.holds(parents.size - merge.0, leaf) {
    parent_is_above(links, first, parents.size - merge.0)
  }

  // The same goes for the other part.
  if merge.1 >= leaf_count and links.holds(parents.size - merge.1, leaf) {
    parent_is_above(links, first, parents.size - merge.1)
  }

  if links.holds(node, leaf) and first != node {
    prove is_part(merge, parents.size - child_toward(links.node_parents, first, node))
  }
}

proof fn parents_give_the_clusters(links: Links, parents: [Size], merges: [(Int, Int)]) {
  spec leaf_count = links.leaf_parents.size

  require is_split(links, parents, merges)

  claim links.is_valid() and has_clusters(links, leaf_count, merges)

  prove every node in 1..merges.size + 1 {
    every leaf in 0..leaf_count {
      links.holds(node, leaf) == holds(leaf_count, merges, parents.size - node, leaf)
    }
  } by {
    node_has_its_cluster(links, parents, merges, node, leaf)
  }
}
