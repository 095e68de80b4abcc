// Turns the merges of a clustering run into links. The leaves are clusters 0 to n - 1, and the
// merge at position i makes cluster n + i.

part proofs/merging

import ./links { Links, child_toward, parent_is_above, root }

// The position of a merge that uses a cluster which isn't made yet, or is already merged.
pub data BadMerge { at: Size }

pub fn link(leaf_count: Size, merges: [(Int, Int)]) -> Links fails BadMerge {
  proved require leaf_count <= 1 << 48
  claim succeeds == are_valid(leaf_count, merges)
  claim if fails bad { is_first_bad(leaf_count, merges, bad.at) }
  claim if succeeds {
    result.is_valid() and has_clusters(result, leaf_count, merges)
  }

  // The last merge is node 1 and the first is the last node, so parents come before children.
  var parents = List.filled(leaf_count + merges.size, root)
  for at, (left, right) in merges {
    // A cluster's parent is still the root just if no merge has used it.
    invariant are_valid(leaf_count, merges[..at]) and are_parents(parents, leaf_count, merges, at)

    is_available = left != right
      and [left, right].all(cluster => 0 <= cluster < leaf_count + at and parents[cluster] == root)
    if not is_available { fail BadMerge { at } }
    parents[left] = merges.size - at
    parents[right] = merges.size - at
  }

  spec all_parents = parents
  node_parents = [root] + parents.split_off(leaf_count).reversed()
  links = Links { leaf_parents: parents, node_parents }
  proof parents_give_the_clusters(links, all_parents, merges)
  links
}

// The claims above are written in these terms.

spec fn is_part(merge: (Int, Int), cluster: Int) -> Bool {
  cluster == merge.0 or cluster == merge.1
}

// Whether each merge joins two clusters that exist by then, and that no earlier merge has used.
pub spec fn are_valid(leaf_count: Int, merges: [(Int, Int)]) -> Bool {
  every at, merge in merges {
    merge.0 != merge.1
      and 0 <= merge.0 < leaf_count + at
      and 0 <= merge.1 < leaf_count + at
      and every earlier in 0..at {
        not is_part(merges[earlier], merge.0) and not is_part(merges[earlier], merge.1)
      }
  }
}

pub spec fn is_first_bad(leaf_count: Int, merges: [(Int, Int)], at: Int) -> Bool {
  0 <= at < merges.size
    and are_valid(leaf_count, merges[..at])
    and not are_valid(leaf_count, merges[..at + 1])
}

// Whether a leaf is in a cluster.
pub spec fn holds(leaf_count: Int, merges: [(Int, Int)], cluster: Int, leaf: Int) -> Bool {
  decreases max(cluster, 0)

  (left, right) = merges.get(cluster - leaf_count) else return cluster == leaf
  (0 <= left < cluster and holds(leaf_count, merges, left, leaf))
    or (0 <= right < cluster and holds(leaf_count, merges, right, leaf))
}

// Whether a cluster has two leaves or more, but not all.
pub spec fn is_group(leaf_count: Int, merges: [(Int, Int)], cluster: Int) -> Bool {
  (any a in 0..leaf_count {
    any b in 0..a {
      holds(leaf_count, merges, cluster, a) and holds(leaf_count, merges, cluster, b)
    }
  }) and any leaf in 0..leaf_count { not holds(leaf_count, merges, cluster, leaf) }
}

// Whether each node below the root has the leaves of its merge's cluster.
pub spec fn has_clusters(links: Links, leaf_count: Int, merges: [(Int, Int)]) -> Bool {
  links.leaf_parents.size == leaf_count
    and links.node_parents.size == merges.size + 1
    and every node in 1..merges.size + 1 {
      every leaf in 0..leaf_count {
        links.holds(node, leaf) == holds(leaf_count, merges, leaf_count + merges.size - node, leaf)
      }
    }
}
