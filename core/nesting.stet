// Nests sets of leaves inside each other, or finds one that doesn't fit.

part proofs/nesting

import ./links { Links, ancestors_are_in_line, new_node_keeps_ancestors, root, under_is_transitive }

// The position of a set that overlaps another, where neither holds the other.
pub data Overlap { at: Size }

// Returns links that have a node for each set that isn't empty.
pub fn link(leaf_count: Size, sets: [Set<Size>]) -> Links fails Overlap {
  proved require sets.all(set => set.all(leaf => leaf < leaf_count))
  claim if succeeds {
    result.is_valid() and result.leaf_parents.size == leaf_count and has_nodes_for(result, sets)
  }

  claim if succeeds {
    every a in sets {
      every b in sets { not conflict(a, b) }
    }
  }

  claim if fails overlap {
    overlap.at < sets.size and any other in sets { conflict(sets[overlap.at], other) }
  }

  // With the largest sets first, the leaves of one that fits all have the same parent so far.
  var links = Links { leaf_parents: List.filled(leaf_count, root) }
  largest_first = sets.sorted_indexes((a, b) => a.size > b.size)
  for done, at in largest_first {
    invariant links.is_valid() and links.leaf_parents.size == leaf_count
    invariant has_nodes_for_some(links, sets, largest_first[..done])

    set = sets[at]
    if set.is_empty() { continue }
    parent = links.leaf_parents[set.key_at(0)]
    if set.any(leaf => links.leaf_parents[leaf] != parent) {
      proof two_parents_mean_a_conflict(links, sets, largest_first[..done], set)
      fail Overlap { at }
    }

    spec before = links
    node = links.add_node(parent)
    for leaf in set {
      invariant every other, was in before.leaf_parents {
        links.leaf_parents[other]
          == if set.has(other) and not _rest.has(other) { node } else { was }
      }

      links.leaf_parents[leaf] = node
    }

    proof new_node_has_the_set(before, links, parent, set)
  }

  proof nodes_never_conflict(links, sets)
  links
}

// The claims above are written in these terms.

pub spec fn conflict(a: Set<Size>, b: Set<Size>) -> Bool {
  (any leaf in a { b.has(leaf) })
    and (any leaf in a { not b.has(leaf) })
    and any leaf in b { not a.has(leaf) }
}

// Whether each node below the root has the leaves of a set, and each set with a leaf has a node.
pub spec fn has_nodes_for(links: Links, sets: [Set<Size>]) -> Bool {
  (every node in 1..links.node_parents.size {
    any set in sets { is_node_of(links, node, set) }
  })
    and every set in sets {
      set.is_empty() or any node in 1..links.node_parents.size { is_node_of(links, node, set) }
    }
}

pub spec fn is_node_of(links: Links, node: Int, set: Set<Size>) -> Bool {
  every leaf in 0..links.leaf_parents.size { links.holds(node, leaf) == set.has(leaf) }
}
