// Why a set fits just if its leaves all have the same parent so far.

part of nesting

spec fn has_nodes_for_some(links: Links, sets: [Set<Size>], done: [Int]) -> Bool {
  (every at in done { 0 <= at < sets.size })
    and (every node in 1..links.node_parents.size {
      any at in done { is_node_of(links, node, sets[at]) }
    })
    and every at in done {
      sets[at].is_empty()
        or any node in 1..links.node_parents.size { is_node_of(links, node, sets[at]) }
    }
}

proof fn new_node_has_the_set(before: Links, after: Links, parent: Size, set: Set<Size>) {
  spec added = before.node_parents.size

  require before.is_valid(), parent < added, after.node_parents == before.node_parents + [parent]
  require after.leaf_parents.size == before.leaf_parents.size
  require every leaf, was in before.leaf_parents {
    if set.has(leaf) {
      was == parent and after.leaf_parents[leaf] == added
    } else {
      after.leaf_parents[leaf] == was
    }
  }

  claim is_node_of(after, added, set)
  claim every node in 0..added {
    every leaf, was in before.leaf_parents { after.holds(node, leaf) == before.holds(node, leaf) }
  } by {
    new_node_keeps_ancestors(before.node_parents, after.node_parents, was, node)
  }
}

// The later of two parents has just one of the two leaves, and is too large to be inside the set.
proof fn two_parents_mean_a_conflict(links: Links, sets: [Set<Size>], done: [Int], set: Set<Size>) {
  require links.is_valid(), has_nodes_for_some(links, sets, done)
  require every at in done { sets[at].size >= set.size }
  require every leaf in set { leaf < links.leaf_parents.size }
  require any a in set {
    any b in set { links.leaf_parents[a] < links.leaf_parents[b] }
  }

  claim any other in sets { conflict(set, other) }

  prove every a in set {
    every b in set {
      every at in done {
        if links.leaf_parents[a] < links.leaf_parents[b]
            and is_node_of(links, links.leaf_parents[b], sets[at]) {
          conflict(set, sets[at])
        }
      }
    }
  } by {
    prove sets[at].has(b) and not sets[at].has(a)
    if every leaf in sets[at] { set.has(leaf) } {
      pigeonhole(sets[at].keys(), leaf => leaf, set.keys())
    }
  }
}

proof fn nodes_never_conflict(links: Links, sets: [Set<Size>]) {
  require has_nodes_for(links, sets),
    sets.all(set => set.all(leaf => leaf < links.leaf_parents.size))
  claim every a in sets {
    every b in sets { not conflict(a, b) }
  } by {
    prove every inner in 0..links.node_parents.size {
      every outer in 0..links.node_parents.size {
        if is_node_of(links, inner, a) and is_node_of(links, outer, b) { not conflict(a, b) }
      }
    } by {
      if outer <= inner {
        meeting_nodes_nest(links, inner, a, outer, b)
      } else {
        meeting_nodes_nest(links, outer, b, inner, a)
      }
    }
  }
}

proof fn meeting_nodes_nest(links: Links, inner: Int, a: Set<Size>, outer: Int, b: Set<Size>) {
  require outer <= inner, is_node_of(links, inner, a), is_node_of(links, outer, b)
  require every leaf in a { leaf < links.leaf_parents.size }
  claim every shared in a {
    every leaf in a {
      if b.has(shared) { b.has(leaf) }
    }
  } by {
    if b.has(shared) {
      ancestors_are_in_line(links.node_parents, links.leaf_parents[shared], inner, outer)
      under_is_transitive(links.node_parents, links.leaf_parents[leaf], inner, outer)
    }
  }
}
