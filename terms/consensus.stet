// What makes a consensus right, whether `consensus` or `prune` returns it.

part of concord

// Whether its groups are just those that at least `needed` of the trees have on its leaves, each
// with its true support. So it has as many as the claims about wandering leaves count as agreed.
spec fn Consensus.is_true_of(self, trees: [Tree], needed: Int) -> Bool {
  opaque

  claim if result {
    @tree.shape.groups.size == agreed_among(trees, needed, @tree.leaves)
  }

  (every at, group in @tree.shape.groups {
    every names: List<Text> {
      if @tree.lists(group, names) {
        @supports[at] == support_among(trees, @tree.leaves, names) and @supports[at] >= needed
      }
    }
  })
    and (every names: List<Text> {
      if can_be_group(@tree.leaves, names) and support_among(trees, @tree.leaves, names) >= needed {
        any group in @tree.shape.groups { @tree.is_named(group, names) }
      }
    })
    and @tree.shape.groups.size == agreed_among(trees, needed, @tree.leaves)
}

// Whether any two of the tree's groups are both in one of these trees, on its leaves.
spec fn Tree.has_only_seen_pairs(self, trees: [Tree]) -> Bool {
  every a in @shape.groups {
    every b in @shape.groups {
      any tree in trees {
        tree.has_among(@leaves, @list_of(a)) and tree.has_among(@leaves, @list_of(b))
      }
    }
  }
}
