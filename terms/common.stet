// The words that the questions about several trees share: their common leaves, their refusals, and
// which groups are agreed.

part of concord

spec fn is_common(trees: [Tree], name: Text) -> Bool {
  every tree in trees { tree.leaves.has(name) }
}

spec fn has_common_leaf(trees: [Tree]) -> Bool {
  trees.size > 0 and any name in trees[0].leaves { is_common(trees, name) }
}

// Whether these are the leaves that all of the trees have, in ascending order.
spec fn are_common(trees: [Tree], names: [Text]) -> Bool {
  is_ascending(names) and every name: Text { names.has(name) == is_common(trees, name) }
}

// Whether these are the leaves that some of the trees have and others don't, in ascending order.
spec fn are_left_out(trees: [Tree], names: [Text]) -> Bool {
  is_ascending(names) and every name: Text {
    names.has(name) == (trees.any(tree => tree.leaves.has(name)) and not is_common(trees, name))
  }
}

// Whether a threshold can be asked of this many trees.
spec fn Threshold.suits(self, tree_count: Int) -> Bool {
  if self is :at_least(count) { tree_count < 2 * count and count <= tree_count } else { true }
}

// Whether a group is agreed, if `count` of the trees have it. `trees_needed` is proved to return
// the least such count, and the other claims go by that.
spec fn Threshold.is_met(self, count: Int, tree_count: Int) -> Bool {
  match self {
    :majority => 2 * count > tree_count
    :unanimous => count == tree_count
    :at_least(least) => count >= least
  }
}

// Whether a refusal names something that really is wrong with these trees.
spec fn Problem.is_true_of_trees(self, trees: [Tree]) -> Bool {
  match self {
    :no_trees => trees.size == 0
    :no_common_leaves => trees.size > 0 and not has_common_leaf(trees)
    :bad_threshold(_) | :bad_protected_leaf(_) => false
  }
}

spec fn Problem.is_true_of_threshold(self, trees: [Tree], threshold: Threshold) -> Bool {
  match self {
    :bad_threshold(count) => threshold == :at_least(count) and not threshold.suits(trees.size)
    else => @is_true_of_trees(trees)
  }
}

// Whether `names` has two or more of these leaves, but not all of them.
spec fn can_be_group(leaves: [Text], names: [Text]) -> Bool {
  (any a in 0..leaves.size {
    any b in 0..a { names.has(leaves[a]) and names.has(leaves[b]) }
  }) and any leaf in leaves { not names.has(leaf) }
}

// Whether the tree has a group whose common leaves are just those in `names`.
spec fn Tree.has_among(self, common: [Text], names: [Text]) -> Bool {
  any group in @shape.groups {
    every name in common { @holds(group, name) == names.has(name) }
  }
}

// How many of the trees have such a group.
spec fn support_among(trees: [Tree], common: [Text], names: [Text]) -> Int {
  trees.count(tree => tree.has_among(common, names))
}

// What's left of each of the tree's groups on just these leaves.
spec fn Tree.masks_on(self, names: [Text]) -> List<Mask> {
  masks_of(@shape, numbers_in(@leaves, names))
}

spec fn numbers_in(leaves: [Text], names: [Text]) -> List<Int> {
  opaque

  claim result.size == names.size
    and every at, name in names { result[at] == number_of(leaves, name) }

  names.map(name => number_of(leaves, name))
}

// How many groups at least `needed` of the trees have, on just these leaves.
spec fn agreed_among(trees: [Tree], needed: Int, names: [Text]) -> Int {
  opaque

  agreed_masks(trees.map(tree => tree.masks_on(names)), needed).size
}
