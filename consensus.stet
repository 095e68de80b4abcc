// One tree that stands for many.

part of concord

// How many of the trees need to have a group for it to count as agreed.
pub type Threshold =
  | majority  // More than half.
  | unanimous
  | at_least(Int)  // This many, which has to be more than half, or agreed groups could conflict.

fn Threshold.trees_needed(self, tree_count: Size) -> Size {
  require tree_count > 0
  claim succeeds == @suits(tree_count)
  claim if succeeds { tree_count < 2 * result and result <= tree_count }
  claim if succeeds {
    every count in 0..tree_count + 1 { @is_met(count, tree_count) == (count >= result) }
  }

  match self {
    :majority => tree_count / 2 + 1
    :unanimous => tree_count
    :at_least(count) if tree_count / 2 < count <= tree_count => count
    :at_least(count) => fail Problem.bad_threshold(count)
  }
}

pub type Consensus {
  pub readonly tree: Tree,
  pub readonly left_out: List<Text>,
  // One for each of the tree's groups.
  supports: List<Int>,
}
  claim @supports.size == @tree.shape.groups.size

Consensus is Equal

// A group, and how many of the trees have it.
pub data SupportedGroup { leaves: List<Text>, support: Int }

// Builds the tree that has just the agreed groups.
pub fn consensus(trees: [Tree], threshold: Threshold = :majority) -> Consensus fails Problem {
  claim terminates
  claim never panics except ["deep recursion"]
  claim succeeds == (has_common_leaf(trees) and threshold.suits(trees.size))
  claim if fails problem { problem.is_true_of_threshold(trees, threshold) }
  claim if succeeds {
    are_common(trees, result.tree.leaves) and are_left_out(trees, result.left_out)
  }

  // It has just the agreed groups, each with its true support.
  claim if succeeds { result.is_true_of(trees, threshold.trees_needed(trees.size)) }

  // Nothing is made up: any two of its groups are found together in one of the trees.
  claim if succeeds { result.tree.has_only_seen_pairs(trees) }

  Aligned { leaves, left_out, shapes } = align(trees)
  needed = threshold.trees_needed(trees.size)
  found = Consensus.of(proof_only(trees), leaves, shapes, needed)
  proof agreed_groups_meet(trees, found, needed)
  Consensus { ..found, left_out }
}

// Builds the consensus of `shapes`, which are the trees on these leaves. The shapes all have the
// same leaves, so it leaves none out.
fn Consensus.of(
  trees: ProofOnly<List<Tree>>,
  take leaves: List<Text>,
  shapes: [Shape],
  needed: Size,
) -> Consensus {
  proved require leaves.size > 0 and is_ascending(leaves) and are_restricted(trees, leaves, shapes)
  proved require needed <= shapes.size < 2 * needed
  claim result.tree.leaves == leaves and result.is_true_of(trees, needed)

  assembled = assembly.assemble(shapes, needed)
  tree = Tree { leaves, shape: assembled.shape }
  proof names_have_true_supports(trees, shapes, tree)
  proof agreed_names_are_groups(trees, shapes, tree, needed)
  proof agreement.shape_counts_the_agreed(shapes, needed, tree.shape)
  proof gains_go_by_name(trees, tree.leaves, shapes, needed)
  Consensus { tree, left_out: [], supports: assembled.supports }
}

// Returns the agreed groups, in the order of `Tree.groups`.
pub fn Consensus.groups(self) -> List<SupportedGroup> {
  claim terminates
  claim never panics
  claim result.size == @supports.size
  claim every at, group in result {
    @tree.lists(@tree.shape.groups[at], group.leaves) and group.support == @supports[at]
  }

  var groups = List<SupportedGroup>()
  for at, leaves in take @tree.groups() {
    groups.push(SupportedGroup { leaves, support: @supports[at] })
  }

  groups
}

// Writes the tree in Newick, with each group's support as its label.
pub fn Consensus.newick(self) -> Text {
  claim terminates
  claim never panics
  claim result == newick.text_of(@tree.leaves, @tree.shape, @supports)

  newick.write(@tree.leaves, @tree.shape, @supports)
}

// Whether a threshold can be asked of this many trees.
spec fn Threshold.suits(self, tree_count: Int) -> Bool {
  if self is :at_least(count) { tree_count < 2 * count and count <= tree_count } else { true }
}

// Whether a group is agreed, if `count` of the trees have it.
spec fn Threshold.is_met(self, count: Int, tree_count: Int) -> Bool {
  match self {
    :majority => 2 * count > tree_count
    :unanimous => count == tree_count
    :at_least(least) => count >= least
  }
}

// Whether its groups are just those that at least `needed` of the trees have on its leaves, each
// with its true support. So it has as many as the claims about wandering leaves count as agreed.
spec fn Consensus.is_true_of(self, trees: [Tree], needed: Int) -> Bool {
  opaque

  claim if result {
    @tree.shape.groups.size == agreed_among(trees, needed, @tree.leaves)
  }

  (every at, group in @tree.shape.groups {
    every names: List<Text> {
      if @tree.lists(group, names) {
        @supports[at] == support_among(trees, @tree.leaves, names) and @supports[at] >= needed
      }
    }
  })
    and (every names: List<Text> {
      if can_be_group(@tree.leaves, names) and support_among(trees, @tree.leaves, names) >= needed {
        any group in @tree.shape.groups { @tree.is_named(group, names) }
      }
    })
    and @tree.shape.groups.size == agreed_among(trees, needed, @tree.leaves)
}

// Whether any two of the tree's groups are both in one of these trees, on its leaves.
spec fn Tree.has_only_seen_pairs(self, trees: [Tree]) -> Bool {
  every a in @shape.groups {
    every b in @shape.groups {
      any tree in trees {
        tree.has_among(@leaves, @list_of(a)) and tree.has_among(@leaves, @list_of(b))
      }
    }
  }
}

// The leaves of one of the tree's groups, in ascending order.
spec fn Tree.list_of(self, group: Span) -> List<Text> {
  opaque

  claim @lists(group, result)

  @leaves.filter(name => @holds(group, name))
}
