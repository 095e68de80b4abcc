// One tree that stands for many.

part of concord

// How many of the trees need to have a group for it to count as agreed.
pub type Threshold =
  | majority  // More than half.
  | unanimous
  | at_least(Int)  // This many, which has to be more than half, or agreed groups could conflict.

fn Threshold.trees_needed(self, tree_count: Size) -> Size {
  require tree_count > 0
  claim succeeds == @suits(tree_count)
  claim if succeeds { tree_count < 2 * result and result <= tree_count }
  claim if succeeds {
    every count in 0..tree_count + 1 { @is_met(count, tree_count) == (count >= result) }
  }

  match self {
    :majority => tree_count / 2 + 1
    :unanimous => tree_count
    :at_least(count) if tree_count / 2 < count <= tree_count => count
    :at_least(count) => fail Problem.bad_threshold(count)
  }
}

pub type Consensus {
  pub readonly tree: Tree,
  pub readonly left_out: List<Text>,
  // One for each of the tree's groups.
  supports: List<Int>,
}
  claim @supports.size == @tree.shape.groups.size

Consensus is Equal

// A group, and how many of the trees have it.
pub data SupportedGroup { leaves: List<Text>, support: Int }

// Builds the tree that has just the agreed groups.
pub fn consensus(trees: [Tree], threshold: Threshold = :majority) -> Consensus fails Problem {
  claim terminates
  claim never panics except ["deep recursion"]
  claim succeeds == (has_common_leaf(trees) and threshold.suits(trees.size))
  claim if fails problem { problem.is_true_of_threshold(trees, threshold) }
  claim if succeeds {
    are_common(trees, result.tree.leaves) and are_left_out(trees, result.left_out)
  }

  // It has just the agreed groups, each with its true support.
  claim if succeeds { result.is_true_of(trees, threshold.trees_needed(trees.size)) }

  // Nothing is made up: any two of its groups are found together in one of the trees.
  claim if succeeds { result.tree.has_only_seen_pairs(trees) }

  Aligned { leaves, left_out, shapes } = align(trees)
  needed = threshold.trees_needed(trees.size)
  found = Consensus.of(proof_only(trees), leaves, shapes, needed)
  proof agreed_groups_meet(trees, found, needed)
  Consensus { ..found, left_out }
}

// Builds the consensus of `shapes`, which are the trees on these leaves. The shapes all have the
// same leaves, so it leaves none out.
fn Consensus.of(
  trees: ProofOnly<List<Tree>>,
  take leaves: List<Text>,
  shapes: [Shape],
  needed: Size,
) -> Consensus {
  proved require leaves.size > 0 and is_ascending(leaves) and are_restricted(trees, leaves, shapes)
  proved require needed <= shapes.size < 2 * needed
  claim result.tree.leaves == leaves and result.is_true_of(trees, needed)

  assembled = assembly.assemble(shapes, needed)
  tree = Tree { leaves, shape: assembled.shape }
  proof names_have_true_supports(trees, shapes, tree)
  proof agreed_names_are_groups(trees, shapes, tree, needed)
  proof agreement.shape_counts_the_agreed(shapes, needed, tree.shape)
  proof gains_go_by_name(trees, tree.leaves, shapes, needed)
  Consensus { tree, left_out: [], supports: assembled.supports }
}

// Returns the agreed groups, in the order of `Tree.groups`.
pub fn Consensus.groups(self) -> List<SupportedGroup> {
  claim terminates
  claim never panics
  claim result.size == @supports.size
  claim every at, group in result {
    @tree.lists(@tree.shape.groups[at], group.leaves) and group.support == @supports[at]
  }

  var groups = List<SupportedGroup>()
  for at, leaves in take @tree.groups() {
    groups.push(SupportedGroup { leaves, support: @supports[at] })
  }

  groups
}

// Writes the tree in Newick, with each group's support as its label.
pub fn Consensus.newick(self) -> Text {
  claim terminates
  claim never panics
  claim result == newick.text_of(@tree.leaves, @tree.shape, @supports)

  newick.write(@tree.leaves, @tree.shape, @supports)
}
