// One tree that stands for many.

part of concord

// How many of the trees need to have a group for it to count as agreed.
pub type Threshold =
  | majority  // More than half.
  | unanimous
  | at_least(Int)  // This many, which has to be more than half, or agreed groups could conflict.

fn Threshold.trees_needed(self, tree_count: Size) -> Size {
  require tree_count > 0
  claim succeeds == @suits(tree_count)
  claim if succeeds { tree_count < 2 * result and result <= tree_count }
  claim if succeeds {
    every count in 0..tree_count + 1 { @is_met(count, tree_count) == (count >= result) }
  }

  match self {
    :majority => tree_count / 2 + 1
    :unanimous => tree_count
    :at_least(count) if tree_count / 2 < count <= tree_count => count
    :at_least(count) => fail Problem.bad_threshold(count)
  }
}

pub type Consensus {
  pub readonly tree: Tree,
  pub readonly left_out: List<Text>,
  // One for each of the tree's groups.
  supports: List<Int>,
}
  claim @supports.size == @tree.shape.groups.size

Consensus is Equal

// A group, and how many of the trees have it.
pub data SupportedGroup { leaves: List<Text>, support: Int }

// Builds the tree that has just the agreed groups.
pub fn consensus(trees: [Tree], threshold: Threshold = :majority) -> Consensus fails Problem {
  claim terminates
  claim never panics except ["deep recursion"]
  claim succeeds == (has_common_leaf(trees) and threshold.suits(trees.size))
  claim if fails problem { problem.is_true_of_threshold(trees, threshold) }
  claim if succeeds {
    are_common(trees, result.tree.leaves) and are_left_out(trees, result.left_out)
  }

  // Each group that a caller reads has its true support, and that's enough for the threshold.
  claim if succeeds {
    every group in result.groups() {
      group.support == support_among(trees, result.tree.leaves, group.leaves)
        and threshold.is_met(group.support, trees.size)
    }
  }

  // Its number of groups is the one that the claims about wandering leaves speak of.
  claim if succeeds {
    result.tree.group_count()
      == agreed_among(trees, threshold.trees_needed(trees.size), result.tree.leaves)
  }

  // No group with enough support is missing.
  claim every names: List<Text> {
    if succeeds
        and can_be_group(result.tree.leaves, names)
        and threshold.is_met(support_among(trees, result.tree.leaves, names), trees.size) {
      any group in result.groups() {
        every leaf in result.tree.leaves { group.leaves.has(leaf) == names.has(leaf) }
      }
    }
  }

  claim if align(trees) returns common {
    if succeeds {
      assembly.has_true_supports(result.tree.shape, result.supports, common.shapes)
    }
  }

  claim if threshold is :majority and align(trees) returns common {
    succeeds and is_majority_tree(result.tree.shape, common.shapes)
  }

  // Nothing is made up: any two of its groups are found together in one of the trees.
  claim if align(trees) returns common {
    if succeeds {
      assembly.has_only_seen_pairs(result.tree.shape, common.shapes)
    }
  }

  Aligned { leaves, left_out, shapes } = align(trees)
  needed = threshold.trees_needed(trees.size)
  assembled = assembly.assemble(shapes, needed)
  tree = Tree { leaves, shape: assembled.shape }
  proof names_have_true_supports(trees, shapes, tree)
  proof agreed_names_are_groups(trees, shapes, tree, needed)
  proof agreement.shape_counts_the_agreed(shapes, needed, tree.shape)
  proof agreed_goes_by_name(
    trees,
    tree.leaves,
    shapes,
    needed,
    tree.leaves,
    range_list(0, tree.leaves.size),
  )
  Consensus { tree, left_out, supports: assembled.supports }
}

// Returns the agreed groups, in the order of `Tree.groups`.
pub fn Consensus.groups(self) -> List<SupportedGroup> {
  claim terminates
  claim never panics
  claim result.size == @supports.size
  claim every at, group in result {
    @tree.lists(@tree.shape.groups[at], group.leaves) and group.support == @supports[at]
  }

  var groups = List<SupportedGroup>()
  for at, leaves in take @tree.groups() {
    groups.push(SupportedGroup { leaves, support: @supports[at] })
  }

  groups
}

// Writes the tree in Newick, with each group's support as its label.
pub fn Consensus.newick(self) -> Text {
  claim terminates
  claim never panics
  claim result == newick.text_of(@tree.leaves, @tree.shape, @supports)

  newick.write(@tree.leaves, @tree.shape, @supports)
}

// Whether a threshold can be asked of this many trees.
spec fn Threshold.suits(self, tree_count: Int) -> Bool {
  if self is :at_least(count) { tree_count < 2 * count and count <= tree_count } else { true }
}

// Whether a group is agreed, if `count` of the trees have it.
spec fn Threshold.is_met(self, count: Int, tree_count: Int) -> Bool {
  match self {
    :majority => 2 * count > tree_count
    :unanimous => count == tree_count
    :at_least(least) => count >= least
  }
}

// Whether the groups of `tree` are precisely those in more than half of the shapes.
spec fn is_majority_tree(tree: Shape, shapes: [Shape]) -> Bool {
  (every group in tree.groups { 2 * support(shapes, tree.leaves_in(group)) > shapes.size })
    and every shape in shapes {
      every group in shape.groups {
        if 2 * support(shapes, shape.leaves_in(group)) > shapes.size {
          tree.has_group(shape.leaves_in(group))
        }
      }
    }
}
