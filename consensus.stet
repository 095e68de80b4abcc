// One tree that stands for many.

part of concord

// How many of the trees need to have a group for it to count as agreed.
pub type Threshold =
  | majority  // More than half.
  | unanimous
  | at_least(Int)  // This many, which has to be more than half, or agreed groups could conflict.

fn Threshold.trees_needed(self, tree_count: Size) -> Size {
  match self {
    :majority => tree_count / 2 + 1
    :unanimous => tree_count
    :at_least(count) if tree_count / 2 < count <= tree_count => count
    :at_least(count) => fail Problem.bad_threshold(count)
  }
}

pub type Consensus {
  pub readonly tree: Tree,
  pub readonly left_out: List<Text>,
  // One for each of the tree's groups.
  supports: List<Int>,
}

Consensus is Equal

// A group, and how many of the trees have it.
pub data SupportedGroup { leaves: List<Text>, support: Int }

// Builds the tree that has just the agreed groups.
pub fn consensus(trees: [Tree], threshold: Threshold = :majority) -> Consensus fails Problem {
  claim if align(trees) returns common {
    if succeeds {
      assembly.has_true_supports(result.tree.shape, result.supports, common.shapes)
    }
  }

  claim if threshold is :majority and align(trees) returns common {
    succeeds and is_majority_tree(result.tree.shape, common.shapes)
  }

  // Nothing is made up: any two of its groups are found together in one of the trees.
  claim if align(trees) returns common {
    if succeeds {
      assembly.has_only_seen_pairs(result.tree.shape, common.shapes)
    }
  }

  Aligned { leaves, left_out, shapes } = align(trees)
  assembled = assembly.assemble(shapes, threshold.trees_needed(trees.size))
  Consensus {
    tree: Tree { leaves, shape: assembled.shape },
    left_out,
    supports: assembled.supports,
  }
}

// Returns the agreed groups, in the order of `Tree.groups`.
pub fn Consensus.groups(self) -> List<SupportedGroup> {
  var groups = List<SupportedGroup>()
  for at, leaves in take @tree.groups() {
    groups.push(SupportedGroup { leaves, support: @supports[at] })
  }

  groups
}

// Writes the tree in Newick, with each group's support as its label.
pub fn Consensus.newick(self) -> Text {
  newick.write(@tree.leaves, @tree.shape, at => "{@supports[at]}")
}

// Whether the groups of `tree` are precisely those in more than half of the shapes.
spec fn is_majority_tree(tree: Shape, shapes: [Shape]) -> Bool {
  (every group in tree.groups { 2 * support(shapes, tree.leaves_in(group)) > shapes.size })
    and every shape in shapes {
      every group in shape.groups {
        if 2 * support(shapes, shape.leaves_in(group)) > shapes.size {
          tree.has_group(shape.leaves_in(group))
        }
      }
    }
}
