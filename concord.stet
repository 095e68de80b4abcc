// Finds where rival trees over the same leaves agree.
//
// A *group* is the set of leaves under one node of a tree. Each call that takes several trees first
// restricts them to the leaves that all of them have, and names the others in `left_out`.

pub module

part tree, compare, consensus, wanderers

import scan
import ./core/assembly
import ./core/census { Census }
import ./core/conflicts
import ./core/gains
import ./core/links { Links, root }
import ./core/newick
import ./core/removal
import ./core/shape { Shape, support }

// Why a question about several trees has no answer.
pub type Problem = no_trees | no_common_leaves | bad_threshold(Int)

Problem is Shown {
  fn text(self) -> Text {
    match self {
      :no_trees => "there are no trees"
      :no_common_leaves => "no leaf is in all of the trees"
      :bad_threshold(count) =>
        "a support of {count} has to be over half of the trees, and at most all"
    }
  }
}

// Several trees on their common leaves, which have the same numbers in every shape.
data Aligned { leaves: List<Text>, left_out: List<Text>, shapes: List<Shape> }

fn align(trees: [Tree]) -> Aligned {
  claim if succeeds { result.shapes.size == trees.size }

  if trees.is_empty() { fail Problem.no_trees }

  var tree_counts = Map<Text, Int>()
  for tree in trees {
    for leaf in tree.leaves { tree_counts.increment(leaf) }
  }

  leaves = trees[0].leaves.filter(leaf => tree_counts[leaf] == trees.size)
  if leaves.is_empty() { fail Problem.no_common_leaves }

  left_out = tree_counts.filter((_, count) => count < trees.size).keys().sorted()
  Aligned { shapes: trees.map(tree => tree.shape_on(leaves)), leaves, left_out }
}
