// Finds where rival trees over the same leaves agree.
//
// A *group* is the set of leaves under one node of a tree. Each call that takes several trees first
// restricts them to the leaves that all of them have, and names the others in `left_out`.

pub module

must only panic explicitly

part tree
part compare
part consensus
part wanderers
part prune
part prune/pruner
part prune/steps
part prune/groups
part prune/reports

// The words that the public calls' claims are written in. Those about numbered leaves, merges and
// Newick text are in the modules of core/.
part terms/tree
part terms/common
part terms/compare
part terms/consensus
part terms/wanderers
part terms/prune

// The lemmas, and the words that only they and the private functions need.
part proofs/tree
part proofs/from_groups
part proofs/compare
part proofs/consensus
part proofs/wanderers
part proofs/prune
part proofs/homes
part proofs/twins

import scan
import ./core/agreement { Mask, agreed_masks, agreed_on, all_but, few_groups_fit, masks_of }
import ./core/assembly
import ./core/census { Census }
import ./core/conflicts
import ./core/disputes
import ./core/gains
import ./core/links { Links, root, root_is_above }
import ./core/merging
import ./core/nesting
import ./core/newick
import ./core/removal
import ./core/shape {
  Shape, Span, group_is_proper, has_one_form, matching_is_same_leaves, most_groups, same_leaves,
  support,
}
import ./core/twins

// Why a question about several trees has no answer.
pub type Problem =
  | no_trees
  | no_common_leaves
  | bad_threshold(Int)
  | bad_protected_leaf(Text)  // Only from `prune`.

Problem is Shown {
  fn text(self) -> Text {
    match self {
      :no_trees => "there are no trees"
      :no_common_leaves => "no leaf is in all of the trees"
      :bad_threshold(count) =>
        "a support of {count} has to be over half of the trees, and at most all"
      :bad_protected_leaf(name) => "the protected leaf '{name}' isn't in all of the trees"
    }
  }
}

// Several trees on their common leaves, which have the same numbers in every shape.
data Aligned { leaves: List<Text>, left_out: List<Text>, shapes: List<Shape> }

fn align(trees: [Tree]) -> Aligned {
  claim succeeds == has_common_leaf(trees)
  claim if fails problem {
    problem == if trees.is_empty() { Problem.no_trees } else { Problem.no_common_leaves }
  }

  claim if succeeds { result.leaves.size > 0 and are_common(trees, result.leaves) }
  claim if succeeds { are_left_out(trees, result.left_out) }
  claim if succeeds {
    result.shapes.size == trees.size
      and every which, tree in trees { tree.restricts_to(result.leaves, result.shapes[which]) }
  }

  if trees.is_empty() { fail Problem.no_trees }

  tree_counts = count_trees(trees)
  leaves = trees[0].leaves.filter(leaf => tree_counts[leaf] == trees.size)
  if leaves.is_empty() { fail Problem.no_common_leaves }

  Aligned {
    shapes: trees.map(tree => tree.shape_on(leaves)),
    leaves,
    left_out: rarer_than(tree_counts, trees.size),
  }
}

// Returns the names whose counts are below `limit`, in ascending order.
fn rarer_than(counts: Map<Text, Int>, limit: Int) -> List<Text> {
  claim is_ascending(result)
  claim every name: Text {
    result.has(name) == (counts.get(name) is some(count) and count < limit)
  }

  counts.keys().filter(name => counts[name] < limit).sorted()
}

// Returns how many of the trees have each leaf.
fn count_trees(trees: [Tree]) -> Map<Text, Int> {
  claim every name: Text {
    count = trees.count(tree => tree.leaves.has(name))
    (result.get(name) else 0) == count and result.has(name) == (count > 0)
  }

  var counts = Map<Text, Int>()
  for which, tree in trees {
    invariant every name: Text {
      count = trees[..which].count(done => done.leaves.has(name))
      (counts.get(name) else 0) == count and counts.has(name) == (count > 0)
    }

    spec before = counts
    for at, leaf in tree.leaves {
      invariant every name: Text {
        is_counted = number_of(tree.leaves, name) < at
        (counts.get(name) else 0) == (before.get(name) else 0) + Int(is_counted)
          and counts.has(name) == (before.has(name) or is_counted)
      }

      counts.increment(leaf)
    }
  }

  counts
}
