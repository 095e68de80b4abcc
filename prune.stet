// Removes the wandering leaves step by step. This is the call and its answer, and prune/ does the
// work.

part of concord

pub data Pruning {
  // How many groups are agreed with all the common leaves in place, and with just those kept.
  agreed_before: Int,
  agreed_after: Int,
  steps: List<Step>,
  // The consensus on the kept leaves.
  consensus: Consensus,
  // The leaves that end up removed, in ascending order.
  removed: List<RemovedLeaf>,
  // The leaves that some tree lacks, which aren't among the removed.
  left_out: List<Text>,
}

// `leaves` are in ascending order, and `gain` is the net change in the number of agreed groups.
pub data Step { action: Action, leaves: List<Text>, gain: Int }

pub type Action = removed | put_back

pub data RemovedLeaf {
  name: Text,
  // How many agreed groups would be lost, net, if this leaf alone came back.
  cost: Int,
  // From the home that's in the most trees, and then by name.
  homes: List<Home>,
}

// With the trees restricted to the kept leaves and one removed leaf, `leaves` are the others in the
// smallest group that holds that leaf, or all the kept ones if no group does. They're in ascending
// order.
pub data Home { leaves: List<Text>, tree_count: Size }

// Removes leaves for as long as that lets more groups agree, with at most `max_leaves` out at once.
// Each step is the first of these that's possible:
// 1. Remove the leaf that gains the most. Ties go to the first by name.
// 2. Remove the agreed group that gains the most. Ties go to the smallest, then the first by name.
// 3. Put back the first leaf, by name, whose return loses nothing.
//
// It never looks further ahead than one step, so it can miss a removal that `best_removal` finds.
pub fn prune(
  trees: [Tree],
  threshold: Threshold = :majority,
  protected: [Text] = [],
  max_leaves: Size? = none,
) -> Pruning fails Problem {
  claim terminates
  claim never panics except ["deep recursion"]
  claim succeeds == can_prune(trees, threshold, protected)
  claim if fails problem { problem.is_true_of_protected(trees, threshold, protected) }
  claim if succeeds {
    are_left_out(trees, result.left_out) and result.consensus.left_out == result.left_out
  }

  claim if succeeds and Pruner.new(trees, threshold, protected, max_leaves) returns pruner {
    kept = result.consensus.tree.leaves
    pruner.are_steps(result.steps)
      and pruner.kept_after(result.steps) == kept
      and pruner.is_finished(kept)
      and result.agreed_before == pruner.agreed(pruner.common)
      and result.agreed_after == pruner.agreed(kept)
      and result.removed.map(leaf => leaf.name) == leaves_but(pruner.common, kept)
      and every leaf in result.removed { pruner.is_report(kept, leaf) }
  }

  claim if succeeds {
    result.consensus.is_true_of(trees, threshold.trees_needed(trees.size))
      and result.agreed_after == result.consensus.tree.group_count()
  }

  // No protected leaf is lost, no more leaves are out than were allowed, and none is out for
  // nothing. The trees never end up agreeing less.
  claim if succeeds {
    (every name in protected { result.consensus.tree.leaves.has(name) })
      and (if max_leaves is some(limit) { result.removed.size <= limit })
      and (every leaf in result.removed { leaf.cost > 0 })
      and result.agreed_after >= result.agreed_before + Int(result.steps.size > 0)
  }

  pruner = Pruner.new(trees, threshold, protected, max_leaves)
  (steps, kept) = pruner.take_steps()
  proof removing_takes_each_name(pruner.common, kept)
  after = Consensus { ..pruner.consensus_on(kept), left_out: pruner.left_out }
  agreed_after = after.tree.group_count()
  Pruning {
    agreed_before: pruner.count_agreed(pruner.common),
    agreed_after,
    steps,
    removed: pruner.reports(kept, agreed_after),
    consensus: after,
    left_out: pruner.left_out,
  }
}
