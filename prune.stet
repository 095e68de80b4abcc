// Removes the wandering leaves step by step.

part of concord

pub data Pruning {
  // How many groups are agreed with all the common leaves in place, and with just those kept.
  agreed_before: Int,
  agreed_after: Int,
  steps: List<Step>,
  // The consensus on the kept leaves.
  consensus: Consensus,
  // The leaves that some tree lacks, which aren't among the removed.
  left_out: List<Text>,
}

// `leaves` are in ascending order, and `gain` is the net change in the number of agreed groups.
pub data Step { leaves: List<Text>, gain: Int }

// Removes leaves for as long as that lets more groups agree, with at most `max_leaves` out at once.
// Each step removes the leaf that gains the most.
//
// It never looks further ahead than one step, so it can miss a removal that `best_removal` finds.
pub fn prune(
  trees: [Tree],
  threshold: Threshold = :majority,
  protected: [Text] = [],
  max_leaves: Size? = none,
) -> Pruning fails Problem {
  Aligned { leaves, left_out, shapes } = align(trees)
  needed = threshold.trees_needed(trees.size)
  common = Set.of(leaves)
  for name in protected {
    if not common.has(name) { fail Problem.bad_protected_leaf(name) }
  }

  pruner = Pruner {
    trees,
    needed,
    common: leaves,
    protected: Set.of(protected),
    max_leaves: max_leaves else leaves.size,
  }

  var kept = copy leaves, steps = List<Step>()
  while pruner.leaf_removal(kept) is some(step) {
    kept = names_without(kept, step.leaves)
    steps.push(step)
  }

  after = pruner.consensus_on(kept, left_out)
  Pruning {
    agreed_before: Census.of(shapes).count_agreed(needed),
    agreed_after: after.tree.group_count(),
    steps,
    consensus: after,
    left_out,
  }
}

// What stays the same through a pruning. Its methods take the leaves that are kept so far, in
// ascending order.
type Pruner { trees: [Tree], needed: Size, common: [Text], protected: Set<Text>, max_leaves: Size }

// Returns the removal of the allowed leaf that gains the most, if any gains.
fn Pruner.leaf_removal(self, kept: [Text]) -> Step? {
  if @room(kept) < 1 { return none }

  measured = gains.measure(@shapes_on(kept), @needed)
  gainers = greatest_first(kept, measured.of_leaves)
  best = try gainers.first_where(leaf => not @protected.has(leaf.name))
  Step { leaves: [best.name], gain: best.gain }
}

// Returns how many more leaves may be removed.
fn Pruner.room(self, kept: [Text]) -> Int { @max_leaves - (@common.size - kept.size) }

fn Pruner.consensus_on(self, kept: [Text], left_out: [Text]) -> Consensus {
  assembled = assembly.assemble(@shapes_on(kept), @needed)
  Consensus {
    tree: Tree { leaves: kept, shape: assembled.shape },
    left_out,
    supports: assembled.supports,
  }
}

fn Pruner.shapes_on(self, kept: [Text]) -> List<Shape> { @trees.map(tree => tree.shape_on(kept)) }

fn names_without(names: [Text], removed: [Text]) -> List<Text> {
  named = Set.of(removed)
  names.filter(name => not named.has(name))
}
