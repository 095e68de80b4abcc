// Removes the wandering leaves step by step.

part of concord

pub data Pruning {
  // How many groups are agreed with all the common leaves in place, and with just those kept.
  agreed_before: Int,
  agreed_after: Int,
  steps: List<Step>,
  // The consensus on the kept leaves.
  consensus: Consensus,
  // The leaves that end up removed, in ascending order.
  removed: List<RemovedLeaf>,
  // The leaves that some tree lacks, which aren't among the removed.
  left_out: List<Text>,
}

// `leaves` are in ascending order, and `gain` is the net change in the number of agreed groups.
pub data Step { action: Action, leaves: List<Text>, gain: Int }

pub type Action = removed | put_back

pub data RemovedLeaf {
  name: Text,
  // How many agreed groups would be lost, net, if this leaf alone came back.
  cost: Int,
  // From the home that's in the most trees, and then by name.
  homes: List<Home>,
}

// Removes leaves for as long as that lets more groups agree, with at most `max_leaves` out at once.
// Each step is the first of these that's possible:
// 1. Remove the leaf that gains the most. Ties go to the first by name.
// 2. Remove the agreed group that gains the most. Ties go to the smallest, then the first by name.
// 3. Put back the first leaf, by name, whose return loses nothing.
//
// It never looks further ahead than one step, so it can miss a removal that `best_removal` finds.
pub fn prune(
  trees: [Tree],
  threshold: Threshold = :majority,
  protected: [Text] = [],
  max_leaves: Size? = none,
) -> Pruning fails Problem {
  Aligned { leaves, left_out, shapes } = align(trees)
  needed = threshold.trees_needed(trees.size)
  common = Set.of(leaves)
  for name in protected {
    if not common.has(name) { fail Problem.bad_protected_leaf(name) }
  }

  pruner = Pruner {
    trees,
    needed,
    common: leaves,
    protected: Set.of(protected),
    max_leaves: max_leaves else leaves.size,
  }

  var kept = copy leaves, steps = List<Step>()
  while pruner.next_step(kept) is some(step) {
    kept = match step.action {
      :removed => names_without(kept, step.leaves)
      :put_back => pruner.with_leaves(kept, step.leaves)
    }

    steps.push(step)
  }

  after = pruner.consensus_on(kept, left_out)
  agreed_after = after.tree.group_count()
  Pruning {
    agreed_before: Census.of(shapes).count_agreed(needed),
    agreed_after,
    steps,
    removed: names_without(leaves, kept).map(name => pruner.report(kept, name, agreed_after)),
    consensus: after,
    left_out,
  }
}

// What stays the same through a pruning. Its methods take the leaves that are kept so far, in
// ascending order.
type Pruner { trees: [Tree], needed: Size, common: [Text], protected: Set<Text>, max_leaves: Size }

fn Pruner.next_step(self, kept: [Text]) -> Step? {
  @leaf_removal(kept) else @group_removal(kept) else @leaf_return(kept)
}

// Returns the removal of the allowed leaf that gains the most, if any gains.
fn Pruner.leaf_removal(self, kept: [Text]) -> Step? {
  if @room(kept) < 1 { return none }

  measured = gains.measure(@shapes_on(kept), @needed)
  gainers = greatest_first(kept, measured.of_leaves)
  best = try gainers.first_where(leaf => not @protected.has(leaf.name))
  Step { action: :removed, leaves: [best.name], gain: best.gain }
}

// Returns the removal of the allowed agreed group that gains the most, if any gains.
fn Pruner.group_removal(self, kept: [Text]) -> Step? {
  tree = @consensus_on(kept, []).tree
  agreed = tree.group_count()
  var best = Step { action: :removed, leaves: [], gain: 0 }
  for group in tree.shape.groups {
    most_groups = kept.size - group.size() - 2  // What a fully detailed tree on the rest has.
    if group.size() > @room(kept) or most_groups <= agreed { continue }

    leaves = tree.names_in(group)
    if leaves.any(leaf => @protected.has(leaf)) { continue }

    gain = @count_agreed(names_without(kept, leaves)) - agreed
    if best.is_beaten_by(leaves, gain) { best = Step { action: :removed, leaves, gain } }
  }

  if best.gain > 0 { best } else { none }
}

fn Step.is_beaten_by(self, leaves: [Text], gain: Int) -> Bool {
  if gain != @gain { return gain > @gain }
  if leaves.size != @leaves.size { return leaves.size < @leaves.size }
  leaves < @leaves
}

// Returns the return of the first removed leaf that loses nothing, if there's one.
fn Pruner.leaf_return(self, kept: [Text]) -> Step? {
  agreed = @count_agreed(kept)
  for name in names_without(@common, kept) {
    gain = @count_agreed(@with_leaves(kept, [name])) - agreed
    if gain >= 0 { return Step { action: :put_back, leaves: [name], gain } }
  }

  none
}

// Returns a removed leaf's cost and homes. `agreed` is the number of agreed groups without it.
fn Pruner.report(self, kept: [Text], name: Text, agreed: Size) -> RemovedLeaf {
  leaves = @with_leaves(kept, [name])
  shapes = @shapes_on(leaves)
  RemovedLeaf {
    name,
    cost: agreed - Census.of(shapes).count_agreed(@needed),
    homes: homes_of(name, leaves, shapes),
  }
}

// Returns how many more leaves may be removed.
fn Pruner.room(self, kept: [Text]) -> Int { @max_leaves - (@common.size - kept.size) }

fn Pruner.with_leaves(self, kept: [Text], returned: [Text]) -> List<Text> {
  named = Set.of(kept)
  @common.filter(name => named.has(name) or returned.has(name))
}

fn Pruner.count_agreed(self, kept: [Text]) -> Size {
  shapes = @shapes_on(kept)
  Census.of(shapes).count_agreed(@needed)
}

fn Pruner.consensus_on(self, kept: [Text], left_out: [Text]) -> Consensus {
  assembled = assembly.assemble(@shapes_on(kept), @needed)
  Consensus {
    tree: Tree { leaves: kept, shape: assembled.shape },
    left_out,
    supports: assembled.supports,
  }
}

fn Pruner.shapes_on(self, kept: [Text]) -> List<Shape> { @trees.map(tree => tree.shape_on(kept)) }

fn names_without(names: [Text], removed: [Text]) -> List<Text> {
  named = Set.of(removed)
  names.filter(name => not named.has(name))
}
