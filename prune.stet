// Removes the wandering leaves step by step.

part of concord

pub data Pruning {
  // How many groups are agreed with all the common leaves in place, and with just those kept.
  agreed_before: Int,
  agreed_after: Int,
  steps: List<Step>,
  // The consensus on the kept leaves.
  consensus: Consensus,
  // The leaves that end up removed, in ascending order.
  removed: List<RemovedLeaf>,
  // The leaves that some tree lacks, which aren't among the removed.
  left_out: List<Text>,
}

// `leaves` are in ascending order, and `gain` is the net change in the number of agreed groups.
pub data Step { action: Action, leaves: List<Text>, gain: Int }

pub type Action = removed | put_back

pub data RemovedLeaf {
  name: Text,
  // How many agreed groups would be lost, net, if this leaf alone came back.
  cost: Int,
  // From the home that's in the most trees, and then by name.
  homes: List<Home>,
}

// Removes leaves for as long as that lets more groups agree, with at most `max_leaves` out at once.
// Each step is the first of these that's possible:
// 1. Remove the leaf that gains the most. Ties go to the first by name.
// 2. Remove the agreed group that gains the most. Ties go to the smallest, then the first by name.
// 3. Put back the first leaf, by name, whose return loses nothing.
//
// It never looks further ahead than one step, so it can miss a removal that `best_removal` finds.
pub fn prune(
  trees: [Tree],
  threshold: Threshold = :majority,
  protected: [Text] = [],
  max_leaves: Size? = none,
) -> Pruning fails Problem {
  claim terminates
  claim never panics except ["deep recursion"]
  claim succeeds
    == (has_common_leaf(trees)
      and threshold.suits(trees.size)
      and every name in protected { is_common(trees, name) })
  claim if fails problem { problem.is_true_of_protected(trees, threshold, protected) }
  claim if succeeds {
    are_left_out(trees, result.left_out) and result.consensus.left_out == result.left_out
  }

  claim if succeeds and align(trees) returns common {
    needed = threshold.trees_needed(trees.size)
    pruner = Pruner {
      trees: proof_only(trees),
      common: common.leaves,
      shapes: common.shapes,
      needed,
      protected,
      max_leaves,
    }

    kept = result.consensus.tree.leaves
    pruner.are_steps(result.steps)
      and pruner.kept_after(result.steps) == kept
      and pruner.is_finished(kept)
      and result.agreed_before == agreed_among(trees, needed, common.leaves)
      and result.agreed_after == agreed_among(trees, needed, kept)
      and result.removed.map(leaf => leaf.name) == leaves_but(common.leaves, kept)
      and every leaf in result.removed { pruner.is_report(kept, leaf) }
  }

  claim if succeeds {
    result.consensus.is_true_of(trees, threshold.trees_needed(trees.size))
      and result.agreed_after == result.consensus.tree.group_count()
  }

  // No protected leaf is lost, no more leaves are out than were allowed, and none is out for
  // nothing. The trees never end up agreeing less.
  claim if succeeds {
    (every name in protected { result.consensus.tree.leaves.has(name) })
      and (if max_leaves is some(limit) { result.removed.size <= limit })
      and (every leaf in result.removed { leaf.cost > 0 })
      and result.agreed_after >= result.agreed_before + Int(result.steps.size > 0)
  }

  Aligned { leaves, left_out, shapes } = align(trees)
  needed = threshold.trees_needed(trees.size)
  common = Set.of(leaves)
  for name in protected {
    if not common.has(name) { fail Problem.bad_protected_leaf(name) }
  }

  pruner = Pruner {
    trees: proof_only(trees),
    common: leaves,
    shapes,
    needed,
    protected,
    max_leaves,
  }

  (steps, kept) = pruner.take_steps()
  proof removing_takes_each_name(leaves, kept)
  after = Consensus { ..pruner.consensus_on(kept), left_out }
  agreed_after = after.tree.group_count()
  Pruning {
    agreed_before: pruner.count_agreed(leaves),
    agreed_after,
    steps,
    removed: pruner.reports(kept, agreed_after),
    consensus: after,
    left_out,
  }
}

// What stays the same through a pruning. Its methods take the leaves that are kept so far, in
// ascending order.
type Pruner {
  // Only claims can read the trees as they were given, so no step can spend time on the leaves that
  // are left out.
  trees: ProofOnly<List<Tree>>,
  common: [Text],
  // The trees on the common leaves.
  shapes: [Shape],
  needed: Size,
  protected: [Text],
  max_leaves: Size?,
}

// Returns the steps, and the leaves that are kept at the end.
fn Pruner.take_steps(self) -> (List<Step>, List<Text>) {
  proved require @can_keep(@common) and @is_allowed(@common)
  claim @are_steps(result.0) and result.1 == @kept_after(result.0)
  claim @can_keep(result.1) and @is_allowed(result.1) and @is_finished(result.1)
  claim @agreed(result.1) >= @agreed(@common) + Int(result.0.size > 0)

  var kept = copy @common, steps = List<Step>()
  while @next_step(kept) is some(step) {
    invariant @are_steps(steps) and kept == @kept_after(steps)

    // A removal makes more groups agree, and a return makes no fewer agree and keeps more leaves.
    decreases (@common.size - @agreed(kept), @common.size - kept.size)

    proof steps_make_progress(self, kept, step)
    kept = match step.action {
      :removed => names_without(kept, step.leaves)
      :put_back => @with_leaves(kept, step.leaves)
    }

    steps.push(step)
  }

  (steps, kept)
}

fn Pruner.next_step(self, kept: [Text]) -> Step? {
  proved require @can_keep(kept)
  claim if result is some(step) { @is_next_step(kept, step) } else { @is_finished(kept) }

  @leaf_removal(kept) else @group_removal(kept) else @leaf_return(kept)
}

// Returns the removal of the allowed leaf that gains the most, if any gains.
fn Pruner.leaf_removal(self, kept: [Text]) -> Step? {
  proved require @can_keep(kept)
  claim if result is some(step) { @is_best_leaf(kept, step) } else { @no_leaf_gains(kept) }

  if not @has_room(kept, 1) { return none }

  protected = Set.of(@protected)
  shapes = @shapes_on(kept)
  proof gains_go_by_name(@trees, kept, shapes, @needed)
  measured = gains.measure(shapes, @needed)
  gainers = greatest_first(kept, measured.of_leaves)
  best = try gainers.first_where(leaf => not protected.has(leaf.name))
  Step { action: :removed, leaves: [best.name], gain: best.gain }
}

// Returns the removal of the allowed agreed group that gains the most, if any gains.
fn Pruner.group_removal(self, kept: [Text]) -> Step? {
  proved require @can_keep(kept)
  claim if result is some(step) { @is_best_group(kept, step) } else { @no_group_gains(kept) }

  so_far = @consensus_on(kept)
  tree = so_far.tree
  groups = @groups_to_try(so_far)
  var best = Step { action: :removed, leaves: [], gain: 0 }
  for tried, at in groups {
    invariant best.gain > 0 or (best.gain == 0 and best.leaves.is_empty())
    invariant if best.gain > 0 { @is_removal(kept, best) and @is_agreed(kept, best.leaves) }
    invariant every done in 0..tried {
      @has_tried(kept, best, tree.list_of(tree.shape.groups[groups[done]]))
    }

    proof groups_are_agreed(self, so_far, at)
    leaves = tree.names_in(tree.shape.groups[at])
    proof a_group_has_one_list(tree, tree.shape.groups[at], leaves)
    gain = @count_agreed(names_without(kept, leaves)) - tree.group_count()
    if best.is_beaten_by(leaves, gain) { best = Step { action: :removed, leaves, gain } }
  }

  proof agreed_are_groups(self, so_far)
  if best.gain > 0 { best } else { none }
}

// Returns the positions of the agreed groups whose removal is allowed, and may gain something.
fn Pruner.groups_to_try(self, so_far: Consensus) -> List<Size> {
  spec tree = so_far.tree
  proved require @can_keep(tree.leaves) and so_far.is_true_of(@trees, @needed)
  claim every at in result {
    at < tree.shape.groups.size and @allows(tree.leaves, tree.list_of(tree.shape.groups[at]))
  }

  claim every at, group in tree.shape.groups {
    result.has(at) or @is_useless(tree.leaves, tree.list_of(group))
  }

  (kept, shape) = (so_far.tree.leaves, so_far.tree.shape)
  protected = Set.of(@protected)
  marks = shape.order.map(leaf => Size(protected.has(kept[leaf])))
  var allowed = List<Size>()
  for at, marked in shape.bounds(marks) {
    invariant every done in allowed {
      done < at and @allows(kept, tree.list_of(shape.groups[done]))
    }

    invariant every done in 0..at {
      allowed.has(done) or @is_useless(kept, tree.list_of(shape.groups[done]))
    }

    proof groups_are_agreed(self, so_far, at)
    proof marks_show_protection(tree, shape.groups[at], @protected, marks, marked)
    proof large_removals_gain_little(self, kept, tree.list_of(shape.groups[at]))
    size = shape.groups[at].size()
    most_groups = kept.size - size - 2  // What a fully detailed tree on the rest has.
    if @has_room(kept, size) and marked.high == 0 and most_groups > shape.groups.size {
      allowed.push(at)
    }
  }

  if allowed.is_empty() { return [] }

  shapes = @shapes_on(kept)
  prove every group in shape.groups {
    @removal_gain(kept, tree.list_of(group)) + @agreed(kept)
      == removal.agreed_without(shapes, @needed, shape.leaves_in(group))
  } by {
    names_have_their_numbers(kept)
    removal_goes_by_name(@trees, kept, shapes, @needed, tree.list_of(group), shape.leaves_in(group))
  }

  disputes.promising(shapes, @needed, shape, allowed)
}

fn Step.is_beaten_by(self, leaves: [Text], gain: Int) -> Bool {
  if gain != @gain { return gain > @gain }
  if leaves.size != @leaves.size { return leaves.size < @leaves.size }
  leaves < @leaves
}

// Returns the return of the first removed leaf that loses nothing, if there's one.
fn Pruner.leaf_return(self, kept: [Text]) -> Step? {
  proved require @can_keep(kept)
  claim if result is some(step) { @is_first_return(kept, step) } else { @each_return_loses(kept) }

  removed = names_without(@common, kept)
  if removed.is_empty() { return none }

  agreed = @count_agreed(kept)
  for at, twin in @first_twins(kept, removed) {
    invariant every done in 0..at { @return_gain(kept, removed[done]) < 0 }

    if twin < at { continue }
    name = removed[at]
    gain = @count_agreed(@with_leaves(kept, [name])) - agreed
    if gain >= 0 { return Step { action: :put_back, leaves: [name], gain } }
  }

  none
}

// Returns each removed leaf's cost and homes. `agreed` is the number of agreed groups without them.
fn Pruner.reports(self, kept: [Text], agreed: Size) -> List<RemovedLeaf> {
  proved require @can_keep(kept) and agreed == @agreed(kept)
  claim result.map(leaf => leaf.name) == leaves_but(@common, kept)
  claim every leaf in result { @is_report(kept, leaf) }

  removed = names_without(@common, kept)
  var reports = List<RemovedLeaf>()
  for at, twin in @first_twins(kept, removed) {
    invariant reports.size == at
      and every done, leaf in reports { leaf.name == removed[done] and @is_report(kept, leaf) }

    if twin == at {
      reports.push(@report(kept, removed[at], agreed))
    } else {
      leaf = RemovedLeaf { ..reports[twin], name: removed[at] }
      proof twins_share_a_report(self, kept, reports[twin], leaf)
      reports.push(leaf)
    }
  }

  reports
}

fn Pruner.report(self, kept: [Text], name: Text, agreed: Size) -> RemovedLeaf {
  proved require @can_keep(kept) and agreed == @agreed(kept)
  proved require @common.has(name) and not kept.has(name)
  claim result.name == name and @is_report(kept, result)

  cost = agreed - @count_agreed(@with_leaves(kept, [name]))
  RemovedLeaf { name, cost, homes: @homes_of(kept, name) }
}

// For each removed leaf, returns the position of the first that sits where it does in every tree,
// and so has the same cost and homes.
fn Pruner.first_twins(self, kept: [Text], removed: [Text]) -> List<Size> {
  proved require @can_keep(kept) and removed == leaves_but(@common, kept)
  claim result.size == removed.size and every at, twin in result {
    twin == at or (twin < at and @are_twins(kept, removed[at], removed[twin]))
  }

  if removed.is_empty() { return [] }

  (inside, outside) = (positions_among(@common, kept), positions_among(@common, removed))
  firsts = twins.firsts(@shapes, inside, outside)
  prove every at, twin in firsts {
    if twin < at { @are_twins(kept, removed[at], removed[twin]) }
  } by {
    twins_go_by_name(self, kept, inside, outside[at], outside[twin])
  }

  firsts
}

// Whether the limit lets this many more leaves be removed.
fn Pruner.has_room(self, kept: [Text], count: Size) -> Bool {
  @max_leaves is not some(limit) or @common.size - kept.size + count <= limit
}

fn Pruner.with_leaves(self, kept: [Text], returned: [Text]) -> List<Text> {
  claim result == @leaves_with(kept, returned)

  named = Set.of(kept)
  @common.filter(name => named.has(name) or returned.has(name))
}

fn Pruner.count_agreed(self, kept: [Text]) -> Size {
  proved require @can_count(kept)
  claim result == @agreed(kept)

  shapes = @shapes_on(kept)
  proof gains_go_by_name(@trees, kept, shapes, @needed)
  Census.of(shapes).count_agreed(@needed)
}

fn Pruner.consensus_on(self, kept: [Text]) -> Consensus {
  proved require @can_keep(kept)
  claim result.tree.leaves == kept and result.is_true_of(@trees, @needed)

  Consensus.of(@trees, kept, @shapes_on(kept), @needed)
}

fn Pruner.shapes_on(self, kept: [Text]) -> List<Shape> {
  proved require @can_count(kept)
  claim are_restricted(@trees, kept, result)

  proof if kept.size == @common.size { all_common_leaves_are_kept(self, kept) }
  if kept.size == @common.size { return @shapes }

  numbers = positions_among(@common, kept)
  selected = @shapes.map(shape => shape.select(numbers))
  prove every which, tree in @trees { tree.restricts_to(kept, selected[which]) } by {
    selecting_restricts_further(tree, @common, @shapes[which], kept, numbers, selected[which])
  }

  selected
}

fn names_without(names: [Text], removed: [Text]) -> List<Text> {
  claim result == leaves_but(names, removed)

  named = Set.of(removed)
  names.filter(name => not named.has(name))
}
