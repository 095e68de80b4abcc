// The step of a pruning that removes a whole agreed group.
//
// Trying a group takes a fresh count, so those that aren't allowed or can't gain are ruled out
// first. A group is given by its position in `so_far`, which is the consensus on the kept leaves.

part of concord

// Returns the removal of the allowed agreed group that gains the most, if any gains.
fn Pruner.group_removal(self, kept: [Text]) -> Step? {
  proved require @is_nonempty_subset(kept)
  claim if result is some(step) { @is_best_group(kept, step) } else { @no_group_gains(kept) }

  so_far = @consensus_on(kept)
  groups = @groups_to_try(so_far)
  var best: Step? = none
  for tried, at in groups {
    invariant if best is some(step) { @is_removal(kept, step) and @is_agreed(kept, step.leaves) }
    invariant every done in 0..tried { @has_tried(kept, best, so_far.tree.list_at(groups[done])) }

    step = @removal_of(so_far, at)
    proof the_better_step_covers_both(self, kept, best, step)
    if step.improves_on(best) { best = step }
  }

  proof trying_each_group_is_enough(self, so_far, best)
  best
}

// Returns the step that removes one group, whether it gains or not.
fn Pruner.removal_of(self, so_far: Consensus, at: Size) -> Step {
  spec kept = so_far.tree.leaves
  proved require @is_consensus(so_far) and at < so_far.tree.shape.groups.size
  claim result.action is :removed and result.leaves == so_far.tree.list_at(at)
  claim result.gain == @removal_gain(kept, result.leaves) and @is_agreed(kept, result.leaves)

  tree = so_far.tree
  proof groups_are_agreed(self, so_far, at)
  leaves = tree.names_in(tree.shape.groups[at])
  proof a_group_has_one_list(tree, tree.shape.groups[at], leaves)
  gain = @count_agreed(names_without(tree.leaves, leaves)) - tree.group_count()
  Step { action: :removed, leaves, gain }
}

// A removal has to gain something. Ties go to the smallest, and then the first by name.
fn Step.improves_on(self, best: Step?) -> Bool {
  other = best else return @gain > 0
  if @gain != other.gain { return @gain > other.gain }
  if @leaves.size != other.leaves.size { return @leaves.size < other.leaves.size }
  @leaves < other.leaves
}

// Returns the groups whose removal is allowed, and may gain something.
fn Pruner.groups_to_try(self, so_far: Consensus) -> List<Size> {
  spec tree = so_far.tree
  proved require @is_consensus(so_far)
  claim every at in result {
    at < tree.shape.groups.size and @may_remove(tree.leaves, tree.list_at(at))
  }

  claim every at in 0..tree.shape.groups.size {
    result.has(at) or @is_useless(tree.leaves, tree.list_at(at))
  }

  allowed = @allowed_groups(so_far)
  @promising_groups(so_far, @small_enough_groups(so_far, allowed))
}

// Returns the groups that fit under the limit, and have no protected leaf.
fn Pruner.allowed_groups(self, so_far: Consensus) -> List<Size> {
  spec kept = so_far.tree.leaves
  proved require @is_consensus(so_far)
  claim so_far.tree.are_positions(result)
  claim every at in 0..so_far.tree.shape.groups.size {
    result.has(at) == @may_remove(kept, so_far.tree.list_at(at))
  }

  tree = so_far.tree
  var allowed = List<Size>()
  for at, is_protected in tree.groups_have_any(@protected) {
    invariant every done in allowed { done < at }

    // Of the groups so far, it has just those that may be removed.
    invariant every done in 0..at { allowed.has(done) == @may_remove(kept, tree.list_at(done)) }

    proof groups_are_agreed(self, so_far, at)
    if not is_protected and @has_room(tree.leaves, tree.shape.groups[at].size()) {
      allowed.push(at)
    }
  }

  allowed
}

// Returns, for each group, whether it has any of these names.
fn Tree.groups_have_any(self, names: [Text]) -> List<Bool> {
  claim result.size == @shape.groups.size
  claim every at, has_any in result {
    has_any == any name in @list_at(at) { names.has(name) }
  }

  // With 1 for each leaf that's named and 0 for the rest, a group's highest mark is its answer.
  // `bounds` finds them all in one pass, where searching each group would take n²/2 steps on a
  // chain.
  named = Set.of(names)
  marks = @shape.order.map(leaf => Size(named.has(@leaves[leaf])))
  bounds = @shape.bounds(marks)
  prove every at, marked in bounds {
    (marked.high > 0) == any name in @list_at(at) { names.has(name) }
  } by {
    marks_show_the_names(self, @shape.groups[at], names, marks, marked)
  }

  bounds.map(marked => marked.high > 0)
}

// Returns the candidates that spare enough leaves to make more groups than are agreed now.
fn Pruner.small_enough_groups(self, so_far: Consensus, candidates: [Size]) -> List<Size> {
  proved require @is_consensus(so_far) and so_far.tree.are_positions(candidates)
  claim @keeps_the_gainers(so_far.tree, candidates, result)

  shape = so_far.tree.shape
  proof large_removals_gain_nothing(self, so_far)
  candidates.filter(
    at => most_groups(shape.order.size - shape.groups[at].size()) > shape.groups.size
  )
}

// Returns the candidates whose removal could make a new agreed group.
fn Pruner.promising_groups(self, so_far: Consensus, candidates: [Size]) -> List<Size> {
  spec kept = so_far.tree.leaves
  proved require @is_consensus(so_far) and so_far.tree.are_positions(candidates)
  claim @keeps_the_gainers(so_far.tree, candidates, result)

  if candidates.is_empty() { return [] }

  tree = so_far.tree
  shapes = @shapes_on(tree.leaves)
  prove every at, group in tree.shape.groups {
    @removal_gain(kept, tree.list_at(at)) + @agreed(kept)
      == removal.agreed_without(shapes, @needed, tree.shape.leaves_in(group))
  } by {
    names_have_their_numbers(kept)
    removal_goes_by_name(
      @trees,
      kept,
      shapes,
      @needed,
      tree.list_at(at),
      tree.shape.leaves_in(group),
    )
  }

  disputes.promising(shapes, @needed, tree.shape, candidates)
}
