// Takes the steps of a pruning. Those that move one leaf are here, and the other is in groups.stet.

part of concord

// Returns the steps, and the leaves that are kept at the end.
fn Pruner.take_steps(self) -> (List<Step>, List<Text>) {
  proved require @is_nonempty_subset(@common) and @may_keep_only(@common)
  claim @are_steps(result.0) and result.1 == @kept_after(result.0)
  claim @is_nonempty_subset(result.1) and @may_keep_only(result.1) and @is_finished(result.1)
  claim @agreed(result.1) >= @agreed(@common) + Int(result.0.size > 0)

  var kept = copy @common, steps = List<Step>()
  while @next_step(kept) is some(step) {
    invariant @are_steps(steps) and kept == @kept_after(steps)

    // A removal makes more groups agree, and a return makes no fewer agree and keeps more leaves.
    decreases (@common.size - @agreed(kept), @common.size - kept.size)

    proof steps_make_progress(self, kept, step)
    kept = match step.action {
      :removed => names_without(kept, step.leaves)
      :put_back => @with_leaves(kept, step.leaves)
    }

    steps.push(step)
  }

  (steps, kept)
}

fn Pruner.next_step(self, kept: [Text]) -> Step? {
  proved require @is_nonempty_subset(kept)
  claim if result is some(step) { @is_next_step(kept, step) } else { @is_finished(kept) }

  @leaf_removal(kept) else @group_removal(kept) else @leaf_return(kept)
}

// Returns the removal of the allowed leaf that gains the most, if any gains.
fn Pruner.leaf_removal(self, kept: [Text]) -> Step? {
  proved require @is_nonempty_subset(kept)
  claim if result is some(step) { @is_best_leaf(kept, step) } else { @no_leaf_gains(kept) }

  if not @has_room(kept, 1) { return none }

  protected = Set.of(@protected)
  shapes = @shapes_on(kept)
  proof gains_go_by_name(@trees, kept, shapes, @needed)
  measured = gains.measure(shapes, @needed)
  gainers = greatest_first(kept, measured.of_leaves)
  best = try gainers.first_where(leaf => not protected.has(leaf.name))
  Step { action: :removed, leaves: [best.name], gain: best.gain }
}

// Returns the step that puts back the first removed leaf that loses nothing, if there's one.
fn Pruner.leaf_return(self, kept: [Text]) -> Step? {
  proved require @is_nonempty_subset(kept)
  claim if result is some(step) { @is_first_return(kept, step) } else { @each_return_loses(kept) }

  removed = names_without(@common, kept)
  if removed.is_empty() { return none }

  agreed = @count_agreed(kept)
  for at, twin in @first_twins(kept, removed) {
    invariant every done in 0..at { @return_gain(kept, removed[done]) < 0 }

    // This leaf would gain the same as its earlier twin, which was tried already, and lost.
    if twin < at { continue }
    name = removed[at]
    gain = @count_agreed(@with_leaves(kept, [name])) - agreed
    if gain >= 0 { return Step { action: :put_back, leaves: [name], gain } }
  }

  none
}
