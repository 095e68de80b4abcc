// The step of a pruning that removes a whole agreed group.

part of concord

// Returns the removal of the allowed agreed group that gains the most, if any gains.
fn Pruner.group_removal(self, kept: [Text]) -> Step? {
  proved require @is_nonempty_subset(kept)
  claim if result is some(step) { @is_best_group(kept, step) } else { @no_group_gains(kept) }

  so_far = @consensus_on(kept)
  tree = so_far.tree
  groups = @groups_to_try(so_far)
  var best = Step { action: :removed, leaves: [], gain: 0 }
  for tried, at in groups {
    invariant best.gain > 0 or (best.gain == 0 and best.leaves.is_empty())
    invariant if best.gain > 0 { @is_removal(kept, best) and @is_agreed(kept, best.leaves) }
    invariant every done in 0..tried {
      @has_tried(kept, best, tree.list_of(tree.shape.groups[groups[done]]))
    }

    proof groups_are_agreed(self, so_far, at)
    leaves = tree.names_in(tree.shape.groups[at])
    proof a_group_has_one_list(tree, tree.shape.groups[at], leaves)
    gain = @count_agreed(names_without(kept, leaves)) - tree.group_count()
    if best.is_beaten_by(leaves, gain) { best = Step { action: :removed, leaves, gain } }
  }

  proof agreed_are_groups(self, so_far)
  if best.gain > 0 { best } else { none }
}

fn Step.is_beaten_by(self, leaves: [Text], gain: Int) -> Bool {
  if gain != @gain { return gain > @gain }
  if leaves.size != @leaves.size { return leaves.size < @leaves.size }
  leaves < @leaves
}

// Returns the positions of the agreed groups whose removal is allowed, and may gain something.
fn Pruner.groups_to_try(self, so_far: Consensus) -> List<Size> {
  spec tree = so_far.tree
  proved require @is_nonempty_subset(tree.leaves) and so_far.is_true_of(@trees, @needed)
  claim every at in result {
    at < tree.shape.groups.size and @may_remove(tree.leaves, tree.list_of(tree.shape.groups[at]))
  }

  claim every at, group in tree.shape.groups {
    result.has(at) or @is_useless(tree.leaves, tree.list_of(group))
  }

  (kept, shape) = (so_far.tree.leaves, so_far.tree.shape)
  protected = Set.of(@protected)
  marks = shape.order.map(leaf => Size(protected.has(kept[leaf])))
  var allowed = List<Size>()
  for at, marked in shape.bounds(marks) {
    invariant every done in allowed {
      done < at and @may_remove(kept, tree.list_of(shape.groups[done]))
    }

    invariant every done in 0..at {
      allowed.has(done) or @is_useless(kept, tree.list_of(shape.groups[done]))
    }

    proof groups_are_agreed(self, so_far, at)
    proof marks_show_protection(tree, shape.groups[at], @protected, marks, marked)
    proof large_removals_gain_little(self, kept, tree.list_of(shape.groups[at]))
    size = shape.groups[at].size()
    most_groups = kept.size - size - 2  // What a fully detailed tree on the rest has.
    if @has_room(kept, size) and marked.high == 0 and most_groups > shape.groups.size {
      allowed.push(at)
    }
  }

  if allowed.is_empty() { return [] }

  shapes = @shapes_on(kept)
  prove every group in shape.groups {
    @removal_gain(kept, tree.list_of(group)) + @agreed(kept)
      == removal.agreed_without(shapes, @needed, shape.leaves_in(group))
  } by {
    names_have_their_numbers(kept)
    removal_goes_by_name(@trees, kept, shapes, @needed, tree.list_of(group), shape.leaves_in(group))
  }

  disputes.promising(shapes, @needed, shape, allowed)
}
