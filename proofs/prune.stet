// Why a pruning ends, and why its steps are the right ones.

part of concord

// Whether the threshold is over half, and these are some of the common leaves in ascending order.
spec fn Pruner.can_count(self, kept: [Text]) -> Bool {
  @needed <= @trees.size < 2 * @needed
    and is_ascending(@common)
    and (every name in @common { is_common(@trees, name) })
    and is_ascending(kept)
    and every name in kept { @common.has(name) }
}

spec fn Pruner.can_keep(self, kept: [Text]) -> Bool { @can_count(kept) and kept.size > 0 }

proof fn few_names_can_agree(pruner: Pruner, kept: [Text]) {
  require pruner.can_count(kept)
  claim 0 <= pruner.agreed(kept) <= max(kept.size - 2, 0) and kept.size <= pruner.common.size

  pigeonhole(kept, name => name, pruner.common)
  by_name = pruner.trees.map(tree => tree.masks_on(kept))
  prove every which, tree in pruner.trees { agreement.masks_fit(by_name[which], kept.size) } by {
    agreement.one_shapes_masks_fit(tree.shape, numbers_in(tree.leaves, kept))
  }

  agreement.few_masks_can_agree(by_name, pruner.needed, kept.size)
}

proof fn removing_takes_each_name(names: [Text], removed: [Text]) {
  require is_ascending(names), is_ascending(removed), every name in removed { names.has(name) }
  claim leaves_but(names, removed).size == names.size - removed.size

  same_members_sorted(names.filter(name => removed.has(name)), removed, (a, b) => a < b)
}

proof fn steps_make_progress(pruner: Pruner, kept: [Text], step: Step) {
  require pruner.can_keep(kept), pruner.is_allowed(kept), pruner.is_step(kept, step)

  spec next = pruner.kept_after_step(kept, step)
  claim pruner.can_keep(next) and pruner.is_allowed(next)
  claim pruner.agreed(next) == pruner.agreed(kept) + step.gain
  claim step.gain > 0 or (step.gain == 0 and next.size > kept.size)
  claim pruner.agreed(next) <= next.size <= pruner.common.size

  few_names_can_agree(pruner, kept)
  few_names_can_agree(pruner, next)
  if step.action is :removed {
    removing_takes_each_name(kept, step.leaves)
  } else {
    prove step.leaves == [step.leaves[0]]
    pigeonhole(kept + step.leaves, name => name, next)
  }
}

proof fn steps_go_on(pruner: Pruner, steps: [Step], step: Step) {
  spec kept = pruner.kept_after(steps)

  require pruner.are_steps(steps), pruner.is_step(kept, step)
  require pruner.is_allowed(pruner.kept_after_step(kept, step))

  claim pruner.kept_after(steps + [step]) == pruner.kept_after_step(kept, step)
  claim pruner.are_steps(steps + [step])

  prove (steps + [step])[..steps.size] == steps
  prove every at in 0..steps.size + 1 { (steps + [step])[..at] == steps[..at] }
}
