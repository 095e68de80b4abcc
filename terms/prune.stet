// The words of the claims about a pruning. They speak of leaves by name, and use none of the code
// that prunes.

part of concord

spec fn can_prune(trees: [Tree], threshold: Threshold, protected: [Text]) -> Bool {
  has_common_leaf(trees)
    and threshold.suits(trees.size)
    and every name in protected { is_common(trees, name) }
}

spec fn Problem.is_true_of_protected(
  self,
  trees: [Tree],
  threshold: Threshold,
  protected: [Text],
) -> Bool {
  match self {
    :bad_protected_leaf(name) => protected.has(name) and not is_common(trees, name)
    else => @is_true_of_threshold(trees, threshold)
  }
}

spec fn leaves_but(names: [Text], removed: [Text]) -> List<Text> {
  opaque

  claim every name: Text {
    result.has(name) == (names.has(name) and not removed.has(name))
  }

  claim if is_ascending(names) { is_ascending(result) }

  names.filter(name => not removed.has(name))
}

spec fn Pruner.leaves_with(self, kept: [Text], returned: [Text]) -> List<Text> {
  opaque

  claim every name: Text {
    result.has(name) == (@common.has(name) and (kept.has(name) or returned.has(name)))
  }

  claim if is_ascending(@common) { is_ascending(result) }

  @common.filter(name => kept.has(name) or returned.has(name))
}

// How many groups are agreed on just these leaves.
spec fn Pruner.agreed(self, kept: [Text]) -> Int { agreed_among(@trees, @needed, kept) }

// Whether a pruning may keep just these leaves.
spec fn Pruner.may_keep_only(self, kept: [Text]) -> Bool {
  (every name in @protected { kept.has(name) })
    and if @max_leaves is some(limit) { @common.size - kept.size <= limit }
}

// Whether these leaves may be removed as well.
spec fn Pruner.may_remove(self, kept: [Text], leaves: [Text]) -> Bool {
  is_ascending(leaves)
    and (every name in leaves { kept.has(name) and not @protected.has(name) })
    and if @max_leaves is some(limit) { @common.size - kept.size + leaves.size <= limit }
}

spec fn Pruner.removal_gain(self, kept: [Text], leaves: [Text]) -> Int {
  gain_without(@trees, @needed, kept, leaves)
}

spec fn Pruner.return_gain(self, kept: [Text], name: Text) -> Int {
  @agreed(@leaves_with(kept, [name])) - @agreed(kept)
}

// Whether a step is an allowed removal, with its true gain, and that's above zero.
spec fn Pruner.is_removal(self, kept: [Text], step: Step) -> Bool {
  step.action is :removed
    and @may_remove(kept, step.leaves)
    and step.gain == @removal_gain(kept, step.leaves)
    and step.gain > 0
}

// Whether a step puts back one removed leaf, with its true gain, and that's zero or more.
spec fn Pruner.is_return(self, kept: [Text], step: Step) -> Bool {
  step.action is :put_back
    and step.leaves.size == 1
    and @common.has(step.leaves[0])
    and not kept.has(step.leaves[0])
    and step.gain == @return_gain(kept, step.leaves[0])
    and step.gain >= 0
}

// Whether a step gains more than removing these leaves would, or as much with fewer leaves, or as
// much with as many that come no later by name.
spec fn Pruner.is_as_good(self, kept: [Text], step: Step, leaves: [Text]) -> Bool {
  gain = @removal_gain(kept, leaves)
  step.gain > gain
    or (step.gain == gain and step.leaves.size < leaves.size)
    or (step.gain == gain and step.leaves.size == leaves.size and step.leaves <= leaves)
}

spec fn Pruner.is_best_leaf(self, kept: [Text], step: Step) -> Bool {
  @is_removal(kept, step) and step.leaves.size == 1 and every name in kept {
    gain = @removal_gain(kept, [name])
    if @may_remove(kept, [name]) {
      step.gain > gain or (step.gain == gain and step.leaves[0] <= name)
    }
  }
}

spec fn Pruner.no_leaf_gains(self, kept: [Text]) -> Bool {
  every name in kept {
    if @may_remove(kept, [name]) { @removal_gain(kept, [name]) <= 0 }
  }
}

// Whether enough of the trees have these leaves as a group, on the kept leaves.
spec fn Pruner.is_agreed(self, kept: [Text], leaves: [Text]) -> Bool {
  opaque

  can_be_group(kept, leaves) and support_among(@trees, kept, leaves) >= @needed
}

spec fn Pruner.is_best_group(self, kept: [Text], step: Step) -> Bool {
  @is_removal(kept, step) and @is_agreed(kept, step.leaves) and every leaves: List<Text> {
    if @is_agreed(kept, leaves) and @may_remove(kept, leaves) { @is_as_good(kept, step, leaves) }
  }
}

spec fn Pruner.no_group_gains(self, kept: [Text]) -> Bool {
  every leaves: List<Text> {
    if @is_agreed(kept, leaves) and @may_remove(kept, leaves) { @removal_gain(kept, leaves) <= 0 }
  }
}

spec fn Pruner.is_first_return(self, kept: [Text], step: Step) -> Bool {
  @is_return(kept, step) and every name in @common {
    if not kept.has(name) and name < step.leaves[0] { @return_gain(kept, name) < 0 }
  }
}

spec fn Pruner.each_return_loses(self, kept: [Text]) -> Bool {
  every name in @common { kept.has(name) or @return_gain(kept, name) < 0 }
}

// Whether a step is of the first kind that's possible, and is the right one of that kind.
spec fn Pruner.is_next_step(self, kept: [Text], step: Step) -> Bool {
  opaque

  claim if result { @is_removal(kept, step) or @is_return(kept, step) }

  @is_best_leaf(kept, step)
    or (@no_leaf_gains(kept) and @is_best_group(kept, step))
    or (@no_leaf_gains(kept) and @no_group_gains(kept) and @is_first_return(kept, step))
}

spec fn Pruner.is_finished(self, kept: [Text]) -> Bool {
  opaque

  claim if result { @each_return_loses(kept) }

  @no_leaf_gains(kept) and @no_group_gains(kept) and @each_return_loses(kept)
}

spec fn Pruner.kept_after_step(self, kept: [Text], step: Step) -> List<Text> {
  match step.action {
    :removed => leaves_but(kept, step.leaves)
    :put_back => @leaves_with(kept, step.leaves)
  }
}

spec fn Pruner.kept_after(self, steps: [Step]) -> [Text] {
  last = steps.last() else return @common
  @kept_after_step(@kept_after(steps[..steps.size - 1]), last)
}

// Whether each step follows from those before it, and none breaks the limit or the protection.
spec fn Pruner.are_steps(self, steps: [Step]) -> Bool {
  opaque

  every at, step in steps {
    @is_next_step(@kept_after(steps[..at]), step) and @may_keep_only(@kept_after(steps[..at + 1]))
  }
}

spec fn Pruner.is_report(self, kept: [Text], leaf: RemovedLeaf) -> Bool {
  leaf.cost == -@return_gain(kept, leaf.name) and are_homes(leaf.homes, @trees, kept, leaf.name)
}

// A removed leaf's home in one tree. The groups that hold it and a kept leaf are nested, so the
// smallest has just the leaves that are in all of them.
spec fn Tree.home_of(self, name: Text, kept: [Text]) -> List<Text> {
  opaque

  claim if is_ascending(kept) { is_ascending(result) }
  claim every other: Text {
    result.has(other) == (kept.has(other) and @is_near(name, kept, other))
  }

  kept.filter(other => @is_near(name, kept, other))
}

spec fn Tree.is_near(self, name: Text, kept: [Text], other: Text) -> Bool {
  every group in @shape.groups {
    if @holds(group, name) and any leaf in kept { @holds(group, leaf) } { @holds(group, other) }
  }
}

// Whether these are just the leaf's homes, each once with its true count, and in order.
spec fn are_homes(homes: [Home], trees: [Tree], kept: [Text], name: Text) -> Bool {
  opaque

  (every home in homes {
    home.tree_count > 0
      and home.tree_count == trees.count(tree => tree.home_of(name, kept) == home.leaves)
  })
    and (every tree in trees {
      any home in homes { home.leaves == tree.home_of(name, kept) }
    })
    and are_by_tree_count(homes)
}

spec fn are_by_tree_count(homes: [Home]) -> Bool {
  every at, later in homes {
    every before in 0..at {
      homes[before].tree_count > later.tree_count
        or (homes[before].tree_count == later.tree_count and homes[before].leaves < later.leaves)
    }
  }
}
