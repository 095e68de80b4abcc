// Why a pruning ends, and why its steps are the right ones.

part of concord

// Whether these are some of the common leaves, in ascending order.
spec fn Pruner.is_subset(self, kept: [Text]) -> Bool {
  is_ascending(kept) and every name in kept { @common.has(name) }
}

// A tree needs a leaf, so this is what it takes to build one.
spec fn Pruner.is_nonempty_subset(self, kept: [Text]) -> Bool { @is_subset(kept) and kept.size > 0 }

proof fn all_common_leaves_are_kept(pruner: Pruner, kept: [Text]) {
  require pruner.is_subset(kept), kept.size == pruner.common.size
  claim kept == pruner.common

  pigeonhole(kept, name => name, pruner.common)
  same_members_sorted(kept, pruner.common, (a, b) => a < b)
}

proof fn selecting_restricts_further(
  tree: Tree,
  common: [Text],
  shape: Shape,
  kept: [Text],
  numbers: [Int],
  selected: Shape,
) {
  require tree.restricts_to(common, shape), selected.is_selection(shape, numbers)
  require numbers.size == kept.size, numbers.all_distinct(number => number)
  require every at, number in numbers { 0 <= number < common.size and common[number] == kept[at] }
  claim tree.restricts_to(kept, selected)
}

proof fn few_names_can_agree(pruner: Pruner, kept: [Text]) {
  require pruner.is_subset(kept)
  claim 0 <= pruner.agreed(kept) <= max(kept.size - 2, 0) and kept.size <= pruner.common.size

  pigeonhole(kept, name => name, pruner.common)
  by_name = pruner.trees.map(tree => tree.masks_on(kept))
  prove every which, tree in pruner.trees { agreement.masks_fit(by_name[which], kept.size) } by {
    agreement.one_shapes_masks_fit(tree.shape, numbers_in(tree.leaves, kept))
  }

  agreement.few_masks_can_agree(by_name, pruner.needed, kept.size)
}

proof fn removing_takes_each_name(names: [Text], removed: [Text]) {
  require is_ascending(names), is_ascending(removed), every name in removed { names.has(name) }
  claim leaves_but(names, removed).size == names.size - removed.size

  same_members_sorted(names.filter(name => removed.has(name)), removed, (a, b) => a < b)
}

proof fn steps_make_progress(pruner: Pruner, kept: [Text], step: Step) {
  require pruner.is_nonempty_subset(kept),
    pruner.may_keep_only(kept),
    pruner.is_next_step(kept, step)

  spec next = pruner.kept_after_step(kept, step)
  claim pruner.is_nonempty_subset(next) and pruner.may_keep_only(next)
  claim pruner.agreed(next) == pruner.agreed(kept) + step.gain
  claim step.gain > 0 or (step.gain == 0 and next.size > kept.size)
  claim pruner.agreed(next) <= next.size <= pruner.common.size

  few_names_can_agree(pruner, kept)
  few_names_can_agree(pruner, next)
  if step.action is :removed {
    removing_takes_each_name(kept, step.leaves)
  } else {
    prove step.leaves == [step.leaves[0]]
    pigeonhole(kept + step.leaves, name => name, next)
  }
}

// Whether this is the consensus on some of the common leaves.
spec fn Pruner.is_consensus(self, found: Consensus) -> Bool {
  @is_subset(found.tree.leaves) and found.is_true_of(@trees, @needed)
}

// The leaves of the group at this position.
spec fn Tree.list_at(self, at: Int) -> List<Text> {
  require 0 <= at < @shape.groups.size

  @list_of(@shape.groups[at])
}

proof fn a_group_has_one_list(tree: Tree, group: Span, names: [Text]) {
  require tree.lists(group, names)
  claim names == tree.list_of(group)

  same_members_sorted(names, tree.list_of(group), (a, b) => a < b)
}

proof fn groups_are_agreed(pruner: Pruner, found: Consensus, at: Int) {
  require found.is_true_of(pruner.trees, pruner.needed), 0 <= at < found.tree.shape.groups.size

  spec tree = found.tree
  spec group = tree.shape.groups[at]
  spec names = tree.list_of(group)
  claim pruner.is_agreed(tree.leaves, names) and names.size == group.size()
  claim every name in names { tree.leaves.has(name) }

  names_have_their_numbers(tree.leaves)
  group_is_proper(tree.shape, group)
  prove can_be_group(tree.leaves, names)
  shape.size_counts_the_leaves(tree.shape, group)
  prove names.size == tree.leaves.count(name => tree.holds(group, name))
}

proof fn agreed_are_groups(pruner: Pruner, found: Consensus) {
  require found.is_true_of(pruner.trees, pruner.needed)

  spec tree = found.tree
  claim every names: List<Text> {
    if pruner.is_agreed(tree.leaves, names) and pruner.may_remove(tree.leaves, names) {
      any group in tree.shape.groups { tree.list_of(group) == names }
    }
  } by {
    prove every group in tree.shape.groups {
      if tree.is_named(group, names) { tree.list_of(group) == names }
    } by {
      a_group_has_one_list(tree, group, names)
    }
  }
}

proof fn large_removals_gain_nothing(pruner: Pruner, found: Consensus) {
  spec tree = found.tree

  require pruner.is_consensus(found)

  claim every at, group in tree.shape.groups {
    if tree.leaves.size - group.size() - 2 <= tree.shape.groups.size {
      pruner.removal_gain(tree.leaves, tree.list_at(at)) <= 0
    }
  } by {
    groups_are_agreed(pruner, found, at)
    removing_takes_each_name(tree.leaves, tree.list_at(at))
    few_names_can_agree(pruner, leaves_but(tree.leaves, tree.list_at(at)))
  }
}

proof fn marks_show_the_names(
  tree: Tree,
  group: Span,
  names: [Text],
  marks: [Size],
  marked: shape.Bounds,
) {
  require marks.size == tree.leaves.size, group.end <= marks.size
  require every position, leaf in tree.shape.order {
    marks[position] == Int(names.has(tree.leaves[leaf]))
  }

  require marked.are_drawn_from(marks, group), marked.take_in(marks, group)
  claim (marked.high > 0) == any name in tree.list_of(group) { names.has(name) }

  names_have_their_numbers(tree.leaves)
  prove every position, leaf in tree.shape.order {
    group.covers(position) == tree.list_of(group).has(tree.leaves[leaf])
  }
}

spec fn Tree.are_positions(self, groups: [Int]) -> Bool {
  every at in groups { 0 <= at < @shape.groups.size }
}

// Whether `chosen` has only candidates, and lacks none whose removal gains.
spec fn Pruner.keeps_the_gainers(self, tree: Tree, candidates: [Int], chosen: [Int]) -> Bool {
  tree.are_positions(candidates)
    and (every at in chosen { candidates.has(at) })
    and every at in candidates {
      chosen.has(at) or @removal_gain(tree.leaves, tree.list_at(at)) <= 0
    }
}

// Whether removing these leaves is ruled out, or gains nothing.
spec fn Pruner.is_useless(self, kept: [Text], leaves: [Text]) -> Bool {
  not @may_remove(kept, leaves) or @removal_gain(kept, leaves) <= 0
}

// Whether removing these leaves is useless, or no better than `best`.
spec fn Pruner.has_tried(self, kept: [Text], best: Step?, leaves: [Text]) -> Bool {
  opaque

  @is_useless(kept, leaves) or (best is some(step) and @is_as_good(kept, step, leaves))
}

proof fn the_better_step_covers_both(pruner: Pruner, kept: [Text], best: Step?, step: Step) {
  require step.gain == pruner.removal_gain(kept, step.leaves)

  spec better = if step.improves_on(best) { some(step) } else { best }
  claim pruner.has_tried(kept, better, step.leaves)
  claim every leaves: List<Text> {
    if pruner.has_tried(kept, best, leaves) { pruner.has_tried(kept, better, leaves) }
  }
}

proof fn trying_each_group_is_enough(pruner: Pruner, found: Consensus, best: Step?) {
  spec tree = found.tree

  require pruner.is_consensus(found)
  require every at in 0..tree.shape.groups.size {
    pruner.has_tried(tree.leaves, best, tree.list_at(at))
  }

  claim every leaves: List<Text> {
    if pruner.is_agreed(tree.leaves, leaves) and pruner.may_remove(tree.leaves, leaves) {
      pruner.removal_gain(tree.leaves, leaves) <= 0
        or (best is some(step) and pruner.is_as_good(tree.leaves, step, leaves))
    }
  }

  agreed_are_groups(pruner, found)
}
