// What stays the same through a pruning, and how it counts the agreed groups on the kept leaves.

part of concord

// Its methods take the leaves that are kept so far, in ascending order.
type Pruner {
  // Only claims can read the trees as they were given, so no step can spend time on the leaves that
  // are left out.
  trees: ProofOnly<List<Tree>>,
  common: List<Text>,
  left_out: List<Text>,
  // The trees on the common leaves.
  shapes: List<Shape>,
  needed: Size,
  protected: [Text],
  max_leaves: Size?,
}
  claim @needed <= @trees.size < 2 * @needed
  claim is_ascending(@common) and every name in @common { is_common(@trees, name) }
  claim are_restricted(@trees, @common, @shapes)

// Cuts the trees down to their common leaves, or refuses them as `prune` does.
fn Pruner.new(trees: [Tree], threshold: Threshold, protected: [Text], max_leaves: Size?) -> Pruner {
  claim succeeds == can_prune(trees, threshold, protected)
  claim if fails problem { problem.is_true_of_protected(trees, threshold, protected) }

  // The claims on `prune` are about this pruner, so it has to hold just what was asked.
  claim if succeeds {
    result.trees == trees
      and result.needed == threshold.trees_needed(trees.size)
      and result.protected == protected
      and result.max_leaves == max_leaves
      and are_common(trees, result.common)
      and are_left_out(trees, result.left_out)
  }

  Aligned { leaves, left_out, shapes } = align(trees)
  needed = threshold.trees_needed(trees.size)
  common = Set.of(leaves)
  for name in protected {
    if not common.has(name) { fail Problem.bad_protected_leaf(name) }
  }

  Pruner {
    trees: proof_only(trees),
    common: leaves,
    left_out,
    shapes,
    needed,
    protected,
    max_leaves,
  }
}

// Whether the limit lets this many more leaves be removed.
fn Pruner.has_room(self, kept: [Text], count: Size) -> Bool {
  @max_leaves is not some(limit) or @common.size - kept.size + count <= limit
}

fn Pruner.count_agreed(self, kept: [Text]) -> Size {
  proved require @is_subset(kept)
  claim result == @agreed(kept)

  shapes = @shapes_on(kept)
  proof gains_go_by_name(@trees, kept, shapes, @needed)
  Census.of(shapes).count_agreed(@needed)
}

fn Pruner.consensus_on(self, kept: [Text]) -> Consensus {
  proved require @is_nonempty_subset(kept)
  claim result.tree.leaves == kept and result.is_true_of(@trees, @needed)

  Consensus.of(@trees, kept, @shapes_on(kept), @needed)
}

fn Pruner.shapes_on(self, kept: [Text]) -> List<Shape> {
  proved require @is_subset(kept)
  claim are_restricted(@trees, kept, result)

  proof if kept.size == @common.size { all_common_leaves_are_kept(self, kept) }
  if kept.size == @common.size { return @shapes }

  numbers = positions_among(@common, kept)
  selected = @shapes.map(shape => shape.select(numbers))
  prove every which, tree in @trees { tree.restricts_to(kept, selected[which]) } by {
    selecting_restricts_further(tree, @common, @shapes[which], kept, numbers, selected[which])
  }

  selected
}

// For each removed leaf, returns the position of the first that sits where it does in every tree,
// and so has the same cost and homes.
fn Pruner.first_twins(self, kept: [Text], removed: [Text]) -> List<Size> {
  proved require @is_nonempty_subset(kept) and removed == leaves_but(@common, kept)
  claim result.size == removed.size and every at, twin in result {
    twin == at or (twin < at and @are_twins(kept, removed[at], removed[twin]))
  }

  if removed.is_empty() { return [] }

  (inside, outside) = (positions_among(@common, kept), positions_among(@common, removed))
  found = twins.first_twin_of_each(@shapes, inside, outside)
  prove every at, twin in found {
    if twin < at { @are_twins(kept, removed[at], removed[twin]) }
  } by {
    twins_go_by_name(self, kept, inside, outside[at], outside[twin])
  }

  found
}

fn Pruner.with_leaves(self, kept: [Text], returned: [Text]) -> List<Text> {
  claim result == @leaves_with(kept, returned)

  named = Set.of(kept)
  @common.filter(name => named.has(name) or returned.has(name))
}

fn names_without(names: [Text], removed: [Text]) -> List<Text> {
  claim result == leaves_but(names, removed)

  named = Set.of(removed)
  names.filter(name => not named.has(name))
}
