// Why a removal makes no new agreed group, if no weight is left in enough of the shapes.

part of disputes

// The weight of the leaves in a span of a shape, without those in a group of the consensus.
spec fn weight_left(
  shape: Shape,
  span: Span,
  consensus: Shape,
  removed: Span,
  weights: [Int],
) -> Int {
  opaque

  range_list(0, weights.size).sum(leaf => {
    if shape.holds(span, leaf) and not consensus.holds(removed, leaf) { weights[leaf] } else { 0 }
  })
}

spec fn weight_before(shape: Shape, end: Int, weights: [Int]) -> Int {
  opaque

  range_list(0, weights.size).sum(leaf => {
    if position_in(shape.order, leaf) < end { weights[leaf] } else { 0 }
  })
}

// Whether each total is the weight of the leaves before its position.
spec fn are_running_weights(totals: [Int], shape: Shape, weights: [Int]) -> Bool {
  weights.size == shape.order.size
    and totals.size == shape.order.size + 1
    and every end, total in totals {
      0 <= total <= max_total and total == weight_before(shape, end, weights)
    }
}

proof fn each_position_adds_its_leaf(shape: Shape, position: Int, weights: [Int]) {
  require weights.size == shape.order.size, 0 <= position < shape.order.size
  claim weight_before(shape, position + 1, weights)
    == weight_before(shape, position, weights) + weights[shape.order[position]]

  sum_differs_at(
    range_list(0, weights.size),
    shape.order[position],
    leaf => if position_in(shape.order, leaf) < position + 1 { weights[leaf] } else { 0 },
    leaf => if position_in(shape.order, leaf) < position { weights[leaf] } else { 0 },
  )
}

spec fn weight_in(shape: Shape, span: Span, weights: [Int]) -> Int {
  weight_before(shape, span.end, weights) - weight_before(shape, span.start, weights)
}

proof fn a_run_is_taken_off(
  shape: Shape,
  span: Span,
  consensus: Shape,
  removed: Span,
  run: Span,
  weights: [Int],
) {
  require weights.size == consensus.order.size, consensus.matches(removed, shape, run)
  claim weight_left(shape, span, consensus, removed, weights)
    == weight_in(shape, span, weights) - weight_in(shape, span.overlap(run), weights)
}

proof fn a_run_is_taken_off_each(
  dissent: Dissent,
  consensus: Shape,
  removed: Span,
  run: Span,
  weights: [Int],
) {
  spec shape = dissent.shape

  require weights.size == consensus.order.size, consensus.matches(removed, shape, run)

  claim every group in dissent.disputed {
    weight_left(shape, group, consensus, removed, weights)
      == weight_in(shape, group, weights) - weight_in(shape, group.overlap(run), weights)
  } by {
    a_run_is_taken_off(shape, group, consensus, removed, run, weights)
  }
}

proof fn removed_leaves_weigh_nothing(
  shape: Shape,
  span: Span,
  consensus: Shape,
  removed: Span,
  weights: [Int],
  rest: [Int],
) {
  require rest.size == weights.size
  require every leaf, weight in rest {
    weight == if consensus.holds(removed, leaf) { 0 } else { weights[leaf] }
  }

  claim weight_left(shape, span, consensus, removed, weights) == weight_in(shape, span, rest)
}

// Whether each of its groups is disputed or is agreed, and the runs and the totals are right.
spec fn Dissent.is_true(self, consensus: Shape, weights: [Int]) -> Bool {
  @shape.order.size == consensus.order.size
    and (every group in @disputed { group.end <= @shape.order.size })
    and (every group in @shape.groups {
      @disputed.has(group)
        or any agreed in consensus.groups { @shape.matches(group, consensus, agreed) }
    })
    and consensus.has_runs(@runs, @shape)
    and are_running_weights(@totals, @shape, weights)
}

// Whether these are the weights of the disputed groups, without the removed leaves.
spec fn Dissent.are_weights_left(
  self,
  left: [Int],
  consensus: Shape,
  removed: Span,
  weights: [Int],
) -> Bool {
  left.size == @disputed.size and every at, group in @disputed {
    left[at] == weight_left(@shape, group, consensus, removed, weights)
  }
}

// Whether a disputed group has this weight left.
spec fn Dissent.has_weight_left(
  self,
  weight: Int,
  consensus: Shape,
  removed: Span,
  weights: [Int],
) -> Bool {
  opaque

  any group in @disputed {
    weight_left(@shape, group, consensus, removed, weights) == weight
  }
}

spec fn are_dissents(
  dissents: [Dissent],
  shapes: [Shape],
  consensus: Shape,
  weights: [Int],
) -> Bool {
  dissents.size == shapes.size and every which, dissent in dissents {
    dissent.shape == shapes[which] and dissent.is_true(consensus, weights)
  }
}

spec fn is_rest(rest: [Int], consensus: Shape, removed: Span) -> Bool {
  (every leaf in rest {
    0 <= leaf < consensus.order.size and not consensus.holds(removed, leaf)
  }) and every leaf in 0..consensus.order.size { consensus.holds(removed, leaf) or rest.has(leaf) }
}

proof fn same_masks_weigh_the_same(
  a: Shape,
  ours: Span,
  b: Shape,
  theirs: Span,
  consensus: Shape,
  removed: Span,
  rest: [Int],
  weights: [Int],
) {
  require weights.size == consensus.order.size, is_rest(rest, consensus, removed)
  require mask_of(a, ours, rest) == mask_of(b, theirs, rest)
  claim weight_left(a, ours, consensus, removed, weights)
    == weight_left(b, theirs, consensus, removed, weights)

  prove every leaf in rest { a.holds(ours, leaf) == b.holds(theirs, leaf) }
}

spec fn are_weights(weights: [Int]) -> Bool {
  every weight in weights { 0 < weight <= max_weight }
}

proof fn groups_have_weight(
  shape: Shape,
  group: Span,
  consensus: Shape,
  removed: Span,
  rest: [Int],
  weights: [Int],
) {
  require weights.size == consensus.order.size, are_weights(weights)
  require is_rest(rest, consensus, removed), mask_of(shape, group, rest).is_group()
  claim 0 < weight_left(shape, group, consensus, removed, weights) <= max_total

  sum_bounds(
    range_list(0, weights.size),
    other => if shape.holds(group, other) and not consensus.holds(removed, other) {
      weights[other]
    } else {
      0
    },
    0,
    max_weight,
  )

  leaf = rest[rest.find_where(other => shape.holds(group, other)) else 0]
  prove shape.holds(group, leaf) and range_list(0, weights.size)[leaf] == leaf
}

// A shape that has a mask which the consensus lacks has it from a disputed group.
proof fn new_masks_are_disputed(
  dissent: Dissent,
  owner: Shape,
  source: Span,
  consensus: Shape,
  removed: Span,
  rest: [Int],
  weights: [Int],
) {
  spec mask = mask_of(owner, source, rest)

  require dissent.is_true(consensus, weights), is_rest(rest, consensus, removed)
  require not masks_of(consensus, rest).has(mask)

  claim if masks_of(dissent.shape, rest).has(mask) {
    dissent.has_weight_left(
      weight_left(owner, source, consensus, removed, weights),
      consensus,
      removed,
      weights,
    )
  }

  if masks_of(dissent.shape, rest).find(mask) is some(at) {
    group = dissent.shape.groups[at]
    same_masks_weigh_the_same(
      owner, source, dissent.shape, group, consensus, removed, rest, weights,
    )
  }
}

// How many of the shapes have a disputed group with this weight left.
spec fn sharers(
  dissents: [Dissent],
  weight: Int,
  consensus: Shape,
  removed: Span,
  weights: [Int],
) -> Int {
  opaque

  dissents.count(dissent => dissent.has_weight_left(weight, consensus, removed, weights))
}

// Whether no weight is left in enough of the shapes.
spec fn is_hopeless(
  dissents: [Dissent],
  needed: Int,
  consensus: Shape,
  removed: Span,
  weights: [Int],
) -> Bool {
  every weight: i128 {
    weight <= 0 or sharers(dissents, weight, consensus, removed, weights) < needed
  }
}

proof fn few_disputes_are_hopeless(
  dissents: [Dissent],
  needed: Int,
  consensus: Shape,
  weights: [Int],
) {
  claim if dissents.count(dissent => not dissent.disputed.is_empty()) < needed {
    every group in consensus.groups { is_hopeless(dissents, needed, consensus, group, weights) }
  }
}

proof fn hopeless_removals_gain_nothing(
  shapes: [Shape],
  dissents: [Dissent],
  needed: Int,
  consensus: Shape,
  removed: Span,
  weights: [Int],
) {
  require shapes.size > 0,
    are_dissents(dissents, shapes, consensus, weights),
    removed.end <= consensus.order.size
  require are_weights(weights)
  require is_hopeless(dissents, needed, consensus, removed, weights)
  claim agreed_without(shapes, needed, consensus.leaves_in(removed)) <= consensus.groups.size

  rest = others(consensus.order.size, consensus.leaves_in(removed))
  (trees, known) = (all_masks(shapes, rest), masks_of(consensus, rest))
  prove every which, owner in shapes {
    every at, mask in trees[which] {
      if mask.is_group() and not known.has(mask) { not is_agreed(trees, needed, mask) }
    }
  } by {
    source = owner.groups[at]
    weight = weight_left(owner, source, consensus, removed, weights)
    groups_have_weight(owner, source, consensus, removed, rest, weights)
    prove every other, dissent in dissents {
      if trees[other].has(mask) { dissent.has_weight_left(weight, consensus, removed, weights) }
    } by {
      new_masks_are_disputed(dissent, owner, source, consensus, removed, rest, weights)
    }

    prove trees.count(masks => masks.has(mask))
      <= sharers(dissents, weight, consensus, removed, weights)
  }

  // So each agreed group is what's left of one of the consensus's.
  prove every mask in agreed_masks(trees, needed) { known.has(mask) }
  pigeonhole(agreed_masks(trees, needed), mask => mask, known)
}
