// Why a removal makes no new agreed group, if no weight is left in enough of the shapes.

part of disputes

// The weight of the leaves in a span of a shape, without those in one of the tree's groups.
spec fn weight_left(shape: Shape, span: Span, tree: Shape, removed: Span, weights: [Int]) -> Int {
  opaque

  range_list(0, weights.size).sum(leaf => {
    if shape.holds(span, leaf) and not tree.holds(removed, leaf) { weights[leaf] } else { 0 }
  })
}

spec fn weight_before(shape: Shape, end: Int, weights: [Int]) -> Int {
  opaque

  range_list(0, weights.size).sum(leaf => {
    if position_in(shape.order, leaf) < end { weights[leaf] } else { 0 }
  })
}

spec fn are_totals(totals: [Int], shape: Shape, weights: [Int]) -> Bool {
  weights.size == shape.order.size
    and totals.size == shape.order.size + 1
    and every end, total in totals {
      0 <= total <= 1 << 120 and total == weight_before(shape, end, weights)
    }
}

proof fn each_position_adds_its_leaf(shape: Shape, position: Int, weights: [Int]) {
  require weights.size == shape.order.size, 0 <= position < shape.order.size
  claim weight_before(shape, position + 1, weights)
    == weight_before(shape, position, weights) + weights[shape.order[position]]

  sum_differs_at(
    range_list(0, weights.size),
    shape.order[position],
    leaf => if position_in(shape.order, leaf) < position + 1 { weights[leaf] } else { 0 },
    leaf => if position_in(shape.order, leaf) < position { weights[leaf] } else { 0 },
  )
}

spec fn weight_in(shape: Shape, span: Span, weights: [Int]) -> Int {
  weight_before(shape, span.end, weights) - weight_before(shape, span.start, weights)
}

proof fn a_run_is_taken_off(
  shape: Shape,
  span: Span,
  tree: Shape,
  removed: Span,
  run: Span,
  weights: [Int],
) {
  require weights.size == tree.order.size, tree.matches(removed, shape, run)
  claim weight_left(shape, span, tree, removed, weights)
    == weight_in(shape, span, weights) - weight_in(shape, span.overlap(run), weights)
}

proof fn removed_leaves_weigh_nothing(
  shape: Shape,
  span: Span,
  tree: Shape,
  removed: Span,
  weights: [Int],
  rest: [Int],
) {
  require rest.size == weights.size
  require every leaf, weight in rest {
    weight == if tree.holds(removed, leaf) { 0 } else { weights[leaf] }
  }

  claim weight_left(shape, span, tree, removed, weights) == weight_in(shape, span, rest)
}

// Whether each of its groups is disputed or is the tree's, and the runs and the totals are right.
spec fn Rival.is_true(self, tree: Shape, weights: [Int]) -> Bool {
  @shape.order.size == tree.order.size
    and (every group in @disputed { group.end <= @shape.order.size })
    and (every group in @shape.groups {
      @disputed.has(group) or any agreed in tree.groups { @shape.matches(group, tree, agreed) }
    })
    and tree.has_runs(@runs, @shape)
    and are_totals(@totals, @shape, weights)
}

// Whether a disputed group has this weight left.
spec fn Rival.leaves(self, weight: Int, tree: Shape, removed: Span, weights: [Int]) -> Bool {
  opaque

  any group in @disputed { weight_left(@shape, group, tree, removed, weights) == weight }
}

spec fn are_rivals(rivals: [Rival], shapes: [Shape], tree: Shape, weights: [Int]) -> Bool {
  rivals.size == shapes.size and every which, rival in rivals {
    rival.shape == shapes[which] and rival.is_true(tree, weights)
  }
}

spec fn is_rest(rest: [Int], tree: Shape, removed: Span) -> Bool {
  (every leaf in rest {
    0 <= leaf < tree.order.size and not tree.holds(removed, leaf)
  }) and every leaf in 0..tree.order.size { tree.holds(removed, leaf) or rest.has(leaf) }
}

proof fn same_masks_weigh_the_same(
  a: Shape,
  ours: Span,
  b: Shape,
  theirs: Span,
  tree: Shape,
  removed: Span,
  rest: [Int],
  weights: [Int],
) {
  require weights.size == tree.order.size, is_rest(rest, tree, removed)
  require mask_of(a, ours, rest) == mask_of(b, theirs, rest)
  claim weight_left(a, ours, tree, removed, weights)
    == weight_left(b, theirs, tree, removed, weights)

  prove every leaf in rest { a.holds(ours, leaf) == b.holds(theirs, leaf) }
}

spec fn are_weights(weights: [Int]) -> Bool {
  every weight in weights { 0 < weight <= 1 << 62 }
}

proof fn groups_have_weight(
  shape: Shape,
  group: Span,
  tree: Shape,
  removed: Span,
  rest: [Int],
  weights: [Int],
) {
  require weights.size == tree.order.size, are_weights(weights)
  require is_rest(rest, tree, removed), mask_of(shape, group, rest).is_group()
  claim 0 < weight_left(shape, group, tree, removed, weights) <= 1 << 120

  sum_bounds(
    range_list(0, weights.size),
    other => if shape.holds(group, other) and not tree.holds(removed, other) {
      weights[other]
    } else {
      0
    },
    0,
    1 << 62,
  )

  leaf = rest[rest.find_where(other => shape.holds(group, other)) else 0]
  prove shape.holds(group, leaf) and range_list(0, weights.size)[leaf] == leaf
}

// A shape that has a mask which the tree lacks has it from a disputed group.
proof fn new_masks_are_disputed(
  rival: Rival,
  owner: Shape,
  source: Span,
  tree: Shape,
  removed: Span,
  rest: [Int],
  weights: [Int],
) {
  spec mask = mask_of(owner, source, rest)

  require rival.is_true(tree, weights), is_rest(rest, tree, removed)
  require not masks_of(tree, rest).has(mask)

  claim if masks_of(rival.shape, rest).has(mask) {
    rival.leaves(weight_left(owner, source, tree, removed, weights), tree, removed, weights)
  }

  if masks_of(rival.shape, rest).find(mask) is some(at) {
    group = rival.shape.groups[at]
    same_masks_weigh_the_same(owner, source, rival.shape, group, tree, removed, rest, weights)
  }
}

// How many of the shapes have a disputed group with this weight left.
spec fn sharers(rivals: [Rival], weight: Int, tree: Shape, removed: Span, weights: [Int]) -> Int {
  opaque

  rivals.count(rival => rival.leaves(weight, tree, removed, weights))
}

// Whether no weight is left in enough of the shapes.
spec fn is_hopeless(
  rivals: [Rival],
  needed: Int,
  tree: Shape,
  removed: Span,
  weights: [Int],
) -> Bool {
  every weight: i128 {
    weight <= 0 or sharers(rivals, weight, tree, removed, weights) < needed
  }
}

proof fn few_disputes_are_hopeless(rivals: [Rival], needed: Int, tree: Shape, weights: [Int]) {
  claim if rivals.count(rival => not rival.disputed.is_empty()) < needed {
    every group in tree.groups { is_hopeless(rivals, needed, tree, group, weights) }
  }
}

proof fn hopeless_removals_gain_nothing(
  shapes: [Shape],
  rivals: [Rival],
  needed: Int,
  tree: Shape,
  removed: Span,
  weights: [Int],
) {
  require shapes.size > 0, are_rivals(rivals, shapes, tree, weights), removed.end <= tree.order.size
  require are_weights(weights)
  require is_hopeless(rivals, needed, tree, removed, weights)
  claim agreed_without(shapes, needed, tree.leaves_in(removed)) <= tree.groups.size

  rest = others(tree.order.size, tree.leaves_in(removed))
  (trees, known) = (all_masks(shapes, rest), masks_of(tree, rest))
  prove every which, owner in shapes {
    every at, mask in trees[which] {
      if mask.is_group() and not known.has(mask) { not is_agreed(trees, needed, mask) }
    }
  } by {
    source = owner.groups[at]
    weight = weight_left(owner, source, tree, removed, weights)
    groups_have_weight(owner, source, tree, removed, rest, weights)
    prove every other, rival in rivals {
      if trees[other].has(mask) { rival.leaves(weight, tree, removed, weights) }
    } by {
      new_masks_are_disputed(rival, owner, source, tree, removed, rest, weights)
    }

    prove trees.count(masks => masks.has(mask)) <= sharers(rivals, weight, tree, removed, weights)
  }

  // So each agreed group is what's left of one of the tree's.
  prove every mask in agreed_masks(trees, needed) { known.has(mask) }
  pigeonhole(agreed_masks(trees, needed), mask => mask, known)
}
