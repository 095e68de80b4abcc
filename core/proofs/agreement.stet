// Ways to get at the number of agreed groups.

part of agreement

pub proof fn masks_are_equal(a: Mask, b: Mask) {
  require a.bits.size == b.bits.size
  claim (a == b) == every at in 0..a.bits.size { a.has(at) == b.has(at) }
}

// Any list that has each agreed group once will do to count them.
pub proof fn list_counts_the_agreed(trees: [List<Mask>], needed: Int, masks: [Mask]) {
  require masks.all_distinct(mask => mask), every mask in masks { is_agreed(trees, needed, mask) }
  require every mask: Mask {
    if is_agreed(trees, needed, mask) { masks.has(mask) }
  }

  claim agreed_masks(trees, needed).size == masks.size

  pigeonhole(masks, mask => mask, agreed_masks(trees, needed))
  pigeonhole(agreed_masks(trees, needed), mask => mask, masks)
}

pub spec fn have_same_groups(a: [Mask], b: [Mask]) -> Bool {
  (every mask in a {
    if mask.is_group() { b.has(mask) }
  })
    and every mask in b {
      if mask.is_group() { a.has(mask) }
    }
}

pub proof fn same_groups_agree_alike(a: [List<Mask>], b: [List<Mask>], needed: Int) {
  require a.size == b.size, every which in 0..a.size { have_same_groups(a[which], b[which]) }
  claim agreed_masks(a, needed).size == agreed_masks(b, needed).size

  list_counts_the_agreed(a, needed, agreed_masks(b, needed))
}

// Whether `picked` has the items of `kept` at these different positions.
pub spec fn are_picked(picked: [Int], kept: [Int], positions: [Int]) -> Bool {
  positions.size == picked.size
    and positions.all_distinct(position => position)
    and every at, position in positions {
      0 <= position < kept.size and picked[at] == kept[position]
    }
}

// Taking some leaves of a selection is the same as taking them straight from the whole.
pub proof fn selecting_keeps_masks(
  whole: Shape,
  kept: [Int],
  selected: Shape,
  positions: [Int],
  picked: [Int],
) {
  require selected.is_selection(whole, kept), are_picked(picked, kept, positions)
  claim have_same_groups(masks_of(selected, positions), masks_of(whole, picked))

  prove every source in whole.groups {
    every group in selected.groups {
      if selected.is_left_of(group, whole, source, kept) {
        mask_of(selected, group, positions) == mask_of(whole, source, picked)
      }
    }
  }

  prove every source in whole.groups {
    if mask_of(whole, source, picked).is_group() { whole.survives(source, kept) }
  }
}

// A group's mask on all the leaves of its shape.
pub spec fn full_mask(shape: Shape, group: Span) -> Mask {
  mask_of(shape, group, range_list(0, shape.order.size))
}

proof fn full_masks_match(a: Shape, ours: Span, b: Shape, theirs: Span) {
  require a.order.size == b.order.size, a.groups.has(ours), b.groups.has(theirs)
  claim (full_mask(a, ours) == full_mask(b, theirs)) == a.matches(ours, b, theirs)
  claim (full_mask(a, ours) == full_mask(b, theirs))
    == same_leaves(a.leaves_in(ours), b.leaves_in(theirs))
}

pub proof fn full_mask_has_the_support(shapes: [Shape], needed: Int, owner: Shape, group: Span) {
  require are_aligned(shapes),
    owner.order.size == shapes[0].order.size,
    owner.groups.has(group),
    needed > 0

  spec trees = all_masks(shapes, range_list(0, owner.order.size))
  claim is_agreed(trees, needed, full_mask(owner, group))
    == (support(shapes, owner.leaves_in(group)) >= needed)

  group_is_proper(owner, group)
  prove every leaf in 0..owner.order.size {
    full_mask(owner, group).has(leaf) == owner.holds(group, leaf)
  }

  prove full_mask(owner, group).is_group()
  prove every which, shape in shapes {
    trees[which].has(full_mask(owner, group)) == shape.has_group(owner.leaves_in(group))
  } by {
    prove every at, theirs in shape.groups {
      (trees[which][at] == full_mask(owner, group))
        == same_leaves(shape.leaves_in(theirs), owner.leaves_in(group))
    } by {
      full_masks_match(shape, theirs, owner, group)
    }
  }
}

// A shape that has just the agreed groups has as many groups as are agreed.
pub proof fn shape_counts_the_agreed(shapes: [Shape], needed: Int, tree: Shape) {
  require are_aligned(shapes), tree.order.size == shapes[0].order.size, needed > 0
  require every group in tree.groups { support(shapes, tree.leaves_in(group)) >= needed }
  require every shape in shapes {
    every group in shape.groups {
      if support(shapes, shape.leaves_in(group)) >= needed {
        tree.has_group(shape.leaves_in(group))
      }
    }
  }

  spec leaves = range_list(0, tree.order.size)
  claim agreed_on(shapes, needed, leaves) == tree.groups.size

  (trees, masks) = (all_masks(shapes, leaves), masks_of(tree, leaves))
  prove every i in 0..masks.size {
    every j in 0..i { masks[i] != masks[j] }
  } by {
    groups_differ(tree, j, i)
  }

  prove every at, mask in masks { is_agreed(trees, needed, mask) } by {
    full_mask_has_the_support(shapes, needed, tree, tree.groups[at])
  }

  prove every which, shape in shapes {
    every at, mask in trees[which] {
      if is_agreed(trees, needed, mask) { masks.has(mask) }
    }
  } by {
    full_mask_has_the_support(shapes, needed, shape, shape.groups[at])
    prove every i, ours in tree.groups {
      if same_leaves(tree.leaves_in(ours), shape.leaves_in(shape.groups[at])) { masks[i] == mask }
    } by {
      full_masks_match(tree, ours, shape, shape.groups[at])
    }
  }

  list_counts_the_agreed(trees, needed, masks)
}

pub proof fn count_tells_a_group(mask: Mask) {
  claim mask.is_group() == (2 <= mask.bits.count(bit => bit) < mask.bits.size)

  held = range_list(0, mask.bits.size).filter(at => mask.has(at))
  prove held.size == mask.bits.count(bit => bit)
}

// A mask on the leaves `from`, as one on the same leaves in another order.
spec fn Mask.reordered(self, from: [Int], to: [Int]) -> Mask {
  opaque

  claim result.bits.size == to.size
  claim every at, leaf in to { result.has(at) == @has(from.find(leaf) else 0) }

  Mask { bits: to.map(leaf => @has(from.find(leaf) else 0)) }
}

pub spec fn is_reordering(from: [Int], to: [Int]) -> Bool {
  from.all_distinct(leaf => leaf)
    and to.all_distinct(leaf => leaf)
    and (every leaf in from { to.has(leaf) })
    and every leaf in to { from.has(leaf) }
}

proof fn reordering_moves_a_mask(shape: Shape, group: Span, from: [Int], to: [Int]) {
  require is_reordering(from, to)

  spec before = mask_of(shape, group, from)
  spec after = mask_of(shape, group, to)
  claim before.reordered(from, to) == after and after.reordered(to, from) == before
  claim if before.is_group() { after.is_group() }
}

proof fn reordering_loses_no_group(shapes: [Shape], needed: Int, from: [Int], to: [Int]) {
  require is_reordering(from, to)
  claim agreed_on(shapes, needed, from) <= agreed_on(shapes, needed, to)

  (before, after) = (all_masks(shapes, from), all_masks(shapes, to))
  prove every which, shape in shapes {
    every at, mask in before[which] {
      moved = mask.reordered(from, to)
      after[which][at] == moved
        and moved.reordered(to, from) == mask
        and if mask.is_group() { moved.is_group() }
    }
  } by {
    reordering_moves_a_mask(shape, shape.groups[at], from, to)
  }

  prove every mask in agreed_masks(before, needed) {
    moved = mask.reordered(from, to)
    is_agreed(after, needed, moved) and moved.reordered(to, from) == mask
  } by {
    prove every which, masks in before {
      if masks.has(mask) { after[which].has(mask.reordered(from, to)) }
    }
  }

  pigeonhole(
    agreed_masks(before, needed),
    mask => mask.reordered(from, to),
    agreed_masks(after, needed),
  )
}

pub proof fn leaves_agree_in_any_order(shapes: [Shape], needed: Int, a: [Int], b: [Int]) {
  require is_reordering(a, b)
  claim agreed_on(shapes, needed, a) == agreed_on(shapes, needed, b)

  // Neither order has more than the other.
  reordering_loses_no_group(shapes, needed, a, b)
  reordering_loses_no_group(shapes, needed, b, a)
}
