// Why n leaves have at most n - 2 agreed groups.
//
// Agreed groups are nested or apart. Give each, and the whole too, the lowest of its leaves that
// isn't in its first child. No two get the same leaf, and none gets the lowest of all.

part of agreement

spec fn Mask.is_inside(self, outer: Mask) -> Bool {
  every at in 0..@bits.size {
    if @has(at) { outer.has(at) }
  }
}

spec fn Mask.is_apart_from(self, other: Mask) -> Bool {
  every at in 0..@bits.size { not (@has(at) and other.has(at)) }
}

spec fn is_hierarchy(family: [Mask], leaf_count: Int) -> Bool {
  (every mask in family {
    mask.bits.size == leaf_count and any a in 0..leaf_count {
      any b in 0..a { mask.has(a) and mask.has(b) }
    }
  })
    and every a in family {
      every b in family { a.is_inside(b) or b.is_inside(a) or a.is_apart_from(b) }
    }
}

spec fn Mask.lowest(self) -> Int {
  opaque

  claim 0 <= result <= @bits.size and (result == @bits.size or @has(result))
  claim every at in 0..result { not @has(at) }

  @bits.find(true) else @bits.size
}

// The leaves of this mask that aren't in the other.
spec fn Mask.minus(self, other: Mask) -> Mask {
  opaque

  claim result.bits.size == @bits.size
    and every at in 0..@bits.size { result.has(at) == (@has(at) and not other.has(at)) }

  Mask { bits: range_list(0, @bits.size).map(at => @has(at) and not other.has(at)) }
}

spec fn Mask.lowest_alone(self) -> Mask {
  opaque

  claim result.bits.size == @bits.size
    and every at in 0..@bits.size { result.has(at) == (at == @lowest()) }

  Mask { bits: range_list(0, @bits.size).map(at => at == @lowest()) }
}

spec fn Mask.starts(self, outer: Mask) -> Bool {
  @has(outer.lowest()) and @is_inside(outer) and not outer.is_inside(self)
}

// The largest of the first `end` masks that starts `outer`, or else just its lowest leaf.
spec fn first_child(family: [Mask], outer: Mask, end: Int) -> Mask {
  require is_hierarchy(family, outer.bits.size), family.has(outer), 0 <= end <= family.size
  claim result.starts(outer) and (result == outer.lowest_alone() or family.has(result))
  claim every at in 0..end {
    if family[at].starts(outer) { family[at].is_inside(result) }
  }

  decreases end

  if end == 0 { return outer.lowest_alone() }
  (earlier, last) = (first_child(family, outer, end - 1), family[end - 1])
  if last.starts(outer) and earlier.is_inside(last) { last } else { earlier }
}

spec fn own_leaf(family: [Mask], mask: Mask) -> Int {
  opaque

  if not (is_hierarchy(family, mask.bits.size) and family.has(mask)) { return 0 }
  mask.minus(first_child(family, mask, family.size)).lowest()
}

proof fn own_leaf_is_a_later_one(family: [Mask], mask: Mask) {
  require is_hierarchy(family, mask.bits.size), family.has(mask)
  claim own_leaf(family, mask) == mask.minus(first_child(family, mask, family.size)).lowest()
  claim mask.lowest() < own_leaf(family, mask) and mask.has(own_leaf(family, mask))
}

proof fn nested_masks_own_different_leaves(family: [Mask], inner: Mask, outer: Mask) {
  require is_hierarchy(family, outer.bits.size),
    family.has(inner),
    family.has(outer),
    inner.is_inside(outer),
    inner != outer
  claim own_leaf(family, inner) != own_leaf(family, outer)

  own_leaf_is_a_later_one(family, inner)
  own_leaf_is_a_later_one(family, outer)
  masks_are_equal(inner, outer)
  child = first_child(family, outer, family.size)
  if own_leaf(family, inner) == own_leaf(family, outer) {
    prove child.has(inner.lowest()) and not child.has(own_leaf(family, inner))
    prove inner.starts(outer)
  }
}

proof fn hierarchies_are_small(family: [Mask], leaf_count: Int) {
  require is_hierarchy(family, leaf_count), family.all_distinct(mask => mask), leaf_count > 0
  claim family.size < leaf_count

  prove every mask in family { 0 < own_leaf(family, mask) < leaf_count }

  prove every i, a in family {
    every j in 0..i { own_leaf(family, a) != own_leaf(family, family[j]) }
  } by {
    b = family[j]

    // Masks that are apart own different leaves anyway, and either may be the inner one.
    if a.is_inside(b) { nested_masks_own_different_leaves(family, a, b) }
    if b.is_inside(a) { nested_masks_own_different_leaves(family, b, a) }
  }

  pigeonhole_in_range(family, mask => own_leaf(family, mask), 1, leaf_count)
}

// Whether the masks are on this many leaves, and any two are nested or apart.
pub spec fn masks_fit(masks: [Mask], leaf_count: Int) -> Bool {
  every a in masks {
    every b in masks {
      a.bits.size == leaf_count and (a.is_inside(b) or b.is_inside(a) or a.is_apart_from(b))
    }
  }
}

pub proof fn one_shapes_masks_fit(shape: Shape, leaves: [Int]) {
  claim masks_fit(masks_of(shape, leaves), leaves.size)
}

pub proof fn few_masks_can_agree(trees: [List<Mask>], needed: Int, leaf_count: Int) {
  require trees.size < 2 * needed, every masks in trees { masks_fit(masks, leaf_count) }
  claim agreed_masks(trees, needed).size <= max(leaf_count - 2, 0)

  agreed = agreed_masks(trees, needed)
  prove every a in agreed {
    every b in agreed {
      a.bits.size == leaf_count and (a.is_inside(b) or b.is_inside(a) or a.is_apart_from(b))
    }
  } by {
    // Two majorities of the trees have a tree in common.
    counts_overlap(trees, masks => masks.has(a), masks => masks.has(b))
  }

  if agreed.size > 0 {
    whole = Mask { bits: agreed[0].bits.map(_ => true) }
    hierarchies_are_small(agreed + [whole], leaf_count)
  }
}

pub proof fn few_groups_can_agree(shapes: [Shape], needed: Int, leaves: [Int]) {
  require shapes.size < 2 * needed
  claim agreed_on(shapes, needed, leaves) <= max(leaves.size - 2, 0)

  few_masks_can_agree(all_masks(shapes, leaves), needed, leaves.size)
}

// One shape agrees with itself on each of its groups.
pub proof fn few_groups_fit(shape: Shape) {
  claim shape.groups.size <= max(shape.order.size - 2, 0)

  shape_counts_the_agreed([shape], 1, shape)
  few_groups_can_agree([shape], 1, range_list(0, shape.order.size))
}
