// What it means to count the agreed groups on some of the leaves. Only claims use this module.
//
// It shares nothing with the code that does the counting: it writes out what's left of every group,
// and counts the different ones that enough of the trees have.

part proofs/agreement, proofs/most_groups

import ./shape { Shape, Span, are_aligned, group_is_proper, groups_differ, same_leaves, support }

// What's left of a group on a list of leaves: for each, whether the group has it.
pub spec data Mask { bits: List<Bool> }

pub spec fn Mask.has(self, at: Int) -> Bool { 0 <= at < @bits.size and @bits[at] }

// Whether it has two leaves or more, but not all.
pub spec fn Mask.is_group(self) -> Bool {
  (any a in 0..@bits.size {
    any b in 0..a { @has(a) and @has(b) }
  }) and any at in 0..@bits.size { not @has(at) }
}

pub spec fn mask_of(shape: Shape, group: Span, leaves: [Int]) -> Mask {
  opaque

  claim result.bits.size == leaves.size
  claim every at, leaf in leaves { result.has(at) == shape.holds(group, leaf) }

  Mask { bits: leaves.map(leaf => shape.holds(group, leaf)) }
}

pub spec fn masks_of(shape: Shape, leaves: [Int]) -> List<Mask> {
  opaque

  claim result.size == shape.groups.size
  claim every at, group in shape.groups { result[at] == mask_of(shape, group, leaves) }

  shape.groups.map(group => mask_of(shape, group, leaves))
}

// `trees` has the masks of each tree's groups.
pub spec fn is_agreed(trees: [List<Mask>], needed: Int, mask: Mask) -> Bool {
  mask.is_group() and trees.count(masks => masks.has(mask)) >= max(needed, 1)
}

// Each agreed group, once.
pub spec fn agreed_masks(trees: [List<Mask>], needed: Int) -> List<Mask> {
  opaque

  claim result.all_distinct(mask => mask)
  claim every mask: Mask { result.has(mask) == is_agreed(trees, needed, mask) }

  without_repeats(trees.flat_map(masks => masks)).filter(mask => is_agreed(trees, needed, mask))
}

spec fn without_repeats(masks: [Mask]) -> List<Mask> {
  claim result.all_distinct(mask => mask)
  claim every mask: Mask { result.has(mask) == masks.has(mask) }

  last = masks.last() else return []
  earlier = without_repeats(masks[..masks.size - 1])
  if earlier.has(last) { earlier } else { earlier + [last] }
}

pub spec fn all_masks(shapes: [Shape], leaves: [Int]) -> List<List<Mask>> {
  opaque

  claim result.size == shapes.size
  claim every which, shape in shapes { result[which] == masks_of(shape, leaves) }

  shapes.map(shape => masks_of(shape, leaves))
}

// How many groups at least `needed` of the shapes have, on just these leaves.
pub spec fn agreed_on(shapes: [Shape], needed: Int, leaves: [Int]) -> Int {
  agreed_masks(all_masks(shapes, leaves), needed).size
}

// The numbers of all the leaves but one.
pub spec fn all_but(leaf_count: Int, removed: Int) -> List<Int> {
  opaque

  require 0 <= removed < leaf_count
  claim result.size == leaf_count - 1 and every at, leaf in result {
    leaf == if at < removed { at } else { at + 1 }
  }

  range_list(0, leaf_count).without(removed)
}
