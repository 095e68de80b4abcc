// Why leaves in the same spot make the same groups with the kept leaves.

part of twins

pub spec fn are_leaves(shape: Shape, leaves: [Int]) -> Bool {
  every leaf in leaves { 0 <= leaf < shape.order.size }
}

// Whether each node has its count of kept leaves, as far as comparing counts can tell.
spec fn are_counts(counts: [Int], shape: Shape, kept: [Int]) -> Bool {
  counts.size == shape.groups.size + 1
    and (every node, count in counts { (count > 0) == has_kept(shape, shape.span_of(node), kept) })
    and every inner in 0..counts.size {
      every outer in 0..counts.size {
        if shape.span_of(inner).is_within(shape.span_of(outer)) and counts[inner] == counts[outer] {
          have_same_kept(shape, shape.span_of(inner), shape.span_of(outer), kept)
        }
      }
    }
}

// Whether the counts up to `end` never fall, and grow just where there's a kept leaf.
spec fn are_running_counts(before: [Int], shape: Shape, kept: [Int], end: Int) -> Bool {
  0 <= end < before.size and every last in 0..end + 1 {
    every first in 0..last + 1 {
      before[first] <= before[last]
        and (before[first] < before[last])
          == any leaf in kept { first <= position_in(shape.order, leaf) < last }
    }
  }
}

proof fn running_counts_give_the_counts(before: [Int], counts: [Int], shape: Shape, kept: [Int]) {
  require are_running_counts(before, shape, kept, shape.order.size),
    counts.size == shape.groups.size + 1
  require every node, count in counts {
    count == before[shape.span_of(node).end] - before[shape.span_of(node).start]
  }

  claim are_counts(counts, shape, kept)
}

// Whether `anchor` has a kept leaf, and the nodes with one that hold `span` are just those around
// it.
spec fn is_anchor(shape: Shape, kept: [Int], span: Span, anchor: Int) -> Bool {
  0 <= anchor <= shape.groups.size
    and span.is_within(shape.span_of(anchor))
    and has_kept(shape, shape.span_of(anchor), kept)
    and every node in 0..shape.groups.size + 1 {
      if span.is_within(shape.span_of(node)) and has_kept(shape, shape.span_of(node), kept) {
        shape.span_of(anchor).is_within(shape.span_of(node))
      }
    }
}

proof fn an_empty_node_has_its_parents_anchor(
  shape: Shape,
  links: Links,
  kept: [Int],
  node: Int,
  anchor: Int,
) {
  require shape.has_links(links), 0 < node <= shape.groups.size
  require not has_kept(shape, shape.span_of(node), kept)
  require is_anchor(shape, kept, shape.span_of(links.node_parents[node]), anchor)
  claim is_anchor(shape, kept, shape.span_of(node), anchor)
}

spec fn is_core(shape: Shape, kept: [Int], node: Int, core: Int) -> Bool {
  node <= core <= shape.groups.size
    and shape.span_of(core).is_within(shape.span_of(node))
    and have_same_kept(shape, shape.span_of(core), shape.span_of(node), kept)
}

// Whether the spot tells which of the groups with a kept leaf hold this leaf.
spec fn Spot.is_of(self, shape: Shape, kept: [Int], leaf: Int) -> Bool {
  opaque

  core = shape.span_of(@node)
  @node <= shape.groups.size
    and (every group in shape.groups {
      if has_kept(shape, group, kept)
          and not (@is_above and have_same_kept(shape, group, core, kept)) {
        shape.holds(group, leaf) == core.is_within(group)
      }
    })
    and if @is_above {
      not shape.holds(core, leaf) and has_match(shape, kept, core, true, leaf)
    }
}

proof fn anchors_give_the_spot(
  shape: Shape,
  links: Links,
  kept: [Int],
  leaf: Int,
  anchor: Int,
  spot: Spot,
) {
  require shape.has_links(links), 0 <= leaf < shape.order.size
  require is_anchor(shape, kept, shape.span_of(links.leaf_parents[leaf]), anchor)
  require is_core(shape, kept, anchor, spot.node), spot.is_above == (spot.node != anchor)
  claim spot.is_of(shape, kept, leaf)
}

proof fn one_spot_makes_twins(shape: Shape, kept: [Int], spot: Spot, a: Int, b: Int) {
  require spot.is_of(shape, kept, a), spot.is_of(shape, kept, b)
  claim stands_in_for(shape, kept, b, a)
}

proof fn twins_make_the_same_masks(shape: Shape, kept: [Int], a: Int, b: Int) {
  require stands_in_for(shape, kept, b, a), are_leaves(shape, kept + [b])
  claim every mask in masks_of(shape, kept + [a]) {
    if mask.is_group() { masks_of(shape, kept + [b]).has(mask) }
  }

  (ours, theirs) = (masks_of(shape, kept + [a]), masks_of(shape, kept + [b]))
  prove every at, mask in ours {
    if mask.is_group() { theirs.has(mask) }
  } by {
    group = shape.groups[at]
    prove every node in 0..shape.groups.size + 1 {
      if have_same_kept(shape, group, shape.span_of(node), kept)
          and shape.holds(shape.span_of(node), b) == shape.holds(group, a) {
        node > 0 and theirs[node - 1] == mask
      }
    }
  }
}

pub proof fn twins_agree_alike(shapes: [Shape], needed: Int, kept: [Int], a: Int, b: Int) {
  require are_twins(shapes, kept, a, b)
  require every shape in shapes { are_leaves(shape, kept + [a, b]) }
  claim agreed_on(shapes, needed, kept + [a]) == agreed_on(shapes, needed, kept + [b])

  (ours, theirs) = (all_masks(shapes, kept + [a]), all_masks(shapes, kept + [b]))
  prove every which, shape in shapes { have_same_groups(ours[which], theirs[which]) } by {
    twins_make_the_same_masks(shape, kept, a, b)
    twins_make_the_same_masks(shape, kept, b, a)
  }

  same_groups_agree_alike(ours, theirs, needed)
}
