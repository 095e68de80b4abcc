// What follows from a shape's claims.

part of shape

pub proof fn matching_is_same_leaves(a: Shape, ours: Span, b: Shape, theirs: Span) {
  require a.order.size == b.order.size, ours.end <= a.order.size, theirs.end <= b.order.size
  claim same_leaves(a.leaves_in(ours), b.leaves_in(theirs)) == a.matches(ours, b, theirs)
}

spec fn Shape.is_matched_in(self, other: Shape) -> Bool {
  @order.size == other.order.size and every group in @groups {
    any theirs in other.groups { @matches(group, other, theirs) }
  }
}

proof fn groups_match(a: Shape, b: Shape) {
  require a.order.size == b.order.size, b.has_groups_of(a)
  claim a.is_matched_in(b)

  prove every ours in a.groups {
    every theirs in b.groups {
      if same_leaves(b.leaves_in(theirs), a.leaves_in(ours)) { a.matches(ours, b, theirs) }
    }
  }
}

spec fn Shape.is_before(self, first: Int, second: Int) -> Bool {
  position_in(@order, first) < position_in(@order, second)
}

// If the higher leaf is first, a group ties it to a third that's lower than both. That group is a
// run in both shapes, so they agree on the higher leaf if they agree on the third.
proof fn same_leaf_is_first(a: Shape, b: Shape, high: Int, low: Int) {
  require a.is_matched_in(b), b.is_matched_in(a), 0 <= low < high < a.order.size
  claim a.is_before(high, low) == b.is_before(high, low)
  decreases high

  prove every lower in 0..low { a.is_before(low, lower) == b.is_before(low, lower) } by {
    same_leaf_is_first(a, b, low, lower)
  }
}

proof fn same_groups_same_order(a: Shape, b: Shape, count: Int) {
  require a.is_matched_in(b), b.is_matched_in(a), 0 <= count <= a.order.size
  claim every position in 0..count { a.order[position] == b.order[position] }
  decreases count

  if count > 0 {
    same_groups_same_order(a, b, count - 1)
    (ours, theirs) = (a.order[count - 1], b.order[count - 1])
    if ours != theirs {
      same_leaf_is_first(a, b, max(ours, theirs), min(ours, theirs))
    }
  }
}

proof fn same_groups_same_shape(a: Shape, b: Shape) {
  require a.is_matched_in(b), b.is_matched_in(a)
  claim a == b

  same_groups_same_order(a, b, a.order.size)
  prove every ours in a.groups {
    every theirs in b.groups {
      if a.matches(ours, b, theirs) { ours == theirs }
    }
  } by {
    prove a.holds(ours, a.order[ours.start]) and a.holds(ours, a.order[ours.end - 1])
    prove b.holds(theirs, b.order[theirs.start]) and b.holds(theirs, b.order[theirs.end - 1])
  }

  same_members_sorted(
    a.groups,
    b.groups,
    (x, y) => x.start < y.start or (x.start == y.start and x.end > y.end),
  )
}

// A group has two leaves or more, but not all.
pub proof fn group_is_proper(shape: Shape, group: Span) {
  require shape.groups.has(group)
  claim any a in 0..shape.order.size {
    any b in 0..a { shape.holds(group, a) and shape.holds(group, b) }
  }

  claim any leaf in 0..shape.order.size { not shape.holds(group, leaf) }

  (first, second) = (shape.order[group.start], shape.order[group.start + 1])
  prove shape.holds(group, max(first, second)) and shape.holds(group, min(first, second))
  prove not shape.holds(group, shape.order[if group.start == 0 { group.end } else { 0 }])
}

pub proof fn matching_groups_have_one_size(a: Shape, ours: Span, b: Shape, theirs: Span) {
  require a.order.size == b.order.size, ours.end <= a.order.size, theirs.end <= b.order.size
  require a.matches(ours, b, theirs)
  claim ours.size() == theirs.size()

  pigeonhole(a.leaves_in(ours), leaf => leaf, b.leaves_in(theirs))
  pigeonhole(b.leaves_in(theirs), leaf => leaf, a.leaves_in(ours))
}

pub proof fn same_leaves_have_one_support(shapes: [Shape], a: [Size], b: [Size]) {
  require same_leaves(a, b)
  claim support(shapes, a) == support(shapes, b)

  prove every shape in shapes { shape.has_group(a) == shape.has_group(b) }
}

pub proof fn groups_differ(shape: Shape, earlier: Int, later: Int) {
  require 0 <= earlier < later < shape.groups.size
  claim not shape.matches(shape.groups[later], shape, shape.groups[earlier])

  group = shape.groups[earlier]
  prove shape.holds(group, shape.order[group.start])
    and shape.holds(group, shape.order[group.end - 1])
}

pub proof fn size_counts_the_leaves(shape: Shape, group: Span) {
  require group.end <= shape.order.size
  claim group.size() == range_list(0, shape.order.size).count(leaf => shape.holds(group, leaf))

  held = range_list(0, shape.order.size).filter(leaf => shape.holds(group, leaf))
  pigeonhole_in_range(held, leaf => position_in(shape.order, leaf), group.start, group.end)
  prove every leaf in shape.order[group.start..group.end] { held.has(leaf) } by {
    prove range_list(0, shape.order.size)[leaf] == leaf
  }

  pigeonhole(shape.order[group.start..group.end], leaf => Int(leaf), held)
}
