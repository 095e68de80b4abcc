// Why a group fits a rival just if its leaves are an unbroken run there, whose ends cut no group.

part of conflicts

// Whether a span has both the leaf at a position and the one before it.
spec fn joins(span: Span, position: Int) -> Bool { span.start < position < span.end }

spec fn is_bridge(shape: Shape, position: Int, bridge: Span) -> Bool {
  (bridge == shape.span_of(root) or (shape.groups.has(bridge) and joins(bridge, position)))
    and every group in shape.groups {
      if joins(group, position) { bridge.is_within(group) }
    }
}

// Whether one of a shape's groups conflicts with the leaves whose numbers are in `range`.
spec fn crosses_range(shape: Shape, group: Span, range: Span) -> Bool {
  (any leaf in 0..shape.order.size { range.covers(leaf) and shape.holds(group, leaf) })
    and (any leaf in 0..shape.order.size { range.covers(leaf) and not shape.holds(group, leaf) })
    and any leaf in 0..shape.order.size { not range.covers(leaf) and shape.holds(group, leaf) }
}

spec fn fits_range(shape: Shape, range: Span) -> Bool {
  every group in shape.groups { not crosses_range(shape, group, range) }
}

proof fn lining_up_keeps_a_conflict(
  shape: Shape,
  group: Span,
  rival: Shape,
  theirs: Span,
  lined_up: Shape,
  same: Span,
) {
  require lined_up.order.size == shape.order.size,
    lined_up.is_left_of(same, rival, theirs, shape.order)
  claim shape.crosses(group, rival, theirs) == crosses_range(lined_up, same, group)

  prove every leaf in 0..shape.order.size {
    rival.holds(theirs, leaf) == lined_up.holds(same, position_in(shape.order, leaf))
  }
}

proof fn lining_up_keeps_conflicts(shape: Shape, group: Span, rival: Shape, lined_up: Shape) {
  require rival.order.size == shape.order.size, lined_up.is_selection(rival, shape.order)
  claim shape.conflicts_with(group, rival) != fits_range(lined_up, group)

  prove every theirs in rival.groups {
    every same in lined_up.groups {
      if lined_up.is_left_of(same, rival, theirs, shape.order) {
        shape.crosses(group, rival, theirs) == crosses_range(lined_up, same, group)
      }
    }
  } by {
    lining_up_keeps_a_conflict(shape, group, rival, theirs, lined_up, same)
  }
}

// A leaf between two of a range could only be there because of a group that crosses the range.
proof fn fitting_range_is_unbroken(shape: Shape, range: Span, first: Int, middle: Int, last: Int) {
  require fits_range(shape, range), range.end <= shape.order.size
  require range.covers(first), range.covers(last), 0 <= middle < shape.order.size
  require position_in(shape.order, first)
    < position_in(shape.order, middle)
    < position_in(shape.order, last)
  claim range.covers(middle)
  decreases middle

  if middle < range.start {
    prove is_tied_ahead(shape.order, shape.groups, first, middle)
  } else if middle >= range.end {
    // It's tied to a leaf below the range, which is then between the two as well.
    prove is_tied_ahead(shape.order, shape.groups, middle, last)
    prove every lower in 0..range.start {
      not position_in(shape.order, first)
        < position_in(shape.order, lower)
        < position_in(shape.order, last)
    } by {
      fitting_range_is_unbroken(shape, range, first, lower, last)
    }
  }
}

// Whether the leaves in `range` are just those from one bound to the other.
spec fn fills(shape: Shape, range: Span, bounds: Bounds) -> Bool {
  every position, leaf in shape.order {
    range.covers(leaf) == (bounds.low <= position <= bounds.high)
  }
}

spec fn are_bounds(shape: Shape, range: Span, positions: [Size], bounds: Bounds) -> Bool {
  range.end <= shape.order.size == positions.size
    and (every leaf, position in positions { position == position_in(shape.order, leaf) })
    and bounds.are_drawn_from(positions, range)
    and bounds.take_in(positions, range)
}

proof fn size_shows_a_gap(shape: Shape, range: Span, positions: [Size], bounds: Bounds) {
  require are_bounds(shape, range, positions, bounds)
  claim (bounds.high + 1 - bounds.low == range.end - range.start) == fills(shape, range, bounds)

  pigeonhole_in_range(
    positions[range.start..range.end],
    position => position,
    bounds.low,
    bounds.high + 1,
  )
  if fills(shape, range, bounds) {
    pigeonhole_in_range(
      shape.order[bounds.low..bounds.high + 1],
      leaf => leaf,
      range.start,
      range.end,
    )
  }
}

spec fn cuts(group: Span, start: Int, end: Int) -> Bool {
  (joins(group, start) and group.end < end) or (joins(group, end) and group.start > start)
}

proof fn conflicts_show_in_the_line(shape: Shape, range: Span, positions: [Size], bounds: Bounds) {
  require are_bounds(shape, range, positions, bounds)
  claim bounds.low <= bounds.high < shape.order.size
  claim fits_range(shape, range)
    == (bounds.high + 1 - bounds.low == range.end - range.start
      and every group in shape.groups { not cuts(group, bounds.low, bounds.high + 1) })

  size_shows_a_gap(shape, range, positions, bounds)
  if fits_range(shape, range) {
    prove every position, leaf in shape.order {
      if bounds.low < position < bounds.high { range.covers(leaf) }
    } by {
      fitting_range_is_unbroken(
        shape,
        range,
        shape.order[bounds.low],
        leaf,
        shape.order[bounds.high],
      )
    }
  }
}

// No tree has two groups that conflict, so a group that both shapes have conflicts with neither.
pub proof fn shared_groups_never_conflict(shape: Shape, rival: Shape) {
  require shape.order.size == rival.order.size
  claim every group in shape.groups {
    if rival.has_group(shape.leaves_in(group)) { not shape.conflicts_with(group, rival) }
  } by {
    prove every same in rival.groups {
      if same_leaves(rival.leaves_in(same), shape.leaves_in(group)) {
        not shape.conflicts_with(group, rival)
      }
    } by {
      matching_is_same_leaves(rival, same, shape, group)
    }
  }
}
