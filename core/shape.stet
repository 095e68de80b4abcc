// The shape of a rooted tree whose leaves are numbered from 0.
//
// The leaves are lined up so that each group is a run of neighbors. That takes the same memory for
// a chain as for a balanced tree, and nothing that reads it has to recurse.

part proofs/layout, proofs/placing, proofs/shape, proofs/linking, proofs/bounds

import ./links {
  Links, children_weight, is_under, parent_is_above, root, root_is_above, weight_changes,
  weight_is_not_negative,
}

// The positions from `start` up to `end` in a Shape's order of leaves.
pub data Span { start: Size, end: Size } where start <= end

pub fn Span.size(self) -> Size { @end - @start }

// Returns the positions that are in both spans.
pub fn Span.overlap(self, other: Span) -> Span {
  end = min(@end, other.end)
  Span { start: min(max(@start, other.start), end), end }
}

// A shape has only one form for each family of groups, so `==` ignores the order of children.
pub type Shape {
  // The leaves, with each node's children in the order of their lowest leaves.
  pub readonly order: List<Size>,
  // The groups of two leaves or more, short of all of them. Each comes before the groups inside it.
  pub readonly groups: List<Span>,
}
  claim has_each_leaf_once(@order)
  claim every group in @groups { group.end <= @order.size and 2 <= group.size() < @order.size }
  claim are_nested_or_apart(@groups)
  claim has_lowest_first(@order, @groups)

Shape is Equal

// Returns how many groups a fully detailed tree on this many leaves has. No tree has more, which
// proofs/most_groups.stet shows.
pub fn most_groups(leaf_count: Int) -> Int { max(leaf_count, 2) - 2 }

pub proof fn has_one_form(a: Shape, b: Shape) {
  require a.order.size == b.order.size
  claim (a == b) == (a.has_groups_of(b) and b.has_groups_of(a))

  if a.has_groups_of(b) and b.has_groups_of(a) {
    // The groups match leaf for leaf, both ways round.
    groups_match(a, b)
    groups_match(b, a)
    same_groups_same_shape(a, b)
  }
}

// Puts a tree into its one form. Placing the leaves from the lowest up, each with those of its
// ancestors that have no place yet, orders the children without a sort.
pub fn Shape.of(links: Links) -> Shape {
  proved require links.is_valid()
  claim result.has_nodes_of(links)

  sizes = links.node_sizes()
  var order = List<Size>.filled(links.leaf_parents.size, 0), groups = List<Span>()

  // For each node that has been placed, the position where its next child goes.
  var next_free = List<Size?>.filled(sizes.size, none), unplaced = List<Size>()
  next_free[root] = 0

  spec var layout = Layout.of_root(sizes)
  for leaf, leaf_parent in links.leaf_parents {
    invariant layout.fits(links) and layout.positions.size == leaf and unplaced.is_empty()
    invariant layout.is_kept_in(sizes, next_free, order) and layout.lists(groups)

    var ancestor = leaf_parent
    while next_free[ancestor] is none {
      // `unplaced` is the path from the leaf up to `ancestor`.
      invariant layout.is_climb(links, unplaced, leaf, ancestor)
      decreases ancestor

      proof parent_is_above(links, leaf_parent, ancestor)
      unplaced.push(ancestor)
      ancestor = links.parent_of(ancestor)
    }

    start = next_free[ancestor] else never
    for at, node in reverse unplaced {
      invariant layout.fits(links) and layout.positions.size == leaf
      invariant layout.is_kept_in(sizes, next_free, order) and layout.lists(groups)
      invariant layout.is_climb(links, unplaced[..at], leaf, ancestor)
      invariant layout.is_placed(ancestor) and layout.next_free[ancestor] == start

      proof placing_a_node_fits(layout, links, node)
      spec groups_before = groups
      end = start + sizes[node]
      if 2 <= sizes[node] < sizes[ancestor] { groups.push(Span { start, end }) }
      proof placing_a_node_lists(layout, links, node, groups_before, groups)
      spec layout = layout.with_node(node, ancestor)
      next_free[ancestor] = end
      next_free[node] = start
      ancestor = node
    }

    unplaced.clear()
    proof placing_a_leaf_fits(layout, links)
    spec layout = layout.with_leaf(leaf_parent)
    order[start] = leaf
    next_free[leaf_parent] = start + 1
  }

  groups.sort_by_int(group => group.start)  // The sort is stable, so outer groups stay first.
  proof full_layout_is_a_shape(layout, links, order, groups)
  Shape { order, groups }
}

// Returns the leaves of one of this shape's groups.
pub fn Shape.leaves_in(self, group: Span) -> [Size] {
  require group.end <= @order.size

  @order[group.start..group.end]
}

// Returns the position of each leaf.
pub fn Shape.positions(self) -> List<Size> {
  claim result.size == @order.size
  claim every leaf, position in result { position == position_in(@order, leaf) }

  var positions = List<Size>.filled(@order.size, 0)
  for position, leaf in @order {
    invariant every done in 0..position { positions[@order[done]] == done }

    positions[leaf] = position
  }

  positions
}

// Returns the tree as links, in which the group at position i is node i + 1.
pub fn Shape.links(self) -> Links {
  claim result.is_valid() and @has_links(result)

  var links = Links { leaf_parents: List.filled(@order.size, root) }, open_node = root
  for position, leaf in @order {
    invariant @is_linked_up_to(links, position) and @is_open(links, open_node, position)
    invariant @has_opened(links, position, position)

    while @groups.get(links.node_parents.size - 1) is some(next) and next.start == position {
      invariant @is_linked_up_to(links, position) and @is_open(links, open_node, position)
      invariant @has_opened(links, position + 1, position)
      decreases @groups.size + 1 - links.node_parents.size

      open_node = links.add_node(open_node)
    }

    links.leaf_parents[leaf] = open_node
    while open_node != root and @groups[open_node - 1].end == position + 1 {
      invariant open_node < links.node_parents.size and @span_of(open_node).covers(position)
      invariant every node in open_node + 1..links.node_parents.size {
        @span_of(node).end <= position + 1
      }

      decreases open_node

      open_node = links.parent_of(open_node)
    }
  }

  links
}

// Returns the shape on just these leaves, which are numbered anew by their positions in the list.
pub fn Shape.select(self, leaves: [Size]) -> Shape {
  proved require every leaf in leaves { leaf < @order.size }
  claim result.is_selection(self, leaves)

  var links = @links()
  spec whole = links
  links.leaf_parents = leaves.map(leaf => links.leaf_parents[leaf])
  selected = Shape.of(links)
  proof nodes_are_selected(self, whole, leaves, links, selected)
  selected
}

// The least and the greatest of some numbers.
pub data Bounds { low: Size, high: Size }

fn Bounds.widen(edit self, other: Bounds) {
  @low = min(@low, other.low)
  @high = max(@high, other.high)
}

// Given a number for each position, returns the bounds of each group's numbers.
pub fn Shape.bounds(self, numbers: [Size]) -> List<Bounds> {
  require numbers.size == @order.size
  claim result.size == @groups.size
  claim every at, group in @groups {
    result[at].are_drawn_from(numbers, group) and result[at].take_in(numbers, group)
  }

  links = @links()
  of_leaves = numbers.map(number => Bounds { low: number, high: number })
  var of_groups = @groups.map(group => of_leaves[group.start])
  for position, leaf in @order {
    invariant @are_tight(of_groups, numbers)
      and @take_in_leaves(of_groups, links, numbers, position)

    parent = links.leaf_parents[leaf]
    if parent != root { of_groups[parent - 1].widen(of_leaves[position]) }
  }

  for node in reverse 1..links.node_parents.size {
    invariant @are_tight(of_groups, numbers)
      and @take_in_leaves(of_groups, links, numbers, @order.size)
    invariant take_in_nodes(of_groups, links, node)

    parent = links.node_parents[node]
    if parent != root { of_groups[parent - 1].widen(of_groups[node - 1]) }
  }

  proof bounds_reach_each_leaf(self, of_groups, links, numbers)
  of_groups
}

// Returns where each group's leaves are in another shape, if they're all together there.
pub fn Shape.runs_in(self, other: Shape) -> List<Span?> {
  proved require @order.size == other.order.size
  claim @has_runs(result, other)

  positions = other.positions()
  numbers = @order.map(leaf => positions[leaf])
  var runs = List<Span?>()
  for at, bounds in @bounds(numbers) {
    invariant runs.size == at and every done, found in runs {
      if found is some(span) { @matches(@groups[done], other, span) }
    }

    run = Span { start: bounds.low, end: bounds.high + 1 }
    if run.size() == @groups[at].size() {
      proof a_full_run_matches(self, @groups[at], other, run)
      runs.push(run)
    } else {
      runs.push(none)
    }
  }

  runs
}

// Whether each run that's given has just the leaves of its group.
pub spec fn Shape.has_runs(self, runs: [Span?], other: Shape) -> Bool {
  runs.size == @groups.size and every at, run in runs {
    if run is some(span) { @matches(@groups[at], other, span) }
  }
}

// Whether both bounds are among the numbers at a group's positions.
pub spec fn Bounds.are_drawn_from(self, numbers: [Size], group: Span) -> Bool {
  (any at, number in numbers { group.covers(at) and number == @low })
    and any at, number in numbers { group.covers(at) and number == @high }
}

pub spec fn Bounds.take_in(self, numbers: [Size], group: Span) -> Bool {
  every at, number in numbers {
    if group.covers(at) { @low <= number <= @high }
  }
}

// The claims about groups are written in these terms.

// Where a leaf is in an order, or -1 if it isn't there.
pub spec fn position_in(order: [Size], leaf: Int) -> Int {
  opaque

  claim result == -1 or (0 <= result < order.size and order[result] == leaf)
  claim if order.any(other => other == leaf) { result >= 0 }

  order.find_where(other => other == leaf) else -1
}

pub spec fn Span.covers(self, position: Int) -> Bool { @start <= position < @end }

pub spec fn Span.is_within(self, outer: Span) -> Bool {
  outer.start <= @start and @end <= outer.end
}

pub spec fn is_in(order: [Size], group: Span, leaf: Int) -> Bool {
  group.covers(position_in(order, leaf))
}

// Whether a leaf is in one of this shape's groups.
pub spec fn Shape.holds(self, group: Span, leaf: Int) -> Bool { is_in(@order, group, leaf) }

// Whether a group of this shape has the same leaves as a group of another.
pub spec fn Shape.matches(self, group: Span, other: Shape, theirs: Span) -> Bool {
  every leaf in 0..@order.size { @holds(group, leaf) == other.holds(theirs, leaf) }
}

// Whether a group overlaps one of a rival's, and neither holds the other.
pub spec fn Shape.crosses(self, group: Span, rival: Shape, theirs: Span) -> Bool {
  (any leaf in 0..@order.size { @holds(group, leaf) and rival.holds(theirs, leaf) })
    and (any leaf in 0..@order.size { @holds(group, leaf) and not rival.holds(theirs, leaf) })
    and any leaf in 0..@order.size { not @holds(group, leaf) and rival.holds(theirs, leaf) }
}

pub spec fn Shape.conflicts_with(self, group: Span, rival: Shape) -> Bool {
  any theirs in rival.groups { @crosses(group, rival, theirs) }
}

// The leaves are the numbers below `order.size`, and each has one position.
spec fn has_each_leaf_once(order: [Size]) -> Bool {
  (every position, leaf in order { leaf < order.size and position_in(order, leaf) == position })
    and every leaf in 0..order.size { position_in(order, leaf) >= 0 }
}

// Each group is wholly before a later one, or else holds it and more. So none is repeated.
pub spec fn are_nested_or_apart(groups: [Span]) -> Bool {
  every at, later in groups {
    every earlier in 0..at {
      groups[earlier].end <= later.start
        or (later.is_within(groups[earlier]) and later != groups[earlier])
    }
  }
}

// Children are in the order of their lowest leaves. So a leaf only comes before a lower one if a
// group ties it to one that's lower still.
pub spec fn has_lowest_first(order: [Size], groups: [Span]) -> Bool {
  opaque

  every high in 0..order.size {
    every low in 0..high {
      position_in(order, low) < position_in(order, high) or is_tied_ahead(order, groups, high, low)
    }
  }
}

pub spec fn is_tied_ahead(order: [Size], groups: [Span], high: Int, low: Int) -> Bool {
  any group in groups {
    is_in(order, group, high)
      and not is_in(order, group, low)
      and any lower in 0..low { is_in(order, group, lower) }
  }
}

// Whether the groups are just those nodes of `links` that have two leaves or more, but not all.
pub spec fn Shape.has_nodes_of(self, links: Links) -> Bool { are_nodes_of(@order, @groups, links) }

spec fn are_nodes_of(order: [Size], groups: [Span], links: Links) -> Bool {
  order.size == links.leaf_parents.size
    and (every group in groups {
      any node in 0..links.node_parents.size { is_node(order, group, links, node) }
    })
    and every node in 0..links.node_parents.size {
      if links.is_group(node) {
        any group in groups { is_node(order, group, links, node) }
      }
    }
}

pub spec fn is_node(order: [Size], group: Span, links: Links, node: Int) -> Bool {
  every leaf in 0..order.size { is_in(order, group, leaf) == links.holds(node, leaf) }
}

pub spec fn same_leaves(a: [Size], b: [Size]) -> Bool {
  (every leaf in a { b.has(leaf) }) and every leaf in b { a.has(leaf) }
}

pub spec fn Shape.has_group(self, leaves: [Size]) -> Bool {
  any group in @groups { same_leaves(@leaves_in(group), leaves) }
}

// How many of this shape's groups the other has too.
pub spec fn Shape.count_groups_in(self, other: Shape) -> Int {
  @groups.count(group => other.has_group(@leaves_in(group)))
}

// How many groups just one of the two shapes has.
pub spec fn Shape.distance_to(self, other: Shape) -> Int {
  @groups.size - @count_groups_in(other) + other.groups.size - other.count_groups_in(self)
}

// Whether every group of `other` is a group of this shape too.
pub spec fn Shape.has_groups_of(self, other: Shape) -> Bool {
  every group in other.groups { @has_group(other.leaves_in(group)) }
}

// How many of the shapes have these leaves as a group.
pub spec fn support(shapes: [Shape], leaves: [Size]) -> Int {
  shapes.count(shape => shape.has_group(leaves))
}

// The positions under a node of `links()`.
pub spec fn Shape.span_of(self, node: Int) -> Span {
  if 0 < node <= @groups.size { @groups[node - 1] } else { Span { start: 0, end: @order.size } }
}

// Whether the parent of each leaf and each group is the smallest group around it.
pub spec fn Shape.has_links(self, links: Links) -> Bool {
  links.node_parents.size == @groups.size + 1 and @is_linked_up_to(links, @order.size)
}

// Whether this is `whole` on just these leaves: its groups are what's left of those of `whole`,
// wherever that's two leaves or more, but not all.
pub spec fn Shape.is_selection(self, whole: Shape, leaves: [Int]) -> Bool {
  @order.size == leaves.size
    and (every group in @groups {
      any source in whole.groups { @is_left_of(group, whole, source, leaves) }
    })
    and every source in whole.groups {
      if whole.survives(source, leaves) {
        any group in @groups { @is_left_of(group, whole, source, leaves) }
      }
    }
}

pub spec fn Shape.is_left_of(self, group: Span, whole: Shape, source: Span, leaves: [Int]) -> Bool {
  every number, leaf in leaves { @holds(group, number) == whole.holds(source, leaf) }
}

// Whether a group has two or more of these leaves, but not all of them.
pub spec fn Shape.survives(self, group: Span, leaves: [Int]) -> Bool {
  (any a in 0..leaves.size {
    any b in 0..a { @holds(group, leaves[a]) and @holds(group, leaves[b]) }
  }) and any leaf in leaves { not @holds(group, leaf) }
}

// Whether there's a shape, and all have the same leaves.
pub spec fn are_aligned(shapes: [Shape]) -> Bool {
  shapes.size > 0 and every shape in shapes { shape.order.size == shapes[0].order.size }
}
