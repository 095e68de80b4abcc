// Why placing the leaves one at a time gives each node a span that has just its own leaves.

part of shape

// What `Shape.of` has placed so far. A node's span is filled from its start.
spec data Layout {
  sizes: List<Int>,
  // For each node, where its span starts, or -1 if it has no place yet.
  starts: List<Int>,
  // For each node that has been placed, where its next child goes.
  next_free: List<Int>,
  // For each node that has been placed, its lowest leaf.
  lowest: List<Int>,
  // For each node, its size if it has no place yet, or else 0.
  waiting: List<Int>,
  // The position of each leaf that has been placed.
  positions: List<Int>,
}

spec fn Layout.of_root(sizes: [Int]) -> Layout {
  require sizes.size > 0

  zeros = sizes.map(_ => 0)
  Layout {
    sizes,
    starts: sizes.map(_ => -1).with_item_at(root, 0),
    next_free: zeros,
    lowest: zeros,
    waiting: sizes,
    positions: [],
  }
}

spec fn Layout.has_nodes(self, count: Int) -> Bool {
  @sizes.size == count
    and @starts.size == count
    and @next_free.size == count
    and @lowest.size == count
    and @waiting.size == count
}

spec fn Layout.is_placed(self, node: Int) -> Bool {
  0 <= node < @starts.size and @has_nodes(@starts.size) and @starts[node] >= 0
}

spec fn Layout.end(self, node: Int) -> Int {
  require @is_placed(node)

  @starts[node] + @sizes[node]
}

spec fn Layout.with_node(self, node: Int, parent: Int) -> Layout {
  require @is_placed(parent), 0 <= node < @sizes.size

  start = @next_free[parent]
  Layout {
    ..self,
    starts: @starts.with_item_at(node, start),
    next_free: @next_free.with_item_at(parent, start + @sizes[node]).with_item_at(node, start),
    lowest: @lowest.with_item_at(node, @positions.size),
    waiting: @waiting.with_item_at(node, 0),
  }
}

spec fn Layout.with_leaf(self, parent: Int) -> Layout {
  require @is_placed(parent)

  Layout {
    ..self,
    next_free: @next_free.with_item_at(parent, @next_free[parent] + 1),
    positions: @positions + [@next_free[parent]],
  }
}

// Nodes are placed from the root down, and each stays inside the whole.
spec fn Layout.is_rooted(self, links: Links) -> Bool {
  @has_nodes(links.node_parents.size)
    and @positions.size <= links.leaf_parents.size
    and @is_placed(root)
    and @starts[root] == 0
    and @sizes[root] == links.leaf_parents.size
    and (every node, size in @sizes { size >= 0 and @waiting[node] >= 0 })
    and (every node in 1..@sizes.size {
      if @is_placed(node) {
        @is_placed(links.node_parents[node])
      } else {
        @waiting[node] == @sizes[node]
      }
    })
    and (every node in 0..@sizes.size {
      if @is_placed(node) {
        @starts[node] <= @next_free[node] <= @end(node) <= @sizes[root]
      }
    })
    and every leaf in 0..@positions.size { @is_placed(links.leaf_parents[leaf]) }
}

// Each node has just enough room left for its children that have no place yet.
spec fn Layout.has_room(self, links: Links) -> Bool {
  opaque

  @is_rooted(links) and every node, size in @sizes {
    room = if @is_placed(node) { @end(node) - @next_free[node] } else { size }
    room
      == links.leaf_parents[@positions.size..].count_of(node)
        + children_weight(links.node_parents, @waiting, node)
  }
}

// A node is in the filled part of each node above it, and is apart from any that's unrelated.
spec fn Layout.nests_nodes(self, links: Links) -> Bool {
  opaque

  every a in 0..@sizes.size {
    every b in 0..@sizes.size {
      if a != b and @is_placed(a) and @is_placed(b) {
        if is_under(links.node_parents, a, b) {
          @starts[b] <= @starts[a] and @end(a) <= @next_free[b]
        } else {
          is_under(links.node_parents, b, a) or @end(a) <= @starts[b] or @end(b) <= @starts[a]
        }
      }
    }
  }
}

// A leaf is in the filled part of each node above it, and is outside all the others.
spec fn Layout.nests_leaves(self, links: Links) -> Bool {
  opaque

  every leaf, position in @positions {
    every node in 0..@sizes.size {
      if @is_placed(node) {
        if links.holds(node, leaf) {
          @starts[node] <= position < @next_free[node]
        } else {
          position < @starts[node] or position >= @end(node)
        }
      }
    }
  }
}

// Each child comes after all that was in its parent already.
spec fn Layout.orders_children(self, links: Links) -> Bool {
  opaque

  @is_rooted(links)
    and (every node in 1..@sizes.size {
      if @is_placed(node) {
        @lowest[node] <= @positions.size and links.holds(node, @lowest[node])
      }
    })
    and (every node in 1..@sizes.size {
      every leaf, position in @positions {
        if @is_placed(node)
            and leaf < @lowest[node]
            and links.holds(links.node_parents[node], leaf) {
          position < @starts[node]
        }
      }
    })
    and every later in 0..@positions.size {
      every leaf in 0..later {
        if links.holds(links.leaf_parents[later], leaf) {
          @positions[leaf] < @positions[later]
        } else {
          @positions[leaf] != @positions[later]
        }
      }
    }
}

spec fn Layout.fits(self, links: Links) -> Bool {
  links.is_valid()
    and @is_rooted(links)
    and @has_room(links)
    and @nests_nodes(links)
    and @nests_leaves(links)
    and @orders_children(links)
}

proof fn ancestors_are_placed(layout: Layout, links: Links, node: Int, ancestor: Int) {
  require layout.is_rooted(links), layout.is_placed(node)
  claim if is_under(links.node_parents, node, ancestor) { layout.is_placed(ancestor) }
  decreases node

  if node > 0 and links.node_parents[node] < node {
    ancestors_are_placed(layout, links, links.node_parents[node], ancestor)
  }
}

proof fn placing_a_node_fits(layout: Layout, links: Links, node: Int) {
  require layout.fits(links), 0 < node < layout.sizes.size, not layout.is_placed(node)
  require layout.is_placed(links.node_parents[node]), links.holds(node, layout.positions.size)

  spec parents = links.node_parents
  spec after = layout.with_node(node, parents[node])
  claim after.fits(links)

  parent = parents[node]
  weight_changes(parents, layout.waiting, node, 0)
  weight_is_not_negative(parents, after.waiting, parent)
  prove layout.next_free[parent] + layout.sizes[node] <= layout.end(parent)
  prove after.is_rooted(links)
  prove after.has_room(links)

  prove every other in 0..parents.size {
    if layout.is_placed(other) { not is_under(parents, other, node) }
  } by {
    ancestors_are_placed(layout, links, other, node)
  }

  prove after.nests_nodes(links)
  prove after.nests_leaves(links)
}

proof fn placing_a_leaf_fits(layout: Layout, links: Links) {
  spec leaf = layout.positions.size

  require layout.fits(links), leaf < links.leaf_parents.size
  require layout.is_placed(links.leaf_parents[leaf])

  spec after = layout.with_leaf(links.leaf_parents[leaf])
  claim after.fits(links)

  parent = links.leaf_parents[leaf]
  prove every node in 0..layout.sizes.size {
    links.leaf_parents[leaf..].count_of(node)
      == links.leaf_parents[leaf + 1..].count_of(node) + Int(node == parent)
  }

  prove layout.next_free[parent] < layout.end(parent)
  prove after.is_rooted(links)
  prove after.has_room(links)
  prove after.nests_nodes(links)
  prove after.nests_leaves(links)
}

// Whether the code's lists say what the layout does.
spec fn Layout.is_kept_in(self, sizes: [Size], next_free: [Size?], order: [Size]) -> Bool {
  @sizes == sizes
    and @has_nodes(next_free.size)
    and @sizes.first() == order.size
    and (every node, free in next_free {
      if @is_placed(node) {
        free is some(position) and position == @next_free[node]
      } else {
        free is none
      }
    })
    and every leaf, position in @positions {
      0 <= position < order.size and order[position] == leaf
    }
}

// Whether `path` has the nodes between a leaf and one of its ancestors, and none has a place yet.
spec fn Layout.is_climb(self, links: Links, path: [Size], leaf: Int, ancestor: Int) -> Bool {
  0 <= ancestor < links.node_parents.size
    and links.holds(ancestor, leaf)
    and (path.first() else ancestor) == links.leaf_parents[leaf]
    and every at, node in path {
      0 < node < links.node_parents.size
        and node > ancestor
        and not @is_placed(node)
        and links.holds(node, leaf)
        and links.node_parents[node] == (path.get(at + 1) else ancestor)
        and every before in 0..at { path[before] > node }
    }
}
