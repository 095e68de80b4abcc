// A tree as it's first put together, where each leaf and each inner node names its parent.

part proofs/links

// The inner nodes are numbered from the root, which is 0 and is its own parent, and each comes
// after its parent. A node may have one child, or none.
pub data Links { leaf_parents: List<Size> = [], node_parents: List<Size> = [0] }

pub const root: Size = 0

pub fn Links.is_valid(self) -> Bool {
  @node_parents.size > 0
    and @leaf_parents.all(parent => parent < @node_parents.size)
    and every node in 1..@node_parents.size { @node_parents[node] < node }
}

// Adds an inner node, and returns its number.
pub fn Links.add_node(edit self, parent: Size) -> Size {
  require parent < @node_parents.size
  claim @node_parents.size == old @node_parents.size + 1

  @node_parents.push(parent)
  @node_parents.size - 1
}

// Returns the parent of an inner node other than the root. It's a lower number, so every climb
// ends.
pub fn Links.parent_of(self, node: Size) -> Size {
  require node < @node_parents.size, @node_parents[node] < node
  claim result < node

  @node_parents[node]
}

// Returns how many leaves are under each inner node.
pub fn Links.node_sizes(self) -> List<Size> {
  proved require @is_valid()
  claim result.size == @node_parents.size and result[root] == @leaf_parents.size
  claim every node, size in result {
    size == @leaf_parents.count_of(node) + children_weight(@node_parents, result, node)
  }

  var sizes = List<Size>.filled(@node_parents.size, 0)
  for leaf, parent in @leaf_parents {
    invariant sizes.size == @node_parents.size and sizes.sum() == leaf
    invariant every node, size in sizes { size == @leaf_parents[..leaf].count_of(node) }

    sizes[parent] += 1
  }

  // The sizes that have been added to their parents'.
  spec var added: List<Int> = sizes.map(_ => 0)
  for node in reverse 1..@node_parents.size {
    invariant sizes[..node].sum() == @leaf_parents.size
    invariant every other, size in sizes {
      added[other] == if other < node { 0 } else { size }
    }

    invariant every other, size in sizes {
      size == @leaf_parents.count_of(other) + children_weight(@node_parents, added, other)
    }

    proof weight_changes(@node_parents, added, node, sizes[node])
    spec added = added.with_item_at(node, sizes[node])
    sizes[@node_parents[node]] += sizes[node]
  }

  proof root_weight_is_ignored(@node_parents, added, sizes)
  sizes
}

// The claims about links are written in these terms.

// Whether a leaf is anywhere below a node.
pub spec fn Links.holds(self, node: Int, leaf: Int) -> Bool {
  0 <= leaf < @leaf_parents.size and is_under(@node_parents, @leaf_parents[leaf], node)
}

// Whether a node has two leaves or more, but not all of them.
pub spec fn Links.is_group(self, node: Int) -> Bool {
  (any a in 0..@leaf_parents.size {
    any b in 0..a { @holds(node, a) and @holds(node, b) }
  }) and any leaf in 0..@leaf_parents.size { not @holds(node, leaf) }
}

// Whether `node` is `ancestor`, or is anywhere below it.
pub spec fn is_under(parents: [Size], node: Int, ancestor: Int) -> Bool {
  claim if result { ancestor <= node }
  decreases max(node, 0)

  node == ancestor
    or (0 < node < parents.size
      and parents[node] < node
      and is_under(parents, parents[node], ancestor))
}

// The sum of the weights of a node's inner children.
pub spec fn children_weight(parents: [Size], weights: [Int], node: Int) -> Int {
  opaque

  require weights.size == parents.size

  range_list(1, parents.size).sum(child => if parents[child] == node { weights[child] } else { 0 })
}
