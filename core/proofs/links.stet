// Facts about a node's ancestors, and about the weights of its children.

part of links

pub proof fn weight_changes(parents: [Size], weights: [Int], changed: Int, weight: Int) {
  require weights.size == parents.size, 0 < changed < parents.size

  spec after = weights.with_item_at(changed, weight)
  claim every node in 0..parents.size {
    children_weight(parents, after, node) - children_weight(parents, weights, node)
      == if parents[changed] == node { weight - weights[changed] } else { 0 }
  } by {
    sum_differs_at(
      range_list(1, parents.size),
      changed - 1,
      child => if parents[child] == node { after[child] } else { 0 },
      child => if parents[child] == node { weights[child] } else { 0 },
    )
  }
}

proof fn root_weight_is_ignored(parents: [Size], a: [Int], b: [Int]) {
  require a.size == parents.size,
    b.size == parents.size,
    every node in 1..a.size { a[node] == b[node] }
  claim every node in 0..parents.size {
    children_weight(parents, a, node) == children_weight(parents, b, node)
  }
}

pub proof fn weight_is_not_negative(parents: [Size], weights: [Int], node: Int) {
  require weights.size == parents.size, every weight in weights { weight >= 0 }
  claim children_weight(parents, weights, node) >= 0
}

pub proof fn root_is_above(links: Links, node: Int) {
  require links.is_valid(), 0 <= node < links.node_parents.size
  claim is_under(links.node_parents, node, root)
  decreases node

  if node != root { root_is_above(links, links.node_parents[node]) }
}

pub proof fn parent_is_above(links: Links, node: Int, ancestor: Int) {
  require links.is_valid(), 0 <= node < links.node_parents.size, root < ancestor
  require is_under(links.node_parents, node, ancestor)
  claim is_under(links.node_parents, node, links.node_parents[ancestor])
  decreases node

  if node != ancestor { parent_is_above(links, links.node_parents[node], ancestor) }
}

pub proof fn new_node_keeps_ancestors(before: [Size], after: [Size], node: Int, ancestor: Int) {
  require before.is_prefix_of(after), node < before.size
  claim is_under(after, node, ancestor) == is_under(before, node, ancestor)
  decreases max(node, 0)

  if 0 < node and before[node] < node {
    new_node_keeps_ancestors(before, after, before[node], ancestor)
  }
}

// Two nodes above the same one are on one path from the root.
pub proof fn ancestors_are_in_line(parents: [Size], node: Int, inner: Int, outer: Int) {
  require is_under(parents, node, inner), is_under(parents, node, outer), outer <= inner
  claim is_under(parents, inner, outer)
  decreases max(node, 0)

  if node != inner { ancestors_are_in_line(parents, parents[node], inner, outer) }
}

pub proof fn under_is_transitive(parents: [Size], node: Int, inner: Int, outer: Int) {
  require is_under(parents, node, inner), is_under(parents, inner, outer)
  claim is_under(parents, node, outer)
  decreases max(node, 0)

  if node != inner { under_is_transitive(parents, parents[node], inner, outer) }
}

// The child of `ancestor` that's on the way down to `node`.
pub spec fn child_toward(parents: [Size], node: Int, ancestor: Int) -> Int {
  require is_under(parents, node, ancestor), node != ancestor
  claim ancestor < result < parents.size
    and result > 0
    and parents[result] == ancestor
    and is_under(parents, node, result)
  decreases max(node, 0)

  if parents[node] == ancestor { node } else { child_toward(parents, parents[node], ancestor) }
}
