// Facts about the weights of a node's children.

part of links

pub proof fn weight_changes(parents: [Size], weights: [Int], changed: Int, weight: Int) {
  require weights.size == parents.size, 0 < changed < parents.size

  spec after = weights.with_item_at(changed, weight)
  claim every node in 0..parents.size {
    children_weight(parents, after, node) - children_weight(parents, weights, node)
      == if parents[changed] == node { weight - weights[changed] } else { 0 }
  } by {
    sum_differs_at(
      range_list(1, parents.size),
      changed - 1,
      child => if parents[child] == node { after[child] } else { 0 },
      child => if parents[child] == node { weights[child] } else { 0 },
    )
  }
}

proof fn root_weight_is_ignored(parents: [Size], a: [Int], b: [Int]) {
  require a.size == parents.size,
    b.size == parents.size,
    every node in 1..a.size { a[node] == b[node] }
  claim every node in 0..parents.size {
    children_weight(parents, a, node) == children_weight(parents, b, node)
  }
}
