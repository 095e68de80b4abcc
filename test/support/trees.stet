// Builds the scripts' large trees. A *part* is the Newick text of a leaf or a subtree.

import concord { Tree }
import random

pub fn leaf_names(count: Size) -> List<Text> { List.filled_by(count, number => "n{number}") }

// Joins each part to all those before it, which makes the deepest tree that there is.
pub fn chain(parts: [Text]) -> Text {
  "{"(".repeat(parts.size - 1)}{parts[0]},{parts[1..].join("),")})"
}

// Joins some parts into a tree. The seed decides how, and whether it's deep and fully detailed.
pub fn joined(seed: Size, parts: [Text]) -> Text {
  var rng = random.new(seed), clusters = copy parts
  (is_deep, most_children) = (seed % 2 == 0, if seed % 4 < 2 { 2 } else { 5 })
  while clusters.size > 1 {
    children = List.filled_by(min(rng.between(2, most_children), clusters.size), child => {
      is_latest = is_deep and child == 0
      clusters.swap_remove(if is_latest { clusters.size - 1 } else { rng.below(clusters.size) })
    })

    clusters.push("({children.join(",")})")
  }

  clusters[0]
}

// Joins some parts into a deep tree, in the same way on every call, apart from a share of `unsure`
// nodes, whose three children `rng` joins in its own way.
pub fn joined_unsurely(edit rng: random.Rng, parts: [Text], unsure: F64) -> Text {
  var same = random.new(2), clusters = copy parts
  while clusters.size > 1 {
    width = if clusters.size > 2 and same.chance(unsure) { 3 } else { 2 }
    if same.chance(0.05) { same.shuffle(edit clusters) }
    var children = clusters.split_off(clusters.size - width)
    rng.shuffle(edit children)
    clusters.push("(({children[1..].join(",")}),{children[0]})")
  }

  clusters[0]
}

// Puts a subtree beside one of the parts.
pub fn hang(edit rng: random.Rng, edit parts: [Text], subtree: Str) {
  edit host = parts[rng.below(parts.size)]
  host = "({host},{subtree})"
}

// Repeats a pattern, with each number in turn for its `#`.
pub fn listed(count: Size, pattern: Str) -> Text {
  List.filled_by(count, number => pattern.replace("#", "{number}")).join(",")
}

// Makes a fully detailed tree as a clustering run does, by merging two random clusters at a time.
pub fn merged(edit rng: random.Rng, names: [Text]) -> Tree {
  var unmerged = List<Int>.filled_by(names.size, cluster => cluster), merges = List<(Int, Int)>()
  while unmerged.size > 1 {
    left = unmerged.swap_remove(rng.below(unmerged.size))
    right = unmerged.swap_remove(rng.below(unmerged.size))
    unmerged.push(names.size + merges.size)
    merges.push((left, right))
  }

  Tree.from_merges(names, merges)
}
