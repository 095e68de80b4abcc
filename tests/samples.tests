// Trees to try the package and the model on: every small one, and random ones of several kinds.

import random
import ./model { Plain, plain }

// Every tree that there is on these leaves.
pub fn every_tree(leaves: [Text]) -> List<Plain> {
  var families: List<List<List<Text>>> = [[]]
  for group in plain(leaves, model.subsets(leaves, leaves.size)).groups {
    fitting = families.filter(family => not family.any(other => model.conflict(group, other)))
    families += fitting.map(family => family + [group])
  }

  families.map(family => plain(leaves, family))
}

pub fn leaf_names(count: Int) -> List<Text> { List.filled_by(count, number => "n{number}") }

// Joins two to four clusters at a time, until one is left.
pub fn random_tree(edit rng: random.Rng, leaves: [Text]) -> Plain {
  var clusters: List<List<Text>> = leaves.map(leaf => [leaf]), sets = List<List<Text>>()
  while clusters.size > 1 {
    rng.shuffle(edit clusters)
    width = if rng.chance(0.75) { 2 } else { rng.between(3, 4) }
    joined = clusters.split_off(max(clusters.size - width, 0)).flatten()
    sets.push(joined)
    clusters.push(joined)
  }

  plain(leaves, sets)
}

// Takes a leaf out, and puts it back inside or next to a random group, or next to another leaf.
fn with_leaf_moved(edit rng: random.Rng, tree: Plain, leaf: Str) -> Plain {
  rest = tree.without([leaf])
  target =
    rng.choice(rest.groups + rest.leaves.map(other => [other]) + [rest.leaves]) else return tree
  var sets = rest.groups.map(group => {
    if target.all(other => group.has(other)) { group + [leaf] } else { group }
  })

  sets.push(target + [leaf])
  if rng.chance(0.75) { sets.push(target) }
  plain(tree.leaves, sets)
}

pub fn rivals(edit rng: random.Rng, count: Int) -> List<Plain> {
  leaves = leaf_names(rng.between(1, 11))
  rivals_on(edit rng, leaves, count, restless_count: 3)
}

// Variations on one tree, since unrelated trees would share almost no groups. A few are unrelated
// all the same, and a few lack a leaf. All have the first leaf.
pub fn rivals_on(
  edit rng: random.Rng,
  leaves: [Text],
  count: Int,
  restless_count: Int,
) -> List<Plain> {
  base = random_tree(edit rng, leaves)
  restless = rng.sample(leaves, min(leaves.size, restless_count))
  var trees = List<Plain>()
  for _ in 0..count {
    var tree = if rng.chance(0.15) { random_tree(edit rng, leaves) } else { base }
    for leaf in restless {
      if rng.chance(0.5) { tree = with_leaf_moved(edit rng, tree, leaf) }
    }

    if rng.chance(0.1) and rng.choice(leaves[1..]) is some(lost) { tree = tree.without([lost]) }
    trees.push(tree)
  }

  trees
}

// Variations on one tree, in which whole groups wander as well as leaves. The tree is deep, so that
// a group can hide more groups than it holds. A few of the trees lack a leaf.
pub fn rivals_with_packs(edit rng: random.Rng, leaves: [Text], count: Int) -> List<Plain> {
  base = deep_tree(edit rng, leaves)
  packs = base.groups.filter(group => group.size <= 3)
  singles = rng.sample(leaves, min(leaves.size, rng.between(0, 3))).map(leaf => [leaf].list())
  restless = rng.sample(packs, min(packs.size, 3)) + singles
  var trees = List<Plain>()
  for _ in 0..count {
    var tree = base
    for pack in restless {
      if rng.chance(0.7) { tree = with_pack_moved(edit rng, tree, pack) }
    }

    if rng.chance(0.1) and rng.choice(leaves[1..]) is some(lost) { tree = tree.without([lost]) }
    trees.push(tree)
  }

  trees
}

// Variations on one deep tree, in which a category wanders. Each tree arranges it in its own way,
// and some take it apart.
pub fn rivals_with_category(edit rng: random.Rng, leaves: [Text], count: Int) -> List<Plain> {
  base = deep_tree(edit rng, leaves)
  category = rng.sample(leaves, leaves.size / 3)
  List.filled_by(count, _ => {
    var tree = with_pack_moved(edit rng, base, category)
    if rng.chance(0.3) {
      for leaf in category { tree = with_leaf_moved(edit rng, tree, leaf) }
    }

    tree
  })
}

// A chain of small trees, of one to three leaves each.
fn deep_tree(edit rng: random.Rng, leaves: [Text]) -> Plain {
  var order = copy leaves, sets = List<List<Text>>(), start = 0
  rng.shuffle(edit order)
  while start < order.size {
    end = min(start + if rng.chance(0.6) { 1 } else { rng.between(2, 3) }, order.size)
    sets += random_tree(edit rng, order[start..end]).groups + [order[start..end], order[..end]]
    start = end
  }

  plain(leaves, sets)
}

// Takes some leaves out, and puts them back as a group, next to a random group or leaf.
fn with_pack_moved(edit rng: random.Rng, tree: Plain, pack: [Text]) -> Plain {
  rest = tree.without(pack)
  target = rng.choice(rest.groups + rest.leaves.map(other => [other])) else return tree
  sets = rest.groups.map(group => {
    if target.all(other => group.has(other)) { group + pack } else { group }
  })

  plain(tree.leaves, sets + [target, target + pack, pack] + random_tree(edit rng, pack).groups)
}

// How many of the trees have to have a group, from just over half to all.
pub fn any_threshold(edit rng: random.Rng, tree_count: Int) -> Int {
  rng.between(tree_count / 2 + 1, tree_count)
}
