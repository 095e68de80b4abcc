// Meets the model at the sizes that the other tests seldom draw: every case with few leaves, and
// random ones with many leaves, many trees or many leaves removed.

import concord
import random
import ./checks
import ./model { Plain }
import ./samples

test "every pair of trees on five leaves is compared as the model does" {
  set_time_limit(120s)
  trees = samples.every_tree(samples.leaf_names(5))
  expect trees.size == 236
  for at, first in trees {
    for second in trees[at..] { checks.comparison(first, second) }
  }
}

test "every three trees on four leaves have the model's wanderers" {
  set_time_limit(120s)
  trees = samples.every_tree(samples.leaf_names(4))
  for i, first in trees {
    for j in i..trees.size {
      for third in trees[j..] {
        for needed in [2, 3] { checks.wanderers([first, trees[j], third], needed) }
      }
    }
  }
}

test "conflicts among many leaves agree with the model" (seed: u32) {
  set_time_limit(120s)
  var rng = random.new(seed)
  leaves = samples.leaf_names(rng.between(12, 70))
  trees = samples.rivals_on(edit rng, leaves, 2, restless_count: 6).map(tree => {
    Plain { ..tree, groups: tree.groups.filter(_ => rng.chance(0.7)) }
  })

  checks.comparison(trees[0], trees[1])
}

test "the rankings and consensus of many trees agree with the model" (seed: u32) {
  set_time_limit(120s)
  var rng = random.new(seed)
  leaves = samples.leaf_names(rng.between(12, 40))
  trees = samples.rivals_on(edit rng, leaves, rng.between(9, 24), restless_count: 2)
  checks.ranking(trees[0], trees)
  checks.ranking_by_agreement(trees)
  checks.consensus(trees, samples.any_threshold(edit rng, trees.size))
}

test "the wanderers among many leaves agree with the model" (seed: u32) {
  set_time_limit(120s)
  var rng = random.new(seed)
  leaves = samples.leaf_names(rng.between(12, 40))
  trees = samples.rivals_on(edit rng, leaves, rng.between(2, 6), restless_count: 3)
  checks.wanderers(trees, samples.any_threshold(edit rng, trees.size))
}

test "the best removal from many trees agrees with the model" (seed: u32) {
  set_time_limit(120s)
  var rng = random.new(seed)
  leaves = samples.leaf_names(rng.between(6, 13))
  trees = samples.rivals_on(edit rng, leaves, rng.between(5, 12), restless_count: 3)
  checks.best_removal(trees, samples.any_threshold(edit rng, trees.size), max_leaves: 2)
}

test "the best removal of any number of leaves agrees with the model" (seed: u32) {
  set_time_limit(120s)
  var rng = random.new(seed)
  leaves = samples.leaf_names(rng.between(7, 9))
  trees = samples.rivals_on(edit rng, leaves, rng.between(2, 4), restless_count: 8)
  checks.best_removal(
    trees,
    samples.any_threshold(edit rng, trees.size),
    max_leaves: rng.between(4, leaves.size + 1),
  )
}

test "five leaves that wander together are found, wherever their names sort" {
  pack = each("(a,b,c,d,e)", "(v,w,x,y,z)", "(a,k,m,o,z)")
  trees = concord.Tree.parse_all("(((((j,{pack}),l),n),p),q); (((((j,l),n),p),q),{pack});")
  expect concord.best_removal(trees, 4).gain == 0

  found = concord.best_removal(trees, 5)
  expect found.leaves == concord.Tree.parse(pack).leaves and found.gain == 2
}
