// Meets the model at the sizes that the other tests seldom draw: every case with few leaves, and
// random ones with many leaves, many trees or many leaves removed.

import concord { Place, Wanderer }
import random
import ./model { Plain }
import ./samples

fn check_comparison(first: Plain, second: Plain) {
  common = model.on_common_leaves([first, second])
  found = concord.compare(first.real(), second.real())
  expect found.distance == model.distance(common[0], common[1])
  expect found.percent == model.percent(found.distance, common[0].leaves, other_trees: 1)
  expect found.only_in_first == model.unshared(common[0], common[1])
  expect found.only_in_second == model.unshared(common[1], common[0])
}

fn check_wanderers(trees: [Plain], needed: Int) {
  common = model.on_common_leaves(trees)
  gains = common[0].leaves.map(name => Wanderer { name, gain: model.gain(common, needed, [name]) })
  found = concord.wanderers(trees.map(tree => tree.real()), :at_least(needed))
  expect found.leaves == gains.filter(leaf => leaf.gain > 0).sorted_by(leaf => -leaf.gain)
  expect found.agreed == model.agreed(common, needed).size
}

fn check_removal(trees: [Plain], needed: Int, max_leaves: Size) {
  common = model.on_common_leaves(trees)
  best = model.best_removal(common, needed, max_leaves)
  found = concord.best_removal(trees.map(tree => tree.real()), max_leaves, :at_least(needed))
  expect found.leaves == best and found.gain == model.gain(common, needed, best)
}

fn plain_places(distances: [Int], leaves: [Text], other_trees: Int) -> List<Place> {
  List.filled_by(distances.size, index => {
    distance = distances[index]
    Place { index, distance, percent: model.percent(distance, leaves, other_trees) }
  })
}

fn any_threshold(edit rng: random.Rng, trees: [Plain]) -> Int {
  rng.between(trees.size / 2 + 1, trees.size)
}

test "every pair of trees on five leaves is compared as the model does" {
  set_time_limit(120s)
  trees = samples.every_tree(samples.leaf_names(5))
  expect trees.size == 236
  for at, first in trees {
    for second in trees[at..] { check_comparison(first, second) }
  }
}

test "every three trees on four leaves have the model's wanderers" {
  set_time_limit(120s)
  trees = samples.every_tree(samples.leaf_names(4))
  for i, first in trees {
    for j in i..trees.size {
      for third in trees[j..] {
        for needed in [2, 3] { check_wanderers([first, trees[j], third], needed) }
      }
    }
  }
}

test "conflicts among many leaves agree with the model" (seed: u32) {
  set_time_limit(120s)
  var rng = random.new(seed)
  leaves = samples.leaf_names(rng.between(12, 70))
  trees = samples.rivals_on(edit rng, leaves, 2, restless_count: 6).map(tree => {
    Plain { ..tree, groups: tree.groups.filter(_ => rng.chance(0.7)) }
  })

  check_comparison(trees[0], trees[1])
}

test "the rankings and consensus of many trees agree with the model" (seed: u32) {
  set_time_limit(120s)
  var rng = random.new(seed)
  leaves = samples.leaf_names(rng.between(12, 40))
  trees = samples.rivals_on(edit rng, leaves, rng.between(9, 24), restless_count: 2)
  (common, real) = (model.on_common_leaves(trees), trees.map(tree => tree.real()))

  distances = common.map(tree => common.map(other => model.distance(tree, other)))
  to_first = plain_places(distances[0], common[0].leaves, other_trees: 1)
  to_all = plain_places(distances.map(row => row.sum()), common[0].leaves, trees.size - 1)
  expect concord.rank(real[0], real).places == to_first.sorted_by(place => place.distance)
  expect concord.rank_by_agreement(real).places == to_all.sorted_by(place => place.distance)

  needed = any_threshold(edit rng, trees)
  groups = concord.consensus(real, :at_least(needed)).groups()
  expect groups.map(group => group.leaves).sorted() == model.agreed(common, needed)
  expect groups.all(group => group.support == model.support(common, group.leaves))
}

test "the wanderers among many leaves agree with the model" (seed: u32) {
  set_time_limit(120s)
  var rng = random.new(seed)
  leaves = samples.leaf_names(rng.between(12, 40))
  trees = samples.rivals_on(edit rng, leaves, rng.between(2, 6), restless_count: 3)
  check_wanderers(trees, any_threshold(edit rng, trees))
}

test "the best removal from many trees agrees with the model" (seed: u32) {
  set_time_limit(120s)
  var rng = random.new(seed)
  leaves = samples.leaf_names(rng.between(6, 13))
  trees = samples.rivals_on(edit rng, leaves, rng.between(5, 12), restless_count: 3)
  check_removal(trees, any_threshold(edit rng, trees), max_leaves: 2)
}

test "the best removal of any number of leaves agrees with the model" (seed: u32) {
  set_time_limit(120s)
  var rng = random.new(seed)
  leaves = samples.leaf_names(rng.between(7, 9))
  trees = samples.rivals_on(edit rng, leaves, rng.between(2, 4), restless_count: 8)
  check_removal(trees, any_threshold(edit rng, trees), max_leaves: rng.between(4, leaves.size + 1))
}

test "five leaves that wander together are found, wherever their names sort" {
  pack = each("(a,b,c,d,e)", "(v,w,x,y,z)", "(a,k,m,o,z)")
  trees = concord.Tree.parse_all("(((((j,{pack}),l),n),p),q); (((((j,l),n),p),q),{pack});")
  expect concord.best_removal(trees, 4).gain == 0

  found = concord.best_removal(trees, 5)
  expect found.leaves == concord.Tree.parse(pack).leaves and found.gain == 2
}
