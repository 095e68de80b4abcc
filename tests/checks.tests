// Each check asks the package one question, and compares every field of its answer with the model.

import concord { Consensus, Tree, Wanderer }
import ./model { Plain }

pub fn comparison(first: Plain, second: Plain) {
  common = model.on_common_leaves([first, second])
  (ours, theirs) = (common[0], common[1])
  found = concord.compare(first.real(), second.real())
  expect found.distance == model.distance(ours, theirs)
  expect (found.distance == 0) == (ours.groups == theirs.groups)
  expect found.percent == model.percent(found.distance, ours.leaves, other_trees: 1)
  expect found.shared == ours.groups.count(group => theirs.groups.has(group))
  expect found.only_in_first == model.unshared(ours, theirs)
  expect found.only_in_second == model.unshared(theirs, ours)
  expect found.left_out == model.left_out([first, second])
}

pub fn ranking(reference: Plain, trees: [Plain]) {
  common = model.on_common_leaves([reference] + trees)
  distances = common[1..].map(tree => model.distance(common[0], tree))
  found = concord.rank(reference.real(), trees.map(tree => tree.real()))
  expect found.places == model.places(distances, common[0].leaves, other_trees: 1)
  expect found.left_out == model.left_out([reference] + trees)
}

pub fn ranking_by_agreement(trees: [Plain]) {
  common = model.on_common_leaves(trees)
  totals = common.map(tree => common.sum(other => model.distance(tree, other)))
  found = concord.rank_by_agreement(trees.map(tree => tree.real()))
  expect found.places == model.places(totals, common[0].leaves, trees.size - 1)
  expect found.left_out == model.left_out(trees)
}

pub fn consensus(trees: [Plain], needed: Int) {
  found = concord.consensus(trees.map(tree => tree.real()), :at_least(needed))
  consensus_of(found, model.on_common_leaves(trees), needed)
  expect found.left_out == model.left_out(trees)
}

// Checks a consensus that's already built, against trees that have just its leaves.
pub fn consensus_of(found: Consensus, trees: [Plain], needed: Int) {
  groups = found.groups()
  expect found.tree.leaves == trees[0].leaves
  expect groups.map(group => group.leaves).sorted() == model.agreed(trees, needed)
  expect groups.all(group => group.support == model.support(trees, group.leaves))
  expect Tree.parse(found.newick()) == found.tree
}

pub fn wanderers(trees: [Plain], needed: Int) {
  common = model.on_common_leaves(trees)
  gains = common[0].leaves.map(name => Wanderer { name, gain: model.gain(common, needed, [name]) })
  found = concord.wanderers(trees.map(tree => tree.real()), :at_least(needed))
  expect found.leaves == gains.filter(leaf => leaf.gain > 0).sorted_by(leaf => -leaf.gain)
  expect found.agreed == model.agreed(common, needed).size
  expect found.left_out == model.left_out(trees)
}

pub fn best_removal(trees: [Plain], needed: Int, max_leaves: Size) {
  common = model.on_common_leaves(trees)
  best = model.best_removal(common, needed, max_leaves)
  found = concord.best_removal(trees.map(tree => tree.real()), max_leaves, :at_least(needed))
  expect found.leaves == best and found.gain == model.gain(common, needed, best)
  expect found.agreed == model.agreed(common, needed).size
  expect found.left_out == model.left_out(trees)
}
