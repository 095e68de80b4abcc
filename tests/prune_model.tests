// Prunes random trees, and checks the answers against the model and against the other calls.

import concord { Pruning, Tree }
import random
import ./checks
import ./model { Plain }
import ./samples

data Question { trees: List<Plain>, needed: Int, protected: List<Text>, limit: Size? }

fn any_question(edit rng: random.Rng, leaf_count: Int, tree_count: Int) -> Question {
  leaves = samples.leaf_names(leaf_count)
  trees = if rng.chance(0.75) {
    samples.rivals_with_packs(edit rng, leaves, tree_count)
  } else {
    samples.rivals_on(edit rng, leaves, tree_count, restless_count: 5)
  }

  common = model.on_common_leaves(trees)[0].leaves
  Question {
    needed: samples.any_threshold(edit rng, tree_count),
    protected: if rng.chance(0.3) { common.filter(_ => rng.chance(0.2)) } else { [] },
    limit: if rng.chance(0.3) { rng.between(0, 5) } else { none },
    trees,
  }
}

fn Question.answer(self) -> Pruning {
  concord.prune(@trees.map(tree => tree.real()), :at_least(@needed), @protected, @limit)
}

fn Question.check_against_model(self) -> Pruning {
  common = model.on_common_leaves(@trees)
  (steps, removed) = model.prune(common, @needed, @protected, @limit)
  found = @answer()
  expect found.steps == steps
  expect found.removed == removed
  expect found.agreed_before == model.agreed(common, @needed).size
  expect found.agreed_after == found.agreed_before + steps.sum(step => step.gain)
  expect found.left_out == model.left_out(@trees)

  kept = common.map(tree => tree.without(removed.map(leaf => leaf.name)))
  checks.consensus_of(found.consensus, kept, @needed)
  found
}

test "prunings with every kind of step agree with the model" {
  set_time_limit(120s)
  var rng = random.new(1), group_removals = 0, returns = 0
  for _ in 0..1500 {
    question = any_question(edit rng, rng.between(9, 20), rng.between(2, 3))
    steps = question.check_against_model().steps
    group_removals += steps.count(step => step.leaves.size > 1)
    returns += steps.count(step => step.action is :put_back)
  }

  // The rarer steps have to come up often enough to count as tested.
  expect group_removals >= 200 and returns >= 25
}

test "a pruning of few or many leaves and trees agrees with the model" (seed: u32) {
  set_time_limit(120s)
  var rng = random.new(seed)
  _ = any_question(edit rng, rng.between(1, 24), rng.between(1, 8)).check_against_model()
}

test "prunings of a category, whole or scattered, agree with the model" {
  set_time_limit(120s)
  var rng = random.new(1), scattered = 0
  for _ in 0..400 {
    tree_count = rng.between(2, 6)
    trees =
      samples.rivals_with_category(edit rng, samples.leaf_names(rng.between(12, 20)), tree_count)
    needed = samples.any_threshold(edit rng, tree_count)
    removed = Question { trees, needed, protected: [], limit: none }.check_against_model().removed
    if 1 < Set.of(removed.map(leaf => leaf.homes)).size < removed.size { scattered += 1 }
  }

  // Often enough, some of the removed leaves share their homes, and others don't.
  expect scattered >= 20
}

test "a caller who takes the leaves out finds nothing more to gain" (seed: u32) {
  set_time_limit(120s)
  var rng = random.new(seed)
  question = any_question(edit rng, rng.between(5, 30), rng.between(2, 12))
  (found, trees) = (question.answer(), question.trees.map(tree => tree.real()))
  out = found.removed.map(leaf => leaf.name)
  expect found.consensus == consensus_without(trees, question.needed, out)

  for leaf in found.removed {
    with_leaf = consensus_without(trees, question.needed, out.filter(other => other != leaf.name))
    expect leaf.cost > 0 and with_leaf.tree.group_count() == found.agreed_after - leaf.cost
    expect leaf.homes.sum(home => home.tree_count) == trees.size
  }

  kept = found.consensus.tree
  for more in kept.groups() + kept.leaves.map(leaf => [leaf].list()) {
    if more.size < kept.leaves.size and question.allows(out + more) {
      after = consensus_without(trees, question.needed, out + more)
      expect after.tree.group_count() <= found.agreed_after
    }
  }

  var so_far = Set<Text>()
  for step in found.steps {
    match step.action {
      :removed => so_far.extend(step.leaves)
      :put_back => so_far.retain(leaf => not step.leaves.has(leaf))
    }

    expect question.allows(so_far.keys())
  }

  expect so_far == Set.of(out)
}

fn consensus_without(trees: [Tree], needed: Int, out: [Text]) -> concord.Consensus {
  concord.consensus(trees.map(tree => tree.without(out)), :at_least(needed))
}

fn Question.allows(self, out: [Text]) -> Bool {
  out.size <= (@limit else out.size) and not out.any(leaf => @protected.has(leaf))
}
