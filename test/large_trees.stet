// Runs every call on large trees whose answers are known, and prints how long each takes.
import concord { Tree }
import random
import ./support/running { check, timed }
import ./support/trees { chain, leaf_names, merged }

fn main() {
  chains(100_000)
  unrelated(leaf_count: 100_000, tree_count: 4)
  unrelated(leaf_count: 1_000, tree_count: 500)
  wandering_pair(500)
}

// The deepest trees that there are. A leaf at the bottom of one is at the top of the other.
fn chains(length: Size) {
  Console.print("two chains of {length} leaves")
  names = leaf_names(length)
  texts = [chain(["x"] + names), chain(names + ["x"])]
  trees = timed("parse", () => texts.map(text => Tree.parse(text)))
  check(timed("write and read back", () => Tree.parse(trees[0].newick())) == trees[0])

  pair = timed("compare", () => concord.compare(trees[0], trees[1]))
  check(pair.shared == 0 and pair.only_in_first.conflicting == length - 1)
  check(pair.percent == 100)
  check(
    timed("consensus", () => concord.consensus([trees[1], trees[0], trees[0]])).tree == trees[0]
  )

  found = timed("wanderers", () => concord.wanderers(trees))
  check(found.leaves == [concord.Wanderer { name: "x", gain: length - 2 }])

  pruning = timed("prune", () => concord.prune(trees))
  check(pruning.removed.map(leaf => (leaf.name, leaf.cost)) == [("x", length - 2)])
  check(pruning.removed[0].homes.map(home => home.leaves.size) == [1, length])
}

// Trees that share almost no groups, which takes the most memory.
fn unrelated(leaf_count: Size, tree_count: Size) {
  Console.print("{tree_count} unrelated trees of {leaf_count} leaves")
  var rng = random.new(1)
  names = leaf_names(leaf_count)
  trees = timed("from_merges", () => List.filled_by(tree_count, _ => merged(edit rng, names)))

  pair = timed("compare", () => concord.compare(trees[0], trees[1]))
  check(pair.distance == 2 * (leaf_count - 2 - pair.shared))
  closest = timed("rank", () => concord.rank(trees[2], trees)).places
  check(closest[0].index == 2 and closest[0].percent == 0 and closest[1].percent >= 99)
  typical = timed("rank_by_agreement", () => concord.rank_by_agreement(trees)).places
  check(typical.size == tree_count and typical.all(place => place.percent == 100))
  check(timed("consensus", () => concord.consensus(trees)).tree.group_count() == 0)
  check(timed("wanderers", () => concord.wanderers(trees)).agreed == 0)
}

fn wandering_pair(length: Size) {
  Console.print("two chains of {length} leaves, with two that wander")
  names = leaf_names(length)
  trees = [chain(["x", "y"] + names), chain(names + ["x", "y"])].map(text => Tree.parse(text))
  found = timed("best_removal", () => concord.best_removal(trees, 2))
  check(found.leaves == ["x", "y"] and found.gain == length - 2)
}
