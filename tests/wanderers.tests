import concord { Tree, Wanderer }
import random
import ./checks
import ./samples

test "a leaf that crosses the tree hides every group on its way" {
  trees = Tree.parse_all("((((a,x),b),c),(d,e)); (((a,b),c),((d,x),e));")
  found = concord.wanderers(trees)
  expect found.agreed == 0
  expect found.leaves == [Wanderer { name: "x", gain: 3 }]
}

test "trees that agree have no wanderers" {
  tree = Tree.parse(each("a", "(a,b)", "((a,b),c)", "(((a,b),c),(d,e))"))
  expect concord.wanderers([tree, tree]).leaves.is_empty()
}

test "a majority is enough, unless another threshold is asked for" {
  trees = Tree.parse_all("((((a,x),b),c),(d,e)); (((a,b),c),((d,x),e)); (a,b,c,d,e,x);")
  expect concord.wanderers(trees).leaves == [Wanderer { name: "x", gain: 3 }]
  expect concord.wanderers(trees, :unanimous).leaves.is_empty()
  expect concord.best_removal(trees, 1).leaves == ["x"]
  expect concord.best_removal(trees, 1, :unanimous).leaves.is_empty()
}

test "wanderers need trees and a threshold over half" {
  expect concord.wanderers([]) fails :no_trees
  expect concord.wanderers([Tree.parse("(a,b)")], :at_least(0)) fails :bad_threshold(0)
}

test "the wanderers are those that the model finds by removing each leaf" (seed: u32) {
  var rng = random.new(seed)
  trees = samples.rivals(edit rng, rng.between(1, 7))
  checks.wanderers(trees, samples.any_threshold(edit rng, trees.size))
}

test "leaves that wander together are only found together" {
  trees = Tree.parse_all("((((a,(x,y)),b),c),(d,e)); (((a,b),c),((d,(x,y)),e));")
  expect concord.wanderers(trees).leaves.is_empty()
  expect concord.best_removal(trees, each(0, 1)).leaves.is_empty()

  found = concord.best_removal(trees, each(2, 3, 1 << 40))
  expect found.leaves == ["x", "y"] and found.agreed == 1 and found.gain == 2
}

test "the best removal is the one that the model finds by trying every set" (seed: u32) {
  var rng = random.new(seed)
  trees = samples.rivals(edit rng, rng.between(2, 4))
  needed = samples.any_threshold(edit rng, trees.size)
  checks.best_removal(trees, needed, max_leaves: rng.between(0, 3))
}

test "removing the leaves gives a consensus with the promised number of groups" (seed: u32) {
  var rng = random.new(seed)
  trees = samples.rivals(edit rng, rng.between(2, 7)).map(tree => tree.real())
  found = concord.best_removal(trees, 2)
  after = concord.consensus(trees.map(tree => tree.without(found.leaves)))
  expect after.tree.group_count() == concord.consensus(trees).tree.group_count() + found.gain
}
