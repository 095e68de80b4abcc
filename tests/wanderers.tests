import concord { Tree, Wanderer }
import random
import ./model

test "a leaf that crosses the tree hides every group on its way" {
  trees = Tree.parse_all("((((a,x),b),c),(d,e)); (((a,b),c),((d,x),e));")
  found = concord.wanderers(trees)
  expect found.agreed == 0
  expect found.leaves == [Wanderer { name: "x", gain: 3 }]
}

test "trees that agree have no wanderers" {
  tree = Tree.parse(each("a", "(a,b)", "((a,b),c)", "(((a,b),c),(d,e))"))
  expect concord.wanderers([tree, tree]).leaves.is_empty()
}

test "wanderers need trees and a threshold over half" {
  expect concord.wanderers([]) fails :no_trees
  expect concord.wanderers([Tree.parse("(a,b)")], :at_least(0)) fails :bad_threshold(0)
}

test "the wanderers are those that the model finds by removing each leaf" (seed: u32) {
  var rng = random.new(seed)
  trees = model.rivals(edit rng, rng.between(1, 7))
  common = model.on_common_leaves(trees)
  needed = rng.between(trees.size / 2 + 1, trees.size)
  expected =
    common[0].leaves.map(name => Wanderer { name, gain: model.gain(common, needed, [name]) })

  found = concord.wanderers(trees.map(tree => tree.real()), :at_least(needed))
  expect found.leaves == expected.filter(leaf => leaf.gain > 0).sorted_by(leaf => -leaf.gain)
  expect found.agreed == model.agreed(common, needed).size
  expect found.left_out == model.left_out(trees)
}
