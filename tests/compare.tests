import concord { Tree }
import random
import ./model

test "shared and unshared groups are counted" {
  found = concord.compare(Tree.parse("(((a,b),c),(d,e))"), Tree.parse("((e,d),(a,(c,b)))"))
  expect found.shared == 2 and found.distance == 2 and found.left_out.is_empty()
}

test "trees are compared on their common leaves, and the others are named" {
  found = concord.compare(Tree.parse("(((a,z),b),(c,d))"), Tree.parse("((a,b),(c,(d,y)))"))
  expect found.shared == 2 and found.distance == 0 and found.left_out == ["y", "z"]
}

test "trees with no leaf in common can't be compared" {
  expect concord.compare(Tree.parse("(a,b)"), Tree.parse("(c,d)")) fails :no_common_leaves
}

test "a comparison agrees with the model" (seed: u32) {
  var rng = random.new(seed)
  trees = model.rivals(edit rng, 2)
  common = model.on_common_leaves(trees)
  (first, second) = (common[0], common[1])

  found = concord.compare(trees[0].real(), trees[1].real())
  expect found.distance == model.distance(first, second)
  expect (found.distance == 0) == (first.groups == second.groups)
  expect found.shared == first.groups.count(group => second.groups.has(group))
  expect found.left_out == model.left_out(trees)
}
