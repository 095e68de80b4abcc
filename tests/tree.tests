import concord { Tree }
import random
import ./model

test "a tree lists its leaves and groups in order" {
  tree = Tree.from_groups(["e", "d", "c", "b", "a"], [["d", "b"], ["e", "a"], ["c", "b", "d"]])
  expect tree.leaves == ["a", "b", "c", "d", "e"]
  expect tree.groups() == [["a", "e"], ["b", "c", "d"], ["b", "d"]]
  expect tree.group_count() == 3
}

test "sets that every tree has, and repeats, add nothing" {
  leaves: List<Text> = ["a", "b", "c"]
  tree = Tree.from_groups(leaves, [[], ["c"], leaves, ["a", "b"], ["b", "a", "b"]])
  expect tree.groups() == [["a", "b"]]
  expect Tree.from_groups(["a"], [["a"]]).group_count() == 0
}

test "what isn't a tree is refused" {
  expect Tree.from_groups([], []) fails :no_leaves
  expect Tree.from_groups(["a", ""], []) fails :empty_name
  expect Tree.from_groups(["a", "b", "a"], [["a", "b"]]) fails :repeated_leaf("a")
  expect Tree.from_groups(["a", "b"], [["a", "z"]]) fails :unknown_leaf("z")
  expect Tree.from_groups(["a", "b", "c"], [["a", "b"], ["b", "c"]]) fails :conflicting_group(1)
}

test "a tree has the groups that it was given, in whatever order they came" (seed: u32) {
  var rng = random.new(seed)
  plain = model.random_tree(edit rng, model.leaf_names(rng.between(1, 14)))
  var leaves = copy plain.leaves, groups = copy plain.groups
  rng.shuffle(edit leaves)
  rng.shuffle(edit groups)
  for edit group in groups { rng.shuffle(edit group) }

  tree = Tree.from_groups(leaves, groups)
  expect tree.leaves == plain.leaves and tree.groups().sorted() == plain.groups
  expect tree == plain.real()
}

test "trees with different groups aren't equal" (seed: u32) {
  var rng = random.new(seed)
  first = model.random_tree(edit rng, model.leaf_names(4))
  second = model.random_tree(edit rng, model.leaf_names(4))
  expect (first.real() == second.real()) == (first == second)
}
