import concord { Tree }
import random
import ./model
import ./samples

test "a tree lists its leaves and groups in order" {
  tree = Tree.from_groups(["e", "d", "c", "b", "a"], [["d", "b"], ["e", "a"], ["c", "b", "d"]])
  expect tree.leaves == ["a", "b", "c", "d", "e"]
  expect tree.groups() == [["a", "e"], ["b", "c", "d"], ["b", "d"]]
  expect tree.group_count() == 3
}

test "sets that every tree has, and repeats, add nothing" {
  leaves: List<Text> = ["a", "b", "c"]
  tree = Tree.from_groups(leaves, [[], ["c"], leaves, ["a", "b"], ["b", "a", "b"]])
  expect tree.groups() == [["a", "b"]]
  expect Tree.from_groups(["a"], [["a"]]).group_count() == 0
}

test "what isn't a tree is refused" {
  expect Tree.from_groups([], []) fails :no_leaves
  expect Tree.from_groups(["a", ""], []) fails :empty_name
  expect Tree.from_groups(["a", "b", "a"], [["a", "b"]]) fails :repeated_leaf("a")
  expect Tree.from_groups(["a", "b"], [["a", "z"]]) fails :unknown_leaf("z")
  expect Tree.from_groups(["a", "b", "c"], [["a", "b"], ["b", "c"]]) fails :conflicting_group(1)
}

test "a tree has the groups that it was given, in whatever order they came" (seed: u32) {
  var rng = random.new(seed)
  plain = samples.random_tree(edit rng, samples.leaf_names(rng.between(1, 14)))
  var leaves = copy plain.leaves, groups = copy plain.groups
  rng.shuffle(edit leaves)
  rng.shuffle(edit groups)
  for edit group in groups { rng.shuffle(edit group) }

  tree = Tree.from_groups(leaves, groups)
  expect tree.leaves == plain.leaves and tree.groups().sorted() == plain.groups
  expect tree == plain.real()
}

test "trees with different groups aren't equal" (seed: u32) {
  var rng = random.new(seed)
  first = samples.random_tree(edit rng, samples.leaf_names(4))
  second = samples.random_tree(edit rng, samples.leaf_names(4))
  expect (first.real() == second.real()) == (first == second)
}

test "a clustering run makes a tree, even if it stopped early" {
  leaves: List<Text> = ["e", "d", "c", "b", "a"]
  expect Tree.from_merges(leaves, [(0, 2), (4, 3), (1, 5), (6, 7)]).newick() == "((a,b),((c,e),d));"
  expect Tree.from_merges(leaves, [(0, 2), (5, 1)]).newick() == "(a,b,((c,e),d));"
  expect Tree.from_merges(leaves, []).newick() == "(a,b,c,d,e);"
}

test "a merge needs two clusters that exist and aren't merged yet" {
  second = each((0, 2), (2, 2), (2, 4), (-1, 2), (3, Int.max_value()))
  expect Tree.from_merges(["a", "b", "c"], [(0, 1), second]) fails :bad_merge(1)
}

test "each merge makes a group of both its clusters' leaves" (seed: u32) {
  var rng = random.new(seed)
  leaves = samples.leaf_names(rng.between(1, 14))
  var clusters: List<List<Text>> = leaves.map(leaf => [leaf])
  var unmerged = List.filled_by(leaves.size, cluster => Int(cluster)), merges = List<(Int, Int)>()
  for _ in 0..rng.below(leaves.size) {
    left = unmerged.remove(rng.below(unmerged.size))
    right = unmerged.remove(rng.below(unmerged.size))
    merges.push((left, right))
    unmerged.push(clusters.size)
    clusters.push(clusters[left] + clusters[right])
  }

  expect Tree.from_merges(leaves, merges).groups().sorted() == model.plain(leaves, clusters).groups
}

test "removing leaves merges and dissolves groups" {
  tree = Tree.parse("(((a,b),c),(d,e))")
  expect tree.without(["c"]).newick() == "((a,b),(d,e));"
  expect tree.without(["d", "e", "stranger"]).newick() == "((a,b),c);"
  expect tree.restricted_to(["e", "a", "c", "stranger"]).newick() == "((a,c),e);"
  expect tree.restricted_to(["stranger"]) fails :no_leaves
  expect tree.without(tree.leaves) fails :no_leaves
}

test "a restricted tree has what's left of each group" (seed: u32) {
  var rng = random.new(seed)
  plain = samples.random_tree(edit rng, samples.leaf_names(rng.between(1, 14)))
  removed = rng.sample(plain.leaves, rng.below(plain.leaves.size))
  expected = plain.without(removed)
  expect plain.real().without(removed) == expected.real()
  expect plain.real().restricted_to(expected.leaves) == expected.real()
}
