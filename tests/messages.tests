import concord { InvalidTree, Problem }

test "each refusal says what was wrong" {
  expect "{InvalidTree.no_leaves}" == "a tree needs at least one leaf"
  expect "{InvalidTree.empty_name}" == "a leaf has no name"
  expect "{InvalidTree.unknown_leaf("z")}" == "a group has 'z', which isn't one of the leaves"
  expect "{InvalidTree.conflicting_group(2)}".starts_with("group 2 overlaps another")
  expect "{InvalidTree.bad_merge(3)}".starts_with("merge 3 uses a cluster")
  expect "{Problem.no_trees}" == "there are no trees"
  expect "{Problem.no_common_leaves}" == "no leaf is in all of the trees"
  expect "{Problem.bad_threshold(1)}".starts_with("a support of 1 has to be over half")
  expect "{Problem.bad_protected_leaf("q")}" == "the protected leaf 'q' isn't in all of the trees"
}
