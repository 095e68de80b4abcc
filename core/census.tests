import ./links { Links }

test "a group is the same set in every shape, however its leaves are arranged inside it" {
  // These are (((0,1),2),3), ((0,(1,2)),3) and ((0,1),(2,3)).
  census = Census.of([
    Shape.of(Links { leaf_parents: [2, 2, 1, 0], node_parents: [0, 0, 1] }),
    Shape.of(Links { leaf_parents: [1, 2, 2, 0], node_parents: [0, 0, 1] }),
    Shape.of(Links { leaf_parents: [1, 1, 2, 2], node_parents: [0, 0, 0] }),
  ])

  expect census.groups[0][0] == census.groups[1][0] and census.groups[0][1] == census.groups[2][0]
  expect census.groups.map(sets => sets.map(set => census.supports[set]))
    == [[2, 2], [2, 1], [2, 1]]
}
