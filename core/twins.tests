test "leaves are twins if they hang from the same node, or from the same branch" {
  // This is (((((0,1,(2,3),4),5),6),7),8), in which 0, 1 and 7 are kept.
  shape =
    Shape.of(Links { leaf_parents: [4, 4, 5, 5, 4, 3, 2, 1, 0], node_parents: [0, 0, 1, 2, 3, 4] })
  expect first_twin_of_each([shape], [0, 1, 7], [2, 3, 4, 5, 6, 8]) == [0, 0, 0, 3, 3, 5]
}

test "twins have to be together in every shape" {
  // These are (0,1,2,3,4) and ((0,3),1,2,4).
  flat = Shape.of(Links { leaf_parents: [0, 0, 0, 0, 0] })
  paired = Shape.of(Links { leaf_parents: [1, 0, 0, 1, 0], node_parents: [0, 0] })
  expect first_twin_of_each([flat], [0, 1], [2, 3, 4]) == [0, 0, 0]
  expect first_twin_of_each([flat, paired], [0, 1], [2, 3, 4]) == [0, 1, 0]
}
