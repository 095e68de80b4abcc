import ./links { Links }

test "only a group whose removal would make a new one is promising" {
  // These are (((0,(1,2)),3),(4,5)) and ((0,3),((1,2),(4,5))), which agree on (1,2) and (4,5).
  shapes = [
    Shape.of(Links { leaf_parents: [2, 3, 3, 1, 4, 4], node_parents: [0, 0, 1, 2, 0] }),
    Shape.of(Links { leaf_parents: [1, 3, 3, 1, 4, 4], node_parents: [0, 0, 0, 2, 2] }),
  ]

  consensus = Shape.of(Links { leaf_parents: [0, 1, 1, 0, 2, 2], node_parents: [0, 0, 0] })
  expect promising(shapes, 2, consensus, [0, 1]) == [0]
  expect promising(shapes, 2, consensus, [1]).is_empty()
}

test "a group that one shape scatters can be promising" {
  // Two shapes are ((1,2),0,3,4), with (0,3) in one. The third is (((0,1),3),(2,4)).
  consensus = Shape.of(Links { leaf_parents: [0, 1, 1, 0, 0], node_parents: [0, 0] })
  shapes = [
    consensus,
    Shape.of(Links { leaf_parents: [2, 1, 1, 2, 0], node_parents: [0, 0, 0] }),
    Shape.of(Links { leaf_parents: [2, 2, 3, 1, 3], node_parents: [0, 0, 1, 0] }),
  ]

  expect promising(shapes, 2, consensus, [0]) == [0]
  expect promising([consensus, consensus, shapes[2]], 2, consensus, [0]).is_empty()
}
