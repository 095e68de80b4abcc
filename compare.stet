// How close trees are to each other.

part of concord

pub data Comparison {
  // The number of groups that are in just one of the trees (the Robinson-Foulds distance).
  distance: Int,
  // The number of groups that are in both.
  shared: Int,
  only_in_first: Unshared,
  only_in_second: Unshared,
  left_out: List<Text>,
}

// How many of a tree's groups the other tree lacks, and why.
pub data Unshared {
  // Those that overlap a group of the other tree, where neither group holds the other.
  conflicting: Int,
  // Those that the other tree could take on, since it's only less detailed there.
  compatible: Int,
}

// Counts the groups on which two trees agree and disagree.
pub fn compare(first: Tree, second: Tree) -> Comparison fails Problem {
  aligned = align([first, second])
  census = Census.of(aligned.shapes)
  shared = census.shared(0, 1)
  Comparison {
    distance: census.distance(0, 1),
    shared,
    only_in_first: unshared(aligned.shapes[0], aligned.shapes[1], shared),
    only_in_second: unshared(aligned.shapes[1], aligned.shapes[0], shared),
    left_out: aligned.left_out,
  }
}

fn unshared(shape: Shape, rival: Shape, shared: Int) -> Unshared {
  conflicting = conflicts.count(shape, rival)
  Unshared { conflicting, compatible: shape.groups.size - shared - conflicting }
}
