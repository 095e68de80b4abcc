// How close trees are to each other.

part of concord

pub data Comparison {
  // The number of groups that are in just one of the trees (the Robinson-Foulds distance).
  distance: Int,
  // The number of groups that are in both.
  shared: Int,
  left_out: List<Text>,
}

// Counts the groups on which two trees agree and disagree.
pub fn compare(first: Tree, second: Tree) -> Comparison fails Problem {
  aligned = align([first, second])
  census = Census.of(aligned.shapes)
  Comparison {
    distance: census.distance(0, 1),
    shared: census.shared(0, 1),
    left_out: aligned.left_out,
  }
}
