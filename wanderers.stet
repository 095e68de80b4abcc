// The leaves that keep trees from agreeing.

part of concord

pub data Wanderers {
  // How many groups are agreed with all the common leaves in place.
  agreed: Int,
  // The greatest gain is first, and leaves that tie are in ascending order.
  leaves: List<Wanderer>,
  left_out: List<Text>,
}

// `gain` is how many more groups would be agreed without this one leaf.
pub data Wanderer { name: Text, gain: Int }

// Finds each leaf whose removal alone would let more groups agree. The gains don't add up, since
// two leaves may stand in the way of the same group.
pub fn wanderers(trees: [Tree], threshold: Threshold = :majority) -> Wanderers fails Problem {
  aligned = align(trees)
  measured = gains.measure(aligned.shapes, threshold.trees_needed(trees.size))

  var leaves = List<Wanderer>()
  for leaf, gain in measured.of_leaves {
    if gain > 0 { leaves.push(Wanderer { name: aligned.leaves[leaf], gain }) }
  }

  leaves.sort_by_int(leaf => -leaf.gain)
  Wanderers { agreed: measured.agreed, leaves, left_out: aligned.left_out }
}

pub data Removal {
  // In ascending order. There are none if no removal would help.
  leaves: List<Text>,
  // How many groups are agreed with all the common leaves in place.
  agreed: Int,
  // How many more would be without these leaves.
  gain: Int,
  left_out: List<Text>,
}

// Finds the set of at most `max_leaves` leaves whose removal would let the most groups agree. That
// catches leaves which wander together, where removing just one gains nothing. Of sets that tie, it
// returns the smallest, and then the first by name.
//
// Careful: the search is exact, so each leaf allowed after the first multiplies its time by up to
// the number of leaves.
pub fn best_removal(trees: [Tree], max_leaves: Size, threshold: Threshold = :majority) -> Removal
    fails Problem {
  aligned = align(trees)
  best = removal.best(aligned.shapes, threshold.trees_needed(trees.size), max_leaves)
  Removal {
    leaves: best.leaves.map(leaf => aligned.leaves[leaf]),
    agreed: best.agreed_before,
    gain: best.agreed_after - best.agreed_before,
    left_out: aligned.left_out,
  }
}
