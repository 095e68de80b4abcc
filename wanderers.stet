// The leaves that keep trees from agreeing.

part of concord

pub data Wanderers {
  // How many groups are agreed with all the common leaves in place.
  agreed: Int,
  // The greatest gain is first, and leaves that tie are in ascending order.
  leaves: List<Wanderer>,
  left_out: List<Text>,
}

// `gain` is how many more groups would be agreed without this one leaf.
pub data Wanderer { name: Text, gain: Int }

// Finds each leaf whose removal alone would let more groups agree. The gains don't add up, since
// two leaves may stand in the way of the same group.
pub fn wanderers(trees: [Tree], threshold: Threshold = :majority) -> Wanderers fails Problem {
  aligned = align(trees)
  measured = gains.measure(aligned.shapes, threshold.trees_needed(trees.size))

  var leaves = List<Wanderer>()
  for leaf, gain in measured.of_leaves {
    if gain > 0 { leaves.push(Wanderer { name: aligned.leaves[leaf], gain }) }
  }

  leaves.sort_by_int(leaf => -leaf.gain)
  Wanderers { agreed: measured.agreed, leaves, left_out: aligned.left_out }
}
