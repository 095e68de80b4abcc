// The leaves that keep trees from agreeing.

part of concord

pub data Wanderers {
  // How many groups are agreed with all the common leaves in place.
  agreed: Int,
  // The greatest gain is first, and leaves that tie are in ascending order.
  leaves: List<Wanderer>,
  left_out: List<Text>,
}

// `gain` is how many more groups would be agreed without this one leaf.
pub data Wanderer { name: Text, gain: Int }

// Finds each leaf whose removal alone would let more groups agree. The gains don't add up, since
// two leaves may stand in the way of the same group.
pub fn wanderers(trees: [Tree], threshold: Threshold = :majority) -> Wanderers fails Problem {
  claim terminates
  claim never panics except ["deep recursion"]
  claim succeeds == (has_common_leaf(trees) and threshold.suits(trees.size))
  claim if fails problem { problem.is_true_of_threshold(trees, threshold) }
  claim if succeeds {
    are_left_out(trees, result.left_out) and are_by_gain(result.leaves)
  }

  claim if succeeds and align(trees) returns common {
    needed = threshold.trees_needed(trees.size)
    result.agreed == agreed_among(trees, needed, common.leaves)
      and are_wanderers(result.leaves, trees, needed, common.leaves)
  }

  aligned = align(trees)
  needed = threshold.trees_needed(trees.size)
  measured = gains.measure(aligned.shapes, needed)
  proof gains_go_by_name(trees, aligned.leaves, aligned.shapes, needed)
  leaves = greatest_first(aligned.leaves, measured.of_leaves)
  Wanderers { agreed: measured.agreed, leaves, left_out: aligned.left_out }
}

// Returns the leaves whose gains are above zero.
fn greatest_first(names: [Text], gains_of: [Int]) -> List<Wanderer> {
  proved require is_ascending(names) and gains_of.size == names.size
  claim are_by_gain(result) and are_gainers(result, names, gains_of, names.size)

  var leaves = List<Wanderer>()
  for leaf, gain in gains_of {
    invariant are_gainers(leaves, names, gains_of, leaf)
    invariant every at, later in leaves {
      every before in 0..at { leaves[before].name < later.name }
    }

    if gain > 0 { leaves.push(Wanderer { name: names[leaf], gain }) }
  }

  leaves.sort_by_int(leaf => -leaf.gain)
  leaves
}

pub data Removal {
  // In ascending order. There are none if no removal would help.
  leaves: List<Text>,
  // How many groups are agreed with all the common leaves in place.
  agreed: Int,
  // How many more would be without these leaves.
  gain: Int,
  left_out: List<Text>,
}

// Finds the set of at most `max_leaves` leaves whose removal would let the most groups agree. That
// catches leaves which wander together, where removing just one gains nothing. Of sets that tie, it
// returns the smallest, and then the first by name.
//
// Careful: the search is exact, so each leaf allowed after the first multiplies its time by up to
// the number of leaves.
pub fn best_removal(trees: [Tree], max_leaves: Size, threshold: Threshold = :majority) -> Removal
    fails Problem {
  claim terminates
  claim never panics except ["deep recursion"]
  claim succeeds == (has_common_leaf(trees) and threshold.suits(trees.size))
  claim if fails problem { problem.is_true_of_threshold(trees, threshold) }
  claim if succeeds {
    are_left_out(trees, result.left_out) and is_ascending(result.leaves)
  }

  claim if succeeds and align(trees) returns common {
    needed = threshold.trees_needed(trees.size)
    result.agreed == agreed_among(trees, needed, common.leaves)
      and result.gain == gain_without(trees, needed, common.leaves, result.leaves)
      and none_gains_more(result, trees, needed, common.leaves, max_leaves)
      and is_first_of_its_size(result, trees, needed, common.leaves)
  }

  // Nobody is told to drop more leaves than they allowed, or one that isn't in every tree, or to
  // drop any for nothing.
  claim if succeeds {
    result.leaves.size <= max_leaves
      and result.leaves.all(name => is_common(trees, name))
      and if result.leaves.is_empty() { result.gain == 0 } else { result.gain > 0 }
  }

  Aligned { leaves, left_out, shapes } = align(trees)
  needed = threshold.trees_needed(trees.size)
  best = removal.best(shapes, needed, max_leaves)
  found = Removal {
    leaves: best.leaves.map(leaf => leaves[leaf]),
    agreed: best.agreed_before,
    gain: best.agreed_after - best.agreed_before,
    left_out,
  }

  proof best_numbers_are_the_best_names(trees, leaves, shapes, needed, max_leaves, best, found)
  proof first_numbers_are_the_first_names(trees, leaves, shapes, needed, best, found)
  found
}
