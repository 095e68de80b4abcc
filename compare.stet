// How close trees are to each other.

part of concord

pub data Comparison {
  // The number of groups that are in just one of the trees (the Robinson-Foulds distance).
  distance: Int,
  // The distance as a whole percentage of the greatest possible, 2 × (n − 2) on n common leaves.
  // It's 0 only if the distance is.
  percent: Int,
  // The number of groups that are in both.
  shared: Int,
  only_in_first: Unshared,
  only_in_second: Unshared,
  left_out: List<Text>,
}

// How many of a tree's groups the other tree lacks, and why.
pub data Unshared {
  // Those that overlap a group of the other tree, where neither group holds the other.
  conflicting: Int,
  // Those that the other tree could take on, since it's only less detailed there.
  compatible: Int,
}

// Counts the groups on which two trees agree and disagree.
pub fn compare(first: Tree, second: Tree) -> Comparison fails Problem {
  claim terminates
  claim never panics except ["deep recursion"]
  claim if align([first, second]) returns common {
    spec a = common.shapes[0]
    spec b = common.shapes[1]
    succeeds
      and (result.distance == 0) == (a.has_groups_of(b) and b.has_groups_of(a))
      and result.shared == a.count_groups_in(b)
      and result.distance
        == a.groups.size - a.count_groups_in(b) + b.groups.size - b.count_groups_in(a)
  }

  claim if succeeds and align([first, second]) returns common {
    result.only_in_first.divides(common.shapes[0], common.shapes[1])
      and result.only_in_second.divides(common.shapes[1], common.shapes[0])
  }

  claim if succeeds and align([first, second]) returns common {
    is_percent(result.percent, result.distance, greatest_total(common.leaves.size, other_trees: 1))
  }

  claim succeeds == has_common_leaf([first, second])
  claim if fails problem { problem.is_true_of_trees([first, second]) }
  claim if succeeds { are_left_out([first, second], result.left_out) }

  aligned = align([first, second])
  census = Census.of(aligned.shapes)
  shared = census.shared(0, 1)
  distance = census.distance(0, 1)
  proof distance_is_bounded(aligned.shapes[0], aligned.shapes[1])
  Comparison {
    distance,
    percent: percent_of(distance, greatest_distance(aligned.leaves.size)),
    shared,
    only_in_first: unshared(aligned.shapes[0], aligned.shapes[1], shared),
    only_in_second: unshared(aligned.shapes[1], aligned.shapes[0], shared),
    left_out: aligned.left_out,
  }
}

pub proof fn either_tree_can_come_first(first: Tree, second: Tree) {
  claim if compare(first, second) returns forward and compare(second, first) returns backward {
    forward.distance == backward.distance and forward.percent == backward.percent
  }

  aligning_ignores_the_order(first, second)
}

fn unshared(shape: Shape, rival: Shape, shared: Int) -> Unshared {
  proved require shape.order.size == rival.order.size and shared == shape.count_groups_in(rival)
  claim result.divides(shape, rival)

  proof conflicts.shared_groups_never_conflict(shape, rival)
  conflicting = conflicts.count(shape, rival)
  Unshared { conflicting, compatible: shape.groups.size - shared - conflicting }
}

// Two trees may both be fully detailed, and share no group.
fn greatest_distance(leaf_count: Size) -> Int { 2 * most_groups(leaf_count) }

// Rounds to the nearest whole number, with halves going up, but only a distance of zero is 0.
fn percent_of(distance: Int, greatest: i128) -> Int {
  proved require 0 <= distance <= greatest <= 1 << 120
  claim is_percent(result, distance, greatest)

  if distance == 0 { return 0 }
  nearest = Int((200 * i128(distance) + greatest) / (2 * greatest))
  max(nearest, 1)
}

// Trees from the closest to the farthest. Those that tie stay in the order they were given.
pub data Ranking { places: List<Place>, left_out: List<Text> }

pub data Place {
  // The tree's position in the list that was ranked.
  index: Size,
  distance: Int,
  // The distance as a whole percentage of the greatest possible, which on n common leaves is
  // 2 × (n − 2) for each tree that it was measured to. It's 0 only if the distance is.
  percent: Int,
}

// Ranks trees by their distance to one tree. All are measured on the same leaves, or a tree could
// come first just by having fewer.
pub fn rank(reference: Tree, trees: [Tree]) -> Ranking fails Problem {
  claim terminates
  claim never panics except ["deep recursion"]
  claim succeeds == has_common_leaf(trees + [reference])
  claim if fails problem { problem.is_true_of_trees(trees + [reference]) }
  claim if succeeds { are_left_out(trees + [reference], result.left_out) }
  claim if succeeds and align(trees + [reference]) returns common {
    is_ranking(result.places, trees.size) and every place in result.places {
      place.distance == common.shapes[place.index].distance_to(common.shapes[trees.size])
        and is_percent(
          place.percent,
          place.distance,
          greatest_total(common.leaves.size, other_trees: 1),
        )
    }
  }

  claim if succeeds { percents_never_fall(result.places) }

  aligned = align(trees + [reference])
  census = Census.of(aligned.shapes)
  distances = List.filled_by(trees.size, index => census.distance(index, trees.size))
  greatest = greatest_distance(aligned.leaves.size)
  prove every index, distance in distances { distance <= greatest } by {
    distance_is_bounded(aligned.shapes[index], aligned.shapes[trees.size])
  }

  Ranking { places: closest_first(distances, greatest), left_out: aligned.left_out }
}

// Ranks trees by the sum of their distances to each other, so that the most typical comes first.
pub fn rank_by_agreement(trees: [Tree]) -> Ranking fails Problem {
  claim terminates
  claim never panics except ["deep recursion", Census.total_distances]
  claim succeeds == has_common_leaf(trees)
  claim if fails problem { problem.is_true_of_trees(trees) }
  claim if succeeds { are_left_out(trees, result.left_out) }
  claim if succeeds and align(trees) returns common {
    is_ranking(result.places, trees.size) and every place in result.places {
      place.distance == common.shapes.sum(other => common.shapes[place.index].distance_to(other))
        and is_percent(
          place.percent,
          place.distance,
          greatest_total(common.leaves.size, trees.size - 1),
        )
    }
  }

  claim if succeeds { percents_never_fall(result.places) }

  aligned = align(trees)
  distances = Census.of(aligned.shapes).total_distances()
  greatest = i128(greatest_distance(aligned.leaves.size)) * (trees.size - 1)
  prove every index, distance in distances { 0 <= distance <= greatest } by {
    total_is_bounded(aligned.shapes, index, aligned.leaves.size)
  }

  Ranking { places: closest_first(distances, greatest), left_out: aligned.left_out }
}

fn closest_first(distances: [Int], greatest: i128) -> List<Place> {
  proved require greatest <= 1 << 120 and every distance in distances { 0 <= distance <= greatest }
  claim is_ranking(result, distances.size) and percents_never_fall(result)
  claim every place in result { place.distance == distances[place.index] }
  claim every place in result { is_percent(place.percent, place.distance, greatest) }

  var places = List.filled_by(distances.size, index => {
    Place { index, distance: distances[index], percent: percent_of(distances[index], greatest) }
  })

  places.sort_by_int(place => place.distance)
  places
}
