// The words of the claims about comparisons and rankings.

part of concord

// Whether these are the counts of a shape's groups that conflict with a rival, and of the others
// that the rival lacks.
spec fn Unshared.divides(self, shape: Shape, rival: Shape) -> Bool {
  @conflicting == shape.groups.count(group => shape.conflicts_with(group, rival))
    and @compatible == shape.groups.count(
      group => not rival.has_group(shape.leaves_in(group))
        and not shape.conflicts_with(group, rival)
    )
}

// Whether each of `count` trees has one place, from the least distance, with ties in their order.
spec fn is_ranking(places: [Place], count: Int) -> Bool {
  places.size == count
    and (every place in places { place.index < count })
    and (every index in 0..count {
      any place in places { place.index == index }
    })
    and every at, place in places {
      every before in 0..at {
        (places[before].distance, places[before].index) < (place.distance, place.index)
      }
    }
}

// The greatest total of the distances to some other trees, on this many leaves.
spec fn greatest_total(leaf_count: Int, other_trees: Int) -> Int {
  if leaf_count < 3 { 0 } else { 2 * (leaf_count - 2) * other_trees }
}

// Whether this is a distance as a percentage of the greatest possible.
spec fn is_percent(percent: Int, distance: Int, greatest: Int) -> Bool {
  is_rounded = if greatest == 0 {
    percent == 0
  } else if 0 < 100 * distance < greatest {
    percent == 1  // Anything between 0% and 1% is shown as 1%.
  } else {
    rounds_to(percent, 100 * distance, greatest)
  }

  // However it's rounded, it has to stay on the scale, and mustn't pass off a difference as none.
  is_rounded and 0 <= percent <= 100 and (percent == 0) == (distance == 0)
}

// Whether a fraction is at most a half below `whole`, or less than a half above it.
spec fn rounds_to(whole: Int, numerator: Int, denominator: Int) -> Bool {
  -denominator <= 2 * (numerator - whole * denominator) < denominator
}

spec fn percents_never_fall(places: [Place]) -> Bool {
  every at, place in places {
    every before in 0..at { places[before].percent <= place.percent }
  }
}
