// Searches for the set of leaves without which the most groups agree.

import ./census { Census }
import ./gains
import ./shape { Shape, are_aligned }

// Some leaves in ascending order, and how many groups are agreed with them and without them.
pub data Best { leaves: List<Size>, agreed_before: Int, agreed_after: Int }

// Tries the sets from the smallest up, and in ascending order, and keeps the first of the best.
pub fn best(shapes: [Shape], needed: Size, max_leaves: Size) -> Best {
  proved require are_aligned(shapes) and needed > 0

  leaf_count = shapes[0].order.size
  agreed_before = Census.of(shapes).count_agreed(needed)
  var found = Best { leaves: [], agreed_before, agreed_after: agreed_before }

  for count in 1..=max_leaves {
    most_groups = leaf_count - count - 2  // What a fully detailed tree on the other leaves has.
    if found.agreed_after >= most_groups { break }

    // Only the first leaves of a set are chosen here, since one pass measures every last one.
    var chosen = List<Size>.filled_by(count - 1, leaf => leaf)
    loop {
      kept = List<Size>.filled_by(leaf_count, leaf => leaf).filter(leaf => not chosen.has(leaf))
      measured = gains.measure(shapes.map(shape => shape.select(kept)), needed)
      for at, gain in measured.of_leaves {
        if measured.agreed + gain > found.agreed_after {
          found.leaves = (chosen + [kept[at]]).sorted()
          found.agreed_after = measured.agreed + gain
        }
      }

      if found.agreed_after == most_groups or not advance(edit chosen, leaf_count - 1) { break }
    }
  }

  found
}

// Moves an ascending list of numbers under `limit` on to the next such list. Returns false if there
// is none.
fn advance(edit numbers: [Size], limit: Int) -> Bool {
  for at in reverse 0..numbers.size {
    if numbers[at] + numbers.size - at < limit {
      numbers[at] += 1
      for later in at + 1..numbers.size { numbers[later] = numbers[later - 1] + 1 }
      return true
    }
  }

  false
}
