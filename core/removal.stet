// Searches for the set of leaves without which the most groups agree.

part proofs/removal

import ./agreement {
  agreed_on, all_but, all_masks, few_groups_can_agree, have_same_groups, same_groups_agree_alike,
  selecting_keeps_masks,
}
import ./census { Census }
import ./gains
import ./shape { Shape, are_aligned, most_groups }

// Some leaves in ascending order, and how many groups are agreed with them and without them.
pub data Best { leaves: List<Size>, agreed_before: Int, agreed_after: Int }

// Tries the sets from the smallest up, and in ascending order, and keeps the first of the best.
pub fn best(shapes: [Shape], needed: Size, max_leaves: Size) -> Best {
  proved require are_aligned(shapes) and shapes.size < 2 * needed
  claim result.is_true(shapes, needed) and result.leaves.size <= max_leaves
  claim if result.leaves.is_empty() { result.agreed_after == result.agreed_before }
  claim result.is_best(shapes, needed, max_leaves) and result.is_first(shapes, needed)

  leaf_count = shapes[0].order.size
  agreed_before = Census.of(shapes).count_agreed(needed)
  var found = Best { leaves: [], agreed_before, agreed_after: agreed_before }

  proof removing_nothing_keeps_all(shapes, needed)
  for smaller in 0..max_leaves {
    invariant found.is_true(shapes, needed) and found.leaves.size <= smaller

    // Every smaller set has been tried.
    invariant found.is_best(shapes, needed, smaller) and found.is_first(shapes, needed)

    count = smaller + 1
    ceiling = most_groups(leaf_count - count)
    proof larger_sets_leave_few_groups(shapes, needed, count)
    if found.agreed_after >= ceiling { break }
    found.try_sets(shapes, needed, count, ceiling)
  }

  found
}

// Tries each set of `count` leaves, but stops at one that leaves `ceiling` groups agreed.
fn Best.try_sets(edit self, shapes: [Shape], needed: Size, count: Size, ceiling: Int) {
  proved require are_aligned(shapes) and needed > 0 and 0 < count <= shapes[0].order.size
  proved require @is_true(shapes, needed) and @is_first(shapes, needed)
  claim @is_true(shapes, needed) and @is_first(shapes, needed) and @improves_on(old self, count)
  claim @agreed_after == ceiling or every set: Choice {
    if set.leaves.size == count { @is_as_good_as(shapes, needed, set) }
  }

  // Only the first leaves of a set are chosen here, since one pass measures every last one.
  limit = shapes[0].order.size - 1
  var chosen = List<Size>.filled_by(count - 1, leaf => leaf)
  proof nothing_comes_first(chosen, limit + 1)
  loop {
    // Every set that starts with lower leaves has been tried.
    invariant @is_first(shapes, needed) and @has_tried_before(shapes, needed, chosen)
    decreases choices_left(chosen, limit, chosen.size)

    @try_last_leaves(shapes, needed, chosen)
    if @agreed_after == ceiling { return }

    spec tried = chosen
    is_advanced = advance(edit chosen, limit)
    proof no_set_is_skipped(tried, chosen, limit, is_advanced)
    if not is_advanced { return }
    proof advancing_leaves_fewer(tried, chosen, limit, chosen.size)
  }
}

// Tries the chosen leaves with each other leaf.
fn Best.try_last_leaves(edit self, shapes: [Shape], needed: Size, chosen: [Size]) {
  spec leaf_count = shapes[0].order.size
  proved require are_aligned(shapes) and needed > 0 and is_choice(chosen, leaf_count)
  proved require @is_true(shapes, needed) and @is_first(shapes, needed)
  proved require @has_tried_before(shapes, needed, chosen)
  claim @is_true(shapes, needed) and @improves_on(old self, chosen.size + 1)
  claim @is_first(shapes, needed)
  claim every set: Choice {
    if extends(set.leaves, chosen) { @is_as_good_as(shapes, needed, set) }
  }

  kept =
    List<Size>.filled_by(shapes[0].order.size, leaf => leaf).filter(leaf => not chosen.has(leaf))
  proof filtering_gives_the_others(kept, leaf_count, chosen)
  selected = shapes.map(shape => shape.select(kept))
  measured = gains.measure(selected, needed)
  proof selecting_removes_the_chosen(shapes, needed, chosen, kept, selected)
  for at, gain in measured.of_leaves {
    invariant @is_first(shapes, needed) and @has_tried_before(shapes, needed, chosen)
    invariant every done in 0..at {
      agreed_without(shapes, needed, chosen + [kept[done]]) <= @agreed_after
    }

    if measured.agreed + gain > @agreed_after {
      spec before = self
      @leaves = (chosen + [kept[at]]).sorted()
      @agreed_after = measured.agreed + gain
      proof order_is_ignored(shapes, needed, chosen, kept[at], @leaves)
      proof a_better_set_is_first(shapes, needed, chosen, kept, at, before, self)
    }
  }

  proof each_extension_is_tried(shapes, needed, chosen, kept, @agreed_after)
}

// Moves an ascending list of numbers under `limit` on to the next such list. Returns false if there
// is none.
fn advance(edit numbers: [Size], limit: Int) -> Bool {
  proved require is_choice(numbers, limit)
  claim numbers.size == old numbers.size and is_choice(numbers, limit)
  claim if result {
    is_next(old numbers, numbers, limit)
  } else {
    is_last_from(old numbers, limit, 0)
  }

  for at in reverse 0..numbers.size {
    invariant numbers == old numbers and is_last_from(old numbers, limit, at)

    if numbers[at] + numbers.size - at < limit {
      numbers[at] += 1
      for later in at + 1..numbers.size {
        invariant numbers.size == old numbers.size and is_stepped(old numbers, numbers, at, later)

        numbers[later] = numbers[later - 1] + 1
      }

      return true
    }
  }

  false
}

// The claims above are written in these terms.

pub spec data Choice { leaves: List<Int> }

// Whether these are some of the numbers under `limit`, in ascending order.
pub spec fn is_choice(leaves: [Int], limit: Int) -> Bool {
  every at, leaf in leaves {
    0 <= leaf < limit and every before in 0..at { leaves[before] < leaf }
  }
}

// The leaves that aren't removed.
pub spec fn others(leaf_count: Int, removed: [Int]) -> List<Int> {
  opaque

  claim is_choice(result, leaf_count) and every leaf in result { not removed.has(leaf) }
  claim every leaf in 0..leaf_count { removed.has(leaf) or result.has(leaf) } by {
    prove range_list(0, leaf_count)[leaf] == leaf
  }

  range_list(0, leaf_count).filter(leaf => not removed.has(leaf))
}

pub spec fn agreed_without(shapes: [Shape], needed: Int, removed: [Int]) -> Int {
  opaque

  require shapes.size > 0

  agreed_on(shapes, needed, others(shapes[0].order.size, removed))
}

// Whether both counts are right. Leaves are only removed if that gains something.
pub spec fn Best.is_true(self, shapes: [Shape], needed: Int) -> Bool {
  shapes.size > 0
    and is_choice(@leaves, shapes[0].order.size)
    and @agreed_before == agreed_on(shapes, needed, range_list(0, shapes[0].order.size))
    and @agreed_after == agreed_without(shapes, needed, @leaves)
    and @agreed_after >= @agreed_before + Int(@leaves.size > 0)
}

// Whether no set of up to `max_leaves` leaves does better, and no smaller set does as well.
pub spec fn Best.is_best(self, shapes: [Shape], needed: Int, max_leaves: Int) -> Bool {
  shapes.size > 0 and every set: Choice {
    if is_choice(set.leaves, shapes[0].order.size) and set.leaves.size <= max_leaves {
      agreed_without(shapes, needed, set.leaves)
        <= @agreed_after - Int(set.leaves.size < @leaves.size)
    }
  }
}

// Whether each set of the same size that comes before this one does worse.
pub spec fn Best.is_first(self, shapes: [Shape], needed: Int) -> Bool {
  shapes.size > 0 and every set: Choice {
    if is_choice(set.leaves, shapes[0].order.size)
        and set.leaves.size == @leaves.size
        and comes_before(set.leaves, @leaves) {
      agreed_without(shapes, needed, set.leaves) < @agreed_after
    }
  }
}

// Whether a set is lower than the chosen leaves, where they first differ.
pub spec fn comes_before(set: [Int], chosen: [Int]) -> Bool {
  set.size >= chosen.size and any at, leaf in chosen {
    set[at] < leaf and every same in 0..at { set[same] == chosen[same] }
  }
}
