// Why the search meets every set of leaves, and measures each one rightly.

part of removal

spec fn Best.is_as_good_as(self, shapes: [Shape], needed: Int, set: Choice) -> Bool {
  if shapes.size > 0 and is_choice(set.leaves, shapes[0].order.size) {
    agreed_without(shapes, needed, set.leaves) <= @agreed_after
  }
}

// Whether this is the same as before, or a better set of `count` leaves.
spec fn Best.improves_on(self, before: Best, count: Int) -> Bool {
  self == before or (@leaves.size == count and @agreed_after > before.agreed_after)
}

proof fn choices_are_their_members(a: [Int], b: [Int], limit: Int) {
  require is_choice(a, limit),
    is_choice(b, limit),
    (every leaf in a { b.has(leaf) }),
    every leaf in b { a.has(leaf) }
  claim a == b

  same_members_sorted(a, b, (x, y) => x < y)
}

proof fn removing_nothing_keeps_all(shapes: [Shape], needed: Int) {
  require shapes.size > 0

  spec all = range_list(0, shapes[0].order.size)
  claim agreed_without(shapes, needed, []) == agreed_on(shapes, needed, all)
  claim every set: Choice {
    if set.leaves.size == 0 {
      agreed_without(shapes, needed, set.leaves) == agreed_on(shapes, needed, all)
    }
  }

  prove others(shapes[0].order.size, []) == all
}

proof fn larger_sets_leave_few_groups(shapes: [Shape], needed: Int, count: Int) {
  require 0 < shapes.size < 2 * needed

  spec leaf_count = shapes[0].order.size
  claim every set: Choice {
    if is_choice(set.leaves, leaf_count) and set.leaves.size >= count {
      agreed_without(shapes, needed, set.leaves) <= max(leaf_count - count - 2, 0)
    }
  } by {
    kept = others(leaf_count, set.leaves)
    few_groups_can_agree(shapes, needed, kept)
    pigeonhole_in_range(kept + set.leaves, leaf => leaf, 0, leaf_count)
  }
}

proof fn filtering_gives_the_others(kept: [Int], leaf_count: Int, chosen: [Int]) {
  require is_choice(kept, leaf_count),
    every leaf in 0..leaf_count { kept.has(leaf) != chosen.has(leaf) }
  claim kept == others(leaf_count, chosen)

  choices_are_their_members(kept, others(leaf_count, chosen), leaf_count)
}

proof fn selecting_removes_the_chosen(
  shapes: [Shape],
  needed: Int,
  chosen: [Int],
  kept: [Int],
  selected: [Shape],
) {
  require shapes.size > 0,
    selected.size == shapes.size,
    kept == others(shapes[0].order.size, chosen)
  require every which, shape in shapes { selected[which].is_selection(shape, kept) }
  claim every at, leaf in kept {
    agreed_on(selected, needed, all_but(kept.size, at))
      == agreed_without(shapes, needed, chosen + [leaf])
  } by {
    leaf_count = shapes[0].order.size
    (positions, picked) = (all_but(kept.size, at), kept.without(at))
    filtering_gives_the_others(picked, leaf_count, chosen + [leaf])
    prove every which, shape in shapes {
      have_same_groups(all_masks(selected, positions)[which], all_masks(shapes, picked)[which])
    } by {
      selecting_keeps_masks(shape, kept, selected[which], positions, picked)
    }

    same_groups_agree_alike(all_masks(selected, positions), all_masks(shapes, picked), needed)
  }
}

proof fn order_is_ignored(
  shapes: [Shape],
  needed: Int,
  chosen: [Size],
  last: Size,
  sorted: [Size],
) {
  require shapes.size > 0,
    is_choice(chosen, shapes[0].order.size),
    last < shapes[0].order.size,
    not chosen.has(last)
  require is_permutation(sorted, chosen + [last]), sorted.sorted((a, b) => a < b)
  claim is_choice(sorted, shapes[0].order.size) and sorted.size == chosen.size + 1
  claim agreed_without(shapes, needed, sorted) == agreed_without(shapes, needed, chosen + [last])

  filtering_gives_the_others(
    others(shapes[0].order.size, sorted),
    shapes[0].order.size,
    chosen + [last],
  )
}

// Whether a set is the chosen leaves, and then one more.
spec fn extends(set: [Int], chosen: [Int]) -> Bool {
  set.size == chosen.size + 1 and every at, leaf in chosen { set[at] == leaf }
}

proof fn each_extension_is_tried(
  shapes: [Shape],
  needed: Int,
  chosen: [Int],
  kept: [Int],
  most: Int,
) {
  require shapes.size > 0, kept == others(shapes[0].order.size, chosen)
  require every leaf in kept { agreed_without(shapes, needed, chosen + [leaf]) <= most }
  claim every set: Choice {
    if extends(set.leaves, chosen) and is_choice(set.leaves, shapes[0].order.size) {
      agreed_without(shapes, needed, set.leaves) <= most
    }
  } by {
    last = set.leaves[chosen.size]
    prove set.leaves == chosen + [last] and kept.has(last)
  }
}

// Whether no set does better, of those that have one more leaf than `chosen` and come before it.
spec fn Best.has_tried_before(self, shapes: [Shape], needed: Int, chosen: [Int]) -> Bool {
  every set: Choice {
    if set.leaves.size == chosen.size + 1 and comes_before(set.leaves, chosen) {
      @is_as_good_as(shapes, needed, set)
    }
  }
}

// An added leaf goes at the end, or else takes the place of a higher one.
proof fn adding_extends_or_comes_before(chosen: [Int], added: Int, set: [Int], limit: Int) {
  require is_choice(chosen, limit), is_choice(set, limit), not chosen.has(added)
  require (every leaf in set { leaf == added or chosen.has(leaf) }),
    set.has(added),
    every leaf in chosen { set.has(leaf) }
  claim set == chosen + [added] or comes_before(set, chosen)

  place = chosen.find_where(leaf => leaf > added) else chosen.size
  inserted = chosen[..place] + [added] + chosen[place..]
  choices_are_their_members(set, inserted, limit)
}

// Sets are first met in ascending order, so one that beats all so far beats all before it.
proof fn a_better_set_is_first(
  shapes: [Shape],
  needed: Int,
  chosen: [Size],
  kept: [Int],
  at: Int,
  before: Best,
  after: Best,
) {
  require after.is_true(shapes, needed), after.agreed_after > before.agreed_after
  require is_choice(chosen, shapes[0].order.size), before.has_tried_before(shapes, needed, chosen)
  require kept == others(shapes[0].order.size, chosen), 0 <= at < kept.size
  require after.leaves.size == chosen.size + 1, after.leaves.has(kept[at])
  require (every leaf in after.leaves { leaf == kept[at] or chosen.has(leaf) }),
    every leaf in chosen { after.leaves.has(leaf) }
  require every done in 0..at {
    agreed_without(shapes, needed, chosen + [kept[done]]) <= before.agreed_after
  }

  claim after.is_first(shapes, needed)

  adding_extends_or_comes_before(chosen, kept[at], after.leaves, shapes[0].order.size)

  // If the new leaf weren't the last, the set would have been tried already.
  prove after.leaves == chosen + [kept[at]]
  prove every set: Choice {
    if is_choice(set.leaves, shapes[0].order.size)
        and set.leaves.size == after.leaves.size
        and comes_before(set.leaves, after.leaves) {
      agreed_without(shapes, needed, set.leaves) <= before.agreed_after
    }
  } by {
    if not comes_before(set.leaves, chosen) {
      last = set.leaves[chosen.size]
      prove set.leaves == chosen + [last] and kept.has(last)
    }
  }
}

// Whether each number from `first` on is as high as it can be.
spec fn is_last_from(numbers: [Int], limit: Int, first: Int) -> Bool {
  every at, number in numbers {
    if at >= first { number + numbers.size - at >= limit }
  }
}

// Whether one number has gone up, and those after it and before `end` follow it closely.
spec fn is_stepped(before: [Int], after: [Int], stepped: Int, end: Int) -> Bool {
  0 <= stepped < before.size == after.size and every at, number in after {
    if at < stepped {
      number == before[at]
    } else {
      at >= end or number == before[stepped] + 1 + at - stepped
    }
  }
}

spec fn is_next(before: [Int], after: [Int], limit: Int) -> Bool {
  any at in 0..before.size {
    is_stepped(before, after, at, after.size) and is_last_from(before, limit, at + 1)
  }
}

proof fn choices_are_spread(set: [Int], limit: Int) {
  require is_choice(set, limit)
  claim every later in 0..set.size {
    every at in 0..later + 1 { set[later] - set[at] >= later - at }
  }

  decreases set.size

  if set.size > 1 { choices_are_spread(set[..set.size - 1], limit) }
}

proof fn nothing_comes_first(chosen: [Int], leaf_count: Int) {
  require every at, leaf in chosen { leaf == at }
  claim every set: Choice {
    if is_choice(set.leaves, leaf_count) { not comes_before(set.leaves, chosen) }
  }
}

proof fn set_is_not_skipped(tried: [Int], next: [Int], limit: Int, is_advanced: Bool, set: [Int]) {
  require if is_advanced { is_next(tried, next, limit) } else { is_last_from(tried, limit, 0) }
  require is_choice(set, limit + 1),
    set.size == tried.size + 1,
    not is_advanced or comes_before(set, next)
  claim comes_before(set, tried) or extends(set, tried)

  choices_are_spread(set, limit + 1)
  prove every at in 0..tried.size { set[at] + tried.size - at <= limit }
}

proof fn no_set_is_skipped(tried: [Int], next: [Int], limit: Int, is_advanced: Bool) {
  require if is_advanced { is_next(tried, next, limit) } else { is_last_from(tried, limit, 0) }
  claim every set: Choice {
    if is_choice(set.leaves, limit + 1)
        and set.leaves.size == tried.size + 1
        and (not is_advanced or comes_before(set.leaves, next)) {
      comes_before(set.leaves, tried) or extends(set.leaves, tried)
    }
  } by {
    set_is_not_skipped(tried, next, limit, is_advanced, set.leaves)
  }
}

// Reads the first `end` numbers as digits, and counts down from the highest that there could be.
spec fn choices_left(numbers: [Int], limit: Int, end: Int) -> Int {
  require is_choice(numbers, limit), 0 <= end <= numbers.size
  claim result >= 0
  decreases end

  if end == 0 {
    0
  } else {
    choices_left(numbers, limit, end - 1) * limit + limit - 1 - numbers[end - 1]
  }
}

proof fn advancing_leaves_fewer(tried: [Int], next: [Int], limit: Int, end: Int) {
  require is_choice(tried, limit),
    is_choice(next, limit),
    is_next(tried, next, limit),
    0 <= end <= tried.size
  claim if every at in 0..end { tried[at] == next[at] } {
    choices_left(next, limit, end) == choices_left(tried, limit, end)
  } else {
    choices_left(next, limit, end) < choices_left(tried, limit, end)
  }

  decreases end

  if end > 0 { advancing_leaves_fewer(tried, next, limit, end - 1) }
}
