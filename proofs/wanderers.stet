// Why removing leaves by number removes them by name.

part of concord

// Whether `found` has just those leaves before `end` whose gains are above zero.
spec fn are_gainers(found: [Wanderer], names: [Text], gains_of: [Int], end: Int) -> Bool {
  0 <= end <= names.size == gains_of.size
    and (every leaf in found {
      any at in 0..end {
        leaf.name == names[at] and leaf.gain == gains_of[at] and leaf.gain > 0
      }
    })
    and every at in 0..end {
      if gains_of[at] > 0 {
        any leaf in found { leaf.name == names[at] }
      }
    }
}

proof fn one_name_is_filtered(names: [Text], at: Int, removed: [Text]) {
  require is_ascending(names), 0 <= at < names.size, removed == [names[at]]
  claim names.filter(name => not removed.has(name)) == names.without(at)
}

proof fn gains_go_by_name(trees: [Tree], common: [Text], shapes: [Shape], needed: Int) {
  require are_restricted(trees, common, shapes), is_ascending(common)

  spec before = agreed_on(shapes, needed, range_list(0, common.size))
  claim agreed_among(trees, needed, common) == before
  claim every leaf, name in common {
    gain_without(trees, needed, common, [name])
      == agreed_on(shapes, needed, all_but(common.size, leaf)) - before
  } by {
    one_name_is_filtered(common, leaf, [name])
    agreed_goes_by_name(
      trees,
      common,
      shapes,
      needed,
      common.without(leaf),
      all_but(common.size, leaf),
    )
  }

  agreed_goes_by_name(trees, common, shapes, needed, common, range_list(0, common.size))
}

proof fn filtering_names_filters_numbers(common: [Text], removed: [Text], numbers: [Int]) {
  require is_ascending(common),
    every leaf, name in common { numbers.has(leaf) == removed.has(name) }

  spec kept = removal.others(common.size, numbers)
  claim common.filter(name => not removed.has(name)) == kept.map(leaf => common[leaf])

  (filtered, named) = (common.filter(name => not removed.has(name)), kept.map(leaf => common[leaf]))
  prove every name in filtered { named.has(name) } by { prove kept.has(number_of(common, name)) }
  same_members_sorted(filtered, named, (a, b) => a < b)
}

proof fn removal_goes_by_name(
  trees: [Tree],
  common: [Text],
  shapes: [Shape],
  needed: Int,
  removed: [Text],
  numbers: [Int],
) {
  require are_restricted(trees, common, shapes), is_ascending(common), trees.size > 0
  require every leaf, name in common { numbers.has(leaf) == removed.has(name) }
  claim gain_without(trees, needed, common, removed) + agreed_among(trees, needed, common)
    == removal.agreed_without(shapes, needed, numbers)

  filtering_names_filters_numbers(common, removed, numbers)
  agreed_goes_by_name(
    trees,
    common,
    shapes,
    needed,
    common.filter(name => not removed.has(name)),
    removal.others(common.size, numbers),
  )
}

// The numbers of those common leaves that are named.
spec fn choice_of(common: [Text], removed: [Text]) -> removal.Choice {
  opaque

  require is_ascending(common)
  claim removal.is_choice(result.leaves, common.size)
  claim every leaf, name in common { result.leaves.has(leaf) == removed.has(name) } by {
    prove range_list(0, common.size)[leaf] == leaf
  }

  removal.Choice { leaves: range_list(0, common.size).filter(leaf => removed.has(common[leaf])) }
}

proof fn best_numbers_are_the_best_names(
  trees: [Tree],
  common: [Text],
  shapes: [Shape],
  needed: Int,
  max_leaves: Int,
  best: removal.Best,
  found: Removal,
) {
  require are_restricted(trees, common, shapes),
    is_ascending(common),
    best.is_true(shapes, needed),
    best.is_best(shapes, needed, max_leaves)
  require found.leaves.size == best.leaves.size,
    every at, leaf in best.leaves { found.leaves[at] == common[leaf] }
  require found.gain == best.agreed_after - best.agreed_before
  claim best.agreed_before == agreed_among(trees, needed, common)
  claim found.gain == gain_without(trees, needed, common, found.leaves)
  claim none_gains_more(found, trees, needed, common, max_leaves)

  gains_go_by_name(trees, common, shapes, needed)
  removal_goes_by_name(trees, common, shapes, needed, found.leaves, best.leaves)
  prove every removed: List<Text> {
    if removed.size <= max_leaves {
      gain_without(trees, needed, common, removed)
        <= found.gain - Int(removed.size < found.leaves.size)
    }
  } by {
    set = choice_of(common, removed)
    pigeonhole(set.leaves, leaf => common[leaf], removed)
    removal_goes_by_name(trees, common, shapes, needed, removed, set.leaves)
  }
}

proof fn first_numbers_are_the_first_names(
  trees: [Tree],
  common: [Text],
  shapes: [Shape],
  needed: Int,
  best: removal.Best,
  found: Removal,
) {
  require are_restricted(trees, common, shapes),
    is_ascending(common),
    best.is_true(shapes, needed),
    best.is_first(shapes, needed)
  require found.leaves.size == best.leaves.size,
    every at, leaf in best.leaves { found.leaves[at] == common[leaf] }
  require found.gain == best.agreed_after - agreed_among(trees, needed, common)
  claim is_first_of_its_size(found, trees, needed, common)

  prove every removed: List<Text> {
    if is_ascending(removed)
        and (every name in removed { common.has(name) })
        and is_earlier(removed, found.leaves) {
      gain_without(trees, needed, common, removed) < found.gain
    }
  } by {
    set = removal.Choice { leaves: numbers_in(common, removed) }
    prove every at, leaf in set.leaves { 0 <= leaf < common.size and common[leaf] == removed[at] }
    prove removal.is_choice(set.leaves, common.size)
    prove removal.comes_before(set.leaves, best.leaves)
    removal_goes_by_name(trees, common, shapes, needed, removed, set.leaves)
  }
}
