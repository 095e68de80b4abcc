// Why leaves that are twins by number have the same cost and the same homes by name.

part of concord

spec fn Pruner.are_twins(self, kept: [Text], a: Text, b: Text) -> Bool {
  @return_gain(kept, a) == @return_gain(kept, b)
    and every tree in @trees { tree.home_of(a, kept) == tree.home_of(b, kept) }
}

// Whether these are the positions of some names among the common leaves.
spec fn are_numbers(numbers: [Int], common: [Text], names: [Text]) -> Bool {
  numbers.size == names.size
    and every at, number in numbers { 0 <= number < common.size and common[number] == names[at] }
}

proof fn a_return_goes_by_number(pruner: Pruner, kept: [Text], numbers: [Int], leaf: Int) {
  require pruner.is_subset(kept), are_numbers(numbers, pruner.common, kept)
  require 0 <= leaf < pruner.common.size, not kept.has(pruner.common[leaf])

  spec names = pruner.leaves_with(kept, [pruner.common[leaf]])
  claim pruner.agreed(names) == agreed_on(pruner.shapes, pruner.needed, numbers + [leaf])

  names_have_their_numbers(pruner.common)
  sorted = numbers_in(pruner.common, names)
  agreed_goes_by_name(pruner.trees, pruner.common, pruner.shapes, pruner.needed, names, sorted)

  agreement.leaves_agree_in_any_order(pruner.shapes, pruner.needed, sorted, numbers + [leaf])
}

proof fn nearness_goes_by_number(
  tree: Tree,
  common: [Text],
  shape: Shape,
  kept: [Text],
  numbers: [Int],
  leaf: Int,
  other: Int,
) {
  require tree.restricts_to(common, shape), are_numbers(numbers, common, kept)
  require 0 <= leaf < common.size, 0 <= other < common.size, not numbers.has(leaf)
  claim tree.is_near(common[leaf], kept, common[other]) == is_near_in(shape, numbers, leaf, other)
}

spec fn is_near_in(shape: Shape, kept: [Int], leaf: Int, other: Int) -> Bool {
  every group in shape.groups {
    if shape.holds(group, leaf) and twins.has_kept(shape, group, kept) { shape.holds(group, other) }
  }
}

proof fn twins_have_one_home(
  tree: Tree,
  common: [Text],
  shape: Shape,
  kept: [Text],
  numbers: [Int],
  a: Int,
  b: Int,
) {
  require tree.restricts_to(common, shape), are_numbers(numbers, common, kept), is_ascending(kept)
  require 0 <= a < common.size, 0 <= b < common.size, not numbers.has(a), not numbers.has(b)
  require twins.stands_in_for(shape, numbers, a, b), twins.stands_in_for(shape, numbers, b, a)
  claim tree.home_of(common[a], kept) == tree.home_of(common[b], kept)

  prove every at, other in numbers {
    tree.is_near(common[a], kept, kept[at]) == tree.is_near(common[b], kept, kept[at])
  } by {
    nearness_goes_by_number(tree, common, shape, kept, numbers, a, other)
    nearness_goes_by_number(tree, common, shape, kept, numbers, b, other)
    prove is_near_in(shape, numbers, a, other) == is_near_in(shape, numbers, b, other)
  }

  same_members_sorted(tree.home_of(common[a], kept), tree.home_of(common[b], kept), (x, y) => x < y)
}

proof fn twins_go_by_name(pruner: Pruner, kept: [Text], numbers: [Int], a: Int, b: Int) {
  spec common = pruner.common

  require pruner.is_subset(kept), are_numbers(numbers, common, kept)
  require 0 <= a < common.size,
    0 <= b < common.size,
    not kept.has(common[a]),
    not kept.has(common[b])
  require twins.are_twins(pruner.shapes, numbers, a, b)

  claim pruner.are_twins(kept, common[a], common[b])

  // With the returned leaf last in both lists, the two sets of masks are the same.
  a_return_goes_by_number(pruner, kept, numbers, a)
  a_return_goes_by_number(pruner, kept, numbers, b)
  twins.twins_agree_alike(pruner.shapes, pruner.needed, numbers, a, b)
  prove every which, tree in pruner.trees {
    tree.home_of(common[a], kept) == tree.home_of(common[b], kept)
  } by {
    twins_have_one_home(tree, common, pruner.shapes[which], kept, numbers, a, b)
  }
}

proof fn twins_share_a_report(pruner: Pruner, kept: [Text], first: RemovedLeaf, twin: RemovedLeaf) {
  require pruner.is_report(kept, first), pruner.are_twins(kept, twin.name, first.name)
  require twin.cost == first.cost, twin.homes == first.homes
  claim pruner.is_report(kept, twin)
}
