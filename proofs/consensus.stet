// Why counting groups of numbers in the aligned shapes counts groups of names in the trees.

part of concord

spec fn are_restricted(trees: [Tree], common: [Text], shapes: [Shape]) -> Bool {
  shapes.size == trees.size
    and every which, tree in trees { tree.restricts_to(common, shapes[which]) }
}

// Whether a group of a shape on the common leaves has just those in `names`.
spec fn is_called(shape: Shape, group: Span, common: [Text], names: [Text]) -> Bool {
  shape.order.size == common.size
    and shape.groups.has(group)
    and every leaf, name in common { shape.holds(group, leaf) == names.has(name) }
}

proof fn restriction_keeps_names(tree: Tree, common: [Text], shape: Shape, names: [Text]) {
  require tree.restricts_to(common, shape), can_be_group(common, names)
  claim tree.has_among(common, names)
    == any group in shape.groups { is_called(shape, group, common, names) }
}

proof fn support_goes_by_name(
  trees: [Tree],
  common: [Text],
  shapes: [Shape],
  owner: Shape,
  group: Span,
  names: [Text],
) {
  require are_restricted(trees, common, shapes), is_called(owner, group, common, names)
  claim support(shapes, owner.leaves_in(group)) == support_among(trees, common, names)

  group_is_proper(owner, group)
  prove every which, shape in shapes {
    shape.has_group(owner.leaves_in(group)) == trees[which].has_among(common, names)
  } by {
    restriction_keeps_names(trees[which], common, shape, names)
    prove every theirs in shape.groups {
      same_leaves(shape.leaves_in(theirs), owner.leaves_in(group))
        == is_called(shape, theirs, common, names)
    } by {
      matching_is_same_leaves(shape, theirs, owner, group)
    }
  }
}

proof fn names_have_true_supports(trees: [Tree], shapes: [Shape], tree: Tree) {
  require are_restricted(trees, tree.leaves, shapes)
  claim every group in tree.shape.groups {
    every names: List<Text> {
      if tree.lists(group, names) {
        support(shapes, tree.shape.leaves_in(group)) == support_among(trees, tree.leaves, names)
      }
    }
  } by {
    support_goes_by_name(trees, tree.leaves, shapes, tree.shape, group, names)
  }
}

proof fn agreed_names_are_groups(trees: [Tree], shapes: [Shape], tree: Tree, needed: Int) {
  require are_restricted(trees, tree.leaves, shapes),
    needed > 0,
    assembly.has_all_agreed(tree.shape, shapes, needed)
  claim every names: List<Text> {
    if can_be_group(tree.leaves, names) and support_among(trees, tree.leaves, names) >= needed {
      any group in tree.shape.groups { tree.is_named(group, names) }
    }
  } by {
    which = trees.find_where(source => source.has_among(tree.leaves, names)) else 0
    shape = shapes[which]
    restriction_keeps_names(trees[which], tree.leaves, shape, names)
    found = shape.groups[
      shape.groups.find_where(theirs => is_called(shape, theirs, tree.leaves, names)) else 0
    ]
    support_goes_by_name(trees, tree.leaves, shapes, shape, found, names)
    prove tree.shape.has_group(shape.leaves_in(found))
    prove every ours in tree.shape.groups {
      if same_leaves(tree.shape.leaves_in(ours), shape.leaves_in(found)) {
        tree.is_named(ours, names)
      }
    } by {
      matching_is_same_leaves(tree.shape, ours, shape, found)
    }
  }
}

proof fn agreed_goes_by_name(
  trees: [Tree],
  common: [Text],
  shapes: [Shape],
  needed: Int,
  names: [Text],
  numbers: [Int],
) {
  require are_restricted(trees, common, shapes),
    numbers.size == names.size,
    numbers.all_distinct(number => number)
  require every at, number in numbers { 0 <= number < common.size and names[at] == common[number] }
  claim agreed_among(trees, needed, names) == agreed_on(shapes, needed, numbers)

  by_name = trees.map(tree => tree.masks_on(names))
  by_number = agreement.all_masks(shapes, numbers)
  prove every which, tree in trees {
    agreement.have_same_groups(by_number[which], by_name[which])
  } by {
    restricting_is_selecting(tree, common, shapes[which])
    agreement.selecting_keeps_masks(
      tree.shape,
      numbers_in(tree.leaves, common),
      shapes[which],
      numbers,
      numbers_in(tree.leaves, names),
    )
  }

  agreement.same_groups_agree_alike(by_number, by_name, needed)
}

proof fn restricting_is_selecting(tree: Tree, names: [Text], shape: Shape) {
  require tree.restricts_to(names, shape)
  claim shape.is_selection(tree.shape, numbers_in(tree.leaves, names))
}

proof fn agreed_groups_meet(trees: [Tree], found: Consensus, needed: Int) {
  spec tree = found.tree

  require found.is_true_of(trees, needed), trees.size < 2 * needed

  claim tree.has_only_seen_pairs(trees)

  prove every a in tree.shape.groups {
    every b in tree.shape.groups {
      any source in trees {
        source.has_among(tree.leaves, tree.list_of(a))
          and source.has_among(tree.leaves, tree.list_of(b))
      }
    }
  } by {
    // Two majorities of the trees always have a tree in common.
    counts_overlap(
      trees,
      source => source.has_among(tree.leaves, tree.list_of(a)),
      source => source.has_among(tree.leaves, tree.list_of(b)),
    )
  }
}
