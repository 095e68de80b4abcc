// Why a shape that has just the agreed ids has just the agreed groups.

part of assembly

proof fn supports_are_true(census: Census, shape: Shape, sets: [SetId]) {
  require are_groups(census.sets, sets, shape)
  claim every at, group in shape.groups {
    (census.supports.get(sets[at]) else 0) == support(census.shapes, shape.leaves_in(group))
  } by {
    support_is_true(census, sets[at], shape.leaves_in(group))
  }
}

proof fn nothing_agreed_is_missing(census: Census, shape: Shape, sets: [SetId], needed: Int) {
  require are_groups(census.sets, sets, shape)
  require every set: SetId {
    if (census.supports.get(set) else 0) >= needed { sets.has(set) }
  }

  claim has_all_agreed(shape, census.shapes, needed)

  prove every which, source in census.shapes {
    every at, group in source.groups {
      if support(census.shapes, source.leaves_in(group)) >= needed {
        shape.has_group(source.leaves_in(group))
      }
    }
  } by {
    support_is_true(census, census.groups[which][at], source.leaves_in(group))
    id_finds_group(census.sets, sets, shape, census.groups[which][at], source.leaves_in(group))
  }
}

proof fn agreed_groups_meet(tree: Shape, supports: [Int], shapes: [Shape]) {
  require has_true_supports(tree, supports, shapes)
  require supports.all(count => 2 * count > shapes.size)
  claim has_only_seen_pairs(tree, shapes)

  prove every a in tree.groups {
    every b in tree.groups {
      any shape in shapes {
        shape.has_group(tree.leaves_in(a)) and shape.has_group(tree.leaves_in(b))
      }
    }
  } by {
    // Two majorities of the shapes always have a shape in common.
    counts_overlap(
      shapes,
      shape => shape.has_group(tree.leaves_in(a)),
      shape => shape.has_group(tree.leaves_in(b)),
    )
  }
}
