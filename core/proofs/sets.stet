// What's known of a group from its id alone.

part of census

// A shape that has a group.
pub spec fn Census.owner(self, set: SetId) -> Int {
  opaque

  require @is_group(set)
  claim 0 <= result < @shapes.size and @groups[result].has(set)

  @groups.find_where(sets => sets.has(set)) else 0
}

// Where that shape has it.
pub spec fn Census.place(self, set: SetId) -> Int {
  opaque

  require @is_group(set)
  claim 0 <= result < @groups[@owner(set)].size and @groups[@owner(set)][result] == set

  @groups[@owner(set)].find(set) else 0
}

pub spec fn Census.size_of(self, set: SetId) -> Int {
  opaque

  range_list(0, @leaf_count()).count(leaf => @has(set, leaf))
}

// What's left of a set on some of the leaves.
pub spec fn Census.mask(self, set: SetId, leaves: [Int]) -> Mask {
  opaque

  claim result.bits.size == leaves.size
    and every at, leaf in leaves { result.has(at) == @has(set, leaf) }

  Mask { bits: leaves.map(leaf => @has(set, leaf)) }
}

pub proof fn ids_are_groups(census: Census) {
  claim every which, sets in census.groups {
    sets.size == census.shapes[which].groups.size and every set in sets { census.is_group(set) }
  }
}

pub proof fn sets_have_their_groups_size(census: Census, which: Int, at: Int) {
  require 0 <= which < census.shapes.size, 0 <= at < census.groups[which].size
  claim census.size_of(census.groups[which][at]) == census.shapes[which].groups[at].size()

  sets_hold_their_groups(census, which, at)
  size_counts_the_leaves(census.shapes[which], census.shapes[which].groups[at])
}

pub proof fn adding_a_leaf_adds_one(census: Census, smaller: SetId, larger: SetId, added: Int) {
  require census.adds(smaller, larger, added)
  claim census.size_of(larger) == census.size_of(smaller) + 1

  count_differs_at(
    range_list(0, census.leaf_count()),
    added,
    leaf => census.has(smaller, leaf),
    leaf => census.has(larger, leaf),
  )
}

pub proof fn groups_are_their_leaves(census: Census, a: SetId, b: SetId) {
  require census.is_group(a), census.is_group(b)
  claim (a == b)
    == every leaf in 0..census.leaf_count() { census.has(a, leaf) == census.has(b, leaf) }

  sets_hold_their_groups(census, census.owner(b), census.place(b))
  ids_match_as_groups_do(census, census.owner(a), census.place(a), census.owner(b), census.place(b))
}

proof fn groups_have_only_own_leaves(census: Census, set: SetId) {
  require census.is_group(set)
  claim census.sets.knows(set)
  claim every leaf: Leaf {
    if census.sets.has(set, leaf) { leaf.number < census.leaf_count() }
  }
}

proof fn only_own_leaves_are_added(census: Census, smaller: SetId, larger: SetId) {
  require census.is_group(smaller), census.is_group(larger)
  claim census.sets.knows(smaller)
    and census.sets.knows(larger)
    and census.sets.has_only_sizes(larger)
  claim every leaf: Leaf {
    if census.sets.adds(smaller, larger, leaf) { census.adds(smaller, larger, leaf.number) }
  }

  claim every number in 0..census.leaf_count() {
    if census.adds(smaller, larger, number) { census.sets.adds(smaller, larger, Leaf { number }) }
  }

  groups_have_only_own_leaves(census, smaller)
  groups_have_only_own_leaves(census, larger)
}

pub spec fn Census.are_leaves(self, leaves: [Int]) -> Bool {
  every leaf in leaves { 0 <= leaf < @leaf_count() }
}

pub proof fn sets_have_their_groups_masks(census: Census, leaves: [Int]) {
  require census.are_leaves(leaves)

  spec trees = all_masks(census.shapes, leaves)
  claim every which, sets in census.groups {
    trees[which].size == sets.size
      and every at, set in sets { trees[which][at] == census.mask(set, leaves) }
  }

  prove every which, shape in census.shapes {
    every at, group in shape.groups {
      mask_of(shape, group, leaves) == census.mask(census.groups[which][at], leaves)
    }
  }
}

// To count the agreed groups on some leaves, it's enough to pick one id for each.
pub proof fn picked_ids_count_the_agreed(
  census: Census,
  needed: Int,
  leaves: [Int],
  picked: [SetId],
) {
  spec trees = all_masks(census.shapes, leaves)

  require census.are_leaves(leaves), picked.all_distinct(set => census.mask(set, leaves))
  require every set in picked { is_agreed(trees, needed, census.mask(set, leaves)) }
  require every set in census.supports.keys() {
    if is_agreed(trees, needed, census.mask(set, leaves)) {
      any same in picked { census.mask(same, leaves) == census.mask(set, leaves) }
    }
  }

  claim agreed_on(census.shapes, needed, leaves) == picked.size

  ids_are_groups(census)
  sets_have_their_groups_masks(census, leaves)
  masks = picked.map(set => census.mask(set, leaves))
  prove every which, sets in census.groups {
    every at, mask in trees[which] {
      if is_agreed(trees, needed, mask) { masks.has(mask) }
    }
  } by {
    prove census.supports.keys().has(sets[at])
  }

  list_counts_the_agreed(trees, needed, masks)
}

proof fn ids_count_the_agreed(census: Census, needed: Int, agreed: [SetId]) {
  require needed > 0,
    agreed.all_distinct(set => set),
    every set: SetId { agreed.has(set) == (census.support(set) >= needed) }

  spec leaves = range_list(0, census.leaf_count())
  claim agreed_on(census.shapes, needed, leaves) == agreed.size

  trees = all_masks(census.shapes, leaves)
  sets_have_their_groups_masks(census, leaves)
  prove every set in census.supports.keys() {
    is_agreed(trees, needed, census.mask(set, leaves)) == (census.support(set) >= needed)
  } by {
    shape = census.shapes[census.owner(set)]
    group = shape.groups[census.place(set)]
    agreement.full_mask_has_the_support(census.shapes, needed, shape, group)
    support_is_true(census, set, shape.leaves_in(group))
  }

  prove every i, a in agreed {
    every j in 0..i { census.mask(a, leaves) != census.mask(agreed[j], leaves) }
  } by {
    groups_are_their_leaves(census, a, agreed[j])
  }

  picked_ids_count_the_agreed(census, needed, leaves, agreed)
}
