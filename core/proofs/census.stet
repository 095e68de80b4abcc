// Why counting ids gives the same answers as counting groups of leaves.

part of census

spec fn is_run(sets: LeafSets, run: Run, order: [Size], start: Int) -> Bool {
  0 <= start <= run.end <= order.size and sets.stands_for(run.set, order[start..run.end])
}

spec fn are_runs(sets: LeafSets, runs: [Run], order: [Size]) -> Bool {
  every start in 0..runs.size { is_run(sets, runs[start], order, start) }
}

pub proof fn id_finds_group(
  sets: LeafSets,
  ids: [SetId],
  shape: Shape,
  set: SetId,
  leaves: [Size],
) {
  require are_groups(sets, ids, shape), sets.stands_for(set, leaves)
  claim ids.has(set) == shape.has_group(leaves)

  prove every at in 0..ids.size {
    (ids[at] == set) == same_leaves(shape.leaves_in(shape.groups[at]), leaves)
  } by {
    leaf_sets.ids_compare_leaves(sets, ids[at], shape.leaves_in(shape.groups[at]), set, leaves)
  }
}

proof fn shared_ids_are_shared_groups(census: Census, first: Size, second: Size) {
  require first < census.shapes.size, second < census.shapes.size

  spec ids = census.groups[first]
  spec shape = census.shapes[first]
  spec rival_ids = census.groups[second]
  spec rival = census.shapes[second]
  claim ids.count(set => rival_ids.has(set)) == shape.count_groups_in(rival)

  prove every at in 0..ids.size {
    rival_ids.has(ids[at]) == rival.has_group(shape.leaves_in(shape.groups[at]))
  } by {
    id_finds_group(census.sets, rival_ids, rival, ids[at], shape.leaves_in(shape.groups[at]))
  }
}

pub proof fn support_is_true(census: Census, set: SetId, leaves: [Size]) {
  require census.sets.stands_for(set, leaves)
  claim (census.supports.get(set) else 0) == support(census.shapes, leaves)

  prove every which in 0..census.shapes.size {
    census.groups[which].has(set) == census.shapes[which].has_group(leaves)
  } by {
    id_finds_group(census.sets, census.groups[which], census.shapes[which], set, leaves)
  }
}

pub proof fn sets_hold_their_groups(census: Census, which: Int, at: Int) {
  require 0 <= which < census.shapes.size, 0 <= at < census.groups[which].size

  spec shape = census.shapes[which]
  claim every leaf in 0..shape.order.size {
    census.has(census.groups[which][at], leaf) == shape.holds(shape.groups[at], leaf)
  }

  held_leaves_are_listed(shape, shape.groups[at])
}

pub proof fn ids_match_as_groups_do(census: Census, first: Int, i: Int, second: Int, j: Int) {
  require 0 <= first < census.shapes.size, 0 <= i < census.groups[first].size
  require 0 <= second < census.shapes.size, 0 <= j < census.groups[second].size

  spec a = census.shapes[first]
  spec b = census.shapes[second]
  claim (census.groups[first][i] == census.groups[second][j])
    == a.matches(a.groups[i], b, b.groups[j])

  matching_is_same_leaves(a, a.groups[i], b, b.groups[j])
  leaf_sets.ids_compare_leaves(
    census.sets,
    census.groups[first][i],
    a.leaves_in(a.groups[i]),
    census.groups[second][j],
    b.leaves_in(b.groups[j]),
  )
}

// Two majorities of the shapes always have a shape in common.
pub proof fn majorities_meet(census: Census, a: SetId, b: SetId) {
  require census.support(a) + census.support(b) > census.shapes.size
  claim any sets in census.groups { sets.has(a) and sets.has(b) }

  counts_overlap(census.groups, sets => sets.has(a), sets => sets.has(b))
}
