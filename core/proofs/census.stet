// Why counting ids gives the same answers as counting groups of leaves.

part of census

spec fn is_run(sets: LeafSets, run: Run, order: [Size], start: Int) -> Bool {
  0 <= start <= run.end <= order.size and sets.stands_for(run.set, order[start..run.end])
}

spec fn are_runs(sets: LeafSets, runs: [Run], order: [Size]) -> Bool {
  every start in 0..runs.size { is_run(sets, runs[start], order, start) }
}

// Whether each run is one leaf, or one of the groups from `first` on.
spec fn are_leaves_or_groups(runs: [Run], shape: Shape, first: Int) -> Bool {
  every start, run in runs {
    run.end == start + 1 or any at, group in shape.groups {
      at >= first and group.start == start and group.end == run.end
    }
  }
}

pub proof fn id_finds_group(
  sets: LeafSets,
  ids: [SetId],
  shape: Shape,
  set: SetId,
  leaves: [Size],
) {
  require are_groups(sets, ids, shape), sets.stands_for(set, leaves)
  claim ids.has(set) == shape.has_group(leaves)

  prove every at in 0..ids.size {
    (ids[at] == set) == same_leaves(shape.leaves_in(shape.groups[at]), leaves)
  } by {
    leaf_sets.ids_compare_leaves(sets, ids[at], shape.leaves_in(shape.groups[at]), set, leaves)
  }
}

proof fn shared_ids_are_shared_groups(census: Census, first: Size, second: Size) {
  require first < census.shapes.size, second < census.shapes.size

  spec ids = census.groups[first]
  spec shape = census.shapes[first]
  spec rival_ids = census.groups[second]
  spec rival = census.shapes[second]
  claim ids.count(set => rival_ids.has(set)) == shape.count_groups_in(rival)

  prove every at in 0..ids.size {
    rival_ids.has(ids[at]) == rival.has_group(shape.leaves_in(shape.groups[at]))
  } by {
    id_finds_group(census.sets, rival_ids, rival, ids[at], shape.leaves_in(shape.groups[at]))
  }
}

pub proof fn support_is_true(census: Census, set: SetId, leaves: [Size]) {
  require census.sets.stands_for(set, leaves)
  claim (census.supports.get(set) else 0) == support(census.shapes, leaves)

  prove every which in 0..census.shapes.size {
    census.groups[which].has(set) == census.shapes[which].has_group(leaves)
  } by {
    id_finds_group(census.sets, census.groups[which], census.shapes[which], set, leaves)
  }
}

pub proof fn sets_hold_their_groups(census: Census, which: Int, at: Int) {
  require 0 <= which < census.shapes.size, 0 <= at < census.groups[which].size

  spec shape = census.shapes[which]
  claim every leaf in 0..shape.order.size {
    census.has(census.groups[which][at], leaf) == shape.holds(shape.groups[at], leaf)
  }
}

pub proof fn ids_match_as_groups_do(census: Census, first: Int, i: Int, second: Int, j: Int) {
  require 0 <= first < census.shapes.size, 0 <= i < census.groups[first].size
  require 0 <= second < census.shapes.size, 0 <= j < census.groups[second].size

  spec a = census.shapes[first]
  spec b = census.shapes[second]
  claim (census.groups[first][i] == census.groups[second][j])
    == a.matches(a.groups[i], b, b.groups[j])

  leaf_sets.ids_compare_leaves(
    census.sets,
    census.groups[first][i],
    a.leaves_in(a.groups[i]),
    census.groups[second][j],
    b.leaves_in(b.groups[j]),
  )
}

// Two majorities of the shapes always have a shape in common.
pub proof fn majorities_meet(census: Census, a: SetId, b: SetId) {
  require census.support(a) + census.support(b) > census.shapes.size
  claim any sets in census.groups { sets.has(a) and sets.has(b) }
}

pub proof fn ids_are_distinct(census: Census, which: Int) {
  require 0 <= which < census.shapes.size
  claim census.groups[which].all_distinct(set => set)

  sets = census.groups[which]
  prove every i in 0..sets.size {
    every j in 0..i { sets[i] != sets[j] }
  } by {
    ids_match_as_groups_do(census, which, i, which, j)
    groups_differ(census.shapes[which], j, i)
  }
}

proof fn sharing_is_mutual(census: Census, first: Size, second: Size) {
  require first < census.shapes.size, second < census.shapes.size
  claim census.shapes[first].count_groups_in(census.shapes[second])
    == census.shapes[second].count_groups_in(census.shapes[first])

  shared_ids_are_shared_groups(census, first, second)
  ids_are_distinct(census, first)
  ids_are_distinct(census, second)
  (a, b) = (census.groups[first], census.groups[second])
  pigeonhole(a.filter(set => b.has(set)), set => set, b.filter(set => a.has(set)))
  pigeonhole(b.filter(set => a.has(set)), set => set, a.filter(set => b.has(set)))
}

// Adding up the supports of one shape's groups counts what it shares with each of the shapes.
proof fn supports_give_the_total(census: Census, which: Int) {
  require 0 <= which < census.shapes.size

  spec sets = census.groups[which]
  claim census.shapes.sum(other => census.shapes[which].distance_to(other))
    == sets.size * census.groups.size
      + census.groups.sum(theirs => theirs.size)
      - 2 * sets.sum(set => census.support(set))

  sum_by_rows_or_columns(
    sets,
    census.groups,
    (set, theirs) => Int(theirs.has(set)),
    set => census.support(set),
    theirs => sets.count(set => theirs.has(set)),
  )

  prove every other, theirs in census.groups {
    census.shapes[which].distance_to(census.shapes[other])
      == sets.size + theirs.size - 2 * sets.count(set => theirs.has(set))
  } by {
    shared_ids_are_shared_groups(census, which, other)
    sharing_is_mutual(census, which, other)
  }

  prove census.shapes.sum(other => census.shapes[which].distance_to(other))
    == census.groups.sum(theirs => sets.size + theirs.size - 2 * sets.count(set => theirs.has(set)))
}
