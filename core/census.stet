// Reduces shapes over the same leaves to their sets of leaves, and counts how many have each set.

part proofs/census, proofs/sets

import ./agreement { Mask, agreed_on, all_masks, is_agreed, list_counts_the_agreed, mask_of }
import ./leaf_sets { Leaf, LeafSets, SetId, empty }
import ./shape { Shape, are_aligned, groups_differ, same_leaves, size_counts_the_leaves, support }

pub type Census {
  pub readonly shapes: [Shape],
  pub readonly sets: LeafSets,
  // For each shape, the set of each of its groups.
  pub readonly groups: List<List<SetId>>,
  // For each set that's a group, how many of the shapes have it.
  pub readonly supports: Map<SetId, Int>,
}
  claim are_aligned(@shapes) and @groups.size == @shapes.size
  claim every which in 0..@shapes.size { are_groups(@sets, @groups[which], @shapes[which]) }
  claim every set: SetId {
    (@supports.get(set) else 0) == @groups.count(sets => sets.has(set))
  }
  claim every _, count in @supports { count > 0 }

pub fn Census.of(shapes: [Shape]) -> Census {
  proved require are_aligned(shapes)
  claim identical(result.shapes, shapes)

  var sets = LeafSets.new(), groups = List<List<SetId>>()
  for which, shape in shapes {
    invariant groups.size == which
    invariant every done in 0..which { are_groups(sets, groups[done], shapes[done]) }

    groups.push(reduce(edit sets, shape))
  }

  Census { shapes, sets, supports: count_supports(groups), groups }
}

// Returns how many groups two of the shapes both have.
pub fn Census.shared(self, first: Size, second: Size) -> Int {
  require first < @shapes.size, second < @shapes.size
  claim result == @shapes[first].count_groups_in(@shapes[second])
  claim result == @shapes[second].count_groups_in(@shapes[first])
  claim (result == @shapes[first].groups.size) == @shapes[second].has_groups_of(@shapes[first])

  proof shared_ids_are_shared_groups(self, first, second)
  proof sharing_is_mutual(self, first, second)
  in_second = Set.of(@groups[second])
  @groups[first].count(set => in_second.has(set))
}

// Returns how many groups just one of two shapes has.
pub fn Census.distance(self, first: Size, second: Size) -> Int {
  require first < @shapes.size, second < @shapes.size
  claim result >= 0 and result == @shapes[first].distance_to(@shapes[second])
  claim (result == 0)
    == (@shapes[first].has_groups_of(@shapes[second])
      and @shapes[second].has_groups_of(@shapes[first]))

  @groups[first].size - @shared(first, second) + @groups[second].size - @shared(second, first)
}

// Returns the sum of each shape's distances to all the others, without visiting every pair.
pub fn Census.total_distances(self) -> List<Int> {
  claim result.size == @shapes.size
  claim every which, shape in @shapes {
    result[which] == @shapes.sum(other => shape.distance_to(other))
  }

  all_groups = @groups.sum(sets => i128(sets.size))
  var totals = List<Int>()
  for which, sets in @groups {
    invariant totals.size == which
    invariant every done, total in totals {
      total == @shapes.sum(other => @shapes[done].distance_to(other))
    }

    matches = sets.sum(set => i128(@supports[set]))
    proof supports_give_the_total(self, which)
    total = (i128(sets.size) * @groups.size - matches) + (all_groups - matches)
    totals.push(Int.of(total) else panic("trees with 2^62 leaves among them can't fit in memory"))
  }

  totals
}

// Returns the groups that at least `needed` of the shapes have.
pub fn Census.agreed(self, needed: Int) -> List<SetId> {
  claim result.all_distinct(set => set)
  claim every set: SetId {
    result.has(set) == (@supports.get(set) is some(count) and count >= needed)
  }

  @supports.keys().filter(set => @supports[set] >= needed)
}

// Returns how many groups at least `needed` of the shapes have.
pub fn Census.count_agreed(self, needed: Size) -> Size {
  proved require needed > 0
  claim result == agreed_on(@shapes, needed, range_list(0, @leaf_count()))
  claim result == @supports.keys().count(set => @support(set) >= needed)

  sets = @agreed(needed)
  proof ids_count_the_agreed(self, needed, sets)
  sets.size
}

// If one group is another with one more leaf, returns that leaf.
pub fn Census.extra_leaf(self, smaller: SetId, larger: SetId) -> Size? {
  proved require @is_group(smaller) and @is_group(larger)
  claim if result is some(leaf) { @adds(smaller, larger, leaf) }
  claim every leaf in 0..@leaf_count() {
    if @adds(smaller, larger, leaf) { result is some(found) and found == leaf }
  }

  proof only_own_leaves_are_added(self, smaller, larger)
  @sets.extra_leaf(smaller, larger)
}

// Returns the set of each group of another shape, which isn't counted.
pub fn Census.sets_of(edit self, shape: Shape) -> List<SetId> {
  claim are_groups(@sets, result, shape)
  claim identical(@shapes, old @shapes) and identical(@supports, old @supports)

  reduce(edit @sets, shape)
}

// The set of the leaves from some position of a shape up to `end`.
data Run { end: Size, set: SetId }

// Returns the set of each of a shape's groups.
fn reduce(edit sets: LeafSets, shape: Shape) -> List<SetId> {
  claim are_groups(sets, result, shape) and sets.extends(old sets)

  // The longest run so far that starts at each position. Inner groups are done first, so the runs
  // that a group is made from are its children.
  var runs = List<Run>(), found = List.filled(shape.groups.size, empty)
  for position, leaf in shape.order {
    invariant sets.extends(old sets) and runs.size == position and are_runs(sets, runs, shape.order)

    runs.push(Run { end: position + 1, set: sets.single(leaf) })
  }

  for at, group in reverse shape.groups {
    invariant sets.extends(old sets) and are_runs(sets, runs, shape.order)
    invariant are_groups_from(sets, found, shape, at)
    invariant runs.size == shape.order.size and are_leaves_or_groups(runs, shape, at)

    spec before = sets
    var run = Run { end: group.start, set: empty }
    while run.end < group.end {
      invariant sets.extends(before) and is_run(sets, run, shape.order, group.start)

      // Groups never overlap in part, so no child runs past the end.
      invariant run.end <= group.end
      decreases group.end - run.end

      child = run_from(runs, run.end)
      run = Run { end: child.end, set: sets.union(run.set, child.set) }
    }

    runs[group.start] = run
    found[at] = run.set
  }

  found
}

// A run is never empty, so a walk from each to the next ends.
fn run_from(runs: [Run], start: Size) -> Run {
  require start < runs.size, runs[start].end > start
  claim result.end > start

  runs[start]
}

fn count_supports(groups: [List<SetId>]) -> Map<SetId, Int> {
  claim every _, count in result { count > 0 }
  claim every set: SetId {
    (result.get(set) else 0) == groups.count(sets => sets.has(set))
  }

  var supports = Map<SetId, Int>()
  for which, sets in groups {
    invariant every set: SetId {
      (supports.get(set) else 0) == groups[..which].count(done => done.has(set))
    }

    spec before = supports
    distinct = Set.of(sets)
    for set in distinct {
      invariant every other: SetId {
        (supports.get(other) else 0)
          == (before.get(other) else 0) + Int(sets.has(other) and not _rest.has(other))
      }

      supports.increment(set)
    }
  }

  supports
}

pub spec fn Census.has(self, set: SetId, leaf: Int) -> Bool {
  opaque

  leaf >= 0 and @sets.has(set, Leaf { number: leaf })
}

pub spec fn Census.leaf_count(self) -> Int { @shapes[0].order.size }

// How many of the shapes have a set as a group.
pub spec fn Census.support(self, set: SetId) -> Int { @supports.get(set) else 0 }

// Whether any of the shapes has a set as a group.
pub spec fn Census.is_group(self, set: SetId) -> Bool { @supports.has(set) }

// Whether `larger` is `smaller` with this leaf added.
pub spec fn Census.adds(self, smaller: SetId, larger: SetId, added: Int) -> Bool {
  0 <= added < @leaf_count()
    and not @has(smaller, added)
    and @has(larger, added)
    and @differ_only_by(smaller, larger, added)
}

pub spec fn Census.differ_only_by(self, a: SetId, b: SetId, excepted: Int) -> Bool {
  every leaf in 0..@leaf_count() { leaf == excepted or @has(a, leaf) == @has(b, leaf) }
}

// Whether `ids` are the sets of a shape's groups, in order.
pub spec fn are_groups(sets: LeafSets, ids: [SetId], shape: Shape) -> Bool {
  are_groups_from(sets, ids, shape, 0)
}

spec fn are_groups_from(sets: LeafSets, ids: [SetId], shape: Shape, start: Size) -> Bool {
  ids.size == shape.groups.size
    and every at in start..ids.size { sets.stands_for(ids[at], shape.leaves_in(shape.groups[at])) }
}
