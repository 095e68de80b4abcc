// Reduces shapes over the same leaves to their sets of leaves, and counts how many have each set.

import ./leaf_sets { LeafSets, SetId, empty }
import ./shape { Shape }

pub type Census {
  pub readonly sets: LeafSets,
  // For each shape, the set of each of its groups.
  pub readonly groups: List<List<SetId>>,
  // For each set that's a group, how many of the shapes have it.
  pub readonly supports: Map<SetId, Int>,
}

pub fn Census.of(shapes: [Shape]) -> Census {
  var sets = LeafSets.new(), groups = List<List<SetId>>()
  for shape in shapes { groups.push(reduce(edit sets, shape)) }
  Census { sets, supports: count_supports(groups), groups }
}

// Returns how many groups two of the shapes both have.
pub fn Census.shared(self, first: Size, second: Size) -> Int {
  in_second = Set.of(@groups[second])
  @groups[first].count(set => in_second.has(set))
}

// Returns how many groups just one of two shapes has.
pub fn Census.distance(self, first: Size, second: Size) -> Int {
  @groups[first].size - @shared(first, second) + @groups[second].size - @shared(second, first)
}

// Returns the sum of each shape's distances to all the others, without visiting every pair.
pub fn Census.total_distances(self) -> List<Int> {
  all_groups = @groups.sum(sets => Int(sets.size))
  @groups.map(sets => {
    matches = sets.sum(set => @supports[set])
    (sets.size * @groups.size - matches) + (all_groups - matches)
  })
}

// Returns the groups that at least `needed` of the shapes have.
pub fn Census.agreed(self, needed: Int) -> List<SetId> {
  @supports.keys().filter(set => @supports[set] >= needed)
}

// Returns the set of each group of another shape, which isn't counted.
pub fn Census.sets_of(edit self, shape: Shape) -> List<SetId> { reduce(edit @sets, shape) }

// The set of the leaves from some position of a shape up to `end`.
data Run { end: Size, set: SetId }

// Returns the set of each of a shape's groups.
fn reduce(edit sets: LeafSets, shape: Shape) -> List<SetId> {
  // The longest run so far that starts at each position. Inner groups are done first, so the runs
  // that a group is made from are its children.
  var runs = List<Run>(), found = List.filled(shape.groups.size, empty)
  for position, leaf in shape.order { runs.push(Run { end: position + 1, set: sets.single(leaf) }) }

  for at, group in reverse shape.groups {
    var run = Run { end: group.start, set: empty }
    while run.end < group.end {
      child = runs[run.end]
      run = Run { end: child.end, set: sets.union(run.set, child.set) }
    }

    if run.end != group.end { panic("a shape's groups never overlap in part") }
    runs[group.start] = run
    found[at] = run.set
  }

  found
}

fn count_supports(groups: [List<SetId>]) -> Map<SetId, Int> {
  var supports = Map<SetId, Int>()
  for sets in groups {
    for set in Set.of(sets) { supports.increment(set) }
  }

  supports
}
