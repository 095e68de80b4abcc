// Where a removed leaf goes in each of the trees.

part of concord

// With the trees restricted to the kept leaves and one removed leaf, `leaves` are the others in the
// smallest group that holds that leaf, or all the kept ones if no group does. They're in ascending
// order.
pub data Home { leaves: List<Text>, tree_count: Size }

// Returns each of a removed leaf's homes once, from the most trees, and then by name.
fn Pruner.homes_of(self, kept: [Text], name: Text) -> List<Home> {
  proved require @can_keep(kept) and @common.has(name) and not kept.has(name)
  claim are_homes(result, @trees, kept, name)

  leaves = @with_leaves(kept, [name])
  leaf = leaves.find(name) else never
  var counts = Map<List<Text>, Size>()
  for which, shape in @shapes_on(leaves) {
    invariant every _, count in counts { 0 < count <= which }
    invariant every home: List<Text> {
      (counts.get(home) else 0) == @trees[..which].count(tree => tree.home_of(name, kept) == home)
    }

    neighbors = neighbors_in(shape, leaf)
    found = neighbors.map(other => leaves[other])
    proof neighbors_are_the_home(@trees[which], kept, leaves, shape, leaf, neighbors, found)
    counts.get_or_insert(found, 0) += 1
  }

  prove every tree in @trees { counts.has(tree.home_of(name, kept)) }
  most_trees_first(counts)
}

fn most_trees_first(counts: Map<List<Text>, Size>) -> List<Home> {
  claim every home in result { counts.get(home.leaves) == home.tree_count }
  claim every leaves, _ in counts {
    any home in result { home.leaves == leaves }
  }

  claim are_by_tree_count(result)

  by_name = counts.keys().sorted()

  // The homes are distinct and in order by name, and the second sort keeps ties in that order.
  prove by_name.all_distinct(leaves => leaves)
  prove every at, later in by_name {
    every before in 0..at { by_name[before] < later }
  }

  var homes = by_name.map(leaves => Home { leaves, tree_count: counts[leaves] })
  prove every at, later in homes {
    every before in 0..at { homes[before].leaves < later.leaves }
  }

  homes.sort_by_int(home => -home.tree_count)
  homes
}

// Returns the other leaves of the smallest group around a leaf, or all of them if there's none.
fn neighbors_in(shape: Shape, leaf: Size) -> List<Size> {
  proved require leaf < shape.order.size
  claim are_neighbors(shape, leaf, result)

  position = shape.order.find(leaf) else never

  // A group comes before those inside it, so the last one around the leaf is the smallest.
  around = shape.groups.last_where(group => group.start <= position < group.end)
    else Span { start: 0, end: shape.order.size }
  proof last_group_is_the_smallest(shape, leaf, around)
  shape.leaves_in(around).filter(other => other != leaf).sorted()
}

// A removed leaf's home in one tree. The groups that hold it and a kept leaf are nested, so the
// smallest has just the leaves that are in all of them.
spec fn Tree.home_of(self, name: Text, kept: [Text]) -> List<Text> {
  opaque

  claim if is_ascending(kept) { is_ascending(result) }
  claim every other: Text {
    result.has(other) == (kept.has(other) and @is_near(name, kept, other))
  }

  kept.filter(other => @is_near(name, kept, other))
}

spec fn Tree.is_near(self, name: Text, kept: [Text], other: Text) -> Bool {
  every group in @shape.groups {
    if @holds(group, name) and any leaf in kept { @holds(group, leaf) } { @holds(group, other) }
  }
}

// Whether these are just the leaf's homes, each once with its true count, and in order.
spec fn are_homes(homes: [Home], trees: [Tree], kept: [Text], name: Text) -> Bool {
  opaque

  (every home in homes {
    home.tree_count > 0
      and home.tree_count == trees.count(tree => tree.home_of(name, kept) == home.leaves)
  })
    and (every tree in trees {
      any home in homes { home.leaves == tree.home_of(name, kept) }
    })
    and are_by_tree_count(homes)
}

spec fn are_by_tree_count(homes: [Home]) -> Bool {
  every at, later in homes {
    every before in 0..at {
      homes[before].tree_count > later.tree_count
        or (homes[before].tree_count == later.tree_count and homes[before].leaves < later.leaves)
    }
  }
}
