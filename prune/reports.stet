// What a pruning says of each removed leaf: its cost, and where it goes in each of the trees.

part of concord

// Returns each removed leaf's cost and homes. `agreed` is the number of agreed groups without them.
fn Pruner.reports(self, kept: [Text], agreed: Size) -> List<RemovedLeaf> {
  proved require @is_nonempty_subset(kept) and agreed == @agreed(kept)
  claim result.map(leaf => leaf.name) == leaves_but(@common, kept)
  claim every leaf in result { @is_report(kept, leaf) }

  removed = names_without(@common, kept)
  var reports = List<RemovedLeaf>()
  for at, twin in @first_twins(kept, removed) {
    invariant reports.size == at
      and every done, leaf in reports { leaf.name == removed[done] and @is_report(kept, leaf) }

    if twin == at {
      reports.push(@report(kept, removed[at], agreed))
    } else {
      leaf = RemovedLeaf { ..reports[twin], name: removed[at] }
      proof twins_share_a_report(self, kept, reports[twin], leaf)
      reports.push(leaf)
    }
  }

  reports
}

fn Pruner.report(self, kept: [Text], name: Text, agreed: Size) -> RemovedLeaf {
  proved require @is_nonempty_subset(kept) and agreed == @agreed(kept)
  proved require @common.has(name) and not kept.has(name)
  claim result.name == name and @is_report(kept, result)

  cost = agreed - @count_agreed(@with_leaves(kept, [name]))
  RemovedLeaf { name, cost, homes: @homes_of(kept, name) }
}

// Returns each of a removed leaf's homes once, from the most trees, and then by name.
fn Pruner.homes_of(self, kept: [Text], name: Text) -> List<Home> {
  proved require @is_nonempty_subset(kept) and @common.has(name) and not kept.has(name)
  claim are_homes(result, @trees, kept, name)

  leaves = @with_leaves(kept, [name])
  leaf = leaves.find(name) else never
  var counts = Map<List<Text>, Size>()
  for which, shape in @shapes_on(leaves) {
    invariant every _, count in counts { 0 < count <= which }
    invariant every home: List<Text> {
      (counts.get(home) else 0) == @trees[..which].count(tree => tree.home_of(name, kept) == home)
    }

    neighbors = neighbors_in(shape, leaf)
    found = neighbors.map(other => leaves[other])
    proof neighbors_are_the_home(@trees[which], kept, leaves, shape, leaf, neighbors, found)
    counts.get_or_insert(found, 0) += 1
  }

  prove every tree in @trees { counts.has(tree.home_of(name, kept)) }
  most_trees_first(counts)
}

fn most_trees_first(counts: Map<List<Text>, Size>) -> List<Home> {
  claim every home in result { counts.get(home.leaves) == home.tree_count }
  claim every leaves, _ in counts {
    any home in result { home.leaves == leaves }
  }

  claim are_by_tree_count(result)

  by_name = counts.keys().sorted()

  // The homes are distinct and in order by name, and the second sort keeps ties in that order.
  prove by_name.all_distinct(leaves => leaves)
  prove every at, later in by_name {
    every before in 0..at { by_name[before] < later }
  }

  var homes = by_name.map(leaves => Home { leaves, tree_count: counts[leaves] })
  prove every at, later in homes {
    every before in 0..at { homes[before].leaves < later.leaves }
  }

  homes.sort_by_int(home => -home.tree_count)
  homes
}

// Returns the other leaves of the smallest group around a leaf, or all of them if there's none.
fn neighbors_in(shape: Shape, leaf: Size) -> List<Size> {
  proved require leaf < shape.order.size
  claim are_neighbors(shape, leaf, result)

  position = shape.order.find(leaf) else never

  // A group comes before those inside it, so the last one around the leaf is the smallest.
  around = shape.groups.last_where(group => group.start <= position < group.end)
    else Span { start: 0, end: shape.order.size }
  proof last_group_is_the_smallest(shape, leaf, around)
  shape.leaves_in(around).filter(other => other != leaf).sorted()
}
