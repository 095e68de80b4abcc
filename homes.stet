// Where a removed leaf goes in each of the trees.

part of concord

// With the trees restricted to the kept leaves and one removed leaf, `leaves` are the others in the
// smallest group that holds that leaf, or all the kept ones if no group does. They're in ascending
// order.
pub data Home { leaves: List<Text>, tree_count: Int }

// Returns each of a leaf's homes once, from the most trees, and then by name. `leaves` are those of
// the shapes, so they're the kept leaves and this one.
fn homes_of(name: Text, leaves: [Text], shapes: [Shape]) -> List<Home> {
  leaf = leaves.find(name) else never
  var counts = Map<List<Text>, Int>()
  for shape in shapes {
    counts.increment(home_in(shape, leaf).map(other => leaves[other]))
  }

  var homes = counts.keys().sorted().map(home => Home { leaves: home, tree_count: counts[home] })
  homes.sort_by_int(home => -home.tree_count)
  homes
}

fn home_in(shape: Shape, leaf: Size) -> List<Size> {
  position = shape.order.find(leaf) else never

  // A group comes before those inside it, so the last one around the leaf is the smallest.
  around = shape.groups.last_where(group => group.start <= position < group.end)
    else Span { start: 0, end: shape.order.size }
  shape.leaves_in(around).filter(other => other != leaf).sorted()
}
