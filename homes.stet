// Where a removed leaf goes in each of the trees.

part of concord

// With the trees restricted to the kept leaves and one removed leaf, `leaves` are the others in the
// smallest group that holds that leaf, or all the kept ones if no group does. They're in ascending
// order.
pub data Home { leaves: List<Text>, tree_count: Size }

// Returns each of a leaf's homes once, from the most trees, and then by name. `leaves` are those of
// the shapes, so they're the kept leaves and this one.
fn homes_of(name: Text, leaves: [Text], shapes: [Shape]) -> List<Home> {
  proved require leaves.has(name) and every shape in shapes { shape.order.size == leaves.size }

  leaf = leaves.find(name) else never
  var counts = Map<List<Text>, Int>()
  for which, shape in shapes {
    invariant every _, count in counts { 0 < count <= which }

    counts.increment(home_in(shape, leaf).map(other => leaves[other]))
  }

  var homes = counts.entry_list().map(entry => Home { leaves: entry.key, tree_count: entry.value })
  homes.sort_by(home => (-home.tree_count, home.leaves[..]))
  homes
}

fn home_in(shape: Shape, leaf: Size) -> List<Size> {
  proved require leaf < shape.order.size
  claim every other in result { other < shape.order.size }

  position = shape.order.find(leaf) else never

  // A group comes before those inside it, so the last one around the leaf is the smallest.
  around = shape.groups.last_where(group => group.start <= position < group.end)
    else Span { start: 0, end: shape.order.size }
  shape.leaves_in(around).filter(other => other != leaf).sorted()
}
