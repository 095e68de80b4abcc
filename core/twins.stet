// Finds the removed leaves that sit in the same spot among the kept ones, in every shape. Putting
// back either of two such *twins* makes the same groups, so one count serves for them all.

import ./links { Links, root }
import ./shape { Shape }

// A leaf hangs from a node, or from the branch above it. Where several nodes have the same kept
// leaves, only the innermost counts, and the others are part of that branch.
data Spot { node: Size, is_above: Bool }

// For each removed leaf, returns where its first twin is in the list. That may be the leaf itself.
pub fn firsts(shapes: [Shape], kept: [Size], removed: [Size]) -> List<Size> {
  spots = shapes.map(shape => spots_in(shape, kept, removed))
  var first_at = Map<List<Spot>, Size>(), found = List<Size>()
  for at in 0..removed.size {
    found.push(first_at.get_or_insert(spots.map(of_shape => of_shape[at]), at))
  }

  found
}

fn spots_in(shape: Shape, kept: [Size], removed: [Size]) -> List<Spot> {
  links = shape.links()
  counts = count_kept(shape, kept)
  (anchors, cores) = (anchors_of(links, counts), cores_of(links, counts))
  removed.map(leaf => {
    anchor = anchors[links.leaf_parents[leaf]]
    Spot { node: cores[anchor], is_above: cores[anchor] != anchor }
  })
}

// Returns how many kept leaves each node has.
fn count_kept(shape: Shape, kept: [Size]) -> List<Size> {
  var is_kept = List.filled(shape.order.size, false)
  for leaf in kept { is_kept[leaf] = true }

  // How many kept leaves are before each position.
  var before = List<Size>.filled(shape.order.size + 1, 0)
  for position, leaf in shape.order { before[position + 1] = before[position] + Int(is_kept[leaf]) }

  var counts: List<Size> = [before[shape.order.size]]
  for group in shape.groups { counts.push(before[group.end] - before[group.start]) }
  counts
}

// For each node, returns the nearest at or above it that has a kept leaf.
fn anchors_of(links: Links, counts: [Size]) -> List<Size> {
  var anchors: List<Size> = [root]
  for node in 1..counts.size {
    anchors.push(if counts[node] > 0 { node } else { anchors[links.node_parents[node]] })
  }

  anchors
}

// For each node, returns the innermost that has the same kept leaves.
fn cores_of(links: Links, counts: [Size]) -> List<Size> {
  var cores = List<Size>.filled_by(counts.size, node => node)
  for node in reverse 1..counts.size {
    parent = links.node_parents[node]
    if counts[node] == counts[parent] { cores[parent] = cores[node] }
  }

  cores
}
