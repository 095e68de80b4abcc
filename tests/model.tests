// A slow, plain model, written from the spec's words, and random trees to try it on. Only `real`
// calls the package.

import concord { Tree }
import random

// Leaves and groups are in ascending order, so that `==` compares them as sets.
pub data Plain { leaves: List<Text>, groups: List<List<Text>> }

// Keeps the sets that count as groups: those with two leaves or more, but not all of them.
pub fn plain(leaves: [Text], sets: [List<Text>]) -> Plain {
  var groups = sets.filter(set => 2 <= set.size < leaves.size).map(set => set.sorted()).sorted()
  groups.dedup()
  Plain { leaves: leaves.sorted(), groups }
}

pub fn Plain.real(self) -> Tree {
  Tree.from_groups(@leaves, @groups) catch e { panic("the model's tree was refused: {e}") }
}

pub fn Plain.without(self, removed: [Text]) -> Plain {
  sets = @groups.map(group => group.filter(leaf => not removed.has(leaf)))
  plain(@leaves.filter(leaf => not removed.has(leaf)), sets)
}

pub fn leaf_names(count: Int) -> List<Text> { List.filled_by(count, number => "n{number}") }

// Joins two to four clusters at a time, until one is left.
pub fn random_tree(edit rng: random.Rng, leaves: [Text]) -> Plain {
  var clusters: List<List<Text>> = leaves.map(leaf => [leaf]), sets = List<List<Text>>()
  while clusters.size > 1 {
    rng.shuffle(edit clusters)
    width = if rng.chance(0.75) { 2 } else { rng.between(3, 4) }
    joined = clusters.split_off(max(clusters.size - width, 0)).flatten()
    sets.push(joined)
    clusters.push(joined)
  }

  plain(leaves, sets)
}
