// A slow, plain model, written from the spec's words. Only `real` calls the package.

import concord { Home, Place, RemovedLeaf, Step, Tree, Unshared }

// Leaves and groups are in ascending order, so that `==` compares them as sets.
pub data Plain { leaves: List<Text>, groups: List<List<Text>> }

// Keeps the sets that count as groups: those with two leaves or more, but not all of them.
pub fn plain(leaves: [Text], sets: [List<Text>]) -> Plain {
  var groups = sets.filter(set => 2 <= set.size < leaves.size).map(set => set.sorted()).sorted()
  groups.dedup()
  Plain { leaves: leaves.sorted(), groups }
}

pub fn Plain.real(self) -> Tree {
  Tree.from_groups(@leaves, @groups) catch e { panic("the model's tree was refused: {e}") }
}

pub fn Plain.without(self, removed: [Text]) -> Plain {
  sets = @groups.map(group => group.filter(leaf => not removed.has(leaf)))
  plain(@leaves.filter(leaf => not removed.has(leaf)), sets)
}

// The leaves that some of the trees have and others don't.
pub fn left_out(trees: [Plain]) -> List<Text> {
  leaves = Set.of(trees.flat_map(tree => tree.leaves)).keys()
  leaves.filter(leaf => not trees.all(tree => tree.leaves.has(leaf))).sorted()
}

pub fn on_common_leaves(trees: [Plain]) -> List<Plain> {
  removed = left_out(trees)
  trees.map(tree => tree.without(removed))
}

pub fn distance(first: Plain, second: Plain) -> Int {
  (first.groups + second.groups).count(group => first.groups.has(group) != second.groups.has(group))
}

// A distance, or the total of those to several trees, as a percentage of the greatest possible. It
// tries each whole number, and takes the nearest, or the higher of two that are as near. Where the
// total is above zero, the percentage is at least 1.
pub fn percent(total: Int, leaves: [Text], other_trees: Int) -> Int {
  if leaves.size < 3 or other_trees == 0 { return 0 }
  greatest = 2 * (leaves.size - 2) * other_trees
  wholes = List.filled_by(101, whole => Int(whole)).filter(whole => total == 0 or whole >= 1)
  wholes.min_by(whole => ((whole * greatest - 100 * total).abs(), -whole)) else panic("1 is one")
}

// Ranks trees by these distances. Ties keep their order.
pub fn places(distances: [Int], leaves: [Text], other_trees: Int) -> List<Place> {
  unsorted = List.filled_by(distances.size, index => {
    distance = distances[index]
    Place { index, distance, percent: percent(distance, leaves, other_trees) }
  })

  unsorted.sorted_by(place => (place.distance, place.index))
}

pub fn conflict(first: [Text], second: [Text]) -> Bool {
  0 < first.count(leaf => second.has(leaf)) < min(first.size, second.size)
}

// How many of a tree's groups the rival lacks: those that conflict with it, and the rest.
pub fn unshared(tree: Plain, rival: Plain) -> Unshared {
  lacked = tree.groups.filter(group => not rival.groups.has(group))
  conflicting = lacked.count(group => rival.groups.any(other => conflict(group, other)))
  Unshared { conflicting, compatible: lacked.size - conflicting }
}

pub fn support(trees: [Plain], group: List<Text>) -> Int {
  trees.count(tree => tree.groups.has(group))
}

// The groups in at least `needed` of the trees, in ascending order.
pub fn agreed(trees: [Plain], needed: Int) -> List<List<Text>> {
  groups = Set.of(trees.flat_map(tree => tree.groups)).keys()
  groups.filter(group => support(trees, group) >= needed).sorted()
}

pub fn gain(trees: [Plain], needed: Int, removed: [Text]) -> Int {
  agreed(trees.map(tree => tree.without(removed)), needed).size - agreed(trees, needed).size
}

// Tries every set of up to `max_leaves`. Of those that tie, it takes the smallest, and then the
// first.
pub fn best_removal(trees: [Plain], needed: Int, max_leaves: Int) -> List<Text> {
  sets = subsets(trees[0].leaves, max_leaves).sorted()
  ranks = sets.map(set => (-gain(trees, needed, set), set.size))
  sets[ranks.find_min_by(rank => rank) else panic("[] is a set")]
}

pub fn subsets(leaves: [Text], max_size: Int) -> List<List<Text>> {
  var sets: List<List<Text>> = [[]]
  for leaf in leaves {
    sets += sets.filter(set => set.size < max_size).map(set => set + [leaf])
  }

  sets
}

// Returns the steps of a pruning, and the leaves that end up removed.
pub fn prune(
  trees: [Plain],
  needed: Int,
  protected: [Text],
  limit: Int?,
) -> (List<Step>, List<RemovedLeaf>) {
  var steps = List<Step>(), out = List<Text>()
  loop {
    kept = trees.map(tree => tree.without(out))
    singles = kept[0].leaves.map(leaf => [leaf].list())
    removals = [singles, agreed(kept, needed)].flat_map(sets => {
      allowed = sets.filter(set => {
        not set.any(leaf => protected.has(leaf))
          and (limit is not some(most) or out.size + set.size <= most)
      })

      allowed
        .map(leaves => Step { action: :removed, leaves, gain: gain(kept, needed, leaves) })
        .filter(step => step.gain > 0)
        .sorted_by(step => (-step.gain, step.leaves.size, step.leaves[..]))
    })

    returns = out
      .map(leaf => Step {
        action: :put_back,
        leaves: [leaf],
        gain: -cost(trees, needed, out, leaf),
      })
      .filter(step => step.gain >= 0)
    possible = removals + returns
    step = possible.first() else break
    out = (out + step.leaves).filter(leaf => out.has(leaf) != step.leaves.has(leaf)).sorted()
    steps.push(step)
  }

  removed = out.map(name => {
    RemovedLeaf { name, cost: cost(trees, needed, out, name), homes: homes(trees, out, name) }
  })

  (steps, removed)
}

fn cost(trees: [Plain], needed: Int, out: [Text], leaf: Text) -> Int {
  gain(trees.map(tree => tree.without(out.filter(other => other != leaf))), needed, [leaf])
}

fn homes(trees: [Plain], out: [Text], leaf: Text) -> List<Home> {
  found = trees.map(tree => {
    restricted = tree.without(out.filter(other => other != leaf))
    holding = restricted.groups.filter(group => group.has(leaf))
    smallest = holding.min_by(group => group.size) else restricted.leaves
    smallest.filter(other => other != leaf)
  })

  Set.of(found)
    .map(leaves => Home { leaves, tree_count: found.count(home => home == leaves) })
    .sorted_by(home => (-home.tree_count, home.leaves[..]))
}
