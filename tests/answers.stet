// Short ways to write what a pruning should answer. A script in test/ uses them too, so this isn't
// a .tests file.

import concord { Home, RemovedLeaf, Step }

pub fn removal(leaves: [Text], gain: Int) -> Step { Step { action: :removed, leaves, gain } }

pub fn put_back(leaf: Str, gain: Int) -> Step { Step { action: :put_back, leaves: [leaf], gain } }

pub fn home(leaves: [Text], tree_count: Int) -> Home { Home { leaves, tree_count } }

// A leaf that has two neighbors, each in `tree_count` of the trees.
pub fn torn(name: Str, cost: Int, first: Str, second: Str, tree_count: Size = 1) -> RemovedLeaf {
  RemovedLeaf { name, cost, homes: [home([first], tree_count), home([second], tree_count)] }
}
