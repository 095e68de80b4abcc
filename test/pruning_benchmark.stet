// Measures the prunings in README.md's table, and checks their answers. Only the first has a limit
// on its time.
import concord { Tree }
import random
import ./support/running { check, with_time }
import ./support/trees { hang, joined_unsurely, leaf_names, listed }

// Trees of `steady` leaves, and some more that wander in packs. A share of the nodes is `unsure`,
// which means that each tree joins their three children in its own way.
data Run { tree_count: Size, steady: Size, packs: Size, pack_size: Size = 1, unsure: F64 = 0.0 }

fn main() {
  // A pruning has to take a few seconds at most on trees of this size.
  check(prune(Run { tree_count: 100, steady: 200, packs: 10 }) < 5s)
  _ = prune(Run { tree_count: 100, steady: 200, packs: 10, unsure: 0.1 })
  _ = prune(Run { tree_count: 100, steady: 200, packs: 10, pack_size: 2, unsure: 0.1 })

  // These take half a minute even when optimized, so only slow/pruning_benchmark.sh runs them.
  if Env.args().is_empty() { return }
  _ = prune(Run { tree_count: 1000, steady: 200, packs: 10, unsure: 0.1 })
  _ = prune(Run { tree_count: 100, steady: 1000, packs: 50 })
  _ = prune(Run { tree_count: 100, steady: 1000, packs: 50, unsure: 0.1 })
  _ = prune(Run { tree_count: 100, steady: 2000, packs: 50, unsure: 0.1 })
}

fn prune(run: Run) -> Duration {
  trees = run.trees()
  (found, time) = with_time(() => concord.prune(trees))
  Console.print(
    "{run}: {found.agreed_before} to {found.agreed_after} in {found.steps.size} steps, {time.ms()} ms"
  )

  out = found.removed.map(leaf => leaf.name)
  check(found.consensus == concord.consensus(trees.map(tree => tree.without(out))))
  check(found.agreed_after == found.agreed_before + found.steps.sum(step => step.gain))
  check(found.removed.all(leaf => leaf.cost > 0))

  // The last wanderer may stay, since alone it can be too weak to outvote a group.
  if run.unsure == 0.0 {
    check(found.agreed_after >= run.steady - 2 and out.all(name => name.starts_with("w")))
  }

  time
}

fn Run.trees(self) -> List<Tree> {
  var rng = random.new(1)
  List.filled_by(@tree_count, _ => Tree.parse(@newick(edit rng)) catch e { panic("{e}") })
}

// Every tree has the same steady nodes, and its own place for each pack. The tree is deep enough
// for a pack to hide many groups.
fn Run.newick(self, edit rng: random.Rng) -> Text {
  var parts = leaf_names(@steady)
  for pack in 0..@packs {
    hang(edit rng, edit parts, "({listed(@pack_size, "w{pack}_#")})")
  }

  joined_unsurely(edit rng, parts, @unsure)
}
