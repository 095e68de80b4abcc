// Checks the three shortcuts that keep a pruning fast: it spends little on leaves that are left
// out, on groups that already agree, and on removed leaves that sit together. Each limit comes from
// timing a simpler job on the same trees, so it holds on a slow machine too.
import concord { Pruning, Threshold, Tree }
import random
import tasks
import /tests/answers { removal, torn }
import ./support/running { check, timed, with_time }
import ./support/trees { chain, hang, joined, leaf_names, listed }

fn main() {
  for seed in 0..4 {
    left_out_leaves_cost_little(seed)
    agreement_costs_little(seed)
    removed_leaves_cost_little(seed)
  }

  an_expert_among_large_runs()
  triples_that_agree()
  one_large_category()
}

// Every tree but the first has many more leaves, anywhere among the common ones.
fn left_out_leaves_cost_little(seed: Size) {
  var rng = random.new(seed)
  trees = List.filled_by(rng.between(6, 12), which => {
    var parts = leaf_names(80)
    for pack in 0..12 { hang(edit rng, edit parts, "(x{pack},y{pack})") }
    for extra in 0..if which == 0 { 0 } else { 10 } {
      hang(edit rng, edit parts, "({listed(1_000, "(o{extra}_#,n{extra}_#)")})")
    }

    Tree.parse(joined(seed, parts))
  })

  name = "left-out leaves {seed}"
  _ = as_fast_as_by_hand("{name}, prune", trees, given => concord.prune(given))
  _ = as_fast_as_by_hand("{name}, best_removal", trees, given => concord.best_removal(given, 2))
}

// The trees agree, apart from a few small groups, which each of them arranges in its own way.
fn agreement_costs_little(seed: Size) {
  var rng = random.new(seed)
  steady = List.filled_by(5_000, number => if rng.chance(0.5) {
    "n{number}"
  } else {
    "(a{number},b{number},c{number})"
  })

  for (tree_count, unsure_count) in [(2, 0), (2, 4), (7, 4)] {
    unsure = List.filled_by(unsure_count, _ => rng.below(steady.size))
    trees = List.filled_by(tree_count, _ => {
      var parts = copy steady
      for at in unsure {
        small = ["u{at}", "v{at}", "w{at}", "(x{at},y{at})", "z{at}"]
        parts[at] = joined(if rng.chance(0.5) { at } else { rng.below(1_000) }, small)
      }

      Tree.parse(joined(seed, parts))
    })

    name = "agreement {seed}, {tree_count} trees, {unsure_count} unsure"
    check(pruned_quickly(name, trees).removed.all(leaf => leaf.name >= "u"))
  }
}

// Four trees have a large category, two in each of two places, and each arranges it in its own way.
// The fifth breaks it up, and strings each piece along one branch. Four trees have to agree, so
// it's in the way wherever the fifth has it, and none of it is put back.
fn removed_leaves_cost_little(seed: Size) {
  var rng = random.new(seed)
  items = List.filled_by(10_000, number => "x{number}")
  trees = List.filled_by(5, which => {
    var parts = leaf_names(300), order = copy items
    rng.shuffle(edit order)
    if which < 4 {
      var place = random.stream(seed, which % 2)
      hang(edit place, edit parts, joined(seed + which, order))
    } else {
      for piece in order.chunks(2_000) {
        edit host = parts[rng.below(parts.size)]
        host = chain([host] + piece)
      }
    }

    Tree.parse(joined(seed, parts))
  })

  found = pruned_quickly("removed leaves {seed}", trees, :at_least(4))
  check(found.removed.map(leaf => leaf.name) == items.sorted())
}

fn an_expert_among_large_runs() {
  even = listed(10, "((((((a#,(x#,y#)),b#),c#),d#),e#),f#)")
  odd = listed(10, "(((((a#,b#),c#),d#),e#),(f#,(x#,y#)))")
  pairs = listed(25_000, "(p#,q#)")
  runs = Tree.parse_all("({even},{pairs}); ({odd},{pairs});")
  trees = List.filled_by(100, at => if at == 0 { Tree.parse("({even});") } else { runs[at % 2] })

  found = as_fast_as_by_hand("an expert among large runs", trees, given => concord.prune(given))
  check(found.left_out.size == 50_000 and found.agreed_before == 20 and found.agreed_after == 50)
  check(found.steps == List.filled_by(10, block => removal(["x{block}", "y{block}"], 3)))
  check(
    found.removed == ["x", "y"].flat_map(letter => {
      List.filled_by(10, block => torn("{letter}{block}", 4, "a{block}", "f{block}", 50))
    })
  )
}

fn triples_that_agree() {
  for (first, second) in [("(a#,b#,c#)", "(a#,b#,c#)"), ("((a#,b#),c#)", "(a#,(b#,c#))")] {
    rest = List.filled_by(9_990, at => "(a#,b#,c#)".replace("#", "{at + 10}")).join(",")
    trees = Tree.parse_all("({listed(10, first)},{rest}); ({listed(10, second)},{rest});")
    found = pruned_quickly("triples, from {first} and {second}", trees)
    check(found.steps.is_empty() and found.agreed_before == 10_000 and found.agreed_after == 10_000)
  }
}

fn one_large_category() {
  other = "({listed(50_000, "x#")})"
  trees = Tree.parse_all("((((((a,{other}),b),c),d),e),f); (((((a,b),c),d),e),(f,{other}));")
  found = pruned_quickly("one large category", trees)
  names = Tree.parse(other).leaves
  check(found.steps == [removal(names, 3)] and found.agreed_before == 1 and found.agreed_after == 4)
  check(found.consensus.newick() == "(((((a,b)2,c)2,d)2,e)2,f);")
  check(found.removed == names.map(name => torn(name, 4, "a", "f")))
}

// Prunes the trees, in the time of a hundred consensus trees.
fn pruned_quickly(name: Str, trees: [Tree], threshold: Threshold = :majority) -> Pruning {
  (_, time) = with_time(() => concord.consensus(trees))
  in_time(name, time * 100, () => concord.prune(trees, threshold))
}

// Asks about the trees, in about the time that it takes to cut them down to the first one's leaves
// and ask about those.
fn as_fast_as_by_hand<T: Copy + Owned, E: Copy>(
  name: Str,
  trees: [Tree],
  ask: concurrent fn([Tree]) -> T fails E,
) -> T {
  (_, time) = with_time(() => ask(trees.map(tree => tree.restricted_to(trees[0].leaves))))
  in_time(name, time * 3, () => ask(trees))
}

// Fails if the call needs more than its time, and a second to spare.
fn in_time<T: Copy + Owned, E: Copy>(
  name: Str,
  time: Duration,
  call: concurrent fn() -> T fails E,
) -> T {
  limit = time + 1s
  label = "{name}, given {limit.ms()} ms"
  timed(label, () => {
    tasks.isolated(limits: tasks.Limits { cpu: :total(limit) }, call) catch e {
      panic("{label}: {e}")
    }
  })
}
