// Checks that a pruning's time goes by what the trees disagree on. Each limit comes from timing a
// simpler job on the same trees, so it holds on a slow machine too.
import concord { Home, Pruning, RemovedLeaf, Step, Threshold, Tree }
import random
import tasks

fn main() {
  for seed in 0..4 {
    left_out_leaves_cost_little(seed)
    agreement_costs_little(seed)
    removed_leaves_cost_little(seed)
  }

  an_expert_among_large_runs()
  triples_that_agree()
  one_large_category()
}

// Every tree but the first has many more leaves, anywhere among the common ones.
fn left_out_leaves_cost_little(seed: Size) {
  var rng = random.new(seed)
  trees = List.filled_by(rng.between(6, 12), which => {
    var parts = List.filled_by(80, number => "n{number}")
    for pack in 0..12 { hang(edit rng, edit parts, "(x{pack},y{pack})") }
    for extra in 0..if which == 0 { 0 } else { 10 } {
      hang(edit rng, edit parts, "({listed(1_000, "(o{extra}_#,n{extra}_#)")})")
    }

    Tree.parse(joined(seed, parts))
  })

  name = "left-out leaves {seed}"
  _ = as_fast_as_by_hand("{name}, prune", trees, given => concord.prune(given))
  _ = as_fast_as_by_hand("{name}, best_removal", trees, given => concord.best_removal(given, 2))
}

// The trees agree, apart from a few small groups, which each of them arranges in its own way.
fn agreement_costs_little(seed: Size) {
  var rng = random.new(seed)
  steady = List.filled_by(5_000, number => if rng.chance(0.5) {
    "n{number}"
  } else {
    "(a{number},b{number},c{number})"
  })

  for (tree_count, unsure_count) in [(2, 0), (2, 4), (7, 4)] {
    unsure = List.filled_by(unsure_count, _ => rng.below(steady.size))
    trees = List.filled_by(tree_count, _ => {
      var parts = copy steady
      for at in unsure {
        small = ["u{at}", "v{at}", "w{at}", "(x{at},y{at})", "z{at}"]
        parts[at] = joined(if rng.chance(0.5) { at } else { rng.below(1_000) }, small)
      }

      Tree.parse(joined(seed, parts))
    })

    name = "agreement {seed}, {tree_count} trees, {unsure_count} unsure"
    check(pruned_quickly(name, trees).removed.all(leaf => leaf.name >= "u"))
  }
}

// Four trees have a large category, two in each of two places, and each arranges it in its own way.
// The fifth breaks it up, and strings each piece along one branch. Four trees have to agree, so
// it's in the way wherever the fifth has it, and none of it is put back.
fn removed_leaves_cost_little(seed: Size) {
  var rng = random.new(seed)
  items = List.filled_by(10_000, number => "x{number}")
  trees = List.filled_by(5, which => {
    var parts = List.filled_by(300, number => "n{number}"), order = copy items
    rng.shuffle(edit order)
    if which < 4 {
      var place = random.stream(seed, which % 2)
      hang(edit place, edit parts, joined(seed + which, order))
    } else {
      for piece in order.chunks(2_000) {
        edit host = parts[rng.below(parts.size)]
        host = "{"(".repeat(piece.size)}{host},{piece.join("),")})"
      }
    }

    Tree.parse(joined(seed, parts))
  })

  found = pruned_quickly("removed leaves {seed}", trees, :at_least(4))
  check(found.removed.map(leaf => leaf.name) == items.sorted())
}

fn an_expert_among_large_runs() {
  even = listed(10, "((((((a#,(x#,y#)),b#),c#),d#),e#),f#)")
  odd = listed(10, "(((((a#,b#),c#),d#),e#),(f#,(x#,y#)))")
  pairs = listed(25_000, "(p#,q#)")
  runs = Tree.parse_all("({even},{pairs}); ({odd},{pairs});")
  trees = List.filled_by(100, at => if at == 0 { Tree.parse("({even});") } else { runs[at % 2] })

  found = as_fast_as_by_hand("an expert among large runs", trees, given => concord.prune(given))
  check(found.left_out.size == 50_000 and found.agreed_before == 20 and found.agreed_after == 50)
  check(found.steps == List.filled_by(10, block => removal(["x{block}", "y{block}"], 3)))
  check(
    found.removed == ["x", "y"].flat_map(letter => {
      List.filled_by(10, block => torn("{letter}{block}", 4, "a{block}", "f{block}", 50))
    })
  )
}

fn triples_that_agree() {
  for (first, second) in [("(a#,b#,c#)", "(a#,b#,c#)"), ("((a#,b#),c#)", "(a#,(b#,c#))")] {
    rest = List.filled_by(9_990, at => "(a#,b#,c#)".replace("#", "{at + 10}")).join(",")
    trees = Tree.parse_all("({listed(10, first)},{rest}); ({listed(10, second)},{rest});")
    found = pruned_quickly("triples, from {first} and {second}", trees)
    check(found.steps.is_empty() and found.agreed_before == 10_000 and found.agreed_after == 10_000)
  }
}

fn one_large_category() {
  other = "({listed(50_000, "x#")})"
  trees = Tree.parse_all("((((((a,{other}),b),c),d),e),f); (((((a,b),c),d),e),(f,{other}));")
  found = pruned_quickly("one large category", trees)
  names = Tree.parse(other).leaves
  check(found.steps == [removal(names, 3)] and found.agreed_before == 1 and found.agreed_after == 4)
  check(found.consensus.newick() == "(((((a,b)2,c)2,d)2,e)2,f);")
  check(found.removed == names.map(name => torn(name, 4, "a", "f", 1)))
}

// Prunes the trees, in the time of a hundred consensus trees.
fn pruned_quickly(name: Str, trees: [Tree], threshold: Threshold = :majority) -> Pruning {
  start = Clock.monotonic()
  _ = concord.consensus(trees)
  in_time(name, (Clock.monotonic() - start) * 100, () => concord.prune(trees, threshold))
}

// Asks about the trees, in about the time that it takes to cut them down to the first one's leaves
// and ask about those.
fn as_fast_as_by_hand<T: Copy + Owned, E: Copy>(
  name: Str,
  trees: [Tree],
  ask: concurrent fn([Tree]) -> T fails E,
) -> T {
  start = Clock.monotonic()
  _ = ask(trees.map(tree => tree.restricted_to(trees[0].leaves)))
  in_time(name, (Clock.monotonic() - start) * 3, () => ask(trees))
}

// Fails if the call needs more than its time, and a second to spare.
fn in_time<T: Copy + Owned, E: Copy>(
  name: Str,
  time: Duration,
  call: concurrent fn() -> T fails E,
) -> T {
  (start, limit) = (Clock.monotonic(), time + 1s)
  answer = tasks.isolated(limits: tasks.Limits { cpu: :total(limit) }, call) catch e {
    panic("{name}, given {limit.ms()} ms: {e}")
  }

  Console.print("{name}: {(Clock.monotonic() - start).ms()} ms of {limit.ms()}")
  answer
}

// Joins some parts into a tree. The seed decides how, and whether it's deep and fully detailed.
fn joined(seed: Size, parts: [Text]) -> Text {
  var rng = random.new(seed), clusters = copy parts
  (is_deep, most_children) = (seed % 2 == 0, if seed % 4 < 2 { 2 } else { 5 })
  while clusters.size > 1 {
    children = List.filled_by(min(rng.between(2, most_children), clusters.size), child => {
      is_latest = is_deep and child == 0
      clusters.swap_remove(if is_latest { clusters.size - 1 } else { rng.below(clusters.size) })
    })

    clusters.push("({children.join(",")})")
  }

  clusters[0]
}

// Puts a subtree beside one of the parts.
fn hang(edit rng: random.Rng, edit parts: [Text], subtree: Str) {
  edit host = parts[rng.below(parts.size)]
  host = "({host},{subtree})"
}

// Repeats a pattern, with each number in turn for its `#`.
fn listed(count: Size, pattern: Str) -> Text {
  List.filled_by(count, number => pattern.replace("#", "{number}")).join(",")
}

fn removal(leaves: [Text], gain: Int) -> Step { Step { action: :removed, leaves, gain } }

// A leaf that has two neighbors, each in `tree_count` of the trees.
fn torn(name: Str, cost: Int, first: Str, second: Str, tree_count: Size) -> RemovedLeaf {
  homes = [Home { leaves: [first], tree_count }, Home { leaves: [second], tree_count }]
  RemovedLeaf { name, cost, homes }
}

fn check(is_right: Bool) {
  if not is_right { panic("that answer was wrong") }
}
