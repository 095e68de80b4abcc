import concord { SupportedGroup, Threshold, Tree }
import random
import ./checks
import ./samples

fn agreed(trees: Str, threshold: Threshold = :majority) -> Text {
  concord.consensus(Tree.parse_all(trees), threshold).newick()
}

const three = "(((a,b),c),(d,e)); (((b,a),d),(c,e)); ((a,b),(c,(e,d)));"

test "the majority tree has the groups in more than half of the trees" {
  found = concord.consensus(Tree.parse_all(three))
  expect found.newick() == "((a,b)3,c,(d,e)2);"
  expect found.groups() == [
    SupportedGroup { leaves: ["a", "b"], support: 3 },
    SupportedGroup { leaves: ["d", "e"], support: 2 },
  ]
}

test "exactly half isn't a majority" {
  expect agreed("((a,b),c); ((a,b),c); (a,(b,c)); (a,b,c);") == "(a,b,c);"
}

test "a group counts once for a tree, however many nodes have it" {
  expect agreed("((((a,b))),c); (a,b,c); (a,b,c);") == "(a,b,c);"
  expect agreed("((((a,b),x),y),c); (a,b,c); (a,b,c);") == "(a,b,c);"
}

test "groups are nested even if no tree has all of them" {
  expect agreed("(((a,b),c),d,e); (((a,b),c,d),e); (((a,b,c),d),e);") == "((((a,b)2,c)2,d)2,e);"
}

test "a threshold is from just over half to all" {
  expect agreed(three, :unanimous) == "((a,b)3,c,d,e);"
  expect agreed(three, :at_least(2)) == agreed(three)
  count = each(Int.min_value(), 0, 1, 4, Int.max_value())
  expect agreed(three, :at_least(count)) fails concord.Problem.bad_threshold(_)
  expect agreed("(a,b);(a,b);", :at_least(1)) fails concord.Problem.bad_threshold(1)
}

test "one tree is its own consensus, and no trees have none" {
  expect agreed("((a,b),c)") == "((a,b)1,c);"
  expect agreed("a") == "a;"
  expect concord.consensus([], each(Threshold.majority, :unanimous)) fails :no_trees
}

test "a consensus agrees with the model" (seed: u32) {
  var rng = random.new(seed)
  trees = samples.rivals(edit rng, rng.between(1, 8))
  for needed in trees.size / 2 + 1..=trees.size { checks.consensus(trees, needed) }
}

test "the order of the trees never matters" (seed: u32) {
  var rng = random.new(seed)
  var trees = samples.rivals(edit rng, rng.between(1, 8)).map(tree => tree.real())
  before = concord.consensus(trees)
  rng.shuffle(edit trees)
  expect concord.consensus(trees) == before
}
