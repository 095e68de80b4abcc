import concord { Ranking, Tree }
import random
import ./model
import ./samples

fn Ranking.pairs(self) -> List<(Int, Int)> { @places.map(place => (place.index, place.distance)) }

test "the closest tree comes first, and ties keep their order" {
  trees = Tree.parse_all("((a,c),(b,d)); ((a,b),c,d); ((d,c),(b,a)); (a,b,(c,d));")
  expect concord.rank(Tree.parse("((a,b),(c,d))"), trees).pairs()
    == [(2, 0), (1, 1), (3, 1), (0, 4)]
  expect concord.rank_by_agreement(trees).pairs() == [(1, 6), (2, 6), (3, 6), (0, 10)]
}

test "a tree gains nothing by lacking the leaves that others misplace" {
  trees = Tree.parse_all("(((a,d),b),c); ((a,b),c);")
  ranking = concord.rank(Tree.parse("((a,b),(c,d))"), trees)
  expect ranking.pairs() == [(0, 0), (1, 0)] and ranking.left_out == ["d"]
}

test "an empty list has an empty ranking, but no typical tree" {
  expect concord.rank(Tree.parse("(a,b)"), []).places.is_empty()
  expect concord.rank_by_agreement([]) fails :no_trees
}

fn plain_ranking(distances: [Int]) -> List<(Int, Int)> {
  pairs = List.filled_by(distances.size, index => (Int(index), distances[index]))
  pairs.sorted_by(((index, distance)) => (distance, index))
}

test "both rankings agree with the model" (seed: u32) {
  var rng = random.new(seed)
  trees = samples.rivals(edit rng, rng.between(1, 8))
  common = model.on_common_leaves(trees)
  real = trees.map(tree => tree.real())

  to_first = concord.rank(real[0], real[1..])
  expect to_first.pairs() == plain_ranking(common[1..].map(tree => model.distance(common[0], tree)))
  expect to_first.left_out == model.left_out(trees)
  for place in to_first.places {
    expect place.percent == model.percent(place.distance, common[0].leaves, other_trees: 1)
  }

  to_all = concord.rank_by_agreement(real)
  totals = common.map(tree => common.sum(other => model.distance(tree, other)))
  expect to_all.pairs() == plain_ranking(totals) and to_all.left_out == model.left_out(trees)
  for place in to_all.places {
    expect place.percent == model.percent(place.distance, common[0].leaves, trees.size - 1)
  }
}
