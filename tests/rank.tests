import concord { Ranking, Tree }
import random
import ./checks
import ./samples

// Each place's index, distance and percentage.
fn Ranking.rows(self) -> List<(Int, Int, Int)> {
  @places.map(place => (place.index, place.distance, place.percent))
}

test "the closest tree comes first, and ties keep their order" {
  trees = Tree.parse_all("((a,c),(b,d)); ((a,b),c,d); ((d,c),(b,a)); (a,b,(c,d));")
  expect concord.rank(Tree.parse("((a,b),(c,d))"), trees).rows()
    == [(2, 0, 0), (1, 1, 25), (3, 1, 25), (0, 4, 100)]
  expect concord.rank_by_agreement(trees).rows()
    == [(1, 6, 50), (2, 6, 50), (3, 6, 50), (0, 10, 83)]
}

test "a tree gains nothing by lacking the leaves that others misplace" {
  trees = Tree.parse_all("(((a,d),b),c); ((a,b),c);")
  ranking = concord.rank(Tree.parse("((a,b),(c,d))"), trees)
  expect ranking.rows() == [(0, 0, 0), (1, 0, 0)] and ranking.left_out == ["d"]
}

test "an empty list has an empty ranking, but no typical tree" {
  expect concord.rank(Tree.parse("(a,b)"), []).places.is_empty()
  expect concord.rank_by_agreement([]) fails :no_trees
}

test "each place against a reference has the percentage of its distance" {
  trees =
    Tree.parse_all("((((e,d),c),b),a); ((((a,c),b),d),e); (((a,b,c),d),e); ((((b,a),c),d),e);")
  expect concord.rank(Tree.parse("((((a,b),c),d),e);"), trees).rows()
    == [(3, 0, 0), (2, 1, 17), (1, 2, 33), (0, 6, 100)]
}

test "each place by agreement has its percentage of the greatest possible total" {
  trees =
    Tree.parse_all("((((a,b),c),d),e); ((((e,d),c),b),a); ((((a,c),b),d),e); (((a,b,c),d),e);")
  expect concord.rank_by_agreement(trees).rows()
    == [(3, 7, 39), (0, 9, 50), (2, 9, 50), (1, 17, 94)]
}

test "a ranking's percentages are on the leaves that all of its trees have" {
  trees = Tree.parse_all("((((a,c),b),d),e); (((a,b),c),d);")
  reference = Tree.parse("((((a,b),c),d),e);")
  expect concord.rank(reference, trees).rows() == [(1, 0, 0), (0, 2, 50)]
  expect concord.rank(trees[1], [trees[0], reference]).rows() == [(1, 0, 0), (0, 2, 50)]
  expect concord.rank_by_agreement(trees + [reference]).rows()
    == [(1, 2, 25), (2, 2, 25), (0, 4, 50)]
}

test "a ranking in which no distance is possible is all 0%" {
  expect concord.rank_by_agreement([Tree.parse("((a,b),c);")]).rows() == [(0, 0, 0)]

  trees = Tree.parse_all(each("((a,b),x); (a,(b,y));", "(a,b); (a,c);"))
  expect concord.rank(trees[0], trees).rows() == [(0, 0, 0), (1, 0, 0)]
  expect concord.rank_by_agreement(trees).rows() == [(0, 0, 0), (1, 0, 0)]
}

test "places with the same percentage are still ranked by their counts" {
  rest = samples.leaf_names(96).join(",")
  trees = Tree.parse_all("((a,b),(c,d),{rest}); ((a,b),c,d,{rest});")
  expect concord.rank(Tree.parse("(a,b,c,d,{rest});"), trees).rows() == [(1, 1, 1), (0, 2, 1)]
}

test "only a tree with the reference's groups is at 0%" {
  rest = List.filled_by(101, number => "t{number}").join(",")
  (first, second) = (Tree.parse("((a,b),{rest});"), Tree.parse("(a,b,{rest});"))
  expect concord.rank(first, [second, first]).rows() == [(1, 0, 0), (0, 1, 1)]
}

test "a small total is 1%, however many trees it's spread over" {
  odd = "(((((((((a,c),b),d),e),f),g),h),i),j);"
  trees = Tree.parse_all(odd + "(((((((((a,b),c),d),e),f),g),h),i),j);".repeat(29))
  expect concord.rank_by_agreement(trees).rows()
    == List<(Int, Int, Int)>.filled_by(29, at => (at + 1, 2, 1)) + [(0, 58, 13)]
}

test "both rankings agree with the model" (seed: u32) {
  var rng = random.new(seed)
  trees = samples.rivals(edit rng, rng.between(1, 8))
  checks.ranking(trees[0], trees[1..])
  checks.ranking_by_agreement(trees)
}
