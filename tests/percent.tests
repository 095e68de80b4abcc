import concord { Ranking, Tree }
import ./samples

// Compares two trees in both orders.
fn check_pair(first: Str, second: Str, distance: Int, percent: Int) {
  (a, b) = (Tree.parse(first), Tree.parse(second))
  for found in [concord.compare(a, b), concord.compare(b, a)] {
    expect found.distance == distance and found.percent == percent
  }
}

test "a distance is given as a percentage of the greatest possible" {
  check_pair("((((a,x),b),c),(d,e));", "(((a,b),(c,x)),(d,e));", distance: 4, percent: 50)
  check_pair("((a,b),c);", "(a,(b,c));", distance: 2, percent: 100)
  check_pair("((a,b),(c,d));", "((d,c),(b,a));", distance: 0, percent: 0)
}

test "a percentage is rounded to the nearest, with halves going up" {
  check_pair("((((a,b),c),d),e);", "((((a,c),b),d),e);", distance: 2, percent: 33)
  check_pair("((((a,b),c),d),e);", "((((a,d),c),b),e);", distance: 4, percent: 67)
  check_pair("((((a,b),c),d),e);", "(a,b,c,d,e);", distance: 3, percent: 50)
  check_pair("((a,b),c,d,e,f);", "(a,b,c,d,e,f);", distance: 1, percent: 13)
}

test "leaves that are left out don't count toward the greatest distance" {
  (first, second) = ("((((a,b),c),d),(y,z));", "(((a,c),b),d);")
  check_pair(first, second, distance: 2, percent: 50)
  expect concord.compare(Tree.parse(first), Tree.parse(second)).left_out == ["y", "z"]
}

test "with fewer than three common leaves, the percentage is 0" {
  check_pair("((a,b),x);", "(a,(b,y));", distance: 0, percent: 0)
  check_pair("(a,b);", "(a,c);", distance: 0, percent: 0)
}

test "a distance of 1 is 1%, even on more than 102 leaves, where it's nearer to 0%" {
  rest = samples.leaf_names(each(100, 101, 1000)).join(",")
  check_pair("((a,b),{rest});", "(a,b,{rest});", distance: 1, percent: 1)
}

test "a distance just short of the greatest can be 100%" {
  names = List.filled_by(103, number => "t{number}")
  rising = Tree.parse("{"(".repeat(102)}t0,{names[1..].join("),")});")
  falling = Tree.parse("{"(".repeat(101)}t102,t101,{names[..101].reversed().join("),")});")
  expect rising.leaves.size == 103 and falling.leaves == rising.leaves
  expect rising.group_count() == 101 and falling.group_count() == 100

  found = concord.compare(rising, falling)
  expect found.shared == 0 and found.distance == 201 and found.percent == 100
}

// Each place's index, distance and percentage.
fn Ranking.rows(self) -> List<(Int, Int, Int)> {
  @places.map(place => (place.index, place.distance, place.percent))
}

test "each place against a reference has the percentage of its distance" {
  trees =
    Tree.parse_all("((((e,d),c),b),a); ((((a,c),b),d),e); (((a,b,c),d),e); ((((b,a),c),d),e);")
  expect concord.rank(Tree.parse("((((a,b),c),d),e);"), trees).rows()
    == [(3, 0, 0), (2, 1, 17), (1, 2, 33), (0, 6, 100)]
}

test "each place by agreement has its percentage of the greatest possible total" {
  trees =
    Tree.parse_all("((((a,b),c),d),e); ((((e,d),c),b),a); ((((a,c),b),d),e); (((a,b,c),d),e);")
  expect concord.rank_by_agreement(trees).rows()
    == [(3, 7, 39), (0, 9, 50), (2, 9, 50), (1, 17, 94)]
}

test "a ranking's percentages are on the leaves that all of its trees have" {
  trees = Tree.parse_all("((((a,c),b),d),e); (((a,b),c),d);")
  reference = Tree.parse("((((a,b),c),d),e);")
  expect concord.rank(reference, trees).rows() == [(1, 0, 0), (0, 2, 50)]
  expect concord.rank(trees[1], [trees[0], reference]).rows() == [(1, 0, 0), (0, 2, 50)]
  expect concord.rank_by_agreement(trees + [reference]).rows()
    == [(1, 2, 25), (2, 2, 25), (0, 4, 50)]
}

test "a ranking in which no distance is possible is all 0%" {
  expect concord.rank_by_agreement([Tree.parse("((a,b),c);")]).rows() == [(0, 0, 0)]

  trees = Tree.parse_all(each("((a,b),x); (a,(b,y));", "(a,b); (a,c);"))
  expect concord.rank(trees[0], trees).rows() == [(0, 0, 0), (1, 0, 0)]
  expect concord.rank_by_agreement(trees).rows() == [(0, 0, 0), (1, 0, 0)]
}

test "places with the same percentage are still ranked by their counts" {
  rest = samples.leaf_names(96).join(",")
  trees = Tree.parse_all("((a,b),(c,d),{rest}); ((a,b),c,d,{rest});")
  expect concord.rank(Tree.parse("(a,b,c,d,{rest});"), trees).rows() == [(1, 1, 1), (0, 2, 1)]
}

test "only a tree with the reference's groups is at 0%" {
  rest = List.filled_by(101, number => "t{number}").join(",")
  (first, second) = (Tree.parse("((a,b),{rest});"), Tree.parse("(a,b,{rest});"))
  expect concord.rank(first, [second, first]).rows() == [(1, 0, 0), (0, 1, 1)]
}

test "a small total is 1%, however many trees it's spread over" {
  odd = "(((((((((a,c),b),d),e),f),g),h),i),j);"
  trees = Tree.parse_all(odd + "(((((((((a,b),c),d),e),f),g),h),i),j);".repeat(29))
  expect concord.rank_by_agreement(trees).rows()
    == List<(Int, Int, Int)>.filled_by(29, at => (at + 1, 2, 1)) + [(0, 58, 13)]
}
