// The percentages of a comparison. Those of a ranking are in rank.tests.

import concord { Tree }
import ./samples

// Compares two trees in both orders.
fn check_pair(first: Str, second: Str, distance: Int, percent: Int) {
  (a, b) = (Tree.parse(first), Tree.parse(second))
  for found in [concord.compare(a, b), concord.compare(b, a)] {
    expect found.distance == distance and found.percent == percent
  }
}

test "a distance is given as a percentage of the greatest possible" {
  check_pair("((((a,x),b),c),(d,e));", "(((a,b),(c,x)),(d,e));", distance: 4, percent: 50)
  check_pair("((a,b),c);", "(a,(b,c));", distance: 2, percent: 100)
  check_pair("((a,b),(c,d));", "((d,c),(b,a));", distance: 0, percent: 0)
}

test "a percentage is rounded to the nearest, with halves going up" {
  check_pair("((((a,b),c),d),e);", "((((a,c),b),d),e);", distance: 2, percent: 33)
  check_pair("((((a,b),c),d),e);", "((((a,d),c),b),e);", distance: 4, percent: 67)
  check_pair("((((a,b),c),d),e);", "(a,b,c,d,e);", distance: 3, percent: 50)
  check_pair("((a,b),c,d,e,f);", "(a,b,c,d,e,f);", distance: 1, percent: 13)
}

test "leaves that are left out don't count toward the greatest distance" {
  (first, second) = ("((((a,b),c),d),(y,z));", "(((a,c),b),d);")
  check_pair(first, second, distance: 2, percent: 50)
  expect concord.compare(Tree.parse(first), Tree.parse(second)).left_out == ["y", "z"]
}

test "with fewer than three common leaves, the percentage is 0" {
  check_pair("((a,b),x);", "(a,(b,y));", distance: 0, percent: 0)
  check_pair("(a,b);", "(a,c);", distance: 0, percent: 0)
}

test "a distance of 1 is 1%, even on more than 102 leaves, where it's nearer to 0%" {
  rest = samples.leaf_names(each(100, 101, 1000)).join(",")
  check_pair("((a,b),{rest});", "(a,b,{rest});", distance: 1, percent: 1)
}

test "a distance just short of the greatest can be 100%" {
  names = List.filled_by(103, number => "t{number}")
  rising = Tree.parse("{"(".repeat(102)}t0,{names[1..].join("),")});")
  falling = Tree.parse("{"(".repeat(101)}t102,t101,{names[..101].reversed().join("),")});")
  expect rising.leaves.size == 103 and falling.leaves == rising.leaves
  expect rising.group_count() == 101 and falling.group_count() == 100

  found = concord.compare(rising, falling)
  expect found.shared == 0 and found.distance == 201 and found.percent == 100
}
