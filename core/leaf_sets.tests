type SmallLeaf = Size where it < 6

fn LeafSets.set_of(edit self, leaves: [Size]) -> SetId {
  var set = empty
  for leaf in leaves { set = @union(set, @single(leaf)) }
  set
}

test "two sets have the same id exactly when they have the same leaves" (
  lists: List<List<SmallLeaf>>,
) {
  var sets = LeafSets.new()
  ids = lists.map(leaves => sets.set_of(leaves.map(leaf => Size(leaf))))
  for i, first in lists {
    for j, second in lists {
      expect (ids[i] == ids[j]) == (Set.of(first) == Set.of(second))
    }
  }
}

test "leaves that differ only in a high bit are told apart" {
  var sets = LeafSets.new()
  expect sets.set_of([0, 1 << 40]) != sets.set_of([0, 1 << 41])
  expect sets.set_of([0, 1 << 40]) == sets.set_of([1 << 40, 0])
}

test "an extra leaf is found exactly when it's the only difference" {
  var sets = LeafSets.new()
  all_leaves = List.filled_by(6, leaf => Size(leaf))
  lists = List.filled_by(1 << 6, bits => all_leaves.filter(leaf => (bits >> leaf) & 1 == 1))
  ids = lists.map(leaves => sets.set_of(leaves))
  for i, smaller in lists {
    for j, larger in lists {
      extra = larger.filter(leaf => not smaller.has(leaf))
      is_one_more = extra.size == 1 and larger.size == smaller.size + 1
      expect sets.extra_leaf(ids[i], ids[j]) == if is_one_more { extra.first() } else { none }
    }
  }
}
