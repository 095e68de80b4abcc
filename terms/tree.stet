// The words of the claims about one tree. They speak of leaves by name.

part of concord

spec fn is_ascending(names: [Text]) -> Bool {
  every at, name in names {
    every before in 0..at { names[before] < name }
  }
}

// A name's position in a list, or the list's size if it isn't there.
spec fn number_of(names: [Text], name: Text) -> Int {
  opaque

  claim 0 <= result <= names.size and (result < names.size) == names.has(name)
  claim if result < names.size { names[result] == name }

  names.find(name) else names.size
}

// Whether a leaf is in one of the tree's groups.
spec fn Tree.holds(self, group: Span, name: Text) -> Bool {
  @shape.holds(group, number_of(@leaves, name))
}

// Whether these are the leaves in one of the tree's groups, in ascending order.
spec fn Tree.lists(self, group: Span, names: [Text]) -> Bool {
  is_ascending(names) and every name: Text { names.has(name) == @holds(group, name) }
}

// The leaves of one of the tree's groups, in ascending order.
spec fn Tree.list_of(self, group: Span) -> List<Text> {
  opaque

  claim @lists(group, result)

  @leaves.filter(name => @holds(group, name))
}

// Whether every group of `other` is a group of this tree too.
spec fn Tree.has_groups_of(self, other: Tree) -> Bool {
  every theirs in other.shape.groups {
    any group in @shape.groups {
      every name in @leaves { @holds(group, name) == other.holds(theirs, name) }
    }
  }
}

spec fn can_be_leaves(names: [Text]) -> Bool {
  names.size > 0 and not names.has("") and names.all_distinct(name => name)
}

// Whether a refusal names something that really is wrong with these leaves.
spec fn InvalidTree.is_true_of_leaves(self, names: [Text]) -> Bool {
  match self {
    :no_leaves => names.size == 0
    :empty_name => names.has("")
    :repeated_leaf(name) => any a in 0..names.size {
      any b in 0..names.size { a != b and names[a] == name and names[b] == name }
    }
    else => false
  }
}

spec fn InvalidTree.is_true_of_groups(self, leaves: [Text], groups: [List<Text>]) -> Bool {
  match self {
    :unknown_leaf(name) => not leaves.has(name) and any group in groups { group.has(name) }
    :conflicting_group(at) => 0 <= at < groups.size
      and any other in groups { conflict(groups[at], other) }
    else => @is_true_of_leaves(leaves)
  }
}

spec fn InvalidTree.is_true_of_merges(self, leaves: [Text], merges: [(Int, Int)]) -> Bool {
  match self {
    :bad_merge(at) => merging.is_first_bad(leaves.size, merges, at)
    else => @is_true_of_leaves(leaves)
  }
}

// Whether these are the tree's leaves, in any order.
spec fn Tree.has_just(self, names: [Text]) -> Bool {
  (every name in names { @leaves.has(name) }) and every leaf in @leaves { names.has(leaf) }
}

// Whether `shape` is this tree on just these leaves, which it numbers by their positions. Its
// groups are what's left of the tree's, wherever that's two leaves or more, but not all.
spec fn Tree.restricts_to(self, names: [Text], shape: Shape) -> Bool {
  shape.order.size == names.size
    and (every group in shape.groups {
      any source in @shape.groups { @leaves_as(source, names, shape, group) }
    })
    and every source in @shape.groups {
      if @survives(source, names) {
        any group in shape.groups { @leaves_as(source, names, shape, group) }
      }
    }
}

// Whether, of these leaves, the tree's group `source` has just those that `group` has in `shape`.
spec fn Tree.leaves_as(self, source: Span, names: [Text], shape: Shape, group: Span) -> Bool {
  every number, name in names { shape.holds(group, number) == @holds(source, name) }
}

// Whether a group has two or more of these leaves, but not all of them.
spec fn Tree.survives(self, group: Span, names: [Text]) -> Bool {
  (any a in 0..names.size {
    any b in 0..a { @holds(group, names[a]) and @holds(group, names[b]) }
  }) and any name in names { not @holds(group, name) }
}

spec fn are_among(groups: [List<Text>], leaves: [Text]) -> Bool {
  every group in groups {
    every name in group { leaves.has(name) }
  }
}

// Whether two groups overlap, and neither holds the other.
spec fn conflict(a: [Text], b: [Text]) -> Bool {
  (any name in a { b.has(name) })
    and (any name in a { not b.has(name) })
    and any name in b { not a.has(name) }
}

spec fn has_conflict(groups: [List<Text>]) -> Bool {
  any a in groups {
    any b in groups { conflict(a, b) }
  }
}

// Whether the tree's groups are just those of these that have two leaves or more, but not all.
spec fn Tree.is_made_of(self, groups: [List<Text>]) -> Bool {
  (every group in @shape.groups {
    any names in groups { @is_named(group, names) }
  })
    and every names in groups {
      if (any a in names {
        any b in names { a != b }
      }) and any leaf in @leaves { not names.has(leaf) } {
        any group in @shape.groups { @is_named(group, names) }
      }
    }
}

// Whether the tree's groups are just the clusters that have two leaves or more, but not all.
spec fn Tree.has_clusters(self, names: [Text], merges: [(Int, Int)]) -> Bool {
  (every group in @shape.groups {
    any at in 0..merges.size { @is_cluster(group, names, merges, names.size + at) }
  })
    and every at in 0..merges.size {
      if merging.is_group(names.size, merges, names.size + at) {
        any group in @shape.groups { @is_cluster(group, names, merges, names.size + at) }
      }
    }
}

spec fn Tree.is_cluster(
  self,
  group: Span,
  names: [Text],
  merges: [(Int, Int)],
  cluster: Int,
) -> Bool {
  every leaf, name in names {
    @holds(group, name) == merging.holds(names.size, merges, cluster, leaf)
  }
}

spec fn Tree.is_named(self, group: Span, names: [Text]) -> Bool {
  every leaf in @leaves { @holds(group, leaf) == names.has(leaf) }
}
