// The words that the package's claims are written in. They speak of leaves by name.

part of concord

spec fn is_ascending(names: [Text]) -> Bool {
  every at, name in names {
    every before in 0..at { names[before] < name }
  }
}

// A name's position in a list, or the list's size if it isn't there.
spec fn number_of(names: [Text], name: Text) -> Int {
  opaque

  claim 0 <= result <= names.size and (result < names.size) == names.has(name)
  claim if result < names.size { names[result] == name }

  names.find(name) else names.size
}

// Whether a leaf is in one of the tree's groups.
spec fn Tree.holds(self, group: Span, name: Text) -> Bool {
  @shape.holds(group, number_of(@leaves, name))
}

// Whether `shape` is this tree on just these leaves, which it numbers by their positions. Its
// groups are what's left of the tree's, wherever that's two leaves or more, but not all.
spec fn Tree.restricts_to(self, names: [Text], shape: Shape) -> Bool {
  shape.order.size == names.size
    and (every group in shape.groups {
      any source in @shape.groups { @leaves_as(source, names, shape, group) }
    })
    and every source in @shape.groups {
      if @survives(source, names) {
        any group in shape.groups { @leaves_as(source, names, shape, group) }
      }
    }
}

// Whether, of these leaves, the tree's group `source` has just those that `group` has in `shape`.
spec fn Tree.leaves_as(self, source: Span, names: [Text], shape: Shape, group: Span) -> Bool {
  every number, name in names { shape.holds(group, number) == @holds(source, name) }
}

// Whether a group has two or more of these leaves, but not all of them.
spec fn Tree.survives(self, group: Span, names: [Text]) -> Bool {
  (any a in 0..names.size {
    any b in 0..a { @holds(group, names[a]) and @holds(group, names[b]) }
  }) and any name in names { not @holds(group, name) }
}

spec fn is_common(trees: [Tree], name: Text) -> Bool {
  every tree in trees { tree.leaves.has(name) }
}

spec fn has_common_leaf(trees: [Tree]) -> Bool {
  trees.size > 0 and any name in trees[0].leaves { is_common(trees, name) }
}

// Whether these are the leaves that all of the trees have, in ascending order.
spec fn are_common(trees: [Tree], names: [Text]) -> Bool {
  is_ascending(names) and every name: Text { names.has(name) == is_common(trees, name) }
}

// Whether these are the leaves that some of the trees have and others don't, in ascending order.
spec fn are_left_out(trees: [Tree], names: [Text]) -> Bool {
  is_ascending(names) and every name: Text {
    names.has(name) == (trees.any(tree => tree.leaves.has(name)) and not is_common(trees, name))
  }
}
