import concord { Tree, Unshared }
import random
import ./checks
import ./model
import ./samples

test "shared and unshared groups are counted" {
  found = concord.compare(Tree.parse("(((a,b),c),(d,e))"), Tree.parse("((e,d),(a,(c,b)))"))
  expect found.shared == 2 and found.distance == 2 and found.left_out.is_empty()
}

test "trees are compared on their common leaves, and the others are named" {
  found = concord.compare(Tree.parse("(((a,z),b),(c,d))"), Tree.parse("((a,b),(c,(d,y)))"))
  expect found.shared == 2 and found.distance == 0 and found.left_out == ["y", "z"]
}

test "trees with no leaf in common can't be compared" {
  expect concord.compare(Tree.parse("(a,b)"), Tree.parse("(c,d)")) fails :no_common_leaves
}

test "a comparison agrees with the model" (seed: u32) {
  var rng = random.new(seed)
  trees = samples.rivals(edit rng, 2)
  checks.comparison(trees[0], trees[1])
}

test "a tree that's only less detailed doesn't conflict" {
  found = concord.compare(Tree.parse("(((a,c),b),((d,e),f))"), Tree.parse("((a,b,c),(d,(e,f)))"))
  expect found.only_in_first == Unshared { conflicting: 1, compatible: 1 }
  expect found.only_in_second == Unshared { conflicting: 1, compatible: 0 }
}

test "trees that differ only in where their root is are different" {
  found = concord.compare(Tree.parse("((a,b),c,(d,e));"), Tree.parse("(a,b,(c,(d,e)));"))
  expect found.shared == 1 and found.distance == 2 and found.percent == 33
  expect found.only_in_first == Unshared { conflicting: 0, compatible: 1 }
  expect found.only_in_second == Unshared { conflicting: 0, compatible: 1 }
}

test "conflicts agree with the model" (seed: u32) {
  var rng = random.new(seed)
  trees = samples.rivals(edit rng, 2).map(tree => {
    model.Plain { ..tree, groups: tree.groups.filter(_ => rng.chance(0.6)) }
  })

  checks.comparison(trees[0], trees[1])
}

// This tries every set of five leaves, as the bits of a number.
test "a group conflicts exactly when it can't be added to the other tree" (seed: u32) {
  var rng = random.new(seed)
  leaves = samples.leaf_names(5)
  rival = samples.random_tree(edit rng, leaves)
  for bits in 0..1 << leaves.size {
    group = List.filled_by(5, at => at).filter(at => (bits >> at) & 1 == 1).map(at => leaves[at])
    fits = {
      _ = Tree.from_groups(leaves, rival.groups + [group])
      true
    } catch _ {
      false
    }

    found = concord.compare(Tree.from_groups(leaves, [group]), rival.real())
    expect found.only_in_first.conflicting == if fits { 0 } else { 1 }
  }
}
