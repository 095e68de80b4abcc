import concord { RemovedLeaf, Tree }
import ./answers { home, put_back, removal, torn }

const two_wanderers =
  "(((((a,x),b),c),d),((((e,y),f),g),h)); ((((a,b),c),(d,x)),(((e,f),(g,y)),h));"

const wandering_pair = "((((((a,(x,y)),b),c),d),e),f); (((((a,b),c),d),e),(f,(x,y)));"

const false_lead = "(((e,((b,d),g)),f),(c,a)); ((e,(b,f)),((c,(d,g)),a));"

const one_has_z = """
  ((((a,x),b),c),(d,e)); ((((a,x),b),c),(d,e),z); (((a,b),c),((d,e),x)); ((((a,b),c),(d,e)),x);
  """

test "the leaf that gains the most is removed first" {
  found = concord.prune(Tree.parse_all(two_wanderers))
  expect found.agreed_before == 3 and found.agreed_after == 6
  expect found.steps == [removal(["x"], 2), removal(["y"], 1)]
  expect found.consensus.newick() == "((((a,b)2,c)2,d)2,(((e,f)2,g)2,h)2);"
  expect found.removed == [torn("x", 2, "a", "d"), torn("y", 1, "e", "g")]
  expect found.left_out.is_empty()
}

test "a pruning stops at its limit" {
  trees = Tree.parse_all(two_wanderers)
  one = concord.prune(trees, max_leaves: 1)
  expect one.steps == [removal(["x"], 2)] and one.agreed_after == 5
  expect one.consensus.newick() == "((((a,b)2,c)2,d)2,((e,f,g,y)2,h)2);"

  zero = concord.prune(trees, max_leaves: 0)
  expect zero.steps.is_empty() and zero.consensus == concord.consensus(trees)
  expect zero.consensus.newick() == "((a,b,c,d,x)2,((e,f,g,y)2,h)2);"
  expect concord.prune(trees, max_leaves: each(2, 1 << 40)) == concord.prune(trees)
}

test "a protected leaf stays" {
  found = concord.prune(Tree.parse_all(two_wanderers), protected: ["x", each("x", "a")])
  expect found.steps == [removal(["y"], 1)] and found.agreed_after == 4
  expect found.consensus.newick() == "((a,b,c,d,x)2,(((e,f)2,g)2,h)2);"
}

test "leaves that wander together are removed together" {
  found = concord.prune(Tree.parse_all(wandering_pair), max_leaves: each(none, 2))
  expect found.agreed_before == 1 and found.agreed_after == 4
  expect found.steps == [removal(["x", "y"], 3)]
  expect found.consensus.newick() == "(((((a,b)2,c)2,d)2,e)2,f);"
  expect found.removed == [torn("x", 4, "a", "f"), torn("y", 4, "a", "f")]
}

test "a group stays whole if it's over the limit, or has a protected leaf" {
  trees = Tree.parse_all(wandering_pair)
  expect concord.prune(trees, max_leaves: 1).steps.is_empty()
  expect concord.prune(trees, protected: [each("x", "y")]).steps.is_empty()
}

test "a leaf is put back once it's no longer in the way" {
  found = concord.prune(Tree.parse_all(false_lead))
  expect found.agreed_before == 0 and found.agreed_after == 2
  expect found.steps == [removal(["b"], 1), removal(["d", "g"], 1), put_back("b", 0)]
  expect found.consensus.newick() == "((a,c)2,(b,e,f)2);"
  expect found.removed == [torn("d", 2, "b", "c"), torn("g", 2, "b", "c")]
}

test "a return can gain" {
  trees = Tree.parse_all("""
    (f,(((a,((b,e),g)),c),d)); (b,((f,((e,(g,d)),c)),a)); (((f,(c,d)),a),(e,(b,g)));
    """)
  found = concord.prune(trees)
  expect found.agreed_before == 1 and found.agreed_after == 3
  expect found.steps == [removal(["b", "e", "g"], 1), put_back("b", 1)]
  expect found.consensus.newick() == "((a,((c,d)2,f)2)2,b);"

  homes = [home(["b"], 2), home(["d"], 1)]
  expect found.removed
    == [RemovedLeaf { name: "e", cost: 2, homes }, RemovedLeaf { name: "g", cost: 2, homes }]
}

test "a return makes room under the limit" {
  trees = Tree.parse_all("""
    (((c,a),(h,e)),(((d,g),b),f)); (((((h,(c,b)),e),(f,a)),d),g); (((d,(b,(h,c))),(f,g)),(a,e));
    """)
  found = concord.prune(trees, max_leaves: 3)
  expect found.agreed_before == 1 and found.agreed_after == 3
  expect found.steps == [removal(["b", "c", "h"], 1), put_back("b", 0), removal(["g"], 1)]
  expect found.consensus.newick() == "((a,e)2,((b,d)2,f)2);"

  homes_of_g = [home(["a", "b", "d", "e", "f"], 1), home(["d"], 1), home(["f"], 1)]
  expect found.removed == [
    RemovedLeaf { name: "c", cost: 2, homes: [home(["b"], 2), home(["a"], 1)] },
    RemovedLeaf { name: "g", cost: 1, homes: homes_of_g },
    RemovedLeaf { name: "h", cost: 2, homes: [home(["b"], 2), home(["e"], 1)] },
  ]
}

test "protection and the limit each choose between two groups that tie" {
  blocks = ["((((((a#,(x#,y#)),b#),c#),d#),e#),f#)", "(((((a#,b#),c#),d#),e#),(f#,(x#,y#)))"]
  trees = blocks.map(block => Tree.parse("({block.replace("#", "1")},{block.replace("#", "2")});"))
  prunings = [
    (concord.prune(trees, protected: ["y1"]), 2),
    (concord.prune(trees, max_leaves: 3), 1),
  ]
  for (found, block) in prunings {
    pair: List<Text> = ["x{block}", "y{block}"]
    expect found.agreed_before == 4 and found.agreed_after == 7
    expect found.steps == [removal(pair, 3)]
    expect found.removed == pair.map(name => torn(name, 4, "a{block}", "f{block}"))
  }
}

test "a leaf that some tree lacks is left out, and doesn't count toward the limit" {
  found = concord.prune(Tree.parse_all(one_has_z), :unanimous, max_leaves: each(none, 1))
  expect found.agreed_before == 1 and found.agreed_after == 3
  expect found.steps == [removal(["x"], 2)]
  expect found.consensus.newick() == "(((a,b)4,c)4,(d,e)4);"
  expect found.left_out == ["z"] and found.consensus.left_out == ["z"]
}

test "homes go from the most trees, and a leaf in no group has all the kept leaves" {
  found = concord.prune(Tree.parse_all(one_has_z), :unanimous)
  homes = [home(["a"], 2), home(["a", "b", "c", "d", "e"], 1), home(["d", "e"], 1)]
  expect found.removed == [RemovedLeaf { name: "x", cost: 2, homes }]
}

test "a home that begins another comes first, and otherwise size doesn't matter" {
  trees = Tree.parse_all("((((a,b),c),(d,x)),e); (((((a,b),x),c),d),e); (((((a,x),b),c),d),e);")
  [leaf] = concord.prune(trees, :unanimous).removed else panic("only x wanders")
  expect leaf.homes == [home(["a"], 1), home(["a", "b"], 1), home(["d"], 1)]
}

test "a pruning goes by the majority, unless another threshold is asked for" {
  trees = Tree.parse_all("((((a,x),b),c),(d,e)); (((a,b),c),((d,x),e)); (a,b,c,d,e,x);")
  expect concord.prune(trees).steps == [removal(["x"], 3)]
  expect concord.prune(trees, :unanimous).steps.is_empty()
}

test "a protected name has to be in every tree" {
  trees = Tree.parse_all(one_has_z)
  expect concord.prune(trees, :unanimous, ["z"]) fails :bad_protected_leaf("z")
  expect concord.prune(trees, :unanimous, ["q"]) fails :bad_protected_leaf("q")
  expect concord.prune(trees, :unanimous, ["a", "z", "q"], 0) fails :bad_protected_leaf("z")
}

test "a pruning refuses what a consensus refuses, before it looks at the protected names" {
  protected: List<Text> = each([], ["q"])
  expect concord.prune(Tree.parse_all(one_has_z), :at_least(2), protected) fails :bad_threshold(2)
  expect concord.prune([], :majority, protected) fails :no_trees
  expect concord.prune(
    Tree.parse_all("(a,b); (c,d);"),
    :majority,
    protected,
  ) fails :no_common_leaves
}

test "trees that agree need no steps" {
  tree = Tree.parse(each("a", "(a,b)", "(a,b,c,d)", "(((a,b),c),(d,e))"))
  found = concord.prune([tree, tree])
  expect found.steps.is_empty() and found.consensus.tree == tree
}

test "two leaves that swap places are missed, though the exact search finds them" {
  trees = Tree.parse_all("((((a,x),b),c),(((d,y),e),f)); ((((a,y),b),c),(((d,x),e),f));")
  found = concord.prune(trees)
  expect found.steps.is_empty() and found.agreed_before == 0 and found.agreed_after == 0
  expect found.consensus.newick() == "(a,b,c,d,e,f,x,y);"

  best = concord.best_removal(trees, 2)
  expect best.leaves == ["x", "y"] and best.gain == 4
}
