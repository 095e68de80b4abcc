import concord { Tree }
import random
import ./model

fn rewritten(text: Str) -> Text { Tree.parse(text).newick() }

test rewritten {
  "a"                                         => "a;"
  "((a));"                                    => "a;"
  "(c,(b,a))"                                 => "((a,b),c);"
  "((((d,a)),(c),b));"                        => "((a,d),b,c);"
  "\u{feff} ( a ,\r\n( c , b ) ) ;\n"         => "(a,(b,c));"
  "[&R] ((b:0.1,a:1e-3)95:-2[x],c:3)top:0.0;" => "((a,b),c);"
  "('it''s','a (b)',snake_case,'é')"          => "('a (b)','it''s',snake_case,é);"
}

fn refusal(text: Str) -> Text {
  _ = Tree.parse(text) catch e { return "{e.line}:{e.column} {e.message}" }
  "accepted"
}

test refusal {
  ""             => "1:1 expected a leaf's name"
  "()"           => "1:2 expected a leaf's name"
  "(a,,b)"       => "1:4 expected a leaf's name"
  "(a,\n(b,c)"   => "2:6 expected ',' or ')'"
  "(a b,c)"      => "1:4 expected ',' or ')'"
  "(a,b))"       => "1:6 expected `;`"
  "(a,'b)"       => "1:4 this quote is never closed"
  "(a:b,c)"      => "1:4 expected a branch length"
  " (a,(b,'a'))" => "1:2 in this tree, the leaf 'a' appears twice"
}

test "nothing after a tree is silently dropped" {
  expect Tree.parse(each("(a,b);(c,d);", "a,b", "(a,b); [c", "(a,b) [c")) fails _
  expect Tree.parse_all(each("(a,b)(c,d)", "(a,b); [ (c,d);")) fails _
}

test "several trees are read in order" {
  trees = Tree.parse_all("(a,(b,c));\n[second]\n((a,b),c)\n")
  expect trees.map(tree => "{tree}") == ["(a,(b,c));", "((a,b),c);"]
  expect Tree.parse_all(" \n").is_empty()
}

// Writes the children of each node in a random order.
fn shuffled_newick(edit rng: random.Rng, leaves: [Text], groups: [List<Text>]) -> Text {
  inside = groups.filter(group => group.size < leaves.size and leaves.has(group[0]))
  var children = leaves.filter(leaf => not inside.any(group => group.has(leaf)))
  for group in inside {
    if not inside.any(other => other.size > group.size and other.has(group[0])) {
      children.push(shuffled_newick(edit rng, group, inside))
    }
  }

  rng.shuffle(edit children)
  "({children.join(",")})"
}

test "the order of children never matters" (seed: u32) {
  var rng = random.new(seed)
  plain = model.random_tree(edit rng, model.leaf_names(rng.between(1, 14)))
  tree = Tree.parse(shuffled_newick(edit rng, plain.leaves, plain.groups))
  expect tree.groups().sorted() == plain.groups
  expect tree == plain.real() and tree.newick() == plain.real().newick()
}

test "a tree reads back, whatever its leaves are called" (names: List<Text>, seed: u32) {
  var rng = random.new(seed)
  leaves = Set.of(names.filter(name => not name.is_empty()) + ["x"]).keys()
  tree = model.random_tree(edit rng, leaves).real()
  expect Tree.parse(tree.newick()) == tree
}
