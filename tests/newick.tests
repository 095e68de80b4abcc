import concord { ParseError, Tree }
import random
import ./model
import ./samples

fn rewritten(text: Str) -> Text { Tree.parse(text).newick() }

test rewritten {
  "a"                                         => "a;"
  "((a));"                                    => "a;"
  "(c,(b,a))"                                 => "((a,b),c);"
  "((((d,a)),(c),b));"                        => "((a,d),b,c);"
  "\u{feff} ( a ,\r\n( c , b ) ) ;\n"         => "(a,(b,c));"
  "[&R] ((b:0.1,a:1e-3)95:-2[x],c:3)top:0.0;" => "((a,b),c);"
  "('it''s','a (b)',snake_case,'é')"          => "('a (b)','it''s',snake_case,é);"
}

fn refusal(text: Str) -> Text {
  _ = Tree.parse(text) catch e { return "{e.line}:{e.column} {e.message}" }
  "accepted"
}

test refusal {
  ""             => "1:1 expected a leaf's name"
  "()"           => "1:2 expected a leaf's name"
  "(a,,b)"       => "1:4 expected a leaf's name"
  "(a,\n(b,c)"   => "2:6 expected ',' or ')'"
  "(a b,c)"      => "1:4 expected ',' or ')'"
  "(a,b))"       => "1:6 expected `;`"
  "(a,'b)"       => "1:4 this quote is never closed"
  "(a:b,c)"      => "1:4 expected a branch length"
  "(a:NaN,b);"   => "1:4 expected a branch length"
  "(a:Inf,b);"   => "1:4 expected a branch length"
  " (a,(b,'a'))" => "1:2 in this tree, the leaf 'a' appears twice"
}

test "a byte order mark between trees is refused" {
  error = error_from(() => Tree.parse_all("(a,b);\u{feff}(a,b);"))
  expect error.line == 1 and error.column == 7 and error.message == "expected a leaf's name"
}

test "double quotes are part of a name" {
  tree = Tree.parse(`("a,b",c);`)
  expect tree.leaves == [`"a`, `b"`, "c"] and tree.groups().is_empty()
}

test "a name just after a group is its label, and not a leaf" {
  expect rewritten("((a,b)c,d);") == "((a,b),d);"
}

test "names are told apart and sorted by their bytes" {
  tree = Tree.parse("((ant,Ant),(a_b,'a b'));")
  expect tree.leaves == ["Ant", "a b", "a_b", "ant"]
  expect tree.newick() == "((Ant,ant),('a b',a_b));"
}

test "nothing after a tree is silently dropped" {
  expect Tree.parse(each("(a,b);(c,d);", "a,b", "(a,b); [c", "(a,b) [c")) fails _
  expect Tree.parse_all(each("(a,b)(c,d)", "(a,b); [ (c,d);")) fails _
}

test "a comment that lacks its `]` is refused, and doesn't swallow a tree" {
  rest = " ((a,b),c); [Bo] ((a,b),c); [Cy] (a,(b,c));"
  expect Tree.parse_all("[Ann" + rest) fails ParseError { line: 1, column: 1, .. }

  trees = Tree.parse_all("[Ann]" + rest)
  expect trees.size == 3 and concord.consensus(trees).newick() == "((a,b)2,c);"
}

test "a comment that isn't closed is refused at its `[`" {
  (text, column) = each(
    ("((a[&x=1,b[&x=2]),c,d);", 4),
    ("[a [b] c] (a,b);", 1),
    ("(a,b); [one [two]", 8),
    ("(a,b); [one", 8),
  )

  expect refusal(text) == "1:{column} this comment isn't closed"
  expect error_from(() => Tree.parse_all(text)) == error_from(() => Tree.parse(text))
}

test "a bracket in a quoted name is part of it, and a comment may hold any other mark" {
  tree = Tree.parse("[Ann's; (first)] (('a[1',b),'c]');")
  expect tree.leaves == ["a[1", "b", "c]"] and tree.groups() == [["a[1", "b"]]
}

test "several trees are read in order" {
  trees = Tree.parse_all("(a,(b,c));\n[second]\n((a,b),c)\n")
  expect trees.map(tree => "{tree}") == ["(a,(b,c));", "((a,b),c);"]
  expect Tree.parse_all(" \n").is_empty()
}

// Returns the leaves of each child of the node that has these leaves.
fn children_of(leaves: [Text], groups: [List<Text>]) -> List<List<Text>> {
  parts: List<List<Text>> = leaves.map(leaf => [leaf])
    + groups.filter(group => group.size < leaves.size and leaves.has(group[0]))
  parts.filter(part => not parts.any(other => other.size > part.size and other.has(part[0])))
}

// Writes the children of each node in a random order.
fn shuffled_newick(edit rng: random.Rng, leaves: [Text], groups: [List<Text>]) -> Text {
  var children = children_of(leaves, groups).map(child => {
    if child is [name] { name } else { shuffled_newick(edit rng, child, groups) }
  })

  rng.shuffle(edit children)
  "({children.join(",")})"
}

test "the order of children never matters" (seed: u32) {
  var rng = random.new(seed)
  plain = samples.random_tree(edit rng, samples.leaf_names(rng.between(1, 14)))
  tree = Tree.parse(shuffled_newick(edit rng, plain.leaves, plain.groups))
  expect tree.groups().sorted() == plain.groups
  expect tree == plain.real() and tree.newick() == plain.real().newick()
}

test "a tree reads back, whatever its leaves are called" (names: List<Text>, seed: u32) {
  var rng = random.new(seed)
  leaves = Set.of(names.filter(name => not name.is_empty()) + ["x"]).keys()
  tree = samples.random_tree(edit rng, leaves).real()
  expect Tree.parse(tree.newick()) == tree
}

test "a name with a space or a mark of Newick's is written in quotes, and reads back" {
  mark = each("(", ")", "[", "]", ",", ":", ";", " ", "\t", "\r", "\n", "\u{a0}", "\u{feff}")
  name: Text = each(mark, "{mark}a", "a{mark}", "a{mark}b")
  tree = Tree.from_groups([name], [])
  expect tree.newick() == "'{name}';" and Tree.parse(tree.newick()) == tree
}

// Typed in the styles of PHYLIP, IQ-TREE, BEAST and NHX. `stet test --thorough` also damages them.
test "the output of the usual tools is read" {
  text = each(
    "((seal:12.00300, sea_lion:11.99700):7.52973,\n(bear:6.80041,Dog:19.2):0.84600,cat:47.1)[0.5];",
    "(cat:0.47,(Dog:0.0000021,bear:0.068)95.2/100:0.008,(sea_lion:0.12,seal:0.12)100/100:0.07);\n",
    "[&R] ((seal[&rate=1.2]:[&h=\{1,2}]1.0E-4,sea_lion:1.0)[&p=1.0]:2.0,(bear,Dog),cat);",
    "(('Dog':0.1[&&NHX:S=dog],bear)'clade A':0.05[&&NHX:D=Y:B=100],(seal,'sea_lion'),cat)root;",
  )

  expect rewritten(text) == "((Dog,bear),cat,(sea_lion,seal));"
}

const awkward_names: List<Text> = [
  "a", "A", "a_b", "a b", " a", "é", "😀", "1.5", "\"", "'", "it's", "[x]", "(a,b);", "a:1", "a\nb",
]

const inner_labels: List<Text> = ["95", "0.9/100", "a", "''", "'it''s (a,b):1;'"]
const lengths: List<Text> = ["0", "12.5", "-.5", "+2.", "1e-3", "1.0E+4"]

const gaps: List<Text> = [
  "", "", "", " ", "\t", "\n", "\r\n", "[]", "[it's (é,b):1;\n]", " [x] [y] ",
]

fn one_of(edit rng: random.Rng, choices: [Text]) -> Text { choices[rng.below(choices.size)] }

// Returns the tokens of a node, with children in a random order, and random labels, lengths,
// needless quotes and nodes with one child.
fn node_tokens(edit rng: random.Rng, leaves: [Text], groups: [List<Text>]) -> List<Text> {
  var tokens = List<Text>()
  if leaves is [name] and rng.chance(0.8) {
    needs_quotes = name.chars.any(char => " \n()[]',:;".char_list().has(char))
    tokens.push(if needs_quotes or rng.chance(0.3) { "'{name.replace("'", "''")}'" } else { name })
  } else {
    var children = if rng.chance(0.1) { [copy leaves] } else { children_of(leaves, groups) }
    rng.shuffle(edit children)
    for at, child in children {
      tokens.push(if at == 0 { "(" } else { "," })
      tokens += node_tokens(edit rng, child, groups)
    }

    tokens.push(")")
    if rng.chance(0.3) { tokens.push(one_of(edit rng, inner_labels)) }
  }

  if rng.chance(0.3) { tokens += [":", one_of(edit rng, lengths)] }
  tokens
}

// Returns a random tree, and its text in pieces. Each is a token with any spaces and comments after
// it.
fn written_tree(edit rng: random.Rng) -> (model.Plain, List<Text>) {
  leaves = rng.sample(awkward_names, rng.between(1, 9))
  plain = samples.random_tree(edit rng, leaves)
  tokens = node_tokens(edit rng, plain.leaves, plain.groups) + [";"]
  (plain, tokens.map(token => token + one_of(edit rng, gaps)))
}

test "a text gives the trees that it describes, however it's spelled" (seed: u32) {
  var rng = random.new(seed)
  written = List.filled_by(rng.between(1, 4), _ => written_tree(edit rng))
  texts = written.map(((_, pieces)) => pieces.join(""))
  expect Tree.parse_all(texts.join("")) == written.map(((plain, _)) => plain.real())
  expect Tree.parse(texts[0]) == written[0].0.real()
}

test "a refusal's offset counts a byte order mark, and its column doesn't" {
  expect Tree.parse("\u{feff}(é,,b)") fails ParseError { offset: 7, line: 1, column: 4, .. }
}

fn error_from<T>(read: fn() -> T fails ParseError) -> ParseError {
  _ = read() catch e { return e }
  panic("the text was accepted")
}

// Whether an error is just after `before`: by its bytes, and by the line and column that an editor
// shows, where a byte order mark takes no room.
fn is_after(error: ParseError, before: Str) -> Bool {
  lines = before.trim_prefix("\u{feff}").split('\n').list()
  error.offset == before.size
    and error.line == lines.size
    and error.column == lines[lines.size - 1].char_count() + 1
}

test "a refusal points to the fault, in the text that the caller gave" (seed: u32) {
  var rng = random.new(seed)
  start = one_of(edit rng, ["", "\u{feff}"]) + one_of(edit rng, gaps)
  (_, pieces) = written_tree(edit rng)
  for at in 0..=pieces.size {
    // A stray bracket fits nowhere.
    before = start + pieces[..at].join("")
    text = "{before}]{pieces[at..].join("")}"
    expect is_after(error_from(() => Tree.parse(text)), before)
    expect is_after(error_from(() => Tree.parse_all(text)), before)
  }

  good = start + pieces.join("")
  for (lead, fault) in [("", "(a,a);"), ("(a,", "'b);"), ("(a:", "b,c);"), ("(a,b", "")] {
    expect is_after(error_from(() => Tree.parse(start + lead + fault)), start + lead)
    expect is_after(error_from(() => Tree.parse_all(good + lead + fault)), good + lead)
  }
}

test "a comment that's left open anywhere is refused there, whatever follows it" (seed: u32) {
  var rng = random.new(seed)
  start = one_of(edit rng, ["", "\u{feff}"]) + one_of(edit rng, gaps)
  (_, first) = written_tree(edit rng)
  (_, second) = written_tree(edit rng)
  pieces = first + second
  for at in 0..=pieces.size {
    (before, after) = (start + pieces[..at].join(""), pieces[at..].join(""))
    text = before + one_of(edit rng, ["[", "[&x=1", "[it's (é,b):1;\n"]) + after
    error = error_from(() => Tree.parse_all(text))
    expect is_after(error, before) and error.message == "this comment isn't closed"
    if at <= first.size { expect error_from(() => Tree.parse(text)) == error }
  }
}
