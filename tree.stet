// Trees with named leaves, and the ways to make one.

part of concord

// A rooted tree whose leaves have distinct names. Two trees are `==` exactly when they have the
// same leaves and the same groups.
pub type Tree {
  // The names in ascending order. A leaf's position here is its number in the shape.
  pub readonly leaves: List<Text>,
  shape: Shape,
}
  claim @leaves.size > 0 and is_ascending(@leaves) and @shape.order.size == @leaves.size

Tree is Equal

// The order of children never matters: a tree keeps nothing but its leaves and its groups, so no
// answer can depend on anything else.
pub proof fn trees_are_their_groups(a: Tree, b: Tree) {
  claim (a == b) == (a.leaves == b.leaves and a.has_groups_of(b) and b.has_groups_of(a))

  if a.leaves == b.leaves {
    groups_match_by_name(a, b)
    groups_match_by_name(b, a)
    has_one_form(a.shape, b.shape)
  }
}

// Why some leaves and groups don't make a tree.
pub type InvalidTree =
  | no_leaves
  | empty_name
  | repeated_leaf(Text)
  | unknown_leaf(Text)
  | conflicting_group(Int)  // Its position in the list of groups.
  | bad_merge(Int)          // Its position in the list of merges.

InvalidTree is Shown {
  fn text(self) -> Text {
    match self {
      :no_leaves => "a tree needs at least one leaf"
      :empty_name => "a leaf has no name"
      :repeated_leaf(name) => "the leaf '{name}' appears twice"
      :unknown_leaf(name) => "a group has '{name}', which isn't one of the leaves"
      :conflicting_group(at) => "group {at} overlaps another, and neither holds the other"
      :bad_merge(at) => "merge {at} uses a cluster that isn't made yet, or is already merged"
    }
  }
}

// Where a text stops being Newick, and why.
pub type ParseError = scan.ParseError

// Reads one tree in Newick, such as `((ant,bee),cat);`. Branch lengths, the labels of inner nodes
// and comments are allowed, and play no part in the tree.
pub fn Tree.parse(text: Str) -> Tree fails ParseError {
  claim terminates
  claim never panics

  newick.scanning(text, input => {
    newick.skip_gap(edit input)
    tree = Tree.parse_next(edit input)
    input.expect_end()
    tree
  })
}

// Reads any number of trees in Newick, each ended by a semicolon.
pub fn Tree.parse_all(text: Str) -> List<Tree> fails ParseError {
  claim terminates
  claim never panics

  newick.scanning(text, input => {
    var trees = List<Tree>()
    newick.skip_gap(edit input)
    while not input.is_at_end() {
      decreases input.remaining()

      trees.push(Tree.parse_next(edit input))
    }

    trees
  })
}

// Reads the tree that starts here, and any spaces and comments after it.
fn Tree.parse_next(edit input: scan.Scanner) -> Tree {
  claim if succeeds { input.remaining() < (old input).remaining() }

  start = input.offset()
  written = newick.read_tree(edit input)
  tree = Tree.from_links(written.names, written.links) catch problem {
    fail input.error_at(start, "in this tree, {problem}")
  }

  newick.skip_gap(edit input)
  tree
}

// Makes a tree from its groups, which may come in any order. A group that's repeated, or that has
// fewer than two leaves or all of them, adds nothing.
pub fn Tree.from_groups(leaves: [Text], groups: [List<Text>]) -> Tree fails InvalidTree {
  claim terminates
  claim never panics

  // Groups are refused as conflicting only if two overlap in part, which no tree's groups do.
  claim succeeds
    == (can_be_leaves(leaves) and are_among(groups, leaves) and not has_conflict(groups))
  claim if fails problem { problem.is_true_of_groups(leaves, groups) }
  claim if succeeds { result.has_just(leaves) and result.is_made_of(groups) }

  members = members_of(groups, leaves)
  proof if can_be_leaves(leaves) { members_conflict_as_groups_do(leaves, groups, members) }
  links = nesting.link(leaves.size, members) catch overlap {
    fail InvalidTree.conflicting_group(overlap.at)
  }

  spec nested = links
  tree = Tree.from_links(leaves, links)
  proof nodes_are_the_groups(tree, leaves, groups, members, nested)
  tree
}

// Returns the leaves of each group, as their positions in `leaves`.
fn members_of(groups: [List<Text>], leaves: [Text]) -> List<Set<Size>> {
  claim succeeds == are_among(groups, leaves)
  claim if fails problem { problem.is_true_of_groups(leaves, groups) }
  claim if succeeds { are_told_apart_by_name(leaves, groups, result) }
  claim if succeeds { result.all(set => set.all(leaf => leaf < leaves.size)) }
  claim if succeeds and can_be_leaves(leaves) { are_members(leaves, groups, result) }

  numbers = numbers_by_name(leaves)
  groups.map(group => numbers_of(group, numbers))
}

fn numbers_of(names: [Text], numbers: Map<Text, Size>) -> Set<Size> {
  claim succeeds == names.all(name => numbers.has(name))
  claim if fails problem {
    problem is :unknown_leaf(name) and names.has(name) and not numbers.has(name)
  }

  claim if succeeds {
    (every name in names { result.has(numbers[name]) }) and every number in result {
      any name in names { numbers[name] == number }
    }
  }

  Set.of(names.map(name => { numbers.get(name) else fail InvalidTree.unknown_leaf(name) }))
}

// Makes a tree from the merges of a clustering run, numbered as in SciPy's linkage matrix: the
// leaves are clusters 0 to n - 1, and the merge at position i makes cluster n + i. If the run
// stopped early, the clusters that remain are the children of the root.
pub fn Tree.from_merges(leaves: [Text], merges: [(Int, Int)]) -> Tree fails InvalidTree {
  claim terminates
  claim never panics
  claim succeeds == (can_be_leaves(leaves) and merging.are_valid(leaves.size, merges))
  claim if fails problem { problem.is_true_of_merges(leaves, merges) }
  claim if succeeds {
    result.has_just(leaves) and result.has_clusters(leaves, merges)
  }

  links = merging.link(leaves.size, merges) catch bad { fail InvalidTree.bad_merge(bad.at) }
  spec merged = links
  tree = Tree.from_links(leaves, links)
  proof nodes_are_the_clusters(tree, leaves, merges, merged)
  tree
}

// Makes a tree whose leaves have these names, in the order that `links` has them.
fn Tree.from_links(names: [Text], take links: Links) -> Tree {
  proved require links.is_valid() and links.leaf_parents.size == names.size
  claim succeeds == can_be_leaves(names)
  claim if fails problem { problem.is_true_of_leaves(names) }
  claim if succeeds { result.has_just(names) and result.has_nodes_of(links, names) }

  if names.is_empty() { fail InvalidTree.no_leaves }
  if names.has("") { fail InvalidTree.empty_name }

  by_name = names.sorted_indexes((a, b) => a < b)
  leaves = by_name.map(at => names[at])
  for at in 1..leaves.size {
    invariant is_ascending(leaves[..at])

    if leaves[at - 1] == leaves[at] { fail InvalidTree.repeated_leaf(leaves[at]) }
  }

  spec given = links
  links.leaf_parents = by_name.map(at => links.leaf_parents[at])
  tree = Tree { leaves, shape: Shape.of(links) }
  proof sorting_keeps_the_nodes(tree, names, by_name, given, links)
  tree
}

fn numbers_by_name(names: [Text]) -> Map<Text, Size> {
  claim every name: Text { result.has(name) == names.has(name) }
  claim every name, number in result { number < names.size and names[number] == name }

  var numbers = Map<Text, Size>()
  for number, name in names { numbers[name] = number }
  numbers
}

// Returns the leaves of each group, in ascending order. A group comes before those inside it.
// Single leaves and the whole tree aren't groups, since every tree has them.
pub fn Tree.groups(self) -> List<List<Text>> {
  claim terminates
  claim never panics
  claim result.size == @shape.groups.size
  claim every at, names in result { @lists(@shape.groups[at], names) }

  @shape.groups.map(group => @names_in(group))
}

fn Tree.names_in(self, group: Span) -> List<Text> {
  require group.end <= @shape.order.size
  claim @lists(group, result) and result.size == group.size()

  numbers = @shape.leaves_in(group).sorted()
  numbers.map(leaf => @leaves[leaf])
}

// Returns how many groups there are, without listing their leaves.
pub fn Tree.group_count(self) -> Size {
  claim result == @groups().size

  @shape.groups.size
}

// Returns the tree on those of its leaves that are named. It fails if none is.
pub fn Tree.restricted_to(self, names: [Text]) -> Tree fails InvalidTree {
  claim terminates
  claim never panics
  claim succeeds == @leaves.any(leaf => names.has(leaf))
  claim if fails problem { problem is :no_leaves }
  claim if succeeds {
    result.leaves == @leaves.filter(leaf => names.has(leaf))
      and @restricts_to(result.leaves, result.shape)
  }

  named = Set.of(names)
  @keeping(leaf => named.has(leaf))
}

// Returns the tree on those of its leaves that aren't named. It fails if all are.
pub fn Tree.without(self, names: [Text]) -> Tree fails InvalidTree {
  claim terminates
  claim never panics
  claim succeeds == @leaves.any(leaf => not names.has(leaf))
  claim if fails problem { problem is :no_leaves }
  claim if succeeds {
    result.leaves == @leaves.filter(leaf => not names.has(leaf))
      and @restricts_to(result.leaves, result.shape)
  }

  named = Set.of(names)
  @keeping(leaf => not named.has(leaf))
}

fn Tree.keeping(self, is_kept: fn(Str) -> Bool) -> Tree {
  leaves = @leaves.filter(leaf => is_kept(leaf))
  if leaves.is_empty() { fail InvalidTree.no_leaves }
  Tree { leaves, shape: @shape_on(leaves) }
}

// Returns the shape on some of this tree's leaves, which have to be in ascending order.
fn Tree.shape_on(self, names: [Text]) -> Shape {
  proved require is_ascending(names) and every name in names { @leaves.has(name) }
  claim @restricts_to(names, result)

  proof if names.size == @leaves.size { all_leaves_keep_the_shape(self, names) }
  if names.size == @leaves.size { return @shape }

  @shape.select(positions_among(@leaves, names))
}

// Returns where some of these leaves are. Both lists have to be in ascending order.
fn positions_among(leaves: [Text], names: [Text]) -> List<Size> {
  proved require is_ascending(leaves) and is_ascending(names)
  proved require every name in names { leaves.has(name) }
  claim result.size == names.size
  claim every at, found in result { found == number_of(leaves, names[at]) }

  var numbers = List<Size>()
  for number, leaf in leaves {
    invariant numbers.size <= names.size
    invariant every at, found in numbers { found == number_of(leaves, names[at]) }
    invariant if numbers.size < names.size { number <= number_of(leaves, names[numbers.size]) }

    if numbers.size < names.size and names[numbers.size] == leaf { numbers.push(number) }
  }

  numbers
}

// Writes the tree in Newick. Equal trees give the same text.
pub fn Tree.newick(self) -> Text {
  claim terminates
  claim never panics
  claim result == newick.text_of(@leaves, @shape, [])

  newick.write(@leaves, @shape)
}

Tree is Shown {
  fn text(self) -> Text { @newick() }
}
