// Newick, the usual text for trees, as in `((ant,bee),cat);`.

part proofs/newick

import scan
import ./links { Links, root }
import ./shape { Shape }

// A tree as it was written. Its leaves are numbered in the order of their names here.
pub data Written { names: List<Text>, links: Links }

// Calls `read` with a scanner on the text, after any byte order mark. An error's offset counts the
// mark, since a caller looks it up in the whole text. Its column doesn't, since editors hide it.
pub fn scanning<T>(text: Str, read: fn(edit scan.Scanner) -> T fails scan.ParseError) -> T {
  byte_order_mark = "\u{feff}"
  var input = scan.new(text)
  _ = input.eat(byte_order_mark)
  read(edit input) catch error {
    shown = text.first_bytes(error.offset).trim_prefix(byte_order_mark)
    fail scan.ParseError { ..error, column: scan.position(shown, shown.size).column }
  }
}

const brackets = ascii_set("[]")

// Skips spaces and comments. The scanner's own comments won't do, since one that lacks its `]`
// would run on to the next one's, over any trees between.
pub fn skip_gap(edit input: scan.Scanner) {
  claim input.remaining() <= (old input).remaining()

  while input.eat_token("[") {
    decreases input.remaining()

    start = input.offset() - 1
    _ = input.eat_until_one_of(brackets)
    if not input.eat("]") { fail input.error_at(start, "this comment isn't closed") }
  }
}

// Skips spaces and comments, and then a mark if it comes next. Returns whether it did.
fn eat_mark(edit input: scan.Scanner, mark: Str) -> Bool {
  claim input.remaining() <= (old input).remaining()
  claim if succeeds and result { input.remaining() + mark.size <= (old input).remaining() }

  skip_gap(edit input)
  input.eat(mark)
}

// Reads one tree, and the semicolon after it, which may be missing at the end of the text.
pub fn read_tree(edit input: scan.Scanner) -> Written {
  claim if succeeds {
    result.links.is_valid() and result.links.leaf_parents.size == result.names.size
  }

  claim if succeeds { input.remaining() < (old input).remaining() }

  var names = List<Text>(), links = Links {}, open_node = root
  loop {
    invariant links.is_valid() and open_node < links.node_parents.size
    invariant links.leaf_parents.size == names.size and input.remaining() <= (old input).remaining()
    decreases input.remaining()

    // The prover can find the inner loops' invariants by itself, but only by a long search.
    spec unread = input.remaining()
    while eat_mark(edit input, "(") {
      invariant links.is_valid() and open_node < links.node_parents.size
      invariant links.leaf_parents.size == names.size and input.remaining() <= unread

      open_node = links.add_node(open_node)
    }

    name = read_name(edit input)
    if name.is_empty() { fail input.error("expected a leaf's name") }
    names.push(name)
    links.leaf_parents.push(open_node)
    skip_length(edit input)

    while open_node != root and eat_mark(edit input, ")") {
      invariant open_node < links.node_parents.size and input.remaining() < unread

      _ = read_name(edit input)
      skip_length(edit input)
      open_node = links.node_parents[open_node]
    }

    if open_node == root { break }
    if not eat_mark(edit input, ",") { fail input.error("expected ',' or ')'") }
  }

  skip_gap(edit input)
  if not input.is_at_end() { input.expect_token(";") }
  Written { names, links }
}

// Returns an empty text if no name comes next.
fn read_name(edit input: scan.Scanner) -> Text {
  claim input.remaining() <= (old input).remaining()
  claim if succeeds and not result.is_empty() { input.remaining() < (old input).remaining() }

  skip_gap(edit input)
  start = input.offset()
  if not input.eat("'") { return input.eat_chars_while(is_bare) }

  var name = ""
  loop {
    name.add(input.eat_until('\''))
    if not input.eat("'") { fail input.error_at(start, "this quote is never closed") }
    if not input.eat("'") { return name }
    name.push('\'')
  }
}

// A length isn't kept, but one that isn't a number is refused, since it may be the rest of a name
// with a colon in it.
fn skip_length(edit input: scan.Scanner) {
  claim input.remaining() <= (old input).remaining()

  if not eat_mark(edit input, ":") { return }
  skip_gap(edit input)
  start = input.offset()
  if input.eat_chars_while(is_bare).to_float() is none {
    fail input.error_at(start, "expected a branch length")
  }
}

// Whether a name may have this character without quotes.
fn is_bare(char: Char) -> Bool {
  not char.is_space() and char is not '(' | ')' | '[' | ']' | '\'' | ',' | ':' | ';' | '\u{feff}'
}

// Writes a tree. If there are supports, each follows its group's `)`.
pub fn write(names: [Text], shape: Shape, supports: [Int] = []) -> Text {
  proved require names.size == shape.order.size
  claim result == text_of(names, shape, supports)

  if names is [only] { return "{quoted(only)};" }

  var out = "(", open_groups = List<Size>(), next_group: Size = 0
  for position, leaf in shape.order {
    invariant out == "(" + text_up_to(names, shape, supports, position)
    invariant is_next(shape, next_group, position)
      and are_open(shape, open_groups, next_group, position)

    if position > 0 { out.push(',') }
    spec before_leaf = out
    spec first_group = next_group
    while next_group < shape.groups.size and shape.groups[next_group].start == position {
      invariant out == before_leaf + repeated_byte('(', next_group - first_group)

      out.push('(')
      open_groups.push(next_group)
      next_group += 1
    }

    proof starts_are_together(shape, position, first_group, next_group)
    out.add(quoted(names[leaf]))

    spec after_leaf = out
    spec var closed: Int = next_group
    proof no_group_ends(shape, supports, position + 1, next_group, shape.groups.size)
    while open_groups.last() is some(group) and shape.groups[group].end == position + 1 {
      invariant 0 <= closed <= next_group and are_open(shape, open_groups, closed, position)
      invariant every at in closed..next_group { shape.groups[at].end <= position + 1 }
      invariant out == after_leaf + closings(shape, supports, position + 1, closed)

      proof no_group_ends(shape, supports, position + 1, group + 1, closed)
      spec closed = group
      out.push(')')
      if supports.get(group) is some(support) { out.add_int(support) }
      _ = open_groups.pop()
    }

    proof no_group_ends(shape, supports, position + 1, 0, closed)
  }

  out + ");"
}

fn quoted(name: Str) -> Text {
  claim result == spelling(name)

  if name.chars.all(is_bare) { name } else { "'{name.replace("'", "''")}'" }
}

// What a tree looks like in Newick.
pub spec fn text_of(names: [Text], shape: Shape, supports: [Int]) -> [u8] {
  require names.size == shape.order.size

  if names.size == 1 {
    spelling(names[0]) + ";"
  } else {
    "(" + text_up_to(names, shape, supports, names.size) + ");"
  }
}

// The leaves before `end`. Each has a `(` before it for each group that starts with it, and is
// followed by the end of each group that ends with it.
spec fn text_up_to(names: [Text], shape: Shape, supports: [Int], end: Int) -> [u8] {
  require names.size == shape.order.size, 0 <= end <= names.size
  decreases end

  if end == 0 { return [] }
  earlier = text_up_to(names, shape, supports, end - 1)
  (if end > 1 { earlier + "," } else { earlier })
    + repeated_byte('(', shape.groups.count(group => group.start == end - 1))
    + spelling(names[shape.order[end - 1]])
    + closings(shape, supports, end, 0)
}

// A `)` and any support, for each group from `first` on that stops at `end`. The innermost is
// first.
spec fn closings(shape: Shape, supports: [Int], end: Int, first: Int) -> [u8] {
  require first >= 0
  decreases max(shape.groups.size - first, 0)

  if first >= shape.groups.size { return [] }
  inner = closings(shape, supports, end, first + 1)
  if shape.groups[first].end != end { return inner }
  if first < supports.size { inner + ")" + signed_decimal(supports[first]) } else { inner + ")" }
}

spec fn spelling(name: Str) -> [u8] {
  if name.chars.all(is_bare) { name } else { "'" + name.replace("'", "''") + "'" }
}
