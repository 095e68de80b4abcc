// Newick, the usual text for trees, as in `((ant,bee),cat);`.

import scan
import ./links { Links, root }
import ./shape { Shape }

// A tree as it was written. Its leaves are numbered in the order of their names here.
pub data Written { names: List<Text>, links: Links }

pub fn scanner(text: Str) -> scan.Scanner {
  byte_order_mark = "\u{feff}"
  scan.new(text.trim_prefix(byte_order_mark), scan.Comments { open: "[", close: "]" })
}

// Reads one tree, and the semicolon after it, which may be missing at the end of the text.
pub fn read_tree(edit input: scan.Scanner) -> Written {
  var names = List<Text>(), links = Links {}, open_node = root
  loop {
    decreases input.remaining()

    while input.eat_token("(") { open_node = links.add_node(open_node) }
    name = read_name(edit input)
    if name.is_empty() { fail input.error("expected a leaf's name") }
    names.push(name)
    links.leaf_parents.push(open_node)
    skip_length(edit input)

    while open_node != root and input.eat_token(")") {
      _ = read_name(edit input)
      skip_length(edit input)
      open_node = links.node_parents[open_node]
    }

    if open_node == root { break }
    if not input.eat_token(",") { fail input.error("expected ',' or ')'") }
  }

  if input.skip_to_token() is not none { input.expect_token(";") }
  Written { names, links }
}

// Returns an empty text if no name comes next.
fn read_name(edit input: scan.Scanner) -> Text {
  claim input.remaining() <= (old input).remaining()

  _ = input.skip_to_token()
  start = input.offset()
  if not input.eat("'") { return input.eat_chars_while(is_bare) }

  var name = ""
  loop {
    name.add(input.eat_until('\''))
    if not input.eat("'") { fail input.error_at(start, "this quote is never closed") }
    if not input.eat("'") { return name }
    name.push('\'')
  }
}

// A length isn't kept, but one that isn't a number is refused, since it may be the rest of a name
// with a colon in it.
fn skip_length(edit input: scan.Scanner) {
  claim input.remaining() <= (old input).remaining()

  if not input.eat_token(":") { return }
  _ = input.skip_to_token()
  start = input.offset()
  if input.eat_chars_while(is_bare).to_float() is none {
    fail input.error_at(start, "expected a branch length")
  }
}

// Whether a name may have this character without quotes.
fn is_bare(char: Char) -> Bool {
  not char.is_space() and char is not '(' | ')' | '[' | ']' | '\'' | ',' | ':' | ';' | '\u{feff}'
}

// Writes a tree. `label` is given the position of each group, and returns what follows its `)`.
pub fn write(names: [Text], shape: Shape, label: fn(Size) -> Text) -> Text {
  if names is [only] { return "{quoted(only)};" }

  var out = "(", open_groups = List<Size>(), next_group: Size = 0
  for position, leaf in shape.order {
    if position > 0 { out.push(',') }
    while next_group < shape.groups.size and shape.groups[next_group].start == position {
      out.push('(')
      open_groups.push(next_group)
      next_group += 1
    }

    out.add(quoted(names[leaf]))
    while open_groups.last() is some(group) and shape.groups[group].end == position + 1 {
      out.add("){label(group)}")
      _ = open_groups.pop()
    }
  }

  out + ");"
}

fn quoted(name: Str) -> Text {
  if name.chars.all(is_bare) { name } else { "'{name.replace("'", "''")}'" }
}
