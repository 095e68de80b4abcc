// Why a stack of the open groups puts each parenthesis in its place.

part of newick

// Whether `next` is the first group that doesn't start before this position.
spec fn is_next(shape: Shape, next: Int, position: Int) -> Bool {
  0 <= next <= shape.groups.size
    and every at, group in shape.groups { (at < next) == (group.start < position) }
}

// Whether the stack has just the groups before `end` that cover a position, from the outermost.
spec fn are_open(shape: Shape, stack: [Size], end: Int, position: Int) -> Bool {
  (every depth, at in stack {
    at < end
      and at < shape.groups.size
      and shape.groups[at].covers(position)
      and every below in 0..depth { stack[below] < at }
  })
    and every at, group in shape.groups {
      if at < end and group.end > position { stack.has(at) }
    }
}

proof fn starts_are_together(shape: Shape, position: Int, first: Int, next: Int) {
  require is_next(shape, first, position), first <= next <= shape.groups.size
  require every at in first..next { shape.groups[at].start == position }
  require next == shape.groups.size or shape.groups[next].start != position
  claim is_next(shape, next, position + 1)
  claim shape.groups.count(group => group.start == position) == next - first
}

proof fn no_group_ends(shape: Shape, supports: [Int], end: Int, from: Int, to: Int) {
  require 0 <= from <= to <= shape.groups.size, every at in from..to { shape.groups[at].end != end }
  claim closings(shape, supports, end, from) == closings(shape, supports, end, to)
  decreases to - from

  if from < to { no_group_ends(shape, supports, end, from + 1, to) }
}
