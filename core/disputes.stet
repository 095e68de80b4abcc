// Rules out removing a group, where that can't let more groups agree, without counting afresh.
//
// A removal can only gain if it makes a new agreed group. Each shape that has that one gets it from
// a *disputed* group, which is one that the consensus lacks. So it's enough to look at what would
// be left of the disputed groups, and where the shapes mostly agree, those are few.
//
// What's left is compared by its weight, which is the sum of a random number for each leaf. Equal
// sets always weigh the same, so no gain is missed. If different ones do, that only wastes a count.

import random
import ./removal { agreed_without }
import ./shape { Shape, Span, are_aligned }

type Weight = Int where 0 <= it <= 1 << 62

// How one shape stands to the consensus.
data Rival {
  shape: read Shape,
  disputed: List<Span>,
  // Where each group of the consensus is in this shape, if its leaves are together there.
  runs: List<Span?>,
  // The weight of the leaves before each position.
  totals: List<i128>,
}

// Returns those of these groups of `tree` whose removal may leave more groups agreed than it has.
// Each is given by its position in the tree's list.
pub fn promising(shapes: [Shape], needed: Size, tree: Shape, candidates: [Size]) -> List<Size> {
  proved require are_aligned(shapes) and tree.order.size == shapes[0].order.size and needed > 0
  proved require every at in candidates { at < tree.groups.size }
  claim every at in result { candidates.has(at) }
  claim every at in candidates {
    result.has(at)
      or agreed_without(shapes, needed, tree.leaves_in(tree.groups[at])) <= tree.groups.size
  }

  if candidates.is_empty() { return [] }

  var rng = random.new(0)
  weights = List<Weight>.filled_by(tree.order.size, _ => 1 + rng.below(1 << 62))
  rivals = shapes.map(shape => Rival.of(shape, tree, weights))
  if rivals.count(rival => not rival.disputed.is_empty()) < needed { return [] }

  candidates.filter(at => may_make_a_group(rivals, needed, tree, at, weights))
}

fn Rival.of(shape: Shape, tree: Shape, weights: [Weight]) -> Rival {
  agreed = Set.of(tree.groups)
  var disputed = List<Span>()
  for at, run in shape.runs_in(tree) {
    if not (run is some(span) and agreed.has(span)) { disputed.push(shape.groups[at]) }
  }

  Rival { shape, disputed, runs: tree.runs_in(shape), totals: running_totals(shape, weights) }
}

// Whether enough shapes have disputed groups that would weigh the same without one of the tree's.
fn may_make_a_group(
  rivals: [Rival],
  needed: Size,
  tree: Shape,
  at: Size,
  weights: [Weight],
) -> Bool {
  var counts = Map<i128, Int>()
  for rival in rivals {
    for weight in Set.of(rival.weights_without(tree, at, weights)) { counts.increment(weight) }
  }

  counts.any((weight, count) => weight > 0 and count >= needed)
}

// Returns the weight of each disputed group, without the leaves of one of the tree's groups.
fn Rival.weights_without(self, tree: Shape, at: Size, weights: [Weight]) -> List<i128> {
  if @disputed.is_empty() { return [] }
  if @runs[at] is some(run) {
    return @disputed.map(group => weigh(@totals, group) - weigh(@totals, group.overlap(run)))
  }

  // The leaves are scattered in this shape, so it has to be weighed again.
  var rest = copy weights
  for leaf in tree.leaves_in(tree.groups[at]) { rest[leaf] = 0 }
  totals = running_totals(@shape, rest)
  @disputed.map(group => weigh(totals, group))
}

fn running_totals(shape: Shape, weights: [Weight]) -> List<i128> {
  var totals = List<i128>.filled(shape.order.size + 1, 0)
  for position, leaf in shape.order { totals[position + 1] = totals[position] + weights[leaf] }
  totals
}

fn weigh(totals: [i128], span: Span) -> i128 { totals[span.end] - totals[span.start] }
