// Rules out removing a group, where that can't let more groups agree, without counting afresh.
//
// A removal can only gain if it makes a new agreed group. Each shape that has that one gets it from
// a *disputed* group, which is one that the consensus lacks. So it's enough to look at what would
// be left of the disputed groups, and where the shapes mostly agree, those are few.
//
// What's left is compared by its weight, which is the sum of a random number for each leaf. Equal
// sets always weigh the same, so no gain is missed. If different ones do, that only wastes a count.

part proofs/disputes

import random
import ./agreement { agreed_masks, all_masks, is_agreed, mask_of, masks_are_equal, masks_of }
import ./removal { agreed_without, others }
import ./shape { Shape, Span, are_aligned, position_in }

type Weight = Int where 0 <= it <= 1 << 62

// How one shape stands to the consensus.
data Rival {
  shape: read Shape,
  disputed: List<Span>,
  // Where each group of the consensus is in this shape, if its leaves are together there.
  runs: List<Span?>,
  // The weight of the leaves before each position.
  totals: List<i128>,
}

// Returns those of these groups of `tree` whose removal may leave more groups agreed than it has.
// Each is given by its position in the tree's list.
pub fn promising(shapes: [Shape], needed: Size, tree: Shape, candidates: [Size]) -> List<Size> {
  proved require are_aligned(shapes) and tree.order.size == shapes[0].order.size and needed > 0
  proved require every at in candidates { at < tree.groups.size }
  claim every at in result { candidates.has(at) }
  claim every at in candidates {
    result.has(at)
      or agreed_without(shapes, needed, tree.leaves_in(tree.groups[at])) <= tree.groups.size
  }

  var rng = random.new(0)
  weights = List<Weight>.filled_by(tree.order.size, _ => 1 + rng.below(1 << 62))
  rivals = shapes.map(shape => Rival.of(shape, tree, weights))
  prove every group in tree.groups {
    if is_hopeless(rivals, needed, tree, group, weights) {
      agreed_without(shapes, needed, tree.leaves_in(group)) <= tree.groups.size
    }
  } by {
    hopeless_removals_gain_nothing(shapes, rivals, needed, tree, group, weights)
  }

  proof few_disputes_are_hopeless(rivals, needed, tree, weights)
  if rivals.count(rival => not rival.disputed.is_empty()) < needed { return [] }

  candidates.filter(at => may_make_a_group(rivals, needed, tree, at, weights))
}

fn Rival.of(shape: Shape, tree: Shape, weights: [Weight]) -> Rival {
  proved require shape.order.size == tree.order.size == weights.size
  claim result.shape == shape and result.is_true(tree, weights)

  agreed = Set.of(tree.groups)
  var disputed = List<Span>()
  for at, run in shape.runs_in(tree) {
    invariant every group in disputed { group.end <= shape.order.size }

    if not (run is some(span) and agreed.has(span)) { disputed.push(shape.groups[at]) }
  }

  Rival { shape, disputed, runs: tree.runs_in(shape), totals: running_totals(shape, weights) }
}

// Whether enough shapes have disputed groups that would weigh the same without one of the tree's.
fn may_make_a_group(
  rivals: [Rival],
  needed: Size,
  tree: Shape,
  at: Size,
  weights: [Weight],
) -> Bool {
  proved require at < tree.groups.size and every rival in rivals { rival.is_true(tree, weights) }
  proved require needed > 0
  claim result or is_hopeless(rivals, needed, tree, tree.groups[at], weights)

  spec removed = tree.groups[at]
  var counts = Map<i128, Int>()
  for which, rival in rivals {
    invariant every weight: i128 {
      (counts.get(weight) else 0)
        == rivals[..which].count(done => done.leaves(weight, tree, removed, weights))
    }

    spec before = counts
    left = rival.weights_without(tree, at, weights)
    prove every weight: i128 {
      left.has(weight) == rival.leaves(weight, tree, removed, weights)
    }

    distinct = Set.of(left)
    for weight in distinct {
      invariant every other: i128 {
        (counts.get(other) else 0)
          == (before.get(other) else 0) + Int(left.has(other) and not _rest.has(other))
      }

      counts.increment(weight)
    }
  }

  counts.any((weight, count) => weight > 0 and count >= needed)
}

// Returns the weight of each disputed group, without the leaves of one of the tree's groups.
fn Rival.weights_without(self, tree: Shape, at: Size, weights: [Weight]) -> List<i128> {
  proved require at < tree.groups.size and @is_true(tree, weights)
  claim result.size == @disputed.size and every i, group in @disputed {
    result[i] == weight_left(@shape, group, tree, tree.groups[at], weights)
  }

  if @disputed.is_empty() { return [] }
  if @runs[at] is some(run) {
    prove every group in @disputed {
      weight_left(@shape, group, tree, tree.groups[at], weights)
        == weight_in(@shape, group, weights) - weight_in(@shape, group.overlap(run), weights)
    } by {
      a_run_is_taken_off(@shape, group, tree, tree.groups[at], run, weights)
    }

    return @disputed.map(group => weigh(@totals, group) - weigh(@totals, group.overlap(run)))
  }

  // The leaves are scattered in this shape, so it has to be weighed again.
  var rest = copy weights
  removed = tree.leaves_in(tree.groups[at])
  for done, leaf in removed {
    invariant rest.size == weights.size and every other, weight in rest {
      weight == if removed[..done].has(other) { 0 } else { weights[other] }
    }

    rest[leaf] = 0
  }

  prove every group in @disputed {
    weight_left(@shape, group, tree, tree.groups[at], weights) == weight_in(@shape, group, rest)
  } by {
    removed_leaves_weigh_nothing(@shape, group, tree, tree.groups[at], weights, rest)
  }

  totals = running_totals(@shape, rest)
  @disputed.map(group => weigh(totals, group))
}

fn running_totals(shape: Shape, weights: [Weight]) -> List<i128> {
  proved require weights.size == shape.order.size
  claim are_totals(result, shape, weights)

  var totals = List<i128>.filled(shape.order.size + 1, 0)
  for position, leaf in shape.order {
    invariant totals.size == shape.order.size + 1 and every end in 0..position + 1 {
      0 <= totals[end] <= end * (1 << 62) and totals[end] == weight_before(shape, end, weights)
    }

    proof each_position_adds_its_leaf(shape, position, weights)
    totals[position + 1] = totals[position] + weights[leaf]
  }

  totals
}

fn weigh(totals: [i128], span: Span) -> i128 {
  proved require span.end < totals.size and every total in totals { 0 <= total <= 1 << 120 }

  totals[span.end] - totals[span.start]
}
