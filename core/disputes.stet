// Rules out removing a group, where that can't let more groups agree, without counting afresh.
//
// A removal can only gain if it makes a new agreed group. Each shape that has that one gets it from
// a *disputed* group, which is one that the consensus lacks. So it's enough to look at what would
// be left of the disputed groups, and where the shapes mostly agree, those are few.
//
// What's left is compared by its weight, which is the sum of a random number for each leaf. Equal
// sets always weigh the same, so no gain is missed. If different ones do, that only wastes a count.

part proofs/disputes

import random
import ./agreement { agreed_masks, all_masks, is_agreed, mask_of, masks_are_equal, masks_of }
import ./removal { agreed_without, others }
import ./shape { Shape, Span, are_aligned, position_in }

// The wider the range of the weights, the less often two different sets weigh the same. This is the
// greatest power of two that fits in an Int.
const max_weight = 1 << 62

// A list has at most 2^56 leaves, so no set of them weighs this much, and an i128 holds any total.
const max_total: i128 = 1 << 120

// Each leaf weighs at least 1, and a removed one weighs 0.
type Weight = Int where 0 <= it <= max_weight

// Where one shape departs from the consensus, and what it takes to weigh those groups quickly.
data Dissent {
  shape: read Shape,
  disputed: List<Span>,
  // Where each group of the consensus is in this shape, if its leaves are together there.
  runs: List<Span?>,
  // The weight of the leaves before each position.
  totals: List<i128>,
}

// Returns the candidates whose removal may leave more groups agreed than the consensus has. Each is
// a position in its list of groups.
pub fn promising(
  shapes: [Shape],
  needed: Size,
  consensus: Shape,
  candidates: [Size],
) -> List<Size> {
  proved require are_aligned(shapes) and consensus.order.size == shapes[0].order.size and needed > 0
  proved require every at in candidates { at < consensus.groups.size }
  claim every at in result { candidates.has(at) }
  claim every at in candidates {
    result.has(at)
      or agreed_without(shapes, needed, consensus.leaves_in(consensus.groups[at]))
        <= consensus.groups.size
  }

  var rng = random.new(0)
  weights = List<Weight>.filled_by(consensus.order.size, _ => 1 + rng.below(max_weight))
  dissents = shapes.map(shape => Dissent.of(shape, consensus, weights))
  prove every group in consensus.groups {
    if is_hopeless(dissents, needed, consensus, group, weights) {
      agreed_without(shapes, needed, consensus.leaves_in(group)) <= consensus.groups.size
    }
  } by {
    hopeless_removals_gain_nothing(shapes, dissents, needed, consensus, group, weights)
  }

  proof few_disputes_are_hopeless(dissents, needed, consensus, weights)
  if dissents.count(dissent => not dissent.disputed.is_empty()) < needed { return [] }

  candidates.filter(at => may_make_a_group(dissents, needed, consensus, at, weights))
}

fn Dissent.of(shape: Shape, consensus: Shape, weights: [Weight]) -> Dissent {
  proved require shape.order.size == consensus.order.size == weights.size
  claim result.shape == shape and result.is_true(consensus, weights)

  agreed = Set.of(consensus.groups)
  var disputed = List<Span>()
  for at, run in shape.runs_in(consensus) {
    invariant every group in disputed { group.end <= shape.order.size }

    if not (run is some(span) and agreed.has(span)) { disputed.push(shape.groups[at]) }
  }

  Dissent {
    shape,
    disputed,
    runs: consensus.runs_in(shape),
    totals: running_weights(shape, weights),
  }
}

// Whether enough shapes have disputed groups that would weigh the same, without the leaves of the
// consensus's group at this position.
fn may_make_a_group(
  dissents: [Dissent],
  needed: Size,
  consensus: Shape,
  at: Size,
  weights: [Weight],
) -> Bool {
  proved require at < consensus.groups.size
    and every dissent in dissents { dissent.is_true(consensus, weights) }
  proved require needed > 0
  claim result or is_hopeless(dissents, needed, consensus, consensus.groups[at], weights)

  spec removed = consensus.groups[at]
  var counts = Map<i128, Int>()
  for which, dissent in dissents {
    invariant every weight: i128 {
      (counts.get(weight) else 0) == dissents[..which].count(
        done => done.has_weight_left(weight, consensus, removed, weights)
      )
    }

    spec before = counts
    left = dissent.weights_without(consensus, at, weights)
    prove every weight: i128 {
      left.has(weight) == dissent.has_weight_left(weight, consensus, removed, weights)
    }

    distinct = Set.of(left)
    for weight in distinct {
      invariant every other: i128 {
        (counts.get(other) else 0)
          == (before.get(other) else 0) + Int(left.has(other) and not _rest.has(other))
      }

      counts.increment(weight)
    }
  }

  // A weight of 0 means that no leaf of the group is left, so it makes no group.
  counts.any((weight, count) => weight > 0 and count >= needed)
}

// Returns the weight of each disputed group, without the leaves of the consensus's group at this
// position.
fn Dissent.weights_without(self, consensus: Shape, at: Size, weights: [Weight]) -> List<i128> {
  proved require at < consensus.groups.size and @is_true(consensus, weights)
  claim @are_weights_left(result, consensus, consensus.groups[at], weights)

  if @disputed.is_empty() { return [] }

  removed = consensus.groups[at]
  if @runs[at] is some(run) {
    proof a_run_is_taken_off_each(self, consensus, removed, run, weights)
    @weights_without_run(run)
  } else {
    @weights_afresh(consensus, removed, weights)
  }
}

// The removed leaves are together in this shape, so the totals tell what each group loses.
fn Dissent.weights_without_run(self, run: Span) -> List<i128> {
  proved require every group in @disputed { group.end < @totals.size }
  proved require every total in @totals { 0 <= total <= max_total }

  @disputed.map(group => weigh(@totals, group) - weigh(@totals, group.overlap(run)))
}

// The removed leaves are scattered in this shape, so it has to be weighed again.
fn Dissent.weights_afresh(self, consensus: Shape, removed: Span, weights: [Weight]) -> List<i128> {
  proved require removed.end <= consensus.order.size and @is_true(consensus, weights)
  claim @are_weights_left(result, consensus, removed, weights)

  var rest = copy weights
  leaves = consensus.leaves_in(removed)
  for done, leaf in leaves {
    // The leaves so far weigh nothing, and the others are as they were.
    invariant rest.size == weights.size and every other, weight in rest {
      weight == if leaves[..done].has(other) { 0 } else { weights[other] }
    }

    rest[leaf] = 0
  }

  prove every group in @disputed {
    weight_left(@shape, group, consensus, removed, weights) == weight_in(@shape, group, rest)
  } by {
    removed_leaves_weigh_nothing(@shape, group, consensus, removed, weights, rest)
  }

  totals = running_weights(@shape, rest)
  @disputed.map(group => weigh(totals, group))
}

fn running_weights(shape: Shape, weights: [Weight]) -> List<i128> {
  proved require weights.size == shape.order.size
  claim are_running_weights(result, shape, weights)

  var totals = List<i128>.filled(shape.order.size + 1, 0)
  for position, leaf in shape.order {
    invariant totals.size == shape.order.size + 1 and every end in 0..position + 1 {
      0 <= totals[end] <= end * max_weight and totals[end] == weight_before(shape, end, weights)
    }

    proof each_position_adds_its_leaf(shape, position, weights)
    totals[position + 1] = totals[position] + weights[leaf]
  }

  totals
}

fn weigh(totals: [i128], span: Span) -> i128 {
  proved require span.end < totals.size and every total in totals { 0 <= total <= max_total }

  totals[span.end] - totals[span.start]
}
