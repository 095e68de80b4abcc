// Why the groups that dissolve and the pairs that merge are all that a leaf's removal changes.

part of gains

// How many of the shapes have either group of a pair.
spec fn pooled_support(census: Census, pair: Pair) -> Int {
  census.support(pair.smaller)
    + census.support(pair.larger)
    - count_both(census, pair, census.shapes.size)
}

spec fn pair_gain(census: Census, needed: Int, pair: Pair) -> Int {
  Int(pooled_support(census, pair) >= needed)
    - Int(census.support(pair.smaller) >= needed)
    - Int(census.support(pair.larger) >= needed)
}

spec fn merging_gain(census: Census, needed: Int, pairs: [MapEntry<Pair, Size>], leaf: Int) -> Int {
  pairs.sum(entry => if entry.value == leaf { pair_gain(census, needed, entry.key) } else { 0 })
}

// The group that differs from this one by just a leaf, or else this one.
spec fn twin(census: Census, set: SetId, leaf: Int) -> SetId {
  opaque

  claim result == set or (census.is_group(result) and census.differ_only_by(set, result, leaf))
  claim if result == set {
    every other in census.supports.keys() {
      other == set or not census.differ_only_by(set, other, leaf)
    }
  }

  others = census.supports.keys()
  at = others.find_where(other => other != set and census.differ_only_by(set, other, leaf))
    else return set
  others[at]
}

proof fn twins_are_a_pair(census: Census, a: SetId, b: SetId, leaf: Int) {
  require census.is_group(a), census.is_group(b), 0 <= leaf < census.leaf_count()
  claim census.differ_only_by(a, b, leaf) == (a == b or twin(census, a, leaf) == b)
  claim if a != b and census.differ_only_by(a, b, leaf) {
    census.adds(a, b, leaf) or census.adds(b, a, leaf)
  }

  // Of three groups that differ only by one leaf, two are the same.
  groups_are_their_leaves(census, a, b)
  groups_are_their_leaves(census, a, twin(census, a, leaf))
  groups_are_their_leaves(census, b, twin(census, a, leaf))
}

// What's left of a group without a leaf.
spec fn remnant(census: Census, set: SetId, leaf: Int) -> agreement.Mask {
  require 0 <= leaf < census.leaf_count()

  census.mask(set, all_but(census.leaf_count(), leaf))
}

proof fn remnant_has_the_other_leaves(census: Census, set: SetId, leaf: Int) {
  require 0 <= leaf < census.leaf_count()
  claim every other in 0..census.leaf_count() {
    other == leaf
      or census.has(set, other) == remnant(census, set, leaf).has(other - Int(other > leaf))
  }
}

proof fn twins_leave_one_remnant(census: Census, a: SetId, b: SetId, leaf: Int) {
  require census.is_group(a), census.is_group(b), 0 <= leaf < census.leaf_count()
  claim (remnant(census, a, leaf) == remnant(census, b, leaf))
    == (a == b or twin(census, a, leaf) == b)

  twins_are_a_pair(census, a, b, leaf)
  remnant_has_the_other_leaves(census, a, leaf)
}

proof fn groups_have_proper_sizes(census: Census, set: SetId) {
  require census.is_group(set)
  claim 2 <= census.size_of(set) < census.leaf_count()

  sets_have_their_groups_size(census, census.owner(set), census.place(set))
}

proof fn size_tells_what_dissolves(census: Census, set: SetId, leaf: Int) {
  require census.is_group(set), 0 <= leaf < census.leaf_count()
  claim remnant(census, set, leaf).is_group()
    != dissolves(census.size_of(set), census.leaf_count(), census.has(set, leaf))

  bits = range_list(0, census.leaf_count()).map(other => census.has(set, other))
  prove bits.count(bit => bit) == census.size_of(set)
  agreement.count_tells_a_group(remnant(census, set, leaf))
  groups_have_proper_sizes(census, set)
}

spec fn pair_with_twin(census: Census, set: SetId, leaf: Int) -> Pair {
  Pair { smaller: set, larger: twin(census, set, leaf) }
}

proof fn remnant_pools_its_support(census: Census, needed: Int, set: SetId, leaf: Int) {
  require census.is_group(set), 0 <= leaf < census.leaf_count(), needed > 0

  spec trees = all_masks(census.shapes, all_but(census.leaf_count(), leaf))
  claim is_agreed(trees, needed, remnant(census, set, leaf))
    == (remnant(census, set, leaf).is_group()
      and pooled_support(census, pair_with_twin(census, set, leaf)) >= needed)

  ids_are_groups(census)
  sets_have_their_groups_masks(census, all_but(census.leaf_count(), leaf))
  other = twin(census, set, leaf)
  prove every which, sets in census.groups {
    trees[which].has(remnant(census, set, leaf)) == (sets.has(set) or sets.has(other))
  } by {
    prove every at, theirs in sets {
      (trees[which][at] == remnant(census, set, leaf)) == (theirs == set or theirs == other)
    } by {
      twins_leave_one_remnant(census, set, theirs, leaf)
    }
  }

  prove census.groups.count(sets => sets.has(set) or sets.has(other))
    == pooled_support(census, pair_with_twin(census, set, leaf))
}

spec fn is_larger_twin(census: Census, set: SetId, leaf: Int) -> Bool {
  twin(census, set, leaf) != set and census.has(set, leaf)
}

// Whether a group stands for one that's agreed without the leaf. Of twins, the smaller does.
spec fn is_picked(census: Census, needed: Int, set: SetId, leaf: Int) -> Bool {
  opaque

  require 0 <= leaf < census.leaf_count()

  not is_larger_twin(census, set, leaf)
    and is_agreed(
      all_masks(census.shapes, all_but(census.leaf_count(), leaf)),
      needed,
      remnant(census, set, leaf),
    )
}

proof fn picked_groups_are_the_new_count(census: Census, needed: Int, leaf: Int) {
  require 0 <= leaf < census.leaf_count()

  spec leaves = all_but(census.leaf_count(), leaf)
  spec sets = census.supports.keys()
  claim agreed_on(census.shapes, needed, leaves)
    == sets.count(set => is_picked(census, needed, set, leaf))

  picked = sets.filter(set => is_picked(census, needed, set, leaf))
  prove picked.all_distinct(set => set)
  prove every i, a in picked {
    every j in 0..i { remnant(census, a, leaf) != remnant(census, picked[j], leaf) }
  } by {
    prove is_picked(census, needed, a, leaf) and is_picked(census, needed, picked[j], leaf)
    twins_leave_one_remnant(census, a, picked[j], leaf)
    twins_are_a_pair(census, a, picked[j], leaf)
    twins_are_a_pair(census, picked[j], a, leaf)
  }

  prove every set in sets {
    if is_agreed(all_masks(census.shapes, leaves), needed, remnant(census, set, leaf)) {
      any same in picked { remnant(census, same, leaf) == remnant(census, set, leaf) }
    }
  } by {
    same = if is_larger_twin(census, set, leaf) { twin(census, set, leaf) } else { set }
    twins_leave_one_remnant(census, set, same, leaf)
    twins_are_a_pair(census, set, same, leaf)
    prove is_picked(census, needed, same, leaf) and sets.has(same)
    prove picked.has(same)
  }

  picked_ids_count_the_agreed(census, needed, leaves, picked)
}

// A group's part in its pair's gain.
spec fn share(census: Census, needed: Int, set: SetId, leaf: Int) -> Int {
  opaque

  if twin(census, set, leaf) == set { return 0 }
  Int(
    not census.has(set, leaf)
      and pooled_support(census, pair_with_twin(census, set, leaf)) >= needed
  ) - Int(census.support(set) >= needed)
}

proof fn each_group_stays_goes_or_merges(census: Census, needed: Int, set: SetId, leaf: Int) {
  require census.is_group(set), 0 <= leaf < census.leaf_count(), needed > 0
  claim Int(is_picked(census, needed, set, leaf))
    == Int(census.support(set) >= needed)
      - Int(is_lost(census, needed, set, leaf))
      + share(census, needed, set, leaf)

  remnant_pools_its_support(census, needed, set, leaf)
  size_tells_what_dissolves(census, set, leaf)
  other = twin(census, set, leaf)
  twins_are_a_pair(census, set, other, leaf)
  groups_have_proper_sizes(census, other)
  if census.adds(set, other, leaf) { adding_a_leaf_adds_one(census, set, other, leaf) }
}

proof fn sum_of_one<T: Exact>(items: [T], at: Int, f: fn(T) -> Int) {
  require 0 <= at < items.size, every i, item in items { i == at or f(item) == 0 }
  claim items.sum(f) == f(items[at])
}

// The share of a group, if it's in this pair and this leaf parts the two.
spec fn share_in(
  census: Census,
  needed: Int,
  entry: MapEntry<Pair, Size>,
  set: SetId,
  leaf: Int,
) -> Int {
  if entry.value == leaf and (set == entry.key.smaller or set == entry.key.larger) {
    share(census, needed, set, leaf)
  } else {
    0
  }
}

proof fn pair_gains_its_shares(census: Census, needed: Int, entry: MapEntry<Pair, Size>) {
  spec pair = entry.key
  spec leaf = entry.value

  require census.is_group(pair.smaller),
    census.is_group(pair.larger),
    census.adds(pair.smaller, pair.larger, leaf)

  spec sets = census.supports.keys()
  claim pair_gain(census, needed, pair)
    == sets.sum(set => share_in(census, needed, entry, set, leaf))

  twins_are_a_pair(census, pair.smaller, pair.larger, leaf)
  twins_are_a_pair(census, pair.larger, pair.smaller, leaf)
  prove pair_gain(census, needed, pair)
    == share(census, needed, pair.smaller, leaf) + share(census, needed, pair.larger, leaf)
  sum_of_one(sets, sets.find(pair.smaller) else 0, set => if set == pair.smaller {
    share(census, needed, set, leaf)
  } else {
    0
  })

  sum_differs_at(
    sets,
    sets.find(pair.larger) else 0,
    set => share_in(census, needed, entry, set, leaf),
    set => if set == pair.smaller { share(census, needed, set, leaf) } else { 0 },
  )
}

proof fn share_is_in_one_pair(
  census: Census,
  needed: Int,
  pairs: Map<Pair, Size>,
  set: SetId,
  leaf: Int,
) {
  require are_merging_pairs(census, needed, pairs),
    census.is_group(set),
    0 <= leaf < census.leaf_count()

  spec entries = pairs.entry_list()
  claim share(census, needed, set, leaf)
    == entries.sum(entry => share_in(census, needed, entry, set, leaf))

  if share(census, needed, set, leaf) != 0 {
    other = twin(census, set, leaf)
    twins_are_a_pair(census, set, other, leaf)
    pair = if census.has(set, leaf) {
      Pair { smaller: other, larger: set }
    } else {
      Pair { smaller: set, larger: other }
    }

    prove pairs.has(pair) and pairs[pair] == leaf
    prove every entry in entries {
      if share_in(census, needed, entry, set, leaf) != 0 { entry.key == pair }
    }
  }
}

proof fn pairs_gain_all_the_shares(census: Census, needed: Int, pairs: Map<Pair, Size>, leaf: Int) {
  require are_merging_pairs(census, needed, pairs), 0 <= leaf < census.leaf_count()

  spec entries = pairs.entry_list()
  spec sets = census.supports.keys()
  claim merging_gain(census, needed, entries, leaf)
    == sets.sum(set => share(census, needed, set, leaf))

  prove every entry in entries {
    (if entry.value == leaf { pair_gain(census, needed, entry.key) } else { 0 })
      == sets.sum(set => share_in(census, needed, entry, set, leaf))
  } by {
    pair_gains_its_shares(census, needed, entry)
  }

  prove every set in sets {
    share(census, needed, set, leaf)
      == entries.sum(entry => share_in(census, needed, entry, set, leaf))
  } by {
    share_is_in_one_pair(census, needed, pairs, set, leaf)
  }

  sum_by_rows_or_columns(
    entries,
    sets,
    (entry, set) => share_in(census, needed, entry, set, leaf),
    entry => if entry.value == leaf { pair_gain(census, needed, entry.key) } else { 0 },
    set => share(census, needed, set, leaf),
  )
}

proof fn changes_give_the_new_count(
  census: Census,
  needed: Int,
  outlined: [SetId],
  pairs: Map<Pair, Size>,
) {
  spec sets = census.supports.keys()

  require needed > 0, are_merging_pairs(census, needed, pairs), outlined.all_distinct(set => set)
  require (every set in outlined { sets.has(set) }), every set in sets { outlined.has(set) }

  claim every leaf in 0..census.leaf_count() {
    agreed_on(census.shapes, needed, all_but(census.leaf_count(), leaf))
      == sets.count(set => census.support(set) >= needed)
        - outlined.count(set => is_lost(census, needed, set, leaf))
        + merging_gain(census, needed, pairs.entry_list(), leaf)
  } by {
    picked_groups_are_the_new_count(census, needed, leaf)
    pairs_gain_all_the_shares(census, needed, pairs, leaf)
    prove every set in sets {
      Int(is_picked(census, needed, set, leaf))
        == Int(census.support(set) >= needed)
          - Int(is_lost(census, needed, set, leaf))
          + share(census, needed, set, leaf)
    } by {
      each_group_stays_goes_or_merges(census, needed, set, leaf)
    }

    prove sets.count(set => is_picked(census, needed, set, leaf))
      == sets.count(set => census.support(set) >= needed)
        - sets.count(set => is_lost(census, needed, set, leaf))
        + sets.sum(set => share(census, needed, set, leaf))
    lost = sets.filter(set => is_lost(census, needed, set, leaf))
    lost_outlines = outlined.filter(set => is_lost(census, needed, set, leaf))
    pigeonhole(lost, set => set, lost_outlines)
    pigeonhole(lost_outlines, set => set, lost)
  }
}
