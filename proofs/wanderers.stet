// Why removing leaves by number removes them by name.

part of concord

// Whether `found` has just those leaves before `end` whose gains are above zero.
spec fn are_gainers(found: [Wanderer], names: [Text], gains_of: [Int], end: Int) -> Bool {
  0 <= end <= names.size == gains_of.size
    and (every leaf in found {
      any at in 0..end {
        leaf.name == names[at] and leaf.gain == gains_of[at] and leaf.gain > 0
      }
    })
    and every at in 0..end {
      if gains_of[at] > 0 {
        any leaf in found { leaf.name == names[at] }
      }
    }
}

proof fn one_name_is_filtered(names: [Text], at: Int, removed: [Text]) {
  require is_ascending(names), 0 <= at < names.size, removed == [names[at]]
  claim names.filter(name => not removed.has(name)) == names.without(at)

  filter_all(names[..at], name => not removed.has(name))
  filter_all(names[at + 1..], name => not removed.has(name))
  filter_join(names[..at], names[at..], name => not removed.has(name))
  filter_join(removed, names[at + 1..], name => not removed.has(name))
}

proof fn gains_go_by_name(trees: [Tree], common: [Text], shapes: [Shape], needed: Int) {
  require are_restricted(trees, common, shapes), is_ascending(common)

  spec before = agreed_on(shapes, needed, range_list(0, common.size))
  claim agreed_among(trees, needed, common) == before
  claim every leaf, name in common {
    gain_without(trees, needed, common, [name])
      == agreed_on(shapes, needed, all_but(common.size, leaf)) - before
  } by {
    one_name_is_filtered(common, leaf, [name])
    agreed_goes_by_name(
      trees,
      common,
      shapes,
      needed,
      common.without(leaf),
      all_but(common.size, leaf),
    )
  }

  agreed_goes_by_name(trees, common, shapes, needed, common, range_list(0, common.size))
}
