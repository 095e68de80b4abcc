// The words of the claims about wandering leaves and the best removal.

part of concord

// How many more groups are agreed without some of the common leaves.
spec fn gain_without(trees: [Tree], needed: Int, common: [Text], removed: [Text]) -> Int {
  opaque

  agreed_among(trees, needed, common.filter(name => not removed.has(name)))
    - agreed_among(trees, needed, common)
}

// Whether these are just the common leaves whose removal gains something, each with its true gain.
spec fn are_wanderers(found: [Wanderer], trees: [Tree], needed: Int, common: [Text]) -> Bool {
  (every leaf in found {
    common.has(leaf.name)
      and leaf.gain > 0
      and leaf.gain == gain_without(trees, needed, common, [leaf.name])
  })
    and every name in common {
      if gain_without(trees, needed, common, [name]) > 0 {
        any leaf in found { leaf.name == name }
      }
    }
}

spec fn are_by_gain(found: [Wanderer]) -> Bool {
  every at, later in found {
    every before in 0..at {
      found[before].gain > later.gain
        or (found[before].gain == later.gain and found[before].name < later.name)
    }
  }
}

// Whether no list of up to `max_leaves` names gains more, and no shorter one gains as much.
spec fn none_gains_more(
  found: Removal,
  trees: [Tree],
  needed: Int,
  common: [Text],
  max_leaves: Int,
) -> Bool {
  every removed: List<Text> {
    if removed.size <= max_leaves {
      gain_without(trees, needed, common, removed)
        <= found.gain - Int(removed.size < found.leaves.size)
    }
  }
}

// Whether each set of as many common leaves gains less, if it comes earlier by name.
spec fn is_first_of_its_size(found: Removal, trees: [Tree], needed: Int, common: [Text]) -> Bool {
  every removed: List<Text> {
    if is_ascending(removed)
        and (every name in removed { common.has(name) })
        and is_earlier(removed, found.leaves) {
      gain_without(trees, needed, common, removed) < found.gain
    }
  }
}

// Whether two lists have the same size, and `names` has the lower name where they first differ.
spec fn is_earlier(names: [Text], other: [Text]) -> Bool {
  names.size == other.size and any at, name in names {
    name < other[at] and every same in 0..at { names[same] == other[same] }
  }
}
