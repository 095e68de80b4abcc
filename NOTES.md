# Notes

## Open questions
None.

## Rules that must always hold
1. The order of children never changes an answer.
2. The distance is zero exactly when two trees contain the same groups on their common leaves.
3. The majority tree holds precisely the groups found in more than half of the inputs, and every support count is the true number of inputs that contain the group.
4. Two groups are said to conflict exactly when no tree could hold both.
5. Every reported gain, and a pruning's consensus, costs and homes, are what comes of taking the named leaves out of the trees and counting afresh.
6. No other choice of as many leaves gains more than the one that `best_removal` reports.
7. No leaf is left out of an answer without being named in it.
8. A pruning leaves no leaf out for nothing: putting any one back loses agreed groups. And no further allowed removal of one leaf, or of one agreed group, gains any.
9. A pruning never removes a protected leaf, and never passes its limit.
10. A percentage is from 0 to 100, and is 0 exactly when its distance is. It's the same whichever of two trees comes first, and it never falls going down a ranking.
11. A comment that isn't closed never costs a tree or a leaf: the text is refused.

## Other rules
- A tree from a tool that makes unrooted trees is read with the root where it was written.
- In Newick, every leaf needs a name, and a name with a space or one of `()[]',:;` needs single quotes. Double quotes are part of a name, so `("a,b",c)` has three leaves, and an underscore stays an underscore.
- A branch length that isn't a number is refused, and so are `NaN` and `Inf`.
- The last tree in a text may lack its semicolon.
- A text may start with a byte order mark, but one between trees is refused. A `ParseError` counts a mark at the start in its byte `offset`, but not in its `column`.
- A node with one child adds no group.
- Names are compared and sorted by their bytes, so `Ant` and `ant` are different leaves. Sets are ordered by comparing their sorted names in turn, and a set that begins another comes first.
- `from_groups` ignores a set that's repeated, or has fewer than two leaves or all of them. If a clustering run stopped early, `from_merges` hangs the remaining clusters from the root.
- `restricted_to` and `without` ignore names that the tree lacks, so that one list serves for trees with different leaves.
- `rank` counts the reference among the trees, so an empty list gives an empty ranking.
- `best_removal` only stops its search early once the remaining leaves are too few to do better.
- Leaves that some tree lacks don't count toward a pruning's limit.
- A pruning refuses what a consensus refuses, and after that the first protected name, in the order given, that isn't in every tree. A protected name may be repeated.
- The `left_out` of a pruning's consensus is the pruning's own, so it doesn't have the removed leaves.
