# Notes

## Open questions
None.

## Rules that must always hold
1. The order of children never changes an answer.
2. The distance is zero exactly when two trees contain the same groups on their common leaves.
3. The majority tree holds precisely the groups found in more than half of the inputs.
4. Every support count is the true number of inputs that contain the group.
5. Two groups are said to conflict exactly when no tree could hold both.
6. Removing the reported leaves gains just as many agreed groups as was reported, and for `best_removal`, no other choice of as many leaves gains more.
7. No leaf is left out of an answer without being named in it.
8. A pruning's consensus, and its every gain, cost and home, are what comes of taking the named leaves out of the trees and counting afresh.
9. A pruning leaves no leaf out for nothing: putting any one back loses agreed groups. And no further allowed removal of one leaf, or of one agreed group, gains any.
10. A pruning never removes a protected leaf, and never passes its limit.
11. A percentage is 0 exactly when its distance is 0. It's always from 0 to 100, and it's the same whichever of two trees comes first.
12. Going down a ranking, the percentage never falls.
13. A comment that isn't closed never costs a tree or a leaf: the text is refused.

## Other rules
- A tree from a tool that makes unrooted trees is read with the root where it was written.
- Only plain Newick is read. A length of `NaN` or `Inf` is refused, and so is a byte order mark between trees. Double quotes are part of a name, so `("a,b",c)` has three leaves.
- Names are compared and sorted by their bytes, so `Ant` and `ant` are different leaves, and an underscore in Newick stays an underscore.
- In Newick, a name with a space or one of `()[]',:;` needs single quotes, and every leaf needs a name.
- A node with one child adds no group.
- `restricted_to` and `without` ignore names that the tree lacks, so that one list serves for trees with different leaves.
- The last tree in a text may lack its semicolon. A branch length that isn't a number is refused.
- A text may start with a byte order mark. A `ParseError` counts it in its byte `offset`, but not in its `column`.
- `from_groups` ignores a set that's repeated, or has fewer than two leaves or all of them. If a clustering run stopped early, `from_merges` hangs the remaining clusters from the root.
- `rank` counts the reference among the trees, so an empty list gives an empty ranking.
- A percentage is the distance out of 2 × (n − 2), on n common leaves. In `rank_by_agreement` it's the total out of that much for each other tree. It's rounded to the nearest whole number, with halves going up, but to at least 1 if the distance is above zero. It's 0 if there are fewer than three common leaves or no other tree.
- Rankings go by the counts, even where the percentages are equal. On large trees, a distance below the greatest can round to 100%.
- Wanderers with equal gains are listed by name. Of removals with equal gains, the smallest wins, and then the first by name. If none gains anything, the removal is empty.
- `best_removal` has no limit on its work. It only stops early once the remaining leaves are too few to do better.
- Each step of a pruning is the first that's possible of: removing the allowed leaf that gains most, removing the allowed agreed group that gains most, and putting back the first removed leaf by name that gains zero or more. A removal has to gain something, and ties go to the smallest, then the first by name.
- Sets are ordered by name by comparing their sorted names in turn, and a set that begins another comes first.
- A pruning's limit counts the leaves that are removed at the time. Those that were put back, or left out because some tree lacks them, don't count.
- A pruning refuses what a consensus refuses, and after that the first protected name, in the order given, that isn't in every tree. A protected name may be repeated.
- The `left_out` of a pruning's consensus is the pruning's own, so it doesn't have the removed leaves.
