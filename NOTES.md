# Notes

## Open questions
- **Are the trees rooted?** Taken as yes, since the spec speaks of hierarchies and groups. A tree from a tool that makes unrooted trees is read with the root where it was written.
- **Which leaves are common when there are more than two trees?** Taken as those in every tree, so that all the counts of one call are about the same leaves. One small tree therefore narrows a whole ranking or consensus, and each answer names the leaves that were left out.
- **Can half of the trees, or fewer, be "enough support"?** Taken as no. Two such groups can conflict, and picking one would be a guess.
- **Are "additional groups" counted net?** Taken as yes. Removing a leaf can also dissolve a group that was agreed, and that counts against the removal.
- **Must `best_removal` be exact, however long it takes?** Taken as yes. It only stops early once the remaining leaves are too few to do better, so a generous `max_leaves` can take minutes or far longer even on trees that agree, if they have nodes with many children. The alternative is a limit on its work, past which it fails or returns the best so far.
- **How much should be read beyond plain Newick?** Taken as nothing. A length of `NaN` or `Inf`, a comment inside a comment, and a byte order mark between trees are refused, though each could be skipped. Double quotes are part of a name, so `("a,b",c)` has three leaves.

## Rules that must always hold
1. The order of children never changes an answer.
2. The distance is zero exactly when two trees contain the same groups on their common leaves.
3. The majority tree holds precisely the groups found in more than half of the inputs.
4. Every support count is the true number of inputs that contain the group.
5. Two groups are said to conflict exactly when no tree could hold both.
6. Removing the reported leaves gains just as many agreed groups as was reported, and no other choice of as many leaves gains more.
7. No leaf is left out of an answer without being named in it.

## Other rules
- Names are compared and sorted by their bytes, so `Ant` and `ant` are different leaves, and an underscore in Newick stays an underscore.
- In Newick, a name with a space or one of `()[]',:;` needs single quotes, and every leaf needs a name.
- A node with one child adds no group.
- `restricted_to` and `without` ignore names that the tree lacks, so that one list serves for trees with different leaves.
- The last tree in a text may lack its semicolon. A branch length that isn't a number is refused.
- A text may start with a byte order mark. A `ParseError` counts it in its byte `offset`, but not in its `column`.
- `from_groups` ignores a set that's repeated, or has fewer than two leaves or all of them. If a clustering run stopped early, `from_merges` hangs the remaining clusters from the root.
- `rank` counts the reference among the trees, so an empty list gives an empty ranking.
- Wanderers with equal gains are listed by name. Of removals with equal gains, the smallest wins, and then the first by name. If none gains anything, the removal is empty.
