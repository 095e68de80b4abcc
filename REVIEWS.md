# Reviews

## 2027-01-09, of e2bd5d1
One bug, which is about time. No wrong answer or panic was found. Everything was tried from an importing program, in an optimized build.

### What was tried
- Every question, against a new model written from README.md, on 20,000 random sets of up to 13 leaves, with wandering packs, ties, repeated trees, missing leaves, names that aren't ASCII, and each threshold, limit and protection. All 137,000 answers matched.
- Newick: about 65 odd texts, one text cut short at every character, and 200,000 damaged copies of it. Each accepted copy was written and read back the same.
- No trees, one leaf, extreme thresholds and limits, bad merges and groups, and both of README.md's examples.
- Sizes: a chain of 1,000,000 leaves, flat trees of 300,000, 50,000 small trees, real clusterings of up to 3,000 points, and small trees beside large ones.

### Bug: `prune` takes minutes over leaves that it leaves out
**Input.** One small tree among large ones, as when an expert has arranged a few of the items that were clustered. Here 100 trees have 240 leaves in common, and all but the first have 50,000 more.
```stet
one = "((((((a#,(x#,y#)),b#),c#),d#),e#),f#)"
two = "(((((a#,b#),c#),d#),e#),(f#,(x#,y#)))"
extra = List.filled_by(25_000, i => "(y_{i},z_{i})").join(",")
trees = List.filled_by(100, at => {
  blocks = List.filled_by(30, i => (if at % 2 == 0 { one } else { two }).replace("#", "{i}"))
  Tree.parse("({blocks.join(",")}{if at == 0 { "" } else { ",{extra}" }});")
})

by_hand = concord.prune(trees.map(tree => tree.restricted_to(trees[0].leaves)))
as_given = concord.prune(trees)
```
**Right answer.** Both calls take about as long. README.md says that each call "first restricts the trees to the leaves that all of them have", and `wanderers` on these same trees takes 0.13 s in all.

**What it did.** `by_hand` took 10 s, the restricting included, and `as_given` took 161 s. Both have the same 30 steps, removed leaves and consensus, from 60 groups to 150. With 30,000 extra leaves it took 97 s. On 100 similar random trees of 50,000 leaves with 10 wandering pairs, one of them cut down to 220 leaves, it took 213 s, against 9 s with all of them cut down.

### Known gaps, for the owner to decide
README.md or NOTES.md names each of these, and tickets have accepted most. They're here because they could hurt a user.
1. **`prune` can take minutes on just two or three trees.** Two *identical* trees of 10,000 leaves, in which three nodes in ten have three children, took 103 s to report no steps. README.md gives this cost only for trees that disagree. Single, complete and average linkage on the same random points took 5 s for 1,000 points, 47 s for 2,000 and 105 s for 3,000.
2. **So can `best_removal`, with nothing to find.** On two such identical trees of 200 leaves, three leaves took 3.5 s, and four was stopped after 200 s.
3. **Unrooted trees can seem to differ.** `((a,b),c,(d,e));` and `(a,b,(c,(d,e)));` are one unrooted tree, and are at distance 2, or 33%, with no warning.
4. **One small tree can flatten a ranking.** By agreement, `((a,b),c); (a,(b,c)); (a,b);` are all at 0%, though the first two are 100% apart. Only `left_out` shows why.
5. **A missing comma can lose a leaf.** In `((a,b)c,d);`, c is an inner label. If every tree has it so, no answer names c.
6. **Trees that differ can show 0%,** as at distance 1 on 103 leaves.

### What README.md calls proved
Each sentence was read against its claims, and none says more than they do. The section was reworded in places, to say at its top that reading Newick and running time aren't proved.
