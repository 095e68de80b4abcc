# Reviews
Of the bugs below, only the second review's bug 2 is still open, and it now takes seconds at the size given. README.md says what a pruning costs today.

## 2027-01-09, of e2bd5d1
One bug, which is about time. No wrong answer or panic was found. Everything was tried from an importing program, in an optimized build.

### What was tried
- Every question, against a new model written from README.md, on 20,000 random sets of up to 13 leaves, with wandering packs, ties, repeated trees, missing leaves, names that aren't ASCII, and each threshold, limit and protection. All 137,000 answers matched.
- Newick: about 65 odd texts, one text cut short at every character, and 200,000 damaged copies of it. Each accepted copy was written and read back the same.
- No trees, one leaf, extreme thresholds and limits, bad merges and groups, and both of README.md's examples.
- Sizes: a chain of 1,000,000 leaves, flat trees of 300,000, 50,000 small trees, real clusterings of up to 3,000 points, and small trees beside large ones.

### Bug: `prune` takes minutes over leaves that it leaves out
**Input.** One small tree among large ones, as when an expert has arranged a few of the items that were clustered. Here 100 trees have 240 leaves in common, and all but the first have 50,000 more.
```stet
one = "((((((a#,(x#,y#)),b#),c#),d#),e#),f#)"
two = "(((((a#,b#),c#),d#),e#),(f#,(x#,y#)))"
extra = List.filled_by(25_000, i => "(y_{i},z_{i})").join(",")
trees = List.filled_by(100, at => {
  blocks = List.filled_by(30, i => (if at % 2 == 0 { one } else { two }).replace("#", "{i}"))
  Tree.parse("({blocks.join(",")}{if at == 0 { "" } else { ",{extra}" }});")
})

by_hand = concord.prune(trees.map(tree => tree.restricted_to(trees[0].leaves)))
as_given = concord.prune(trees)
```
**Right answer.** Both calls take about as long. README.md says that each call "first restricts the trees to the leaves that all of them have", and `wanderers` on these same trees takes 0.13 s in all.

**What it did.** `by_hand` took 10 s, the restricting included, and `as_given` took 161 s. Both have the same 30 steps, removed leaves and consensus, from 60 groups to 150. With 30,000 extra leaves it took 97 s. On 100 similar random trees of 50,000 leaves with 10 wandering pairs, one of them cut down to 220 leaves, it took 213 s, against 9 s with all of them cut down.

### Known gaps, for the owner to decide
README.md or NOTES.md names each of these, and tickets have accepted most. They're here because they could hurt a user.
1. **`prune` can take minutes on just two or three trees.** Two *identical* trees of 10,000 leaves, in which three nodes in ten have three children, took 103 s to report no steps. README.md gives this cost only for trees that disagree. Single, complete and average linkage on the same random points took 5 s for 1,000 points, 47 s for 2,000 and 105 s for 3,000.
2. **So can `best_removal`, with nothing to find.** On two such identical trees of 200 leaves, three leaves took 3.5 s, and four was stopped after 200 s.
3. **Unrooted trees can seem to differ.** `((a,b),c,(d,e));` and `(a,b,(c,(d,e)));` are one unrooted tree, and are at distance 2, or 33%, with no warning.
4. **One small tree can flatten a ranking.** By agreement, `((a,b),c); (a,(b,c)); (a,b);` are all at 0%, though the first two are 100% apart. Only `left_out` shows why.
5. **A missing comma can lose a leaf.** In `((a,b)c,d);`, c is an inner label. If every tree has it so, no answer names c.
6. **Trees that differ can show 0%,** as at distance 1 on 103 leaves.

### What README.md calls proved
Each sentence was read against its claims, and none says more than they do. The section was reworded in places, to say at its top that reading Newick and running time aren't proved.

## 2027-01-09, a second review, of da7ac66
Three more bugs: one loses a tree without warning, and two are about time. No panic was found. The code hasn't changed since the review above, so its bug and its known gaps still stand.

### What was tried
All of it from a new project that took the package by `stet add`. Times are from an optimized build.
- Newick with a bracket missing, and about 20 texts with other tools' habits, such as NEXUS, decimal commas, lone CRs and invisible characters.
- `prune` where whole categories wander, on 600 small sets of trees, and then with larger categories. Also on unrelated trees of up to 100,000 leaves, with a small limit, and with every leaf protected.
- A few known answers, with chains of 20,000 leaves and the order of names that aren't ASCII, as JavaScript and as Wasm. Several tasks asking about the same trees, and a development build. All behaved.

### Bug 1: a comment that lacks its `]` swallows a tree, if another comment follows
**Input.** Trees labeled as in demo/main.stet, with one `]` forgotten.
```stet
trees = Tree.parse_all("""
  [Ann ((a,b),c);
  [Bo] ((a,b),c);
  [Cy] (a,(b,c));
  """)
```
**Right answer.** A `ParseError`. `[Bo]` is now a comment inside a comment, and NOTES.md says that those are refused. The same slip is refused when no comment follows it, and so is `[a [b] c] (a,b);`.

**What it did.** It returned two trees, without Ann's. Their consensus is `(a,b,c);`, with nothing in `left_out`, where the three give `((a,b)2,c);`. Each later tree's index is also one too low. Inside a tree, the slip loses leaves: `((a[&x=1,b[&x=2]),c,d);` is read as `(a,c,d);`.

### Bug 2: `prune` takes minutes on 4,000 leaves, if it puts a category back
**Input.** Three experts agree on 20 categories of 200 items, and differ on where five of them go.
```stet
var text = """
  (((((((((((((((F,B),(G,D)),H),I),J),K),L),((M,A),C)),N),O),P),Q),R),(S,E)),T);
  ((((((((((((((F,(G,E)),(H,B)),I),J),K),(L,D)),M),N),O),P),(Q,A)),(R,C)),S),T);
  ((((((((((((((F,G),H),(I,E)),J),K),(L,B)),(M,C)),N),(O,D)),(P,A)),Q),R),S),T);
  """
for c in "ABCDEFGHIJKLMNOPQRST".chars {
  text = text.replace("{c}", "({List.filled_by(200, i => "{c.lower_ascii()}{i}").join(",")})")
}

pruning = concord.prune(Tree.parse_all(text))
```
**Right answer.** The same pruning, in seconds. README.md gives the cost as the work of `wanderers` for each step, and a fresh count for each agreed group. Here there are 204 steps and about 30 agreed groups, `wanderers` takes 3 ms, and restricting the trees and building a consensus takes 4 ms. That comes to under 30 s.

**What it did.** It took 110 s, to remove four categories and put back B's 200 leaves. Categories of 50 took 2 s and of 100 took 14 s, so doubling them costs about eight times as much. Such trees are rare: 2 of the 600 sets put a category back.

### Bug 3: `prune` takes minutes over one step, if it removes a large category
**Input.** Two trees that differ only in where they put one category, such as "other".
```stet
other = "({List.filled_by(50_000, i => "x{i}").join(",")})"
trees = Tree.parse_all("((((((a,{other}),b),c),d),e),f); (((((a,b),c),d),e),(f,{other}));")
pruning = concord.prune(trees)
```
**Right answer.** The same pruning, in about a second. It has one step, and ends with a fully detailed consensus on six leaves, which is README.md's cheap case. `wanderers` takes 44 ms, and each removed leaf has the same cost and the same two homes, of one leaf each. Unlike in the first review's bug, no leaf is left out.

**What it did.** It took 91 s, and 21 s with half as many leaves. Smaller categories do it too. Five trees of 20 categories of 1,000 items, three of which wander, took 134 s for two steps, where `wanderers` takes 43 ms.

### Known gap, for the owner to decide
This adds to gap 1 above. **`prune` can be slow even where only wanderers disagree.** Three copies of one fully detailed tree of 10,000 leaves, each with 100 more leaves placed at random, took 65 s. The consensus ends three groups short of fully detailed. README.md's column "Without unsure nodes" suggests a few seconds.
