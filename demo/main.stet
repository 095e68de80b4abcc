// Four people have arranged the same animals. They mostly agree, but not about the bat.
import concord { Tree }

const people: List<Text> = ["Ann", "Bo", "Cy", "Di"]

const arrangements = """
  [Ann] ((((cat,dog),bat),(cow,goat)),((hawk,owl),duck));
  [Bo]  (((cat,dog),(cow,goat)),(((owl,bat),hawk),duck));
  [Cy]  (((dog,cat),((goat,bat),cow)),(duck,(owl,hawk)));
  [Di]  (((cat,dog),(cow,goat)),((hawk,(owl,bat)),(duck,trout)));
  """

fn main() {
  trees = Tree.parse_all(arrangements)

  pair = concord.compare(trees[0], trees[1])
  Console.print("Ann and Bo share {pair.shared} groups, and are at distance {pair.distance}.")
  Console.print("{pair.only_in_first.conflicting} of Ann's groups conflict with Bo's.")

  Console.print("\nFrom the most typical to the least:")
  for place in concord.rank_by_agreement(trees).places {
    Console.print("  {people[place.index]}, at a total distance of {place.distance}")
  }

  majority = concord.consensus(trees)
  Console.print("\nLeft out, since not everyone has them: {majority.left_out.join(", ")}")
  Console.print("The majority tree is {majority.newick()}")

  removal = concord.best_removal(trees, max_leaves: 2)
  Console.print("\nWithout {removal.leaves.join(" and ")}, {removal.gain} more groups agree:")
  for group in concord.consensus(trees.map(tree => tree.without(removal.leaves))).groups() {
    Console.print("  {group.support} of {trees.size}: {group.leaves.join(", ")}")
  }
}
