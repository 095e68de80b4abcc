import random
import ./tests/model
import ./tests/samples

// `wanderers` shows only the gains above zero, so this looks behind it for the losses.
test "every leaf's gain or loss agrees with the model" (seed: u32) {
  var rng = random.new(seed)
  trees = model.on_common_leaves(samples.rivals(edit rng, rng.between(1, 7)))
  needed = samples.any_threshold(edit rng, trees.size)
  measured = gains.measure(trees.map(tree => tree.real().shape), needed)
  expect measured.of_leaves == trees[0].leaves.map(leaf => model.gain(trees, needed, [leaf]))
}
