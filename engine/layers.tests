import random
import ./samples { small }

// Only a model far too large for a test can overflow its state, so this one is set by hand.
test "a state that overflowed gives no logits" {
  var workspace = Workspace.new(small, 1), logits = zeros(small.vocabulary_size)
  output = Matrix.zeros(small.vocabulary_size, small.width)
  workspace.begin(output, [0], 0)
  workspace.states[3] = F32.infinity()
  expect workspace.predict(List.filled(small.width, F32(1)), output, edit logits) fails Overflow {}
}

test "storing the squares doesn't change the order of their sum" (seed: u32) {
  var rng = random.new(seed)
  numbers = List.filled_by(rng.between(1, 300), _ => F64(F32(rng.normal())))
  expect math.sum(numbers.map(x => x * x)) == math.sum_of(numbers, x => x * x)
}
