import ./samples { small }

// Only a model far too large for a test can overflow its state, so this one is set by hand.
test "a state that overflowed gives no logits" {
  var workspace = Workspace.new(small, 1), logits = zeros(small.vocabulary_size)
  output = Matrix.zeros(small.vocabulary_size, small.width)
  workspace.begin(output, [0], 0)
  workspace.states[3] = F32.infinity()
  expect workspace.predict(List.filled(small.width, F32(1)), output, edit logits) fails Overflow {}
}
