import ./samples { small }

// Only a model far too large for a test can overflow its state, so this one is set by hand.
test "a state that overflowed gives no logits" {
  var workspace = Workspace.new(small, 1), logits = zeros(small.vocabulary_size)
  workspace.state[3] = F32.infinity()
  output = Matrix.zeros(small.vocabulary_size, small.width)
  expect workspace.predict(List.filled(small.width, F32(1)), output, edit logits) fails Overflow {}
}
