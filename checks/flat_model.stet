// Prints a weights file for test/demo.sh. Its tokens are the bytes E4 and 61, and every weight is
// the same, so it always produces E4.

import io
import tinyformer { Shape }

const shape = Shape {
  vocabulary_size: 2,
  width: 8,
  hidden_width: 16,
  layers: 1,
  heads: 2,
  key_value_heads: 1,
  context_length: 64,
}

fn main() {
  io.write_stdout(tinyformer.encode_model(shape, [[0xe4], [0x61]], (_, _, _) => 0.5))
}
