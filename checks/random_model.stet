// Models with random weights, for the benchmarks and the scripts.

import random
import tinyformer { Shape }

// How the weights are drawn. Pinned tokens depend on the order of the draws, so that has to stay.
pub type Spread =
  | normal   // with a standard deviation of 0.05, and norms of 1
  | uniform  // within 0.1 of zero, with norms of 1
  | wide     // within 0.3 of zero, with norms within 0.3 of 1

// Each token is spelled by its number and a space.
pub fn numbered_pieces(shape: Shape) -> List<List<u8>> {
  List.filled_by(shape.vocabulary_size, token => copy "{token} ".bytes)
}

pub fn random_file(
  shape: Shape,
  pieces: [List<u8>],
  spread: Spread,
  edit rng: random.Rng,
) -> List<u8> {
  tinyformer.encode_model(shape, pieces, (tensor, _, _) => {
    is_norm = tensor is :final_norm | :layer(_, :attention_norm | :feed_forward_norm)
    match spread {
      :normal | :uniform if is_norm => 1.0
      :normal => F32(rng.normal() * 0.05)
      :uniform => F32(rng.float() * 0.2 - 0.1)
      :wide => F32(rng.float() - 0.5) * 0.6 + if is_norm { 1.0 } else { 0.0 }
    }
  })
}
