// The next token's logits, and the space that a sampler needs to choose from them.

import ./count { Count }
import ./layers { zeros }

// Each list has a number for each token. A sampler only reads the logits.
internal data Prediction {
  logits: List<F32>,
  scratch: List<F32>,  // the scores that the controls leave, and then the probabilities
  powers: List<F32>,   // what top-p adds up
}
  where 0 < logits.size <= 0xffff_ffff
    and scratch.size == logits.size
    and powers.size == logits.size

internal fn Prediction.new(size: Count) -> Prediction {
  Prediction { logits: zeros(size), scratch: zeros(size), powers: zeros(size) }
}
