// A model's sizes, and the tensors that they call for.

import ./count { Count }

pub type PositiveFloat = F32 where it > 0.0 and it.is_finite()

pub data Shape {
  vocabulary_size: Count,
  width: Count,         // how many numbers stand for a position, between layers
  hidden_width: Count,  // the same, inside a feed-forward layer
  layers: Count,
  heads: Count,
  key_value_heads: Count,                  // each serves an equal share of the heads
  context_length: Count,                   // the longest window that the model was trained on
  shares_embedding: Bool = false,          // whether the embedding is also the output matrix
  has_character_vocabulary: Bool = false,  // whether text starts as characters, and not bytes
  rotary_base: PositiveFloat = 10_000.0,   // one that's under 1 can overflow
  norm_epsilon: PositiveFloat = 0.00001,
} where heads_fit(width, heads, key_value_heads)

// A head's size has to be even, because its numbers are rotated in pairs.
pub fn heads_fit(width: Count, heads: Count, key_value_heads: Count) -> Bool {
  width % heads == 0 and width / heads % 2 == 0 and heads % key_value_heads == 0
}

pub fn Shape.head_size(self) -> Count { @width / @heads }
pub fn Shape.key_value_width(self) -> Count { @head_size() * @key_value_heads }

pub proof fn heads_divide(shape: Shape) {
  spec size = shape.head_size()
  spec groups = shape.key_value_heads
  spec sharing = shape.heads / groups
  claim size % 2 == 0 and shape.width == shape.heads * size and shape.width % size == 0
  claim shape.key_value_width() == size * groups and shape.key_value_width() % size == 0
  claim shape.width == groups * (shape.width / groups) and shape.width / groups == sharing * size
  claim shape.width / groups % size == 0 and shape.width / groups / size == sharing and sharing > 0
}

// These are in the order that the file has them.
pub type LayerTensor =
  | attention_norm
  | query
  | key
  | value
  | attention_output
  | feed_forward_norm
  | gate
  | up
  | down

pub type Tensor = embedding | layer(index: Int, part: LayerTensor) | final_norm | output

// Returns a tensor's rows and columns. A matrix has a row for each number that it produces.
pub fn Shape.size_of(self, tensor: Tensor) -> (Count, Count) {
  match tensor {
    :embedding | :output => (@vocabulary_size, @width)
    :final_norm => (1, @width)
    :layer(_, part) => match part {
      :attention_norm | :feed_forward_norm => (1, @width)
      :query | :attention_output => (@width, @width)
      :key | :value => (@key_value_width(), @width)
      :gate | :up => (@hidden_width, @width)
      :down => (@width, @hidden_width)
    }
  }
}
