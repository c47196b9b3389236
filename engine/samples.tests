// Small models with arbitrary weights, and awkward text, for tests.

import half { F16 }
import random
import ./matrix { Matrix }
import ./model { Model }
import ./shape { PositiveFloat, Shape, Tensor }
import ./vocabulary { Token }
import ./writer { encode_model }

pub const small = Shape {
  vocabulary_size: 5,
  width: 8,
  hidden_width: 5,
  layers: 2,
  heads: 2,
  key_value_heads: 1,
  context_length: 4,
}

// Returns a number between -1 and 1 that a half float holds exactly.
pub fn sample_weight(tensor: Tensor, row: Size, column: Size) -> F32 {
  tag = match tensor {
    :embedding => 0
    :final_norm => 1
    :output => 2
    :layer(index, part) => 3 + 9 * index + Int(part)
  }

  var rng = random.new((tag * 1000 + row) * 1000 + column)
  F16.from_f64(rng.float() * 2.0 - 1.0).to_f32()
}

// The tokens are "a", "b", "c" and so on.
pub fn letters(shape: Shape) -> List<List<u8>> {
  List.filled_by(shape.vocabulary_size, token => [u8('a' + token)])
}

pub fn sample_file(shape: Shape) -> List<u8> { encode_model(shape, letters(shape), sample_weight) }

// Whatever it's fed, this model gives these logits. Each has to fit a half float.
pub fn constant_file(logits: [F32]) -> List<u8> {
  shape = Shape {
    ..small,
    vocabulary_size: logits.size,
    width: 2,
    layers: 1,
    heads: 1,
    norm_epsilon: 1e-30,
  }

  encode_model(shape, letters(shape), (tensor, row, column) => match tensor {
    :embedding | :final_norm => 1.0
    :output if column == 0 => logits[row]
    else => 0.0
  })
}

// Two tokens tie, and the others have a score of each sign, and of zero.
pub const constant_logits: List<F32> = [2.0, 1.0, 1.0, 0.0, -2.0]

pub fn constant_model() -> Model { Model.from_bytes(constant_file(constant_logits)) }

pub fn random_tokens(edit rng: random.Rng, vocabulary_size: Size, count: Size) -> List<Token> {
  List.filled_by(count, _ => Token(rng.below(vocabulary_size)))
}

pub fn row_of(matrix: Matrix, row: Int) -> List<F32> {
  var numbers = List.filled(matrix.columns, F32.nan())
  matrix.copy_row(row, edit numbers)
  numbers
}

// Characters of each size, and then a cut one, an overlong one, a surrogate and some stray bytes.
pub const fragments: List<List<u8>> = ["a", "b", "é", "中", "😀"].map(text => copy text.bytes)
  + [[0xe4, 0xb8], [0xc0, 0xad], [0xed, 0xb8, 0xad], [0xe4], [0xad], [0xff]]

pub fn is_character(bytes: [u8]) -> Bool { bytes.utf8() is some(text) and text.char_count() == 1 }

pub fn mixture(edit rng: random.Rng, choices: [List<u8>], count: Size) -> List<u8> {
  List.filled_by(count, _ => choices[rng.below(choices.size)]).flatten()
}

// A token for each byte, in order.
pub const every_byte: List<List<u8>> = List.filled_by(256, byte => concat([[u8(byte)]]))

pub const one_layer = Shape {
  ..small,
  vocabulary_size: 2,
  hidden_width: 16,
  layers: 1,
  context_length: 64,
}

// Every weight is the same, so the logits are equal, and a greedy choice is always token 0.
pub fn flat_file(pieces: [List<u8>], rotary_base: PositiveFloat = 10_000.0) -> List<u8> {
  shape = Shape { ..one_layer, vocabulary_size: pieces.size, rotary_base }
  encode_model(shape, pieces, (_, _, _) => 0.5)
}

// The same, with the tokens "a" and "b".
pub fn flat_model() -> Model { Model.from_bytes(flat_file(letters(one_layer))) }

// The `huge` matrix makes a key or a value too large for a half float. Token 0's embedding is all
// zeros, so only the other tokens overflow.
pub fn overflowing_weight(huge: Tensor, tensor: Tensor, row: Size) -> F32 {
  match tensor {
    :embedding => F32(row)
    _ if tensor == huge => 60_000.0
    else => 1.0
  }
}

pub fn overflowing_model(shape: Shape, huge: Tensor) -> Model {
  Model.from_bytes(
    encode_model(shape, letters(shape), (tensor, row, _) => overflowing_weight(huge, tensor, row))
  )
}
