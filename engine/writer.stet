// Makes a weights file, for a program that trains a model or converts one from another layout.

import half { F16 }
import ./header { put_header }
import ./shape { LayerTensor, Shape, Tensor }

// A weight is NaN, or too large for a half float.
pub data BadWeight { tensor: Tensor, row: Size, column: Size }

BadWeight is Shown {
  fn text(self) -> Text {
    "the weight at row {@row}, column {@column} of {@tensor} isn't a finite half float"
  }
}

pub fn encode_model(
  shape: Shape,
  pieces: [List<u8>],
  weight: fn(Tensor, Size, Size) -> F32,
) -> List<u8> fails BadWeight {
  require pieces.size == shape.vocabulary_size

  var file = List<u8>()
  put_header(edit file, shape)
  for piece in pieces { file.put_le32(u32(piece.size)) }
  for piece in pieces { file.extend(piece) }
  for tensor in tensors_in_order(shape) {
    (rows, columns) = shape.size_of(tensor)
    for row in 0..rows {
      for column in 0..columns {
        number = F16.from_f32(weight(tensor, row, column))
        if not number.to_f32().is_finite() { fail BadWeight { tensor, row, column } }
        file.put_le16(number.bits())
      }
    }
  }

  file
}

fn tensors_in_order(shape: Shape) -> List<Tensor> {
  var tensors: List<Tensor> = [:embedding]
  for index in 0..shape.layers {
    for part in LayerTensor.all { tensors.push(:layer(index, part)) }
  }

  tensors.push(:final_norm)
  if not shape.shares_embedding { tensors.push(:output) }
  tensors
}
