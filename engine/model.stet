// A model's weights, and loading them.

import half { F16 }
import io
import ./header { BadFile, header_size, parse_header }
import ./matrix { Matrix, all_finite, is_finite_half }
import ./shape { Shape, Tensor }
import ./vocabulary { Vocabulary }

// A file is read this many rows at a time, so that loading needs little more memory than the model.
const rows_per_read = 16

// A model never changes, so any number of sessions can share it.
pub type Model {
  pub readonly shape: Shape,
  pub readonly vocabulary: Vocabulary,
  internal readonly embedding: Matrix,
  internal readonly layers: List<Layer>,
  internal readonly final_norm: List<F32>,
  output: Matrix?,
}
  // Every tensor has the size that the shape calls for.
  claim @vocabulary.size() == @shape.vocabulary_size and @final_norm.size == @shape.width
  claim has_size(@embedding, @shape.vocabulary_size, @shape.width)
  claim if @output is some(output) { has_size(output, @shape.vocabulary_size, @shape.width) }
  claim @layers.size == @shape.layers and every layer in @layers { layer.fits(@shape) }

internal data Layer {
  attention_norm: List<F32>,
  query: Matrix,
  key: Matrix,
  value: Matrix,
  attention_output: Matrix,
  feed_forward_norm: List<F32>,
  gate: Matrix,
  up: Matrix,
  down: Matrix,
}

internal spec fn Layer.fits(self, shape: Shape) -> Bool {
  @attention_norm.size == shape.width
    and has_size(@query, shape.width, shape.width)
    and has_size(@key, shape.key_value_width(), shape.width)
    and has_size(@value, shape.key_value_width(), shape.width)
    and has_size(@attention_output, shape.width, shape.width)
    and @feed_forward_norm.size == shape.width
    and has_size(@gate, shape.hidden_width, shape.width)
    and has_size(@up, shape.hidden_width, shape.width)
    and has_size(@down, shape.width, shape.hidden_width)
}

internal spec fn has_size(matrix: Matrix, rows: Int, columns: Int) -> Bool {
  matrix.rows == rows and matrix.columns == columns
}

pub fn load(file: io.File) -> Model fails BadFile | io.Error {
  claim never panics

  // `fail_if_changed` would refuse a pipe too, but as if its path were invalid.
  match file.stat().kind {
    :file => {}
    :folder => fail file.error(:is_folder)
    else => fail file.error(:not_file)
  }

  // Pieces of two versions of a file would make a model that looks sound.
  file.fail_if_changed(() => {
    read_model(file.size(), (offset, size) => {
      file.read_exact(offset, size) else fail BadFile.truncated
    })
  })
}

// Loads a model from the bytes of a weights file, such as one that's embedded in the program.
pub fn Model.from_bytes(file: [u8]) -> Model fails BadFile {
  claim never panics

  read_model(file.size, (offset, size) => {
    copy (file.slice(offset, offset + size) else fail BadFile.truncated)
  })
}

internal fn Model.output_matrix(self) -> read Matrix {
  if @output is some(output) { output } else { @embedding }
}

fn read_model<E>(file_size: Size, read_at: fn(Size, Size) -> List<u8> fails E | BadFile) -> Model
    fails E | BadFile {
  shape = parse_header(read_at(0, min(header_size, file_size)))
  var reader = Reader { shape, offset: header_size, file_size }

  vocabulary = reader.vocabulary(read_at)
  embedding = reader.matrix(:embedding, read_at)
  var layers = List<Layer>()
  for index in 0..shape.layers { layers.push(reader.layer(index, read_at)) }
  final_norm = reader.vector(:final_norm, read_at)
  output: Matrix? = if shape.shares_embedding { none } else { reader.matrix(:output, read_at) }

  if reader.offset < file_size { fail BadFile.trailing_bytes }
  Model { shape, vocabulary, embedding, layers, final_norm, output }
}

type Reader { shape: Shape, offset: Size, file_size: Size } where offset <= file_size
  claim every method {
    identical(@shape, old @shape) and @file_size == old @file_size
  }

// Moves past some bytes, and returns the offset where they start. Each size from the file goes
// through here before any memory is set aside for it.
fn Reader.advance(edit self, size: i128) -> Size fails BadFile {
  require size >= 0

  if size > @file_size - @offset { fail :truncated }
  start = @offset
  @offset += Int(size)
  start
}

fn Reader.vocabulary<E>(
  edit self,
  read_at: fn(Size, Size) -> List<u8> fails E | BadFile,
) -> Vocabulary fails E | BadFile {
  claim never panics
  claim if succeeds { result.size() == @shape.vocabulary_size }

  count = @shape.vocabulary_size
  table = read_at(@advance(4 * count), 4 * count)
  sizes = List.filled_by(count, token => Size(table.load_le32(4 * token)))

  var total: i128 = 0
  for size in sizes { total += size }
  bytes = read_at(@advance(total), Size(total))
  Vocabulary.of_joined(bytes, sizes, @shape.has_character_vocabulary)
}

fn Reader.layer<E>(
  edit self,
  index: Int,
  read_at: fn(Size, Size) -> List<u8> fails E | BadFile,
) -> Layer fails E | BadFile {
  claim never panics
  claim if succeeds { result.fits(@shape) }

  Layer {
    attention_norm: @vector(:layer(index, :attention_norm), read_at),
    query: @matrix(:layer(index, :query), read_at),
    key: @matrix(:layer(index, :key), read_at),
    value: @matrix(:layer(index, :value), read_at),
    attention_output: @matrix(:layer(index, :attention_output), read_at),
    feed_forward_norm: @vector(:layer(index, :feed_forward_norm), read_at),
    gate: @matrix(:layer(index, :gate), read_at),
    up: @matrix(:layer(index, :up), read_at),
    down: @matrix(:layer(index, :down), read_at),
  }
}

fn Reader.vector<E>(
  edit self,
  tensor: Tensor,
  read_at: fn(Size, Size) -> List<u8> fails E | BadFile,
) -> List<F32> fails E | BadFile {
  claim never panics
  claim if succeeds { result.size == @shape.size_of(tensor).1 }

  (_, size) = @shape.size_of(tensor)
  start = @advance(2 * size)
  parse_weights(read_at(start, 2 * size), start).map(weight => weight.to_f32())
}

fn Reader.matrix<E>(
  edit self,
  tensor: Tensor,
  read_at: fn(Size, Size) -> List<u8> fails E | BadFile,
) -> Matrix fails E | BadFile {
  claim never panics
  claim if succeeds { (result.rows, result.columns) == @shape.size_of(tensor) }

  (rows, columns) = @shape.size_of(tensor)
  start = @advance(2 * i128(rows) * columns)

  var matrix = Matrix.zeros(rows, columns)
  for top in 0..rows by rows_per_read {
    count = min(rows_per_read, rows - top)
    offset = start + 2 * top * columns
    weights = parse_weights(read_at(offset, 2 * count * columns), offset)
    for row in 0..count {
      matrix.set_row(top + row, weights[row * columns..(row + 1) * columns])
    }
  }

  matrix
}

// `offset` is where the bytes were in the file.
simd fn parse_weights(bytes: [u8], offset: Size) -> List<F16> fails BadFile {
  proved require offset + bytes.size <= 1 << 56

  claim never panics
  claim if succeeds {
    result.size == bytes.size / 2 and every weight in result { is_finite_half(weight) }
  }

  weights = List.filled_by(bytes.size / 2, at => F16.from_bits(bytes.load_le16(2 * at)))
  if all_finite(weights) { return weights }

  at = weights.find_where(weight => not all_finite([weight])) else panic("one isn't finite")
  fail :not_finite(offset + 2 * at)
}
