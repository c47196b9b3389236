// The fixed-size start of a weights file. README.md has the whole layout.

must not panic

import ./count { Count }
import ./shape { PositiveFloat, Shape, heads_fit }

const magic = "TFMR"
const version: u32 = 1
pub const header_size = 48

// The number at offset 36 is the sum of those that apply.
const shared_embedding: u32 = 1
const character_vocabulary: u32 = 2

// Why a file isn't a model. The offset is of the number that's wrong, in bytes from the start.
pub type BadFile =
  | not_a_model
  | unknown_version(u32)
  | bad_header(offset: Size)
  | heads_do_not_fit
  | truncated
  | trailing_bytes
  | not_finite(offset: Size)

BadFile is Shown {
  fn text(self) -> Text {
    match self {
      :not_a_model => "this isn't a tinyformer weights file"
      :unknown_version(found) => "the weights file has version {found}, and not {version}"
      :bad_header(offset) => "the header's number at offset {offset} is out of range"
      :heads_do_not_fit => "the model's width and its numbers of heads don't fit together"
      :truncated => "the weights file ends too soon"
      :trailing_bytes => "the weights file goes on past its last tensor"
      :not_finite(offset) => "the weight at offset {offset} is infinite or NaN"
    }
  }
}

pub fn put_header(edit file: List<u8>, shape: Shape) {
  file.extend(magic)
  file.put_le32(version)
  file.put_le32(u32(shape.vocabulary_size))
  file.put_le32(u32(shape.width))
  file.put_le32(u32(shape.hidden_width))
  file.put_le32(u32(shape.layers))
  file.put_le32(u32(shape.heads))
  file.put_le32(u32(shape.key_value_heads))
  file.put_le32(u32(shape.context_length))
  var flags: u32 = 0
  if shape.shares_embedding { flags |= shared_embedding }
  if shape.has_character_vocabulary { flags |= character_vocabulary }
  file.put_le32(flags)
  file.put_le32(shape.rotary_base.bits())
  file.put_le32(shape.norm_epsilon.bits())
}

// Reads the header from a file's first bytes.
pub fn parse_header(start: [u8]) -> Shape fails BadFile {
  claim if succeeds { start.size >= header_size }

  if not start.starts_with(magic) { fail :not_a_model }
  found = word_at(start, 4)
  if found != version { fail :unknown_version(found) }

  width = count_at(start, 12)
  heads = count_at(start, 24)
  key_value_heads = count_at(start, 28)
  if not heads_fit(width, heads, key_value_heads) { fail :heads_do_not_fit }

  flags = word_at(start, 36)
  if flags > shared_embedding + character_vocabulary { fail :bad_header(36) }

  Shape {
    vocabulary_size: count_at(start, 8),
    width,
    hidden_width: count_at(start, 16),
    layers: count_at(start, 20),
    heads,
    key_value_heads,
    context_length: count_at(start, 32),
    shares_embedding: (flags & shared_embedding) != 0,
    has_character_vocabulary: (flags & character_vocabulary) != 0,
    rotary_base: positive_at(start, 40),
    norm_epsilon: positive_at(start, 44),
  }
}

fn word_at(start: [u8], offset: Size) -> u32 fails BadFile {
  start.le32(offset) else fail :truncated
}

fn count_at(start: [u8], offset: Size) -> Count fails BadFile {
  Count.of(word_at(start, offset)) else fail :bad_header(offset)
}

fn positive_at(start: [u8], offset: Size) -> PositiveFloat fails BadFile {
  PositiveFloat.of(F32.from_bits(word_at(start, offset))) else fail :bad_header(offset)
}
