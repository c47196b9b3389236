// The fixed-size start of a weights file. README.md has the whole layout.

import ./shape { Shape }

const magic = "TFMR"
const version: u32 = 1

pub fn put_header(edit file: List<u8>, shape: Shape) {
  file.extend(magic)
  file.put_le32(version)
  file.put_le32(u32(shape.vocabulary_size))
  file.put_le32(u32(shape.width))
  file.put_le32(u32(shape.hidden_width))
  file.put_le32(u32(shape.layers))
  file.put_le32(u32(shape.heads))
  file.put_le32(u32(shape.key_value_heads))
  file.put_le32(u32(shape.context_length))
  file.put_le32(if shape.shares_embedding { 1 } else { 0 })
  file.put_le32(shape.rotary_base.bits())
  file.put_le32(shape.norm_epsilon.bits())
}
