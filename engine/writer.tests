import codec

const tiny = Shape {
  vocabulary_size: 2,
  width: 2,
  hidden_width: 3,
  layers: 1,
  heads: 1,
  key_value_heads: 1,
  context_length: 7,
}

const pieces: List<List<u8>> = [['a'], ['b', 'c']]

// From 1024 to 2048, half floats are the whole numbers, and 1024 + n has the bits 0x6400 + n.
fn telltale(tensor: Tensor, row: Size, column: Size) -> F32 {
  tag = match tensor {
    :embedding => 0
    :layer(_, part) => 1 + Int(part)
    :final_norm => 10
    :output => 11
  }

  F32(1024 + 16 * tag + 4 * row + column)
}

test "a file has the documented layout" {
  expected = [
    "54464d52 01000000",  // magic and version
    "02000000 02000000 03000000 01000000 01000000 01000000 07000000",  // sizes
    "00000000 00401c46 acc52737",  // its own output matrix, base 10,000 and epsilon 0.00001
    "01000000 02000000 616263",  // pieces
    "0064 0164 0464 0564",  // embedding
    "1064 1164",  // attention norm
    "2064 2164 2464 2564",  // query
    "3064 3164 3464 3564",  // key
    "4064 4164 4464 4564",  // value
    "5064 5164 5464 5564",  // attention output
    "6064 6164",  // feed-forward norm
    "7064 7164 7464 7564 7864 7964",  // gate
    "8064 8164 8464 8564 8864 8964",  // up
    "9064 9164 9264 9464 9564 9664",  // down
    "a064 a164",  // final norm
    "b064 b164 b464 b564",  // output
  ]

  expect codec.hex(encode_model(tiny, pieces, telltale)) == expected.join("").replace(" ", "")
}

test "a shared embedding is flagged, and stored once" {
  separate = encode_model(tiny, pieces, telltale)
  sharing = encode_model(Shape { ..tiny, shares_embedding: true }, pieces, telltale)
  expect sharing.le32(36) == 1
  expect sharing[40..] == separate[40..separate.size - 8]
}

test "a weight that a half float can't hold is refused" {
  bad = each(F32(65520), F32(-1e9), F32.nan())
  expect encode_model(tiny, pieces, (tensor, row, _) => {
    if tensor == :layer(0, :up) and row == 2 { bad } else { 65504.0 }
  }) fails BadWeight { tensor: :layer(0, :up), row: 2, column: 0 }
}
