// The layers of this model do nothing, and each token predicts the next: "one", " two", "\nUs",
// "er: hi", an end-of-text token, and round again.
fn reciter() -> Model {
  pieces = ["one", " two", "\nUs", "er: hi", "<end>"].map(piece => copy piece.bytes)
  sizes = Shape {
    vocabulary_size: 5,
    width: 6,
    hidden_width: 1,
    layers: 1,
    heads: 1,
    key_value_heads: 1,
    context_length: 2,
  }

  Model.from_bytes(encode_model(sizes, pieces, (tensor, row, column) => match tensor {
    :embedding if row == column => 1.0
    :final_norm => 1.0
    :output if row == (column + 1) % 5 => 1.0
    else => 0.0
  }))
}

fn reply_to_one(stop: Stop) -> (Text, Ending, Size) {
  weights = reciter()
  var chat = Session.new(weights, 2), greedy = Sampler.greedy(), text = ""
  chat.feed([0])
  reply = chat.generate(edit greedy, stop, piece => text.add(piece.utf8_lossy()))
  if chat.length != 1 + reply.token_count { panic("a token is missing from the conversation") }
  (text, reply.ending, reply.token_count)
}

test "a reply ends at its limit" {
  expect reply_to_one(Stop { max_tokens: 0 }) == ("", :max_tokens, 0)
  expect reply_to_one(Stop { max_tokens: 6 }) == (" two\nUser: hi<end>one two", :max_tokens, 6)
}

test "a reply ends at a stop token, which isn't written" {
  expect reply_to_one(Stop { max_tokens: 9, token: 4 }) == (" two\nUser: hi", :token, 4)
}

test "a reply ends at a marker that spans tokens" {
  expect reply_to_one(Stop { max_tokens: 9, token: 4, text: "\nUser:" }) == (" two", :text, 3)
  expect reply_to_one(Stop { max_tokens: 3, text: "ser" }) == (" two\nU", :text, 3)
}

test "the start of a marker is written if the reply ends some other way" {
  expect reply_to_one(Stop { max_tokens: 2, text: "\nUser:" }) == (" two\nUs", :max_tokens, 2)
  expect reply_to_one(Stop { max_tokens: 9, token: 4, text: "hi!" })
    == (" two\nUser: hi", :token, 4)
}

test "the writer gets all the text before any marker, and nothing else" {
  whole = " two\nUser: hi<end>one two\nUs"
  start = each(0..whole.size)
  marker = whole[start..min(start + each(1, 2, 5, 9), whole.size)]
  (text, ending, _) = reply_to_one(Stop { max_tokens: 7, text: marker })
  expect ending == :text and text == whole.cut_text(marker).0
  expect reply_to_one(Stop { max_tokens: 7, text: "{marker}?" }) == (whole, :max_tokens, 7)
}

type Interrupted {}

test "text is written as it appears, and a failure in the writer ends the reply" {
  weights = reciter()
  var chat = Session.new(weights, 2), greedy = Sampler.greedy()
  chat.feed([0])
  expect chat.generate(
    edit greedy,
    Stop { max_tokens: 9 },
    _ => fail Interrupted {},
  ) fails Interrupted {}
  expect chat.length == 2 and chat.next(edit greedy) == 2
}
