// The layers of this model do nothing, and each token predicts the next, with 0 after the last.
fn reciter_of(pieces: [List<u8>]) -> Model {
  sizes = Shape {
    vocabulary_size: pieces.size,
    width: pieces.size.round_up(2),
    hidden_width: 1,
    layers: 1,
    heads: 1,
    key_value_heads: 1,
    context_length: 2,
  }

  Model.from_bytes(encode_model(sizes, pieces, (tensor, row, column) => match tensor {
    :embedding if row == column => 1.0
    :final_norm => 1.0
    :output if row == (column + 1) % pieces.size => 1.0
    else => 0.0
  }))
}

fn reciter() -> Model {
  reciter_of(["one", " two", "\nUs", "er: hi", "<end>"].map(piece => copy piece.bytes))
}

fn reply_to_one(stop: Stop) -> (Text, Ending, Size) {
  weights = reciter()
  var chat = Session.new(weights, 2), greedy = Sampler.greedy(), text = ""
  chat.feed([0])
  reply = chat.generate(edit greedy, stop, piece => text.add(piece.utf8_lossy()))
  if chat.length != 1 + reply.token_count { panic("a token is missing from the conversation") }
  (text, reply.ending, reply.token_count)
}

test "a reply ends at its limit" {
  expect reply_to_one(Stop { max_tokens: 0 }) == ("", :max_tokens, 0)
  expect reply_to_one(Stop { max_tokens: 6 }) == (" two\nUser: hi<end>one two", :max_tokens, 6)
}

test "a reply ends at a stop token, which isn't written" {
  expect reply_to_one(Stop { max_tokens: 9, token: 4 }) == (" two\nUser: hi", :token, 4)
}

test "a reply ends at a marker that spans tokens" {
  expect reply_to_one(Stop { max_tokens: 9, token: 4, text: "\nUser:" }) == (" two", :text, 3)
  expect reply_to_one(Stop { max_tokens: 3, text: "ser" }) == (" two\nU", :text, 3)
}

test "the start of a marker is written if the reply ends some other way" {
  expect reply_to_one(Stop { max_tokens: 2, text: "\nUser:" }) == (" two\nUs", :max_tokens, 2)
  expect reply_to_one(Stop { max_tokens: 9, token: 4, text: "hi!" })
    == (" two\nUser: hi", :token, 4)
}

test "the writer gets all the text before any marker, and nothing else" {
  whole = " two\nUser: hi<end>one two\nUs"
  start = each(0..whole.size)
  marker = whole[start..min(start + each(1, 2, 5, 9), whole.size)]
  (text, ending, _) = reply_to_one(Stop { max_tokens: 7, text: marker })
  expect ending == :text and text == whole.cut_text(marker).0
  expect reply_to_one(Stop { max_tokens: 7, text: "{marker}?" }) == (whole, :max_tokens, 7)
}

type Interrupted {}

test "text is written as it appears, and a failure in the writer ends the reply" {
  weights = reciter()
  var chat = Session.new(weights, 2), greedy = Sampler.greedy()
  chat.feed([0])
  expect chat.generate(
    edit greedy,
    Stop { max_tokens: 9 },
    _ => fail Interrupted {},
  ) fails Interrupted {}
  expect chat.length == 2 and chat.next(edit greedy) == 2
}

// One call of the writer, and how many tokens the reply had by then.
data Write { after: Size, text: List<u8> }

fn wrote(after: Size, text: [u8]) -> Write { Write { after, text } }

// Recites the pieces from the first. A writer can't look at the session, so each write is timed by
// starting again and failing there.
fn recital(pieces: [List<u8>], stop: Stop) -> (List<Write>, Ending, Size) {
  weights = reciter_of(pieces)
  var chat = Session.new(weights, 1), greedy = Sampler.greedy(), writes = List<Write>()
  loop {
    chat.reset()
    chat.feed([Token(pieces.size - 1)])
    var texts = List<List<u8>>()
    reply = chat.generate(edit greedy, stop, text => {
      texts.push(text)
      if texts.size > writes.size { fail Interrupted {} }
    }) catch Interrupted {} {
      writes.push(wrote(chat.length - 1, texts[writes.size]))
      continue
    }

    return (writes, reply.ending, reply.token_count)
  }
}

// These spell "a中".
const byte_by_byte: List<List<u8>> = [['a'], [0xe4], [0xb8], [0xad]]

test "a character is written whole, unless the reply ends inside it" {
  expect recital(byte_by_byte, Stop { max_tokens: 7 })
    == ([wrote(1, "a"), wrote(4, "中"), wrote(5, "a"), wrote(7, [0xe4, 0xb8])], :max_tokens, 7)
  expect recital(byte_by_byte, Stop { max_tokens: 9, token: 3 })
    == ([wrote(1, "a"), wrote(4, [0xe4, 0xb8])], :token, 4)
  expect recital(byte_by_byte, Stop { max_tokens: 9, text: [0xad] })
    == ([wrote(1, "a"), wrote(4, [0xe4, 0xb8])], :text, 4)
}

test "a character that starts like the marker is written whole" {
  expect recital(byte_by_byte, Stop { max_tokens: 5, text: "丁" })
    == ([wrote(1, "a"), wrote(4, "中"), wrote(5, "a")], :max_tokens, 5)
  expect recital(byte_by_byte, Stop { max_tokens: 9, text: "中a" }) == ([wrote(1, "a")], :text, 5)
}

test "the start of a character is written as soon as it can't be finished" {
  expect recital([[0xe4], ['a']], Stop { max_tokens: 4 })
    == ([wrote(2, [0xe4]), wrote(2, "a"), wrote(4, [0xe4]), wrote(4, "a")], :max_tokens, 4)

  // The marker holds the "a", but not the byte before it.
  expect recital([[0xe4], ['a'], ['b']], Stop { max_tokens: 9, text: "ab" })
    == ([wrote(2, [0xe4])], :text, 3)
}
