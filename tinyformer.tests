import random
import ./engine/samples { flat_model, fragments, is_character, mixture }

// The layers of this model do nothing, and each token predicts the next, with 0 after the last.
fn reciter_of(pieces: [List<u8>]) -> Model {
  sizes = Shape {
    vocabulary_size: pieces.size,
    width: pieces.size.round_up(2),
    hidden_width: 1,
    layers: 1,
    heads: 1,
    key_value_heads: 1,
    context_length: 2,
  }

  Model.from_bytes(encode_model(sizes, pieces, (tensor, row, column) => match tensor {
    :embedding if row == column => 1.0
    :final_norm => 1.0
    :output if row == (column + 1) % pieces.size => 1.0
    else => 0.0
  }))
}

fn reciter() -> Model {
  reciter_of(["one", " two", "\nUs", "er: hi", "<end>"].map(piece => copy piece.bytes))
}

fn reply_to_one(stop: Stop) -> (Text, Ending, Size) {
  weights = reciter()
  var chat = Session.new(weights, 2), greedy = Sampler.greedy(), text = ""
  chat.feed([0])
  reply = chat.generate(edit greedy, stop, piece => text.add(piece.utf8_lossy()))
  if chat.length != 1 + reply.token_count { panic("a token is missing from the conversation") }
  (text, reply.ending, reply.token_count)
}

test "a reply ends at its limit" {
  expect reply_to_one(Stop { max_tokens: 0 }) == ("", :max_tokens, 0)
  expect reply_to_one(Stop { max_tokens: 6 }) == (" two\nUser: hi<end>one two", :max_tokens, 6)
}

test "a reply ends at a stop token, which isn't written" {
  expect reply_to_one(Stop { max_tokens: 9, token: 4 }) == (" two\nUser: hi", :token, 4)
}

test "a reply ends at a marker that spans tokens" {
  expect reply_to_one(Stop { max_tokens: 9, token: 4, text: "\nUser:" }) == (" two", :text, 3)
  expect reply_to_one(Stop { max_tokens: 3, text: "ser" }) == (" two\nU", :text, 3)
}

test "the start of a marker is written if the reply ends some other way" {
  expect reply_to_one(Stop { max_tokens: 2, text: "\nUser:" }) == (" two\nUs", :max_tokens, 2)
  expect reply_to_one(Stop { max_tokens: 9, token: 4, text: "hi!" })
    == (" two\nUser: hi", :token, 4)
}

test "the writer gets all the text before any marker, and nothing else" {
  whole = " two\nUser: hi<end>one two\nUs"
  start = each(0..whole.size)
  marker = whole[start..min(start + each(1, 2, 5, 9), whole.size)]
  (text, ending, _) = reply_to_one(Stop { max_tokens: 7, text: marker })
  expect ending == :text and text == whole.cut_text(marker).0
  expect reply_to_one(Stop { max_tokens: 7, text: "{marker}?" }) == (whole, :max_tokens, 7)
}

test "a marker doesn't span replies" {
  weights = flat_model()
  var chat = Session.new(weights, 8), greedy = Sampler.greedy()
  chat.feed([0])
  at_limit = ("a", Reply { ending: :max_tokens, token_count: 1 })
  at_marker = ("", Reply { ending: :text, token_count: 2 })
  for (max_tokens, expected) in [(1, at_limit), (1, at_limit), (5, at_marker)] {
    var text = ""
    stop = Stop { max_tokens, text: "aa" }
    reply = chat.generate(edit greedy, stop, piece => text.add(piece.utf8_lossy()))
    expect (text, reply) == expected
  }

  expect chat.length == 5
}

type Interrupted {}

test "text is written as it appears, and a failure in the writer ends the reply" {
  weights = reciter()
  var chat = Session.new(weights, 2), greedy = Sampler.greedy()
  chat.feed([0])
  expect chat.generate(
    edit greedy,
    Stop { max_tokens: 9 },
    _ => fail Interrupted {},
  ) fails Interrupted {}
  expect chat.length == 2 and chat.next(edit greedy) == 2
}

// One call of the writer, and how many tokens the reply had by then.
data Write { after: Size, text: List<u8> }

fn wrote(after: Size, text: [u8]) -> Write { Write { after, text } }

// Recites the pieces from the first. A writer can't look at the session, so each write is timed by
// starting again and failing there.
fn recital(pieces: [List<u8>], stop: Stop) -> (List<Write>, Ending, Size) {
  weights = reciter_of(pieces)
  var chat = Session.new(weights, 1), greedy = Sampler.greedy(), writes = List<Write>()
  loop {
    chat.reset()
    chat.feed([Token(pieces.size - 1)])
    var texts = List<List<u8>>()
    reply = chat.generate(edit greedy, stop, text => {
      texts.push(text)
      if texts.size > writes.size { fail Interrupted {} }
    }) catch Interrupted {} {
      writes.push(wrote(chat.length - 1, texts[writes.size]))
      continue
    }

    return (writes, reply.ending, reply.token_count)
  }
}

// These spell "a中".
const byte_by_byte: List<List<u8>> = [['a'], [0xe4], [0xb8], [0xad]]

test "a character is written whole, unless the reply ends inside it" {
  expect recital(byte_by_byte, Stop { max_tokens: 7 })
    == ([wrote(1, "a"), wrote(4, "中"), wrote(5, "a"), wrote(7, [0xe4, 0xb8])], :max_tokens, 7)
  expect recital(byte_by_byte, Stop { max_tokens: 9, token: 3 })
    == ([wrote(1, "a"), wrote(4, [0xe4, 0xb8])], :token, 4)
  expect recital(byte_by_byte, Stop { max_tokens: 9, text: [0xad] })
    == ([wrote(1, "a"), wrote(4, [0xe4, 0xb8])], :text, 4)
}

test "a character that starts like the marker is written whole" {
  expect recital(byte_by_byte, Stop { max_tokens: 5, text: "丁" })
    == ([wrote(1, "a"), wrote(4, "中"), wrote(5, "a")], :max_tokens, 5)
  expect recital(byte_by_byte, Stop { max_tokens: 9, text: "中a" }) == ([wrote(1, "a")], :text, 5)
}

test "the start of a character is written as soon as it can't be finished" {
  expect recital([[0xe4], ['a']], Stop { max_tokens: 4 })
    == ([wrote(2, [0xe4, 'a']), wrote(4, [0xe4, 'a'])], :max_tokens, 4)

  // The marker holds the "a", but not the byte before it.
  expect recital([[0xe4], ['a'], ['b']], Stop { max_tokens: 9, text: "ab" })
    == ([wrote(2, [0xe4])], :text, 3)
}

// Whether these bytes are a character or the start of one. If any continuation bytes would finish
// it, the lowest or the highest will.
fn could_be_character(bytes: [u8]) -> Bool {
  [u8(0x80), 0xbf].any(byte => [0, 1, 2, 3].any(n => is_character(bytes + List.filled(n, byte))))
}

// How much of an unfinished reply's text should have been written. That's up to where the marker
// could start, or to the start of a character that could go on past there.
fn due(text: [u8], marker: [u8]) -> Size {
  var end: Size = 0
  while not marker.starts_with(text[end..]) { end += 1 }
  for start in 0..end {
    if is_character(text[start..end]) { continue }
    if could_be_character(text[start..min(end + 1, text.size)]) { return start }
  }

  end
}

test "any reply is written unchanged, in whole characters, and as soon as it can be" (seed: u32) {
  var rng = random.new(seed), pieces = List<List<u8>>()
  whole = mixture(edit rng, fragments, rng.between(1, 6))
  while pieces.flatten().size < whole.size {
    pieces.push(whole[pieces.flatten().size..].first_items(rng.below(rng.between(2, 6))))
  }

  // The marker is some of the text, and may then go astray.
  marker = whole[rng.below(whole.size)..].first_items(rng.below(5))
    + mixture(edit rng, fragments, rng.below(2))
  stop = Stop {
    max_tokens: rng.between(1, pieces.size + 2),
    token: if rng.chance(0.3) { Token(rng.below(pieces.size)) } else { none },
    text: marker,
  }

  (writes, ending, token_count) = recital(pieces, stop)
  var text = List<u8>(), expected = (Ending.max_tokens, stop.max_tokens)
  for count in 1..=stop.max_tokens {
    token = Token((count - 1) % pieces.size)
    if token == stop.token {
      expected = (:token, count)
      break
    }

    text.extend(pieces[token])
    if marker.size > 0 and text.find_bytes(marker) is some(at) {
      text.truncate(at)
      expected = (:text, count)
      break
    }

    written = writes.filter(write => write.after <= count).sum(write => write.text.size)
    if count < stop.max_tokens { expect written == due(text, marker) }
  }

  expect (ending, token_count) == expected
  expect writes.flat_map(write => write.text) == text
  expect writes.all(write => write.text.size > 0)

  // A caller who decodes each write sees the same as one who waits for them all.
  expect writes.flat_map(write => valid_characters(write.text)) == valid_characters(text)
}

fn valid_characters(text: [u8]) -> List<Char> {
  List.filled_by(text.size, at => text.decode_char(at)).filter_map(found => found?.0)
}

test "a stop token that isn't in the vocabulary is refused first, and changes nothing" {
  weights = reciter_of(byte_by_byte)
  var chat = Session.new(weights, 2), sampler = Sampler.with_temperature(9.0, seed: 1), text = ""
  prompt_size = each(0, 1)
  if prompt_size > 0 { chat.feed([3]) }
  token = each(Token(4), 0xffff_ffff)
  stop = Stop { max_tokens: each(9, 0), token }
  expect chat.generate(edit sampler, stop, _ => text.add("?")) fails Problem.unknown_token(token)
  expect text == "" and chat.length == prompt_size

  if prompt_size == 0 { chat.feed([3]) }
  var other_chat = Session.new(weights, 2), other_sampler = Sampler.with_temperature(9.0, seed: 1)
  other_chat.feed([3])
  for _ in 0..20 {
    expect chat.next(edit sampler) == other_chat.next(edit other_sampler)
  }
}

test "an empty conversation has no reply, even with a limit of 0" {
  weights = reciter()
  var chat = Session.new(weights, 2), greedy = Sampler.greedy()
  expect chat.generate(edit greedy, Stop { max_tokens: each(0, 9) }, _ => {}) fails :no_prompt
}
