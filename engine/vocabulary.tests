import random
import ./model { Model }
import ./samples { every_byte, fragments, is_character, mixture, small }
import ./shape { Shape }
import ./writer { encode_model }

fn pieces_of(texts: [Str]) -> List<List<u8>> { texts.map(text => copy text.bytes) }

// Returns the vocabulary of a weights file that has these pieces. `Vocabulary.new` has to agree.
fn vocabulary_of(pieces: [List<u8>], is_built_on_characters: Bool = false) -> Vocabulary {
  shape = Shape {
    ..small,
    vocabulary_size: pieces.size,
    width: 2,
    heads: 1,
    has_character_vocabulary: is_built_on_characters,
  }

  vocabulary = Model.from_bytes(encode_model(shape, pieces, (_, _, _) => 0.0)).vocabulary
  if vocabulary != Vocabulary.new(pieces, is_built_on_characters) { panic("they don't agree") }
  vocabulary
}

fn plain_find(pieces: [List<u8>], piece: [u8], is_built_on_characters: Bool) -> Int? {
  if is_built_on_characters and is_character(piece) {
    pieces.find_last_where(other => other == piece)
  } else {
    pieces.find_where(other => other == piece)
  }
}

// Cuts the text into characters that have tokens, if the vocabulary is built on them, and bytes.
fn plain_parts(pieces: [List<u8>], text: [u8], is_built_on_characters: Bool) -> List<List<u8>> {
  var parts = List<List<u8>>(), offset = 0
  while offset < text.size {
    character = pieces.first_where(piece => {
      is_built_on_characters and is_character(piece) and text[offset..].starts_with(piece)
    })

    part = copy text[offset..offset + (character?.size else 1)]
    if not pieces.has(part) { fail UnknownByte { offset, byte: text[offset] } }
    offset += part.size
    parts.push(part)
  }

  parts
}

// Looks through every pair of neighbors before each merge.
fn plain_encode(pieces: [List<u8>], text: [u8], is_built_on_characters: Bool = false) -> List<Int> {
  var parts = plain_parts(pieces, text, is_built_on_characters)
  loop {
    var best: (Int, Int)? = none
    for at in 1..parts.size {
      token = pieces.find(parts[at - 1] + parts[at]) else continue
      if best is some((lowest, _)) and lowest <= token { continue }
      best = (token, at)
    }

    (token, at) = best else break
    parts[at - 1] = pieces[token]
    _ = parts.remove(at)
  }

  parts.filter_map(part => plain_find(pieces, part, is_built_on_characters))
}

test "lower tokens are merged first, and from the left" {
  vocabulary = vocabulary_of(pieces_of(["a", "b", "c", "bc", "ab", "aa", "abc"]))
  expect vocabulary.encode("") == []
  expect vocabulary.encode("ab") == [4]
  expect vocabulary.encode("abc") == [6]
  expect vocabulary.encode("aaa") == [5, 0]
  expect vocabulary.encode("aab") == [0, 4]
}

test "control tokens and repeated pieces are never chosen" {
  expect vocabulary_of(pieces_of(["", "a", "a"])).encode("aa") == [1, 1]
}

test "text only encodes to a control token if the file gives that token bytes" {
  // The control tokens are followed by the bytes, and then by two merges.
  others = every_byte + pieces_of(["</", "s>"])
  unspelled = vocabulary_of(pieces_of(["", "", ""]) + others)
  spelled = vocabulary_of(pieces_of(["", "<s>", "</s>"]) + others)
  expect unspelled.encode("<s>x</s>") == [63, 260, 123, 259, 260]
  expect spelled.encode("<s>x</s>") == [1, 123, 2]
}

test "a byte with no token is refused" {
  expect vocabulary_of(pieces_of(["a", "ab"])).encode("aab") fails UnknownByte {
    offset: 2,
    byte: 'b',
  }
}

test "encoding agrees with a plain version, and spells the text" (seed: u32) {
  var rng = random.new(seed)
  both = pieces_of(["a", "b"])
  var pieces = List.filled_by(12, _ => mixture(edit rng, both, rng.below(5)))
  pieces.extend(both)
  rng.shuffle(edit pieces)
  text = mixture(edit rng, both, rng.below(40))

  vocabulary = vocabulary_of(pieces)
  tokens = vocabulary.encode(text)
  expect tokens.map(token => Int(token)) == plain_encode(pieces, text)
  expect tokens.flat_map(token => copy vocabulary.piece(token)) == text
}

// Three control tokens, the fallback bytes, two merges and then single characters.
fn published_pieces() -> List<List<u8>> {
  List.filled(3, List<u8>()) + every_byte + pieces_of([" a", "中文", " ", "a", ".", "中", "文"])
}

test "a vocabulary that's built on characters starts from them, and falls back on bytes" {
  vocabulary = vocabulary_of(published_pieces(), is_built_on_characters: true)
  expect vocabulary.encode("a a.") == [262, 259, 263]
  expect vocabulary.encode("中文中") == [260, 264]
  expect vocabulary.find(".") == 263
  expect vocabulary.encode("aé\n") == [262, 198, 172, 13]
  expect vocabulary.encode([0xe4, 0xb8, 'a']) == [231, 187, 262]
}

test "any other vocabulary starts from bytes" {
  vocabulary = vocabulary_of(published_pieces(), is_built_on_characters: false)
  expect vocabulary.encode("a a.") == [100, 259, 49]
  expect vocabulary.encode("中文中") == [231, 187, 176, 233, 153, 138, 231, 187, 176]
  expect vocabulary.find(".") == 49
}

test "both kinds of vocabulary agree with a plain one, on any bytes" (seed: u32) {
  is_built_on_characters = each(false, true)
  var rng = random.new(seed)

  // With only a few fragments, pieces often repeat, and often turn up in the text.
  chosen = List.filled_by(rng.between(1, 4), _ => fragments[rng.below(fragments.size)])
  var pieces = List.filled_by(20, _ => mixture(edit rng, chosen, rng.below(4)))
  for byte in chosen.flatten() {
    for _ in 0..rng.below(4) { pieces.push([byte]) }
  }

  rng.shuffle(edit pieces)
  vocabulary = vocabulary_of(pieces, is_built_on_characters)
  for piece in pieces + fragments {
    found = vocabulary.find(piece).map(token => Int(token))
    expect found == plain_find(pieces, piece, is_built_on_characters)
  }

  text = mixture(edit rng, chosen, rng.below(16))
  expected = plain_encode(pieces, text, is_built_on_characters) catch unknown {
    expect vocabulary.encode(text) fails UnknownByte { offset: unknown.offset, byte: unknown.byte }
    return
  }

  tokens = vocabulary.encode(text)
  expect tokens.map(token => Int(token)) == expected
  expect tokens.flat_map(token => copy vocabulary.piece(token)) == text
}
