import random
import ./model { Model }
import ./samples { small }
import ./shape { Shape }
import ./writer { encode_model }

fn vocabulary_of(pieces: [Str]) -> Vocabulary {
  Vocabulary.new(pieces.map(piece => copy piece.bytes))
}

// Looks through every pair of neighbors before each merge.
fn plain_encode(pieces: [List<u8>], text: [u8]) -> List<Int> {
  var parts = text.map(byte => concat([[byte]]))
  loop {
    var best: (Int, Int)? = none
    for at in 1..parts.size {
      token = pieces.find(parts[at - 1] + parts[at]) else continue
      if best is some((lowest, _)) and lowest <= token { continue }
      best = (token, at)
    }

    (token, at) = best else return parts.filter_map(part => pieces.find(part))
    parts[at - 1] = pieces[token]
    _ = parts.remove(at)
  }
}

test "lower tokens are merged first, and from the left" {
  vocabulary = vocabulary_of(["a", "b", "c", "bc", "ab", "aa", "abc"])
  expect vocabulary.encode("") == []
  expect vocabulary.encode("ab") == [4]
  expect vocabulary.encode("abc") == [6]
  expect vocabulary.encode("aaa") == [5, 0]
  expect vocabulary.encode("aab") == [0, 4]
}

test "control tokens and repeated pieces are never chosen" {
  expect vocabulary_of(["", "a", "a"]).encode("aa") == [1, 1]
}

test "a byte with no token is refused" {
  expect vocabulary_of(["a", "ab"]).encode("aab") fails UnknownByte { offset: 2, byte: 'b' }
}

test "encoding agrees with a plain version, and spells the text" (seed: u32) {
  var rng = random.new(seed)
  var pieces = List.filled_by(12, _ => letters(edit rng, rng.below(5)))
  pieces.extend([copy "a".bytes, copy "b".bytes])
  rng.shuffle(edit pieces)
  text = letters(edit rng, rng.below(40))

  vocabulary = Vocabulary.new(pieces)
  tokens = vocabulary.encode(text)
  expect tokens.map(token => Int(token)) == plain_encode(pieces, text)
  expect tokens.flat_map(token => copy vocabulary.piece(token)) == text
}

fn letters(edit rng: random.Rng, count: Size) -> List<u8> {
  List.filled_by(count, _ => u8('a' + rng.below(2)))
}

// Returns the vocabulary of a weights file that has these pieces.
fn loaded(pieces: [List<u8>], is_built_on_characters: Bool) -> Vocabulary {
  shape = Shape { ..small, vocabulary_size: pieces.size, width: 2, layers: 1, heads: 1 }
  var file = encode_model(shape, pieces, (_, _, _) => 0.0)
  if is_built_on_characters { file.store_le32(36, 2) }
  Model.from_bytes(file).vocabulary
}

// Three control tokens, the fallback bytes, two merges and then single characters.
fn published_pieces() -> List<List<u8>> {
  List.filled(3, List<u8>())
    + List.filled_by(256, byte => concat([[u8(byte)]]))
    + [" a", "中文", " ", "a", ".", "中", "文"].map(piece => copy piece.bytes)
}

test "a vocabulary that's built on characters starts from them, and falls back on bytes" {
  vocabulary = loaded(published_pieces(), is_built_on_characters: true)
  expect vocabulary.encode("a a.") == [262, 259, 263]
  expect vocabulary.encode("中文中") == [260, 264]
  expect vocabulary.find(".") == 263
  expect vocabulary.encode("aé\n") == [262, 198, 172, 13]
  expect vocabulary.encode([0xe4, 0xb8, 'a']) == [231, 187, 262]
}

test "any other vocabulary starts from bytes" {
  vocabulary = loaded(published_pieces(), is_built_on_characters: false)
  expect vocabulary.encode("a a.") == [100, 259, 49]
  expect vocabulary.encode("中文中") == [231, 187, 176, 233, 153, 138, 231, 187, 176]
  expect vocabulary.find(".") == 49
}
