import random

fn vocabulary_of(pieces: [Str]) -> Vocabulary {
  Vocabulary.new(pieces.map(piece => copy piece.bytes))
}

// Looks through every pair of neighbors before each merge.
fn plain_encode(pieces: [List<u8>], text: [u8]) -> List<Int> {
  var parts = text.map(byte => concat([[byte]]))
  loop {
    var best: (Int, Int)? = none
    for at in 1..parts.size {
      token = pieces.find(parts[at - 1] + parts[at]) else continue
      if best is some((lowest, _)) and lowest <= token { continue }
      best = (token, at)
    }

    (token, at) = best else return parts.filter_map(part => pieces.find(part))
    parts[at - 1] = pieces[token]
    _ = parts.remove(at)
  }
}

test "lower tokens are merged first, and from the left" {
  vocabulary = vocabulary_of(["a", "b", "c", "bc", "ab", "aa", "abc"])
  expect vocabulary.encode("") == []
  expect vocabulary.encode("ab") == [4]
  expect vocabulary.encode("abc") == [6]
  expect vocabulary.encode("aaa") == [5, 0]
  expect vocabulary.encode("aab") == [0, 4]
}

test "control tokens and repeated pieces are never chosen" {
  expect vocabulary_of(["", "a", "a"]).encode("aa") == [1, 1]
}

test "a byte with no token is refused" {
  expect vocabulary_of(["a", "ab"]).encode("aab") fails UnknownByte { offset: 2, byte: 'b' }
}

test "encoding agrees with a plain version, and spells the text" (seed: u32) {
  var rng = random.new(seed)
  var pieces = List.filled_by(12, _ => letters(edit rng, rng.below(5)))
  pieces.extend([copy "a".bytes, copy "b".bytes])
  rng.shuffle(edit pieces)
  text = letters(edit rng, rng.below(40))

  vocabulary = Vocabulary.new(pieces)
  tokens = vocabulary.encode(text)
  expect tokens.map(token => Int(token)) == plain_encode(pieces, text)
  expect tokens.flat_map(token => copy vocabulary.piece(token)) == text
}

fn letters(edit rng: random.Rng, count: Size) -> List<u8> {
  List.filled_by(count, _ => u8('a' + rng.below(2)))
}
