// The bytes that each token stands for, and a byte-pair encoder.

pub type Token = u32

pub type Vocabulary {
  bytes: List<u8>,     // the pieces, end to end
  bounds: List<Size>,  // where each piece starts, and then where the last one ends
  in_piece_order: List<Token>,
  for_byte: List<Token?>,  // the token that stands for each byte by itself
} where bounds.size > 0
  claim are_bounds(@bounds, @bytes.size) and @for_byte.size == 256
  claim every token in @in_piece_order { token < @bounds.size - 1 }
  claim every byte, found in @for_byte {
    if found is some(token) {
      token < @bounds.size - 1 and @bytes[@bounds[token]..@bounds[token + 1]] == [u8(byte)]
    }
  }

spec fn are_bounds(bounds: [Size], size: Int) -> Bool {
  (every bound in bounds { bound <= size })
    and every at in 1..bounds.size { bounds[at - 1] <= bounds[at] }
}

// The text has a byte that no token stands for by itself.
pub data UnknownByte { offset: Size, byte: u8 }

UnknownByte is Shown {
  fn text(self) -> Text {
    "the model has no token for byte {@byte}, at offset {@offset}"
  }
}

pub fn Vocabulary.new(take pieces: List<List<u8>>) -> Vocabulary {
  require pieces.size <= 0xffff_ffff

  claim result.size() == pieces.size

  Vocabulary.of_joined(pieces.flatten(), pieces.map(piece => piece.size))
}

// Takes the pieces end to end, with the size of each.
internal fn Vocabulary.of_joined(take bytes: List<u8>, sizes: [Size]) -> Vocabulary {
  require sizes.size <= 0xffff_ffff
  proved require sizes.sum() == bytes.size

  claim never panics
  claim result.size() == sizes.size
  claim every token in 0..sizes.size {
    result.piece(Token(token)) == bytes[sizes[..token].sum()..sizes[..token + 1].sum()]
  }

  var bounds = List<Size>.filled(sizes.size + 1, 0), for_byte = List<Token?>.filled(256, none)
  for token, size in sizes {
    invariant every at in 0..token + 1 { bounds[at] == sizes[..at].sum() }
    invariant every byte, found in for_byte {
      if found is some(other) {
        other < token and bytes[bounds[other]..bounds[other + 1]] == [u8(byte)]
      }
    }

    bounds[token + 1] = bounds[token] + size
    if size == 1 and for_byte[bytes[bounds[token]]] is none {
      for_byte[bytes[bounds[token]]] = Token(token)
    }
  }

  var in_piece_order = List.filled_by(sizes.size, index => Token(index))
  in_piece_order.sort_with((a, b) => {
    bytes[bounds[a]..bounds[Int(a) + 1]] < bytes[bounds[b]..bounds[Int(b) + 1]]
  })

  Vocabulary { bytes, bounds, in_piece_order, for_byte }
}

pub fn Vocabulary.size(self) -> Size { @bounds.size - 1 }

// Returns a token's bytes. They may be part of a character, or empty for a control token.
pub fn Vocabulary.piece(self, token: Token) -> [u8] {
  require token < @size()

  claim never panics

  @bytes[@bounds[token]..@bounds[Int(token) + 1]]
}

// Returns the lowest token that stands for exactly these bytes.
pub fn Vocabulary.find(self, piece: [u8]) -> Token? {
  claim never panics
  claim if result is some(token) { token < @size() and @piece(token) == piece }

  at = @in_piece_order.partition_point(token => @piece(token) < piece)
  token = try @in_piece_order.get(at)
  if @piece(token) == piece { token } else { none }
}

// A stretch of the text that's one token so far. Parts are kept at the offsets where they start,
// and the first one has no previous part.
type Part { token: Token, end: Size, previous: Int, is_absorbed: Bool = false }

// Two neighboring parts that together spell `token`.
type Merge { token: Token, start: Size, end: Size }

// Starts with a token for each byte, and then keeps joining the two neighbors that spell the lowest
// token, taking the leftmost if there's a tie. It takes O(n log n) steps.
pub fn Vocabulary.encode(self, text: [u8]) -> List<Token> fails UnknownByte {
  claim never panics
  claim if succeeds {
    every token in result { token < @size() }
  }

  var parts = List.filled_by(text.size, offset => {
    token = @for_byte[text[offset]] else fail UnknownByte { offset, byte: text[offset] }
    Part { token, end: offset + 1, previous: offset - 1 }
  })

  var merges = Heap<Merge>()
  for start in 1..text.size { @offer(edit merges, text, start - 1, start + 1) }
  while merges.pop(comes_first) is some(merge) {
    invariant parts.size == text.size
    invariant every at, part in parts {
      part.token < @size()
        and at < part.end <= text.size
        and part.previous < at
        and (at == 0 or part.previous >= 0)
    }

    invariant every other in merges.items() {
      other.token < @size() and other.start < other.end <= text.size
    }

    Merge { token, start, end } = merge
    middle = parts[start].end

    // An earlier merge may have taken one of the two.
    if parts[start].is_absorbed or middle >= end or parts[middle].end != end { continue }

    parts[middle].is_absorbed = true
    parts[start].token = token
    parts[start].end = end
    if start > 0 { @offer(edit merges, text, parts[start].previous, end) }
    if end < text.size {
      parts[end].previous = start
      @offer(edit merges, text, start, parts[end].end)
    }
  }

  parts.filter_map(part => if part.is_absorbed { none } else { part.token })
}

fn Vocabulary.offer(self, edit merges: Heap<Merge>, text: [u8], start: Size, end: Size) {
  if @find(text[start..end]) is some(token) {
    merges.push(Merge { token, start, end }, comes_first)
  }
}

fn comes_first(a: Merge, b: Merge) -> Bool { (a.token, a.start) < (b.token, b.start) }
