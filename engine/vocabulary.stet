// The bytes that each token stands for, and a byte-pair encoder.

pub type Token = u32

pub type Vocabulary {
  bytes: List<u8>,              // the pieces, end to end
  bounds: List<Size>,           // where each piece starts, and then where the last one ends
  in_piece_order: List<Token>,  // tokens with the same piece go from lowest to highest
  for_byte: List<Token?>,       // the token that stands for each byte by itself
  is_built_on_characters: Bool,
} where bounds.size > 0
  claim are_bounds(@bounds, @bytes.size) and @for_byte.size == 256
  claim every token in @in_piece_order { token < @bounds.size - 1 }
  claim every byte, found in @for_byte {
    if found is some(token) {
      token < @bounds.size - 1 and @bytes[@bounds[token]..@bounds[token + 1]] == [u8(byte)]
    }
  }

spec fn are_bounds(bounds: [Size], size: Int) -> Bool {
  (every bound in bounds { bound <= size })
    and every at in 1..bounds.size { bounds[at - 1] <= bounds[at] }
}

// The text has a byte that no token stands for by itself.
pub data UnknownByte { offset: Size, byte: u8 }

UnknownByte is Shown {
  fn text(self) -> Text {
    "the model has no token for byte {@byte}, at offset {@offset}"
  }
}

pub fn Vocabulary.new(
  take pieces: List<List<u8>>,
  is_built_on_characters: Bool = false,
) -> Vocabulary {
  require pieces.size <= 0xffff_ffff

  claim result.size() == pieces.size

  Vocabulary.of_joined(pieces.flatten(), pieces.map(piece => piece.size), is_built_on_characters)
}

// Takes the pieces end to end, with the size of each.
internal fn Vocabulary.of_joined(
  take bytes: List<u8>,
  sizes: [Size],
  is_built_on_characters: Bool,
) -> Vocabulary {
  require sizes.size <= 0xffff_ffff
  proved require sizes.sum() == bytes.size

  claim never panics
  claim result.size() == sizes.size
  claim every token in 0..sizes.size {
    result.piece(Token(token)) == bytes[sizes[..token].sum()..sizes[..token + 1].sum()]
  }

  var bounds = List<Size>.filled(sizes.size + 1, 0), for_byte = List<Token?>.filled(256, none)
  for token, size in sizes {
    invariant every at in 0..token + 1 { bounds[at] == sizes[..at].sum() }
    invariant every byte, found in for_byte {
      if found is some(other) {
        other < token and bytes[bounds[other]..bounds[other + 1]] == [u8(byte)]
      }
    }

    bounds[token + 1] = bounds[token] + size
    if size == 1 and for_byte[bytes[bounds[token]]] is none {
      for_byte[bytes[bounds[token]]] = Token(token)
    }
  }

  var in_piece_order = List.filled_by(sizes.size, index => Token(index))
  in_piece_order.sort_with((a, b) => {
    bytes[bounds[a]..bounds[Int(a) + 1]] < bytes[bounds[b]..bounds[Int(b) + 1]]
  })

  Vocabulary { bytes, bounds, in_piece_order, for_byte, is_built_on_characters }
}

pub fn Vocabulary.size(self) -> Size { @bounds.size - 1 }

// Returns a token's bytes. They may be part of a character, or empty for a control token.
pub fn Vocabulary.piece(self, token: Token) -> [u8] {
  require token < @size()

  claim never panics

  @bytes[@bounds[token]..@bounds[Int(token) + 1]]
}

// Returns the lowest token that stands for exactly these bytes. For one character, in a vocabulary
// that's built on them, it returns the highest, since a lower one is only a fallback byte.
pub fn Vocabulary.find(self, piece: [u8]) -> Token? {
  claim never panics
  claim if result is some(token) { token < @size() and @piece(token) == piece }

  at = if @is_built_on_characters and is_one_character(piece) {
    @in_piece_order.partition_point(token => @piece(token) <= piece) - 1
  } else {
    @in_piece_order.partition_point(token => @piece(token) < piece)
  }

  token = try @in_piece_order.get(at)
  if @piece(token) == piece { token } else { none }
}

fn is_one_character(bytes: [u8]) -> Bool {
  bytes.decode_char(0) is some((_, size)) and size == bytes.size
}

// A stretch of the text that's one token so far. Parts are kept at the offsets where they start,
// and the first one has no previous part.
type Part { token: Token, end: Size, previous: Int, is_absorbed: Bool = false }

// Two neighboring parts that together spell `token`.
type Merge { token: Token, start: Size, end: Size }

spec fn Vocabulary.are_parts(self, parts: [Part], text: [u8]) -> Bool {
  every at, part in parts {
    part.token < @size()
      and at < part.end <= text.size
      and part.previous < at
      and (at == 0 or part.previous >= 0)
      and (part.is_absorbed or @piece(part.token) == text[at..part.end])
  }
}

// The parts that aren't absorbed follow one another from the start, with no gap or overlap.
spec fn are_in_a_row(parts: [Part]) -> Bool {
  (parts.size == 0 or not parts[0].is_absorbed) and every at, part in parts {
    part.is_absorbed
      or (at < part.end <= parts.size
        and (part.end == parts.size or not parts[part.end].is_absorbed)
        and every inner in at + 1..part.end { parts[inner].is_absorbed })
  }
}

spec fn Vocabulary.are_merges(self, merges: Heap<Merge>, text: [u8]) -> Bool {
  every merge in merges.items() {
    merge.token < @size()
      and merge.start < merge.end <= text.size
      and @piece(merge.token) == text[merge.start..merge.end]
  }
}

// Returns the bytes that these tokens stand for.
pub spec fn Vocabulary.text_of(self, tokens: [Token]) -> [u8] {
  tokens.flat_map(token => if token < @size() { @piece(token) } else { [] })
}

// Starts with a token for each byte, or each character if the vocabulary is built on them. Then it
// keeps joining the two neighbors that spell the lowest token, taking the leftmost if there's a
// tie. It takes O(n log n) steps.
pub fn Vocabulary.encode(self, text: [u8]) -> List<Token> fails UnknownByte {
  claim never panics
  claim if succeeds {
    every token in result { token < @size() }
  }

  claim if succeeds { @text_of(result) == text }

  // No text can pose as a control token, such as the end of a turn.
  claim if succeeds {
    every token in result { @piece(token).size > 0 }
  }

  var parts = @first_parts(text), merges = Heap<Merge>()
  for at, part in parts {
    if at > 0 and not part.is_absorbed { @offer(edit merges, text, part.previous, part.end) }
  }

  while merges.pop(comes_first) is some(merge) {
    invariant parts.size == text.size and @are_parts(parts, text) and @are_merges(merges, text)
    invariant are_in_a_row(parts)

    Merge { token, start, end } = merge
    prove start < end <= text.size and token < @size() and @piece(token) == text[start..end]
    middle = parts[start].end

    // An earlier merge may have taken one of the two.
    if parts[start].is_absorbed or middle >= end or parts[middle].end != end { continue }

    parts[middle].is_absorbed = true
    parts[start].token = token
    parts[start].end = end
    if start > 0 { @offer(edit merges, text, parts[start].previous, end) }
    if end < text.size {
      parts[end].previous = start
      @offer(edit merges, text, start, parts[end].end)
    }
  }

  var tokens = List<Token>(), at: Size = 0
  while at < text.size {
    invariant at <= text.size and (at == text.size or not parts[at].is_absorbed)
    invariant @text_of(tokens) == text[..at] and every token in tokens { token < @size() }

    tokens.push(parts[at].token)
    at = parts[at].end
  }

  tokens
}

// Returns a part for each offset, before any merge. Those inside a character are already absorbed.
fn Vocabulary.first_parts(self, text: [u8]) -> List<Part> fails UnknownByte {
  claim never panics
  claim if succeeds {
    result.size == text.size and @are_parts(result, text) and are_in_a_row(result)
  }

  var parts = List<Part>(), previous = -1
  parts.reserve(text.size)
  while parts.size < text.size {
    invariant @are_parts(parts, text)
      and previous < parts.size
      and (parts.size == 0 or previous >= 0)

    start = parts.size
    (token, end) = @first_token(text, start)
    parts.push(Part { token, end, previous })
    parts.grow_to(end, Part { token, end, previous: start, is_absorbed: true })
    previous = start
  }

  parts
}

// Returns the token that the text at this offset starts as, and where it ends.
fn Vocabulary.first_token(self, text: [u8], offset: Size) -> (Token, Size) fails UnknownByte {
  if @is_built_on_characters and text.decode_char(offset) is some((_, size)) {
    if @find(text[offset..offset + size]) is some(token) { return (token, offset + size) }
  }

  token = @for_byte[text[offset]] else fail UnknownByte { offset, byte: text[offset] }
  (token, offset + 1)
}

fn Vocabulary.offer(self, edit merges: Heap<Merge>, text: [u8], start: Size, end: Size) {
  proved require start < end <= text.size, @are_merges(merges, text)

  claim never panics
  claim @are_merges(merges, text)

  if @find(text[start..end]) is some(token) {
    merges.push(Merge { token, start, end }, comes_first)
  }
}

fn comes_first(a: Merge, b: Merge) -> Bool { (a.token, a.start) < (b.token, b.start) }
