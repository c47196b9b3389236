// The bytes that each token stands for, and a byte-pair encoder.

pub type Token = u32

pub type Vocabulary { pieces: List<List<u8>>, in_piece_order: List<Token> }

// The text has a byte that no token stands for by itself.
pub data UnknownByte { offset: Size, byte: u8 }

UnknownByte is Shown {
  fn text(self) -> Text {
    "the model has no token for byte {@byte}, at offset {@offset}"
  }
}

pub fn Vocabulary.new(take pieces: List<List<u8>>) -> Vocabulary {
  require pieces.size <= 0xffff_ffff

  var in_piece_order = List.filled_by(pieces.size, index => Token(index))
  in_piece_order.sort_by(token => pieces[token][..])
  Vocabulary { pieces, in_piece_order }
}

pub fn Vocabulary.size(self) -> Size { @pieces.size }

// Returns a token's bytes. They may be part of a character, or empty for a control token.
pub fn Vocabulary.piece(self, token: Token) -> [u8] {
  require token < @size()

  @pieces[token]
}

// Returns the lowest token that stands for exactly these bytes.
pub fn Vocabulary.find(self, piece: [u8]) -> Token? {
  at = @in_piece_order.partition_point(token => @pieces[token][..] < piece)
  token = try @in_piece_order.get(at)
  if @pieces[token][..] == piece { token } else { none }
}

// A stretch of the text that's one token so far. Parts are kept at the offsets where they start.
type Part { token: Token, end: Size, previous: Size?, is_absorbed: Bool = false }

// Two neighboring parts that together spell `token`.
type Merge { token: Token, start: Size, end: Size }

// Starts with a token for each byte, and then keeps joining the two neighbors that spell the lowest
// token, taking the leftmost if there's a tie. It takes O(n log n) steps.
pub fn Vocabulary.encode(self, text: [u8]) -> List<Token> fails UnknownByte {
  var parts = List<Part>(), merges = Heap<Merge>()
  for offset, byte in text {
    token = @find([byte]) else fail UnknownByte { offset, byte }
    parts.push(Part { token, end: offset + 1, previous: Size.of(offset - 1) })
  }

  for start in 1..text.size { @offer(edit merges, text, start - 1, start + 1) }
  while merges.pop(comes_first) is some(merge) {
    Merge { token, start, end } = merge
    middle = parts[start].end

    // An earlier merge may have taken one of the two.
    if parts[start].is_absorbed or middle >= end or parts[middle].end != end { continue }

    parts[middle].is_absorbed = true
    parts[start].token = token
    parts[start].end = end
    if parts[start].previous is some(previous) { @offer(edit merges, text, previous, end) }
    if end < text.size {
      parts[end].previous = start
      @offer(edit merges, text, start, parts[end].end)
    }
  }

  parts.filter_map(part => if part.is_absorbed { none } else { part.token })
}

fn Vocabulary.offer(self, edit merges: Heap<Merge>, text: [u8], start: Size, end: Size) {
  if @find(text[start..end]) is some(token) {
    merges.push(Merge { token, start, end }, comes_first)
  }
}

fn comes_first(a: Merge, b: Merge) -> Bool { (a.token, a.start) < (b.token, b.start) }
