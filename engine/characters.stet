// Passes streamed text on in writes that don't split a UTF-8 character.

part proofs/characters

// The start of a character is held back until it's finished, or can no longer be. Bytes that aren't
// valid pass through unchanged.
pub type CharacterFilter {
  buffer: [u8; 4],
  held: Size,
  pub readonly written: ProofOnly<List<u8>>,  // all the text that `write` has accepted
  pub readonly boundaries: ProofOnly<Boundaries>,
} where held <= 3
  claim @held == 0 or is_unfinished(@buffer[..@held])

// The offsets in a text where its writes start and end.
pub spec data Boundaries { offsets: List<Int> }

// Whether no boundary is inside one of the text's valid characters.
pub spec fn Boundaries.keep_whole(self, text: [u8]) -> Bool {
  every offset in @offsets { not is_inside_character(text, offset) }
}

spec fn is_inside_character(text: [u8], offset: Int) -> Bool {
  any at in 0..text.size {
    utf8_whole(text, at) and at < offset < at + utf8_width(text[at])
  }
}

// All the text that was pushed.
pub spec fn CharacterFilter.given(self) -> [u8] { @written + @buffer[..@held] }

// Whether the writes so far split no character, however the text goes on after `known`.
pub spec fn CharacterFilter.is_safe(self, known: [u8]) -> Bool {
  every text: AnyText {
    if known.is_prefix_of(text.bytes) { @keeps_whole(text.bytes) }
  }
}

pub fn CharacterFilter.new() -> CharacterFilter {
  claim result.given() == [] and result.is_safe([])

  CharacterFilter {
    buffer: [0; 4],
    held: 0,
    written: proof_only([]),
    boundaries: proof_only(Boundaries { offsets: [0] }),
  }
}

// Writes all the text, apart from an unfinished character at its end.
pub fn CharacterFilter.push<E>(edit self, piece: [u8], write: fn([u8]) fails E) fails E {
  claim never panics
  claim if succeeds {
    @given() == (old self).given() + piece and @follows(old self, @given())
  }

  var used: Size = 0
  while @held > 0 and used < piece.size {
    invariant used <= piece.size and @given() == (old self).given() + piece[..used]

    // Each write so far ends where no character can go on past it.
    invariant @follows(old self, @given())

    joined = @held_and(piece[used])
    @pass_on(joined[..@held + 1], write)
    used += 1
  }

  if used < piece.size { @pass_on(piece[used..], write) }
}

// Takes note of the next byte, which can't be pushed yet. If it doesn't belong to the character
// that's held, there's nothing to wait for.
pub fn CharacterFilter.foresee<E>(edit self, byte: u8, write: fn([u8]) fails E) fails E {
  claim never panics
  claim if succeeds {
    @given() == (old self).given() and @follows(old self, @given() + [byte])
  }

  joined = @held_and(byte)
  start = joined[..@held + 1]
  if start.decode_char(0) is none and not is_unfinished(start) { @finish(write) }
}

// Writes what was held back for a character that was never finished.
pub fn CharacterFilter.finish<E>(edit self, write: fn([u8]) fails E) fails E {
  claim never panics
  claim if succeeds { @written == (old self).given() and @given() == @written }
  claim if succeeds {
    every offset in @boundaries.offsets {
      (old @boundaries).offsets.has(offset) or offset == @written.size
    }
  }

  claim every text: AnyText {
    if succeeds and @written.is_prefix_of(text.bytes) and (old self).keeps_whole(text.bytes) {
      @boundaries.keep_whole(@written)
    }
  }

  deliver(@buffer[..@held], write, edit @written, edit @boundaries)
  @held = 0
}

fn CharacterFilter.held_and(self, byte: u8) -> [u8; 4] {
  var joined = @buffer
  joined[@held] = byte
  joined
}

// `unwritten` has to start with the bytes that are held.
fn CharacterFilter.pass_on<E>(edit self, unwritten: [u8], write: fn([u8]) fails E) fails E {
  claim never panics
  claim if succeeds {
    @given() == old @written + unwritten and @follows(old self, @given())
  }

  size = finished_size(unwritten)
  deliver(unwritten[..size], write, edit @written, edit @boundaries)
  @held = unwritten.size - size
  @buffer[..@held].copy_from(unwritten[size..])
}

// Returns the size of the text without any unfinished character at its end. std's
// `trim_partial_char` does the same, but claims too little for an importer's proofs to go through.
fn finished_size(text: [u8]) -> Size {
  claim never panics
  claim text.size - 3 <= result <= text.size
  claim every at in 0..text.size { is_unfinished(text[at..]) == (at == result) }

  for at in max(text.size - 3, 0)..text.size {
    if is_unfinished(text[at..]) { return at }
  }

  text.size
}

// Whether more bytes could make these one valid character.
fn is_unfinished(bytes: [u8]) -> Bool {
  match bytes {
    [lead] => 0xc2 <= lead <= 0xf4
    [lead, second] => 0xe0 <= lead <= 0xf4 and can_follow(lead, second)
    [lead, second, third] =>
      0xf0 <= lead <= 0xf4 and can_follow(lead, second) and 0x80 <= third <= 0xbf
    else => false
  }
}

// Some second bytes would make a character overlong, a surrogate or too large.
table can_follow(lead: u8, second: u8) -> Bool {
  0xe0 | 0x80..=0x9f => false
  0xed | 0xa0..=0xbf => false
  0xf0 | 0x80..=0x8f => false
  0xf4 | 0x90..=0xbf => false
  _    | 0x80..=0xbf => true
  _    | _           => false
}

// Every write goes through here, so that the claims can say what was written.
inline fn deliver<E>(
  text: [u8],
  write: fn([u8]) fails E,
  edit written: ProofOnly<List<u8>>,
  edit boundaries: ProofOnly<Boundaries>,
) fails E {
  if text.is_empty() { return }
  write(text)
  written = proof_only(written + text)
  boundaries = proof_only(Boundaries { offsets: boundaries.offsets + [written.size] })
}
