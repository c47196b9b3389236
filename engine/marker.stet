// Watches streamed text for a marker, which may start and end anywhere in a token.

part proofs/marker

// Text that could be the start of the marker is held back. It's always a prefix of the marker, so
// it needs no buffer.
pub type MarkerFilter {
  pub readonly marker: [u8],
  held: Size,
  pub readonly given: ProofOnly<List<u8>>,    // all the text that was pushed
  pub readonly written: ProofOnly<List<u8>>,  // all the text that `write` has accepted
} where held <= marker.size

// Whether the marker is in the text at this index. An empty one is nowhere.
pub spec fn is_at(text: [u8], marker: [u8], at: Int) -> Bool {
  marker.size > 0 and 0 <= at <= text.size - marker.size and text[at..at + marker.size] == marker
}

pub spec fn has_marker(text: [u8], marker: [u8]) -> Bool {
  any at in 0..text.size { is_at(text, marker, at) }
}

// Whether `part` is all the text before the first marker, or the whole text if it has none.
pub spec fn is_before_marker(part: [u8], text: [u8], marker: [u8]) -> Bool {
  part.is_prefix_of(text)
    and (every at in 0..part.size { not is_at(text, marker, at) })
    and (part.size == text.size or is_at(text, marker, part.size))
}

// An empty marker is never found.
pub fn MarkerFilter.new(marker: [u8]) -> MarkerFilter {
  claim result.is_in_step() and result.marker == marker and result.given == []

  MarkerFilter { marker, held: 0, given: proof_only([]), written: proof_only([]) }
}

pub fn MarkerFilter.is_found(self) -> Bool {
  claim if @is_in_step() { result == has_marker(@given, @marker) }
  claim if @is_in_step() and result { is_before_marker(@written, @given, @marker) }

  @held > 0 and @held == @marker.size
}

// Returns the first byte of the text that's held back, if there is any.
pub fn MarkerFilter.first_held(self) -> u8? {
  claim if @is_in_step() and result is some(byte) { (@written + [byte]).is_prefix_of(@given) }

  @marker[..@held].first()
}

// Writes all the text that's now known to come before the marker.
pub fn MarkerFilter.push<E>(edit self, piece: [u8], write: fn([u8]) fails E) fails E {
  proved require @is_in_step()

  claim never panics
  claim @marker == old @marker
  claim if succeeds { @is_in_step() and @given == old @given + piece }

  spec text = @given + piece
  spec end = @written.size + @held
  was_held = @held
  var used = 0
  while used < piece.size and not @is_found() {
    invariant 0 <= used <= piece.size and @held <= was_held + used
    invariant used == 0 or end == @given.size

    // What's held is the earliest place where the marker could still start.
    invariant holds_first_candidate(text, @marker, end + used, @held)

    @held = overlap_after(@marker, @held, piece[used])
    used += 1
  }

  released = was_held + used - @held
  from_marker = min(released, was_held)
  if from_marker > 0 { deliver(@marker[..from_marker], write, edit @written) }
  if released > from_marker {
    deliver(piece[..released - from_marker], write, edit @written)
  }

  @given = proof_only(text)
}

// Writes what was held back for a marker that never came.
pub fn MarkerFilter.finish<E>(edit self, write: fn([u8]) fails E) fails E {
  proved require @is_in_step()

  claim never panics
  claim if succeeds { is_before_marker(@written, old @given, old @marker) }
  claim if succeeds and not has_marker(old @given, old @marker) { @written == old @given }

  if @held > 0 and not @is_found() { deliver(@marker[..@held], write, edit @written) }
}

// Every write goes through here, so that the claims can say what was written.
inline fn deliver<E>(text: [u8], write: fn([u8]) fails E, edit written: ProofOnly<List<u8>>)
    fails E {
  write(text)
  written = proof_only(written + text)
}

// Returns the size of the longest prefix of the marker that `marker[..held]` and `byte` end with.
fn overlap_after(marker: [u8], held: Size, byte: u8) -> Size {
  require held <= marker.size

  claim result <= min(held + 1, marker.size)
  claim result == 0 or overlaps(marker, held, byte, result - 1)
  claim every size in result..min(held + 1, marker.size) { not overlaps(marker, held, byte, size) }

  for size in reverse 0..min(held + 1, marker.size) {
    if marker[size] == byte and marker[..size] == marker[held - size..held] { return size + 1 }
  }

  0
}
