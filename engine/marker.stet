// Watches streamed text for a marker, which may start and end anywhere in a token.

part proofs/marker

// Text that could be the start of the marker is held back. It's always a prefix of the marker, so
// it needs no buffer.
pub type MarkerFilter {
  pub readonly marker: [u8],
  held: Size,
  pub readonly given: ProofOnly<List<u8>>,   // all the text that was pushed
  pub readonly passed: ProofOnly<List<u8>>,  // all the text that `push` has returned
} where held <= marker.size

// Whether the marker is in the text at this index. An empty one is nowhere.
pub spec fn is_at(text: [u8], marker: [u8], at: Int) -> Bool {
  marker.size > 0 and 0 <= at <= text.size - marker.size and text[at..at + marker.size] == marker
}

pub spec fn has_marker(text: [u8], marker: [u8]) -> Bool {
  any at in 0..text.size { is_at(text, marker, at) }
}

// Whether `part` is all the text before the first marker, or the whole text if it has none.
pub spec fn is_before_marker(part: [u8], text: [u8], marker: [u8]) -> Bool {
  part.is_prefix_of(text)
    and (every at in 0..part.size { not is_at(text, marker, at) })
    and (part.size == text.size or is_at(text, marker, part.size))
}

// An empty marker is never found.
pub fn MarkerFilter.new(marker: [u8]) -> MarkerFilter {
  claim result.is_in_step() and result.marker == marker and result.given == []

  MarkerFilter { marker, held: 0, given: proof_only([]), passed: proof_only([]) }
}

pub fn MarkerFilter.is_found(self) -> Bool {
  claim if @is_in_step() { result == has_marker(@given, @marker) }
  claim if @is_in_step() and result { is_before_marker(@passed, @given, @marker) }

  @held > 0 and @held == @marker.size
}

// Returns all the text that's now known to come before the marker: first some that was held back,
// and then some of this piece.
pub fn MarkerFilter.push(edit self, piece: [u8]) -> ([u8], [u8]) {
  proved require @is_in_step()

  claim never panics
  claim @marker == old @marker
  claim @is_in_step() and @given == old @given + piece
  claim @passed == old @passed + result.0 + result.1

  spec text = @given + piece
  spec end = @passed.size + @held
  was_held = @held
  var used = 0
  while used < piece.size and not @is_found() {
    invariant used == 0 or end == @given.size

    // What's held is the earliest place where the marker could still start.
    invariant holds_first_candidate(text, @marker, end + used, @held)

    @held = overlap_after(@marker, @held, piece[used])
    used += 1
  }

  released = was_held + used - @held
  from_marker = min(released, was_held)
  (earlier, later) = (@marker[..from_marker], piece[..released - from_marker])
  @given = proof_only(text)
  @passed = proof_only(@passed + earlier + later)
  (earlier, later)
}

// Returns what's held back for a marker that hasn't come.
pub fn MarkerFilter.held_text(self) -> [u8] {
  claim if @is_in_step() { is_before_marker(@passed + result, @given, @marker) }
  claim if @is_in_step() and not has_marker(@given, @marker) { @passed + result == @given }

  if @is_found() { [] } else { @marker[..@held] }
}

// Returns the size of the longest prefix of the marker that `marker[..held]` and `byte` end with.
fn overlap_after(marker: [u8], held: Size, byte: u8) -> Size {
  require held <= marker.size

  claim result <= min(held + 1, marker.size)
  claim result == 0 or overlaps(marker, held, byte, result - 1)
  claim every size in result..min(held + 1, marker.size) { not overlaps(marker, held, byte, size) }

  for size in reverse 0..min(held + 1, marker.size) {
    if marker[size] == byte and marker[..size] == marker[held - size..held] { return size + 1 }
  }

  0
}
