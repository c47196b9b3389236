// Watches streamed text for a marker, which may start and end anywhere in a token.

// Text that could be the start of the marker is held back. It's always a prefix of the marker, so
// it needs no buffer.
pub type MarkerFilter { marker: [u8], held: Size } where held <= marker.size

// An empty marker is never found.
pub fn MarkerFilter.new(marker: [u8]) -> MarkerFilter { MarkerFilter { marker, held: 0 } }

pub fn MarkerFilter.is_found(self) -> Bool { @held > 0 and @held == @marker.size }

// Writes all the text that's now known to come before the marker.
pub fn MarkerFilter.push<E>(edit self, piece: [u8], write: fn([u8]) fails E) fails E {
  was_held = @held
  var used = 0
  while used < piece.size and not @is_found() {
    @held = overlap_after(@marker, @held, piece[used])
    used += 1
  }

  released = was_held + used - @held
  from_marker = min(released, was_held)
  if from_marker > 0 { write(@marker[..from_marker]) }
  if released > from_marker { write(piece[..released - from_marker]) }
}

// Writes what was held back for a marker that never came.
pub fn MarkerFilter.finish<E>(self, write: fn([u8]) fails E) fails E {
  if @held > 0 and not @is_found() { write(@marker[..@held]) }
}

// Returns the size of the longest prefix of the marker that `marker[..held]` and `byte` end with.
fn overlap_after(marker: [u8], held: Size, byte: u8) -> Size {
  require held <= marker.size

  for size in reverse 0..min(held + 1, marker.size) {
    if marker[size] == byte and marker[..size] == marker[held - size..held] { return size + 1 }
  }

  0
}
