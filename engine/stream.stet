// Turns a reply's pieces into its writes.

import ./characters { CharacterFilter }
import ./marker { MarkerFilter, has_marker, is_before_marker }

// Text goes through the marker's filter first, since that may cut it inside a character.
pub type Stream { pub readonly filter: MarkerFilter, pub readonly characters: CharacterFilter }

// All that has left the first filter has reached the second, and however the text goes on, no write
// so far ends inside a character.
pub spec fn Stream.is_in_step(self) -> Bool {
  opaque
  @filter.is_in_step()
    and @characters.given() == @filter.passed
    and @characters.is_safe(@filter.given)
}

pub fn Stream.new(marker: [u8]) -> Stream {
  claim result.is_in_step() and result.filter.marker == marker and result.filter.given == []

  Stream { filter: MarkerFilter.new(marker), characters: CharacterFilter.new() }
}

// Writes all that it can, and returns whether the marker has been found.
pub fn Stream.push<E>(edit self, piece: [u8], write: fn([u8]) fails E) -> Bool fails E {
  proved require @is_in_step()

  claim never panics
  claim @filter.marker == old @filter.marker
  claim if succeeds { @is_in_step() and @filter.given == old @filter.given + piece }
  claim if succeeds { result == has_marker(@filter.given, @filter.marker) }

  (earlier, later) = @filter.push(piece)
  @characters.push(earlier, write)
  @characters.push(later, write)
  if @filter.held_text().first() is some(byte) { @characters.foresee(byte, write) }
  @filter.is_found()
}

// Writes what's still held back, apart from a whole marker.
pub fn Stream.finish<E>(edit self, write: fn([u8]) fails E) fails E {
  proved require @is_in_step()

  spec text = old @filter.given
  spec marker = old @filter.marker
  claim never panics
  claim if succeeds { is_before_marker(@characters.written, text, marker) }
  claim if succeeds and not has_marker(text, marker) { @characters.written == text }
  claim if succeeds { @characters.cuts.keep_whole(@characters.written) }

  @characters.push(@filter.held_text(), write)
  @characters.finish(write)
}
