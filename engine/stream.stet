// Turns a reply's pieces into its writes.

import ./characters { CharacterFilter }
import ./marker { MarkerFilter, has_marker, is_before_marker }

// Text goes through the marker's filter first, since that may split it inside a character.
pub type Stream {
  pub readonly marker_filter: MarkerFilter,
  pub readonly character_filter: CharacterFilter,
}

// All that has left the first filter has reached the second, and however the text goes on, no write
// so far ends inside a character.
pub spec fn Stream.is_in_step(self) -> Bool {
  opaque
  @marker_filter.is_in_step()
    and @character_filter.given() == @marker_filter.passed
    and @character_filter.is_safe(@marker_filter.given)
}

pub fn Stream.new(marker: [u8]) -> Stream {
  claim result.is_in_step()
    and result.marker_filter.marker == marker
    and result.marker_filter.given == []

  Stream { marker_filter: MarkerFilter.new(marker), character_filter: CharacterFilter.new() }
}

// Writes all that it can, and returns whether the marker has been found.
pub fn Stream.push<E>(edit self, piece: [u8], write: fn([u8]) fails E) -> Bool fails E {
  proved require @is_in_step()

  claim never panics
  claim @marker_filter.marker == old @marker_filter.marker
  claim if succeeds {
    @is_in_step() and @marker_filter.given == old @marker_filter.given + piece
  }

  claim if succeeds {
    result == has_marker(@marker_filter.given, @marker_filter.marker)
  }

  (earlier, later) = @marker_filter.push(piece)
  @character_filter.push(earlier, write)
  @character_filter.push(later, write)
  if @marker_filter.held_text().first() is some(byte) { @character_filter.foresee(byte, write) }
  @marker_filter.is_found()
}

// Writes what's still held back, apart from a whole marker.
pub fn Stream.finish<E>(edit self, write: fn([u8]) fails E) fails E {
  proved require @is_in_step()

  spec text = old @marker_filter.given
  spec marker = old @marker_filter.marker
  claim never panics
  claim if succeeds { is_before_marker(@character_filter.written, text, marker) }
  claim if succeeds and not has_marker(text, marker) { @character_filter.written == text }
  claim if succeeds {
    @character_filter.boundaries.keep_whole(@character_filter.written)
  }

  @character_filter.push(@marker_filter.held_text(), write)
  @character_filter.finish(write)
}
