// Why the filter stops at the first marker.

part of marker

// All the text before the held part has been written. That part ends the text, unless it's the
// whole marker.
pub spec fn MarkerFilter.is_in_step(self) -> Bool {
  @written.is_prefix_of(@given)
    and holds_first_candidate(@given, @marker, @written.size + @held, @held)
    and (@written.size + @held == @given.size or 0 < @held == @marker.size)
}

// Whether the text from `at` to `end` agrees with the marker, as far as both go.
spec fn could_start(text: [u8], marker: [u8], at: Int, end: Int) -> Bool {
  marker.size > 0
    and 0 <= at <= end <= text.size
    and every k in 0..min(marker.size, end - at) { text[at + k] == marker[k] }
}

// The `held` bytes before `end` start the marker, and it can't have started any sooner.
spec fn holds_first_candidate(text: [u8], marker: [u8], end: Int, held: Int) -> Bool {
  0 <= held <= end <= text.size
    and held <= marker.size
    and text[end - held..end] == marker[..held]
    and every at in 0..end - held { not could_start(text, marker, at, end) }
}

spec fn overlaps(marker: [u8], held: Int, byte: u8, size: Int) -> Bool {
  0 <= size <= held <= marker.size
    and size < marker.size
    and marker[size] == byte
    and marker[..size] == marker[held - size..held]
}

proof fn candidate_moves_on(text: [u8], marker: [u8], end: Int, held: Int, next: Int) {
  require holds_first_candidate(text, marker, end, held), end < text.size
  require held < marker.size or marker.size == 0
  require 0 <= next <= min(held + 1, marker.size),
    next == 0 or overlaps(marker, held, text[end], next - 1)
  require every size in next..min(held + 1, marker.size) {
    not overlaps(marker, held, text[end], size)
  }

  claim holds_first_candidate(text, marker, end + 1, next)

  prove every at in 0..end + 1 - next { not could_start(text, marker, at, end + 1) } by {
    if at < end - held {
      prove not could_start(text, marker, at, end)
    } else if marker.size > 0 {
      prove not overlaps(marker, held, text[end], end - at)
    }
  }
}

proof fn found_is_first(filter: MarkerFilter) {
  require filter.is_in_step()
  claim every at in 0..filter.written.size { not is_at(filter.given, filter.marker, at) } by {
    prove not could_start(filter.given, filter.marker, at, filter.written.size + filter.held)
  }

  claim is_at(filter.given, filter.marker, filter.written.size)
    == (0 < filter.held == filter.marker.size)
}
