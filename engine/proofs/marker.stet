// Why the filter stops at the first marker.

part of marker

// All the text before the held part has been passed on. That part ends the text, unless it's the
// whole marker.
pub spec fn MarkerFilter.is_in_step(self) -> Bool {
  @passed.is_prefix_of(@given)
    and holds_first_candidate(@given, @marker, @passed.size + @held, @held)
    and (@passed.size + @held == @given.size or 0 < @held == @marker.size)
}

// Whether the text from `at` to `end` agrees with the marker, as far as both go.
spec fn could_start(text: [u8], marker: [u8], at: Int, end: Int) -> Bool {
  marker.size > 0
    and 0 <= at <= end <= text.size
    and every k in 0..min(marker.size, end - at) { text[at + k] == marker[k] }
}

// The `held` bytes before `end` start the marker, and it can't have started any sooner.
spec fn holds_first_candidate(text: [u8], marker: [u8], end: Int, held: Int) -> Bool {
  0 <= held <= end <= text.size
    and held <= marker.size
    and text[end - held..end] == marker[..held]
    and every at in 0..end - held { not could_start(text, marker, at, end) }
}

spec fn overlaps(marker: [u8], held: Int, byte: u8, size: Int) -> Bool {
  0 <= size <= held <= marker.size
    and size < marker.size
    and marker[size] == byte
    and marker[..size] == marker[held - size..held]
}
