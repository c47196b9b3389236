// With two letters, markers often overlap themselves and nearly match.
type Letter = a | b
type Word = List<Letter> where it.size <= 5

fn spell(word: Word) -> List<u8> { word.map(letter => letter.name[0]) }

// Returns each stretch of text that gets through, and whether the marker was found.
fn filtered(marker: Str, pieces: [Str]) -> (List<Text>, Bool) {
  var filter = MarkerFilter.new(marker), writes = List<Text>()
  for piece in pieces {
    (earlier, later) = filter.push(piece)
    writes.extend([earlier.utf8_lossy(), later.utf8_lossy()])
  }

  writes.push(filter.held_text().utf8_lossy())
  (writes.filter(text => text != ""), filter.is_found())
}

test filtered {
  "", ["a", "", "b"]               => (["a", "b"], false)
  "END", ["oneE", "N", "Dtwo"]     => (["one"], true)
  "END", ["ENDone"]                => ([], true)
  "END", ["oneEN", "d"]            => (["one", "EN", "d"], false)
  "END", ["oneEN"]                 => (["one", "EN"], false)
  "aab", ["a", "a", "a", "b", "c"] => (["a"], true)
}

test "the text is cut where a plain search finds the marker" (word: Word, pieces: List<Word>) {
  marker = spell(word) + ['a']
  var filter = MarkerFilter.new(marker), seen = List<u8>(), written = List<u8>()
  for piece in pieces {
    seen.extend(spell(piece))
    text = spell(piece)
    (earlier, later) = filter.push(text)
    written.extend(concat([earlier, later]))
    expect filter.is_found() == seen.contains(marker)

    // Nothing waits unless the marker could start there.
    if not filter.is_found() { expect marker.starts_with(seen[written.size..]) }
  }

  written.extend(filter.held_text())
  expect written == seen.cut_bytes(marker).0
}
