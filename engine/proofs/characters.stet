// Why no write ends inside a character.

part of characters

// `every text: [u8]` would leave out those that are too long for a list, and a reply has no limit.
pub spec data AnyText { bytes: List<u8> }

// Whether the writes so far split no character, if this turns out to be the whole text.
pub spec fn CharacterFilter.keeps_whole(self, text: [u8]) -> Bool {
  @boundaries.keep_whole(text) and not is_inside_character(text, @written.size)
}

// Whether the writes since `earlier` split no character of any text that starts with `known`.
pub spec fn CharacterFilter.follows(self, earlier: CharacterFilter, known: [u8]) -> Bool {
  every text: AnyText {
    if known.is_prefix_of(text.bytes) and earlier.keeps_whole(text.bytes) {
      @keeps_whole(text.bytes)
    }
  }
}
