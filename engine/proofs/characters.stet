// Why no write ends inside a character.

part of characters

// Whether the text ends with the start of a character, which begins at this index.
spec fn is_unfinished(text: [u8], at: Int) -> Bool {
  0 <= at < text.size
    and 0xc2 <= text[at] <= 0xf4
    and text.size < at + utf8_width(text[at])
    and (at + 1 == text.size or can_follow(text[at], text[at + 1]))
    and (at + 2 >= text.size or is_continuation_byte(text, at + 2))
}

// Some second bytes would make a character overlong, a surrogate or too large.
spec fn can_follow(lead: u8, second: u8) -> Bool {
  low = if lead == 0xe0 { 0xa0 } else if lead == 0xf0 { 0x90 } else { 0x80 }
  high = if lead == 0xed { 0x9f } else if lead == 0xf4 { 0x8f } else { 0xbf }
  low <= second <= high
}

// `every text: [u8]` would leave out those that are too long for a list, and a reply has no limit.
pub spec data AnyText { bytes: List<u8> }

// Whether the writes so far split no character, if this turns out to be the whole text.
pub spec fn CharacterFilter.keeps_whole(self, text: [u8]) -> Bool {
  @cuts.keep_whole(text) and not is_inside_character(text, @written.size)
}

// Whether the writes since `earlier` split no character of any text that starts with `known`.
pub spec fn CharacterFilter.follows(self, earlier: CharacterFilter, known: [u8]) -> Bool {
  every text: AnyText {
    if known.is_prefix_of(text.bytes) and earlier.keeps_whole(text.bytes) {
      @keeps_whole(text.bytes)
    }
  }
}
