// Rules about the package that need a caller to state them.

import ./engine/marker { is_before_marker }
import ./engine/stream { Stream }
import ./tinyformer { Reply, Sampler, Session, Stop }

// `generate` can't make this claim itself, since a caller's writer may allocate.
pub fn reply_needs_no_heap(
  edit chat: Session,
  edit sampler: Sampler,
  stop: Stop,
  edit checksum: u8,
) -> Reply {
  claim never allocates
  claim never frees

  // With a writer that can't fail, only an unknown stop token or a sampler with nothing to choose
  // is refused, and nothing is written.
  spec is_refused =
    not (old chat).knows_token_of(stop) or (old chat).refusal(old sampler) is not none
  claim (fails :unknown_token(_) or fails :all_banned or fails :no_prompt) == is_refused
  claim (fails :unknown_token(_))
    == (not chat.knows_token_of(stop) or (old chat).refusal(old sampler) is some(:unknown_token(_)))
  claim if is_refused { checksum == old checksum }

  chat.generate(edit sampler, stop, text => {
    for byte in text { checksum ^= byte }
  })
}

// `probabilities` can't make these claims itself, since it lends a place.
pub fn copy_probabilities(edit chat: Session, sampler: Sampler, edit copied: [F32]) {
  proved require if chat.logits() is some(logits) { copied.size == logits.size }

  claim never allocates
  claim never frees
  claim never panics
  claim chat.tokens == (old chat).tokens and identical(chat.logits(), (old chat).logits())
  claim succeeds == ((old chat).refusal(sampler) is none)
  claim if succeeds { chat.are_chances_for(sampler, copied) }

  copied.copy_from(chat.probabilities(sampler))
}

// However long the conversation is, a reply that fits in the window can be taken back, and that
// removes just the reply. It returns false if there was no reply.
pub fn reply_and_take_it_back(edit chat: Session, edit sampler: Sampler, stop: Stop) -> Bool {
  require stop.max_tokens <= chat.window

  claim never panics
  claim never fails :cannot_take_back(_)
  claim if succeeds and result { chat.tokens == (old chat).tokens }

  reply = chat.generate(edit sampler, stop, _ => {}) catch _ { return false }
  chat.take_back(reply.token_count)
  true
}

pub data TooLong {}

// `generate` is proved for the writers that it's given here, so this one can fail partway.
pub fn reply_up_to(edit chat: Session, edit sampler: Sampler, stop: Stop, limit: Size) -> List<u8> {
  claim never panics
  claim chat.length <= (old chat).length + stop.max_tokens

  var text = List<u8>()
  _ = chat.generate(edit sampler, stop, part => {
    if part.size > limit - text.size { fail TooLong {} }
    text.extend(part)
  })

  text
}

// The stream's claims go by its own record of what it wrote. Here the text is what a real writer
// got.
pub fn filtered_text(marker: [u8], pieces: [List<u8>]) -> List<u8> {
  claim is_before_marker(result, pieces.flat_map(piece => piece), marker)

  var stream = Stream.new(marker), text = List<u8>()
  for at, piece in pieces {
    invariant stream.is_in_step() and stream.marker_filter.marker == marker
    invariant stream.marker_filter.given == pieces[..at].flat_map(each => each)
    invariant stream.character_filter.written == text

    _ = stream.push(piece, part => text.extend(part))
  }

  stream.finish(part => text.extend(part))
  prove stream.character_filter.written == text
  text
}
