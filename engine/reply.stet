// When a reply ends, and what it has to have written by then.

import ./marker { has_marker, is_before_marker }
import ./model { Model }
import ./vocabulary { Token }

// When a reply ends. Whichever comes first applies.
pub data Stop {
  max_tokens: Size,
  token: Token? = none,  // such as the model's end-of-text token
  text: [u8] = [],       // a marker, which may span tokens. An empty one is never found.
}

pub type Ending = max_tokens | token | text

pub data Reply { ending: Ending, token_count: Size }

// Whether a reply that has produced these tokens has met neither its stop token nor its marker.
internal spec fn is_unfinished(model: Model, produced: [Token], stop: Stop) -> Bool {
  (every token in produced { token != stop.token })
    and not has_marker(model.vocabulary.text_of(produced), stop.text)
}

// Whether a reply with these tokens ended as soon as it should have, and wrote all it should have.
internal spec fn is_reply(
  model: Model,
  produced: [Token],
  stop: Stop,
  ending: Ending,
  written: [u8],
) -> Bool {
  if ending is :max_tokens {
    return produced.size == stop.max_tokens
      and is_unfinished(model, produced, stop)
      and written == model.vocabulary.text_of(produced)
  }

  last = produced.last() else return false
  earlier = produced[..produced.size - 1]
  is_unfinished(model, earlier, stop)
    and if ending is :token {
      last == stop.token and written == model.vocabulary.text_of(earlier)
    } else {
      last != stop.token
        and has_marker(model.vocabulary.text_of(produced), stop.text)
        and is_before_marker(written, model.vocabulary.text_of(produced), stop.text)
    }
}
