// One conversation with a model.

import ./cache { Cache }
import ./layers { Overflow, Workspace, zeros }
import ./marker { MarkerFilter }
import ./matrix { Count }
import ./model { Model }
import ./sampler { Sampler }
import ./softmax { largest }
import ./vocabulary { Token }

pub type Problem = unknown_token(Token) | no_prompt | overflow

Problem is Shown {
  fn text(self) -> Text {
    match self {
      :unknown_token(token) => "token {token} isn't in the model's vocabulary"
      :no_prompt => "the conversation is empty, so there's nothing to continue"
      :overflow => "a number in the model overflowed, so the conversation was reset"
    }
  }
}

// When a reply ends. Whichever comes first applies.
pub data Stop {
  max_tokens: Size,
  token: Token? = none,  // such as the model's end-of-text token
  text: [u8] = [],       // a marker, which may span tokens. An empty one is never found.
}

pub type Ending = max_tokens | token | text

pub data Reply { ending: Ending, token_count: Size }

pub type Session {
  model: read Model,
  pub readonly window: Count,
  pub readonly length: Size,  // how many tokens the conversation has had, including dropped ones
  caches: List<List<Cache>>,  // by layer, and then by key-value head
  workspace: Workspace,
  next_logits: List<F32>,
  probabilities: List<F32>,
}

// Sets aside all the memory that a conversation will need. Each layer attends to the last `window`
// positions, counting the current one.
pub fn Session.new(model: Model, window: Count) -> Session {
  shape = model.shape
  layer_caches = List.filled(shape.key_value_heads, Cache.new(window, shape.head_size()))
  Session {
    model,
    window,
    length: 0,
    caches: List.filled(shape.layers, layer_caches),
    workspace: Workspace.new(shape, window),
    next_logits: zeros(shape.vocabulary_size),
    probabilities: zeros(shape.vocabulary_size),
  }
}

// Adds tokens to the conversation. If any is unknown, none is added.
pub fn Session.feed(edit self, tokens: [Token]) fails Problem uses nothing {
  claim never allocates
  claim never frees

  for token in tokens {
    if token >= @model.shape.vocabulary_size { fail :unknown_token(token) }
  }

  if tokens.is_empty() { return }
  {
    for token in tokens { @run_layers(token) }
    @predict()
  } catch Overflow {} {
    // Some layers have already dropped their oldest position, so there's no way back.
    @reset()
    fail :overflow
  }
}

// Produces one token, and adds it to the conversation.
pub fn Session.next(edit self, edit sampler: Sampler) -> Token fails Problem uses nothing {
  claim never allocates
  claim never frees

  if @length == 0 { fail :no_prompt }
  index = sampler.choose(@next_logits, edit @probabilities) else panic("logits are kept finite")
  token = Token(index)
  @feed([token])
  token
}

// Produces tokens until `stop` applies, and passes their text to `write` as it appears. The marker
// isn't written, but every token that was produced stays in the conversation. To end a reply early,
// fail in `write`.
pub fn Session.generate<E>(
  edit self,
  edit sampler: Sampler,
  stop: Stop,
  write: fn([u8]) fails E | Problem,
) -> Reply fails E | Problem {
  var filter = MarkerFilter.new(stop.text)
  for token_count in 1..=stop.max_tokens {
    token = @next(edit sampler)
    if token == stop.token {
      filter.finish(write)
      return Reply { ending: :token, token_count }
    }

    filter.push(@model.vocabulary.piece(token), write)
    if filter.is_found() { return Reply { ending: :text, token_count } }
  }

  filter.finish(write)
  Reply { ending: :max_tokens, token_count: stop.max_tokens }
}

// Returns each token's score as the next one, or none if the conversation is empty.
pub fn Session.logits(self) -> [F32]? {
  if @length > 0 { @next_logits[..] } else { none }
}

// Forgets the conversation, and keeps the memory.
pub fn Session.reset(edit self) {
  for edit layer_caches in @caches {
    for edit cache in layer_caches { cache.clear() }
  }

  @length = 0
}

fn Session.run_layers(edit self, token: Token) fails Overflow {
  @workspace.begin(@model.embedding, token, @length)
  for index, layer in @model.layers {
    @workspace.attend(layer, edit @caches[index])
    @workspace.feed_forward(layer)
  }

  @length += 1
}

fn Session.predict(edit self) fails Overflow {
  @workspace.predict(@model.final_norm, @model.output_matrix(), edit @next_logits)
  if largest(@next_logits) is none { fail Overflow {} }
}
