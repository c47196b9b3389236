// One conversation with a model.

import ./characters { Boundaries }
import ./controls { bans_are_counted, nothing_is_lowered }
import ./count { Count }
import ./cuts { place_of }
import ./layer_caches { all_follow, layer_is_full }
import ./layers { Overflow }
import ./model { Model }
import ./prediction { Prediction }
import ./recent { Recent }
import ./refill { refill, refill_size, rewind }
import ./reply { Reply, Stop, is_reply, is_unfinished }
import ./sampler { Sampler, allowed_is_safe, is_greedy_choice }
import ./softmax { are_finite, are_probabilities, exp_gives_fractions, longest_proved_row }
import ./stream { Stream }
import ./transformer { Transformer }
import ./vocabulary { Token }

pub type Problem = unknown_token(Token) | no_prompt | overflow | all_banned | cannot_take_back(Int)

Problem is Shown {
  fn text(self) -> Text {
    match self {
      :unknown_token(token) => "token {token} isn't in the model's vocabulary"
      :no_prompt => "the conversation is empty, so there's nothing to continue"
      :overflow => "a number in the model overflowed, so the conversation was reset"
      :all_banned => "every token in the model's vocabulary is banned"
      :cannot_take_back(count) =>
        "the conversation can't go back by {count.with_noun("token", "tokens")}"
    }
  }
}

pub type Session {
  model: read Model,
  pub readonly window: Count,
  pub readonly length: Size,  // how many tokens the conversation has had, including dropped ones
  transformer: Transformer,
  recent: Recent,
  prediction: Prediction,
  pub readonly tokens: ProofOnly<List<Token>>,   // the whole conversation
  pub readonly last_reply: ProofOnly<List<u8>>,  // what the last `generate` to succeed wrote
  last_boundaries: ProofOnly<Boundaries>,        // where its writes ended
}
  claim @tokens.size == @length and every token in @tokens { token < @model.vocabulary.size() }
  claim @prediction.logits.size == @model.vocabulary.size()
  claim identical(@transformer.model, @model) and @transformer.window() == @window
  claim @length == 0 or are_finite(@prediction.logits)
  claim @recent.history == @tokens and @recent.window == @window

  // The tokens that are kept are always enough to refill the caches.
  claim @recent.capacity() == (@model.shape.layers + 2) * @window and @can_go_back_to(@length)

  // Each head of each layer has a cache with the session's window. It has been given that head's
  // entry for each of the latest tokens, once and in order, and for at least all that fit.
  claim all_follow(@transformer.caches, @tokens)
  claim every layer_caches in @transformer.caches { layer_is_full(layer_caches, @length) }

  claim every method except [probabilities] {
    @window == old @window and identical(@model, old @model)
  }

// Sets aside all the memory that a conversation will need. Each layer attends to the last `window`
// positions, counting the current one.
pub fn Session.new(model: Model, window: Count) -> Session {
  claim result.window == window and result.length == 0

  shape = model.shape
  Session {
    model,
    window,
    length: 0,
    transformer: Transformer.new(model, window),
    recent: Recent.new(window, older: refill_size(shape.layers, window)),
    prediction: Prediction.new(shape.vocabulary_size),
    tokens: proof_only([]),
    last_reply: proof_only([]),
    last_boundaries: proof_only(Boundaries { offsets: [] }),
  }
}

// Whether the model's vocabulary has this token.
pub spec fn Session.knows(self, token: Token) -> Bool { token < @model.vocabulary.size() }

// Whether a reply's stop token, if it has one, is in the vocabulary.
pub spec fn Session.knows_token_of(self, stop: Stop) -> Bool {
  if stop.token is some(token) { @knows(token) } else { true }
}

// The greatest length that the conversation has had since it was last empty.
pub spec fn Session.longest(self) -> Int { @recent.longest() }

// Whether `take_back` can leave the conversation with this length.
pub spec fn Session.can_go_back_to(self, length: Int) -> Bool {
  0 <= length <= @length
    and (length == 0
      or length >= @longest() - @window
      or @longest() <= (@model.shape.layers + 2) * @window)
}

// Adds tokens to the conversation. If any is unknown, none is added.
pub fn Session.feed(edit self, tokens: [Token]) fails Problem uses nothing {
  claim never allocates
  claim never frees
  claim never panics
  claim if succeeds {
    @length == old @length + tokens.size and @tokens == old @tokens + tokens
  }

  claim if succeeds { @longest() == max((old self).longest(), @length) }
  claim (fails :unknown_token(_)) == tokens.any(token => token >= @model.shape.vocabulary_size)
  claim if fails :unknown_token(_) { identical(self, old self) }
  claim if fails :overflow { @length == 0 }
  claim never fails :no_prompt
  claim never fails :all_banned
  claim never fails :cannot_take_back(_)

  for token in tokens {
    if token >= @model.shape.vocabulary_size { fail :unknown_token(token) }
  }

  if tokens.is_empty() { return }
  {
    length = Size.of(@length + tokens.size) else fail Overflow {}
    @transformer.run(@model.layers.size, tokens, @length, @tokens)
    @transformer.predict(edit @prediction.logits)
    @length = length
    @tokens = proof_only(@tokens + tokens)
    @recent.extend(tokens)
  } catch Overflow {} {
    // Some layers have already dropped their oldest position, so there's no way back.
    forget(edit @transformer, edit @recent, edit @length, edit @tokens)
    fail :overflow
  }
}

// The tokens that a repetition penalty can look back over.
pub spec fn Session.tokens_in_window(self) -> [Token] { @tokens[max(@tokens.size - @window, 0)..] }

// The first reason why this sampler has no next token to choose, if there is one.
pub spec fn Session.refusal(self, sampler: Sampler) -> Problem? {
  (banned, exempt) = (sampler.controls.banned, sampler.controls.exempt)
  if banned.find_where(token => not @knows(token)) is some(at) { return :unknown_token(banned[at]) }
  if exempt.find_where(token => not @knows(token)) is some(at) { return :unknown_token(exempt[at]) }
  if sampler.controls.ban_all(@model.vocabulary.size()) { return :all_banned }
  if @length == 0 { :no_prompt } else { none }
}

// Fails if this sampler has no next token to choose.
fn Session.check(self, sampler: Sampler) fails Problem {
  claim never panics
  claim if @refusal(sampler) is some(refusal) {
    fails problem and problem == refusal
  } else {
    succeeds
  }

  claim if succeeds { sampler.controls.fit(@model.vocabulary.size()) }

  size = @model.shape.vocabulary_size
  if sampler.controls.unknown_token(size) is some(token) { fail :unknown_token(token) }
  proof bans_are_counted(sampler.controls, size)
  if sampler.controls.banned.size == size { fail :all_banned }
  if @length == 0 { fail :no_prompt }
}

// Produces one token, and adds it to the conversation.
pub fn Session.next(edit self, edit sampler: Sampler) -> Token fails Problem uses nothing {
  claim never allocates
  claim never frees
  claim never panics
  claim if succeeds {
    result < @model.shape.vocabulary_size and @length == old @length + 1
  }

  claim if succeeds { @tokens == old @tokens + [result] }
  claim if succeeds { @longest() == max((old self).longest(), @length) }
  claim sampler.is_greedy() == (old sampler).is_greedy()
  claim identical(sampler.controls, (old sampler).controls)
  claim if succeeds and sampler.is_greedy() and not sampler.controls.can_lower() {
    (old self).logits() is some(logits) and is_greedy_choice(logits, result)
  }

  claim if succeeds {
    (old self).logits() is some(logits)
      and (old sampler).allows(logits, (old self).tokens_in_window(), result)
  }

  // Whatever the seed or the rounding, the token isn't banned or past the top K.
  claim if succeeds { not sampler.controls.banned.has(result) }
  claim if succeeds and sampler.controls.top_k is some(count) {
    (old self).logits() is some(logits)
      and place_of(sampler.controls.scores(logits, (old self).tokens_in_window()), result) < count
  }

  claim if (old self).refusal(old sampler) is some(refusal) {
    (fails problem and problem == refusal)
      and identical(self, old self)
      and identical(sampler, old sampler)
  } else {
    succeeds or (fails :overflow and @length == 0)
  }

  @check(sampler)
  index = sampler.choose(edit @prediction, @recent) else panic("logits are kept finite")
  proof allowed_is_safe(old sampler, @prediction.logits, @tokens_in_window(), index)
  proof if not sampler.controls.can_lower() {
    nothing_is_lowered(sampler.controls, @prediction.logits, @tokens_in_window())
  }

  token = Token(index)
  @feed([token])
  token
}

// Produces tokens until `stop` applies, and passes their text to `write` as it appears. The marker
// isn't written, but every token that was produced stays in the conversation. No valid UTF-8
// character is split between writes, though a reply can end inside one. To end a reply early, fail
// in `write`.
pub fn Session.generate<E>(
  edit self,
  edit sampler: Sampler,
  stop: Stop,
  write: fn([u8]) fails E | Problem,
) -> Reply fails E | Problem uses nothing {
  claim never panics
  claim @length <= old @length + stop.max_tokens
  claim if succeeds {
    @length == old @length + result.token_count and (old @tokens).is_prefix_of(@tokens)
  }

  claim if succeeds {
    is_reply(@model, @tokens[old @length..], stop, result.ending, @last_reply)
  }

  claim if succeeds { @last_boundaries.keep_whole(@last_reply) }
  claim if succeeds { @longest() == max((old self).longest(), @length) }

  // No reply waits for a token that can never come.
  claim if stop.token is some(token) and not @knows(token) {
    (fails :unknown_token(unknown) and unknown == token)
      and identical(self, old self)
      and identical(sampler, old sampler)
  }

  claim if @knows_token_of(stop) and (old self).refusal(old sampler) is some(refusal) {
    (fails Problem(problem) and problem == refusal)
      and identical(self, old self)
      and identical(sampler, old sampler)
  }

  claim if succeeds {
    every token in @tokens[old @length..] { not (old sampler).controls.banned.has(token) }
  }

  if stop.token is some(token) and token >= @model.shape.vocabulary_size {
    fail Problem.unknown_token(token)
  }

  @check(sampler)

  var stream = Stream.new(stop.text)
  var reply = Reply { ending: :max_tokens, token_count: stop.max_tokens }
  spec var produced: [Token] = []
  for token_count in 1..stop.max_tokens + 1 {
    invariant @tokens == old @tokens + produced and produced.size == token_count - 1
    invariant @longest() == max((old self).longest(), @length)
    invariant stream.is_in_step()
      and stream.marker_filter.marker == stop.text
      and stream.marker_filter.given == @model.vocabulary.text_of(produced)
    invariant is_unfinished(@model, produced, stop)
    invariant every token in produced { not sampler.controls.banned.has(token) }

    token = @next(edit sampler)
    spec earlier = produced
    spec produced = earlier + [token]
    if token == stop.token {
      reply = Reply { ending: :token, token_count }
      break
    }

    is_marker_found = stream.push(@model.vocabulary.piece(token), write)
    if is_marker_found {
      reply = Reply { ending: :text, token_count }
      break
    }
  }

  stream.finish(write)
  @last_reply = stream.character_filter.written
  @last_boundaries = stream.character_filter.boundaries
  reply
}

// Returns each token's score as the next one, or none if the conversation is empty.
pub fn Session.logits(self) -> [F32]? {
  if @length > 0 { @prediction.logits[..] } else { none }
}

// Returns the probability that this sampler would give each token as the next one. They're in the
// session's scratch space, so neither asking nor editing them changes any later token.
pub fn Session.probabilities(edit self, sampler: Sampler) -> edit [F32] fails Problem uses nothing {
  @weigh(sampler)
  @prediction.scratch
}

// Whether these sum to one, and give nothing to a token that the sampler doesn't allow. That's only
// known where softmax's proof applies.
pub spec fn Session.are_chances_for(self, sampler: Sampler, chances: [F32]) -> Bool {
  logits = @logits() else return false
  chances.size == logits.size
    and if logits.size <= longest_proved_row and exp_gives_fractions() {
      are_probabilities(chances) and every token, chance in chances {
        sampler.allows(logits, @tokens_in_window(), token) or chance == 0.0
      }
    } else {
      true
    }
}

// A method that lends a place can't make claims, so this does its work.
fn Session.weigh(edit self, sampler: Sampler) fails Problem {
  claim never panics
  claim identical(self, Session { ..old self, prediction: @prediction })
  claim identical(@prediction.logits, old @prediction.logits)
  claim if (old self).refusal(sampler) is some(refusal) {
    (fails problem and problem == refusal) and identical(self, old self)
  } else {
    succeeds and @are_chances_for(sampler, @prediction.scratch)
  }

  @check(sampler)
  if not sampler.weigh(edit @prediction, @recent) { panic("logits are kept finite") }
}

// Forgets the conversation, and keeps the memory.
pub fn Session.reset(edit self) {
  claim never allocates
  claim never frees
  claim never panics
  claim @length == 0

  forget(edit @transformer, edit @recent, edit @length, edit @tokens)
}

// This takes fields, since an overflow leaves the session's claims broken until it's emptied, and
// no method can be called meanwhile.
inline fn forget(
  edit transformer: Transformer,
  edit recent: Recent,
  edit length: Size,
  edit tokens: ProofOnly<List<Token>>,
) {
  transformer.clear()
  recent.clear()
  length = 0
  tokens = proof_only([])
}

// Removes the conversation's last `count` tokens, as if they had never been fed or produced. A long
// conversation can go back a window's worth from the longest that it has been, or to its start.
// Once the window has slid, that takes as long as feeding several windows of tokens.
pub fn Session.take_back(edit self, count: Int) fails Problem uses nothing {
  claim never allocates
  claim never frees
  claim never panics
  claim if succeeds {
    @length == old @length - count and @tokens == (old @tokens)[..@length]
  }

  claim if succeeds {
    @longest() == if @length == 0 { 0 } else { (old self).longest() }
  }

  claim if count == 0 { succeeds and identical(self, old self) }
  claim if count == old @length { succeeds }
  claim if (old self).can_go_back_to(old @length - count) {
    succeeds or (fails :overflow and @length == 0)
  } else {
    (fails :cannot_take_back(refused) and refused == count) and identical(self, old self)
  }

  if count == 0 { return }
  if count == @length { return @reset() }
  if not 0 < count < @length { fail :cannot_take_back(count) }

  // The tokens that the caches have to be refilled from may be gone.
  remaining = @length - count
  if @recent.held - count < min(remaining, refill_size(@model.layers.size, @window)) {
    fail :cannot_take_back(count)
  }

  first = rewind(edit @transformer, @length, remaining, @tokens)
  @length = remaining
  @tokens = proof_only(@tokens[..remaining])
  @recent.take_back(count)
  @recent.line_up(remaining - first)
  {
    refill(edit @transformer, @recent.latest(remaining - first), first, @tokens)
    @transformer.predict(edit @prediction.logits)
  } catch Overflow {} {
    // Every key and value has been worked out before, and only the logits can be new. Those can't
    // overflow in a model of under ten billion weights.
    forget(edit @transformer, edit @recent, edit @length, edit @tokens)
    fail :overflow
  }
}
