// Makes each of the package's calls, and relies on its claims as a careful user would.
// slow/importer.sh releases it in another project, which proves only the claims that it needs.

import io
import tinyformer { Controls, Model, Reply, Sampler, Session, Shape, Stop, Token }

const shape = Shape {
  vocabulary_size: 2,
  width: 2,
  hidden_width: 1,
  layers: 1,
  heads: 1,
  key_value_heads: 1,
  context_length: 4,
}

fn load_both_ways(file: io.File, bytes: [u8]) -> (Model, Model) {
  claim never panics

  (tinyformer.load(file), Model.from_bytes(bytes))
}

fn tokens_of(model: Model, text: Str) -> List<Token> {
  claim never panics
  claim if succeeds {
    every token in result { token < model.vocabulary.size() }
  }

  claim if succeeds { model.vocabulary.text_of(result) == text.bytes }

  model.vocabulary.encode(text)
}

fn piece_found(model: Model, piece: Str) -> [u8]? {
  claim never panics
  claim if result is some(found) { found == piece.bytes }

  model.vocabulary.piece(try model.vocabulary.find(piece))
}

fn restart(edit session: Session, edit sampler: Sampler, prompt: [Token]) -> Token {
  claim never panics
  claim never allocates
  claim never frees
  claim if succeeds { session.tokens == prompt + [result] }
  claim if session.logits() is some(logits) { logits.all(logit => logit.is_finite()) }

  session.reset()
  session.feed(prompt)
  session.next(edit sampler)
}

fn quiet_reply(edit session: Session, edit sampler: Sampler, edit checksum: u8) -> Reply {
  claim never panics
  claim never allocates
  claim never frees
  claim if succeeds { session.length == (old session).length + result.token_count }

  session.generate(edit sampler, Stop { max_tokens: 9, text: "bb" }, text => {
    for byte in text { checksum ^= byte }
  })
}

fn next_without(edit session: Session, banned: Token) -> Token {
  claim never panics
  claim if succeeds { result != banned }

  controls = Controls { banned: [banned], repeat_penalty: 1.3, top_k: 40, top_p: 0.9 }
  var sampler = Sampler.with_temperature(1.0, seed: 1, controls)
  session.next(edit sampler)
}

fn first_chance(edit session: Session, sampler: Sampler) -> F32 {
  claim never panics
  claim never allocates
  claim never frees
  claim session.tokens == (old session).tokens

  session.probabilities(sampler)[0]
}

fn drop_last(edit session: Session) {
  claim never panics
  claim never allocates
  claim never frees
  claim if succeeds { session.length == (old session).length - 1 }
  claim if fails :cannot_take_back(_) { session.tokens == (old session).tokens }

  session.take_back(1)
}

fn main() {
  bytes = tinyformer.encode_model(shape, [['a'], ['b']], (_tensor, _row, _column) => 0.5)
  io.save("model.tfmr", bytes)
  (loaded, embedded) = load_both_ways(io.open("model.tfmr"), bytes)
  _ = piece_found(embedded, "a")

  var session = Session.new(loaded, 4), greedy = Sampler.greedy(), checksum: u8 = 0
  var random = Sampler.with_temperature(1.0, seed: 1)
  _ = restart(edit session, edit random, tokens_of(loaded, "ab"))
  _ = quiet_reply(edit session, edit greedy, edit checksum)
  _ = next_without(edit session, 0)
  _ = first_chance(edit session, random)
  drop_last(edit session)
}
