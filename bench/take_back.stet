// Times `take_back` on any weights file, before and after the window has slid. It fails unless the
// logits are then a new session's, to the last bit.
//
//     stet build bench/take_back.stet -o tmp/take_back
//     tmp/take_back tmp/model.tfmr 512

import error
import io
import random
import tinyformer { Count, Model, Session, Token }

fn logit_bits(session: Session) -> List<u32>? { session.logits()?.map(logit => logit.bits()) }

fn time_take_back(model: Model, window: Count, length: Size, count: Size) {
  var rng = random.new(1), fresh = Session.new(model, window)
  tokens = List.filled_by(length, _ => Token(rng.below(model.shape.vocabulary_size)))
  fresh.feed(tokens[..length - count])
  var session = copy fresh
  session.feed(tokens[length - count..])

  start = Clock.monotonic()
  session.take_back(count)
  Console.print("took back {count} of {length} tokens in {Clock.monotonic() - start}")
  if logit_bits(session) != logit_bits(fresh) { fail error.other("the logits have changed") }
}

fn main() {
  usage = error.other("usage: take_back FILE WINDOW")
  [path, argument] = Env.args() else fail usage
  window = Count.of(argument.to_int() else fail usage) else fail usage
  model = tinyformer.load(io.open("{path}"))

  // The long conversation has lost its first tokens, and the others haven't.
  long = (model.shape.layers + 3) * window
  for (length, count) in [(window, 1), (window + 2, 1), (long, 1), (long, window)] {
    time_take_back(model, window, length, count)
  }
}
