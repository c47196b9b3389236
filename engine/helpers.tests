// Short ways for a test to start a session, and to see what a sampler does in it.

import ./controls { Controls }
import ./model { Model }
import ./prediction { Prediction }
import ./recent { Recent }
import ./sampler { Sampler }
import ./samples { constant_model }
import ./session { Session }
import ./softmax { Temperature }
import ./vocabulary { Token }

// Returns a session that has been fed this prompt.
pub fn started(model: Model, prompt: [Token] = [4], window: Int = 8) -> Session {
  var session = Session.new(model, window)
  session.feed(prompt)
  session
}

pub fn logits_after(model: Model, window: Int, tokens: [Token]) -> List<F32> {
  copy (started(model, tokens, window).logits() else panic("no tokens"))
}

// Gives probabilities to three places, with a bare 0 or 1 only for one that's exact.
pub fn shown(probabilities: [F32]) -> Text {
  probabilities.map(p => if p == 0.0 or p == 1.0 { "{p}" } else { p.to_fixed(3) }).join(" ")
}

pub fn warm(controls: Controls, temperature: Temperature = 1.0) -> Sampler {
  Sampler.with_temperature(temperature, 7, controls)
}

// A sampler's probabilities, on the constant model.
pub fn chances(sampler: Sampler, prompt: [Token] = [4]) -> Text {
  model = constant_model()
  var session = started(model, prompt)
  shown(session.probabilities(sampler))
}

// A sampler's first tokens, on the constant model.
pub fn produced(take sampler: Sampler, count: Size, window: Int = 8) -> List<Token> {
  model = constant_model()
  var session = started(model, window: window)
  List.filled_by(count, _ => session.next(edit sampler))
}

// These two let a test use a sampler with no session.
pub fn prediction_of(logits: [F32]) -> Prediction {
  Prediction { ..Prediction.new(logits.size), logits }
}

pub fn no_tokens() -> Recent { Recent.new(1, older: 0) }
