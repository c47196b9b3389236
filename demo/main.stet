// A command that continues a prompt, and prints the text as it appears.

import cli
import io
import system
import tinyformer {
  Controls, Count, Model, RepeatPenalty, Sampler, Session, Stop, Temperature, TopK, TopP,
}
import ./story { story_file }

// Continues a prompt with a small transformer.
data Options {
  prompt: Text = " the",
  model: cli.File?,  // a weights file, in place of the built-in storyteller
  tokens: Size = 60,  // the most tokens to produce
  window: Count?,  // how many positions to keep, if not the model's context length
  temperature: Temperature?,  // sample at this temperature, and not greedily
  top_k: TopK?,  // sample from just this many of the likeliest tokens
  top_p: TopP = 1.0,  // sample from the likeliest, up to this much probability
  repeat_penalty: RepeatPenalty = 1.0,  // lower the scores of the window's tokens by this factor
  seed: u64 = 0,  // where sampling starts
  stop: Text = "",  // end at this text
}

Options is cli.Cli { prompt as "PROMPT" }

// A window longer than the conversation gives the same text, and a damaged file can ask for one
// that fills the memory.
fn needed_window(wanted: Count, prompt_size: Size, reply_size: Size) -> Count {
  min(wanted, max(prompt_size + reply_size, 1))
}

test needed_window {
  0xffff_ffff, 3, 60 => 63
  16, 3, 60          => 16
  16, 0, 0           => 1
}

fn main() -> u8 {
  options = cli.read<Options>("demo") catch e { return cli.report(e) }
  model = match options.model {
    some(file) => tinyformer.load(io.open(file.path()))
    none => Model.from_bytes(story_file())
  }

  controls = Controls {
    repeat_penalty: options.repeat_penalty,
    top_k: options.top_k,
    top_p: options.top_p,
  }

  var sampler = match options.temperature {
    some(temperature) => Sampler.with_temperature(temperature, options.seed, controls)
    none => Sampler.greedy(controls)
  }

  // An argument's text has escapes in place of any bytes that aren't valid UTF-8.
  prompt_bytes = system.raw_name_bytes(options.prompt)
  marker = system.raw_name_bytes(options.stop)

  prompt = model.vocabulary.encode(prompt_bytes)
  wanted = options.window else model.shape.context_length
  var session = Session.new(model, needed_window(wanted, prompt.size, options.tokens))
  session.feed(prompt)
  io.write_stdout(prompt_bytes)

  stop = Stop { max_tokens: options.tokens, text: marker }
  _ = session.generate(edit sampler, stop, text => io.write_stdout(text))
  io.write_stdout("\n")
  0
}
