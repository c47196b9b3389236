import random
import shlex
import system
import server/scenarios { start_command, write_file }
import ../engine/samples { every_byte, flat_file, fragments, mixture }

// This model always produces E4, which starts a character and never finishes it.
const unfinished: List<List<u8>> = [[0xe4], ['a']]

data Outcome { exit_code: Int? = 0, printed: List<u8> = [], error: Text = "" }

fn printed(text: [u8]) -> Outcome { Outcome { printed: concat([text, "\n"]) } }

fn run_with(arguments: [Text]) -> Outcome {
  process = start_command(shlex.join(arguments))
  exit_code = process.wait_for_exit(1m)
  Outcome { exit_code, printed: process.stdout_bytes(), error: process.stderr() }
}

test "the storyteller needs a window of two, and a window of 0 is refused" with scenarios {
  scenarios.run(main, autostart: false, () => {
    owl: List<Text> = [" the little owl", "--tokens", "8"]
    story = printed(" the little owl walked to the river and sang to the")
    expect run_with(owl) == story
    expect run_with(owl + ["--window", "2"]) == story
    expect run_with(owl + ["--window", "1"]) == printed(" the little owl . the old . the old . the")

    refused = run_with(owl + ["--window", "0"])
    expect refused.exit_code == 2 and refused.printed == []
  })
}

test "an empty prompt is refused, even if no tokens are asked for" with scenarios {
  scenarios.run(main, autostart: false, () => {
    error = "error: the conversation is empty, so there's nothing to continue\n"
    expect run_with([""]) == Outcome { exit_code: 1, error }
    expect run_with(["", "--tokens", "0"]) == Outcome { exit_code: 1, error }
  })
}

// Runs the demo on a model with these pieces, which is saved under this name.
fn demo(
  pieces: [List<u8>],
  prompt: [u8],
  tokens: Size,
  marker: [u8] = [],
  name: [u8] = "model.tfmr",
) -> Outcome {
  path = system.decode_file_name(name)
  write_file(path, flat_file(pieces))
  run_with([
    "--model={path}",
    "--tokens={tokens}",
    "--stop={system.decode_file_name(marker)}",
    "--",
    system.decode_file_name(prompt),
  ])
}

test "a prompt is printed as it was given, whether or not it's valid UTF-8" with scenarios {
  prompt = each(
    concat(["caf", [0xe9]]),
    concat(["café"]),
    concat(["caf", [0xf4, 0x8f, 0xbb, 0xa9]]),
    concat([[0xff, 0xc0, 0x80, 0xed, 0xa0, 0x80]]),
  )

  scenarios.run(main, autostart: false, () => {
    expect demo(every_byte, prompt, tokens: 0) == printed(prompt)
  })
}

test "a reply that ended inside a character can be continued" with scenarios {
  scenarios.run(main, autostart: false, () => {
    expect demo(unfinished, "a", tokens: 1) == printed(['a', 0xe4])
    expect demo(unfinished, ['a', 0xe4], tokens: 1) == printed(['a', 0xe4, 0xe4])
  })
}

test "a marker that isn't valid UTF-8 ends a reply" with scenarios {
  scenarios.run(main, autostart: false, () => {
    expect demo(unfinished, "a", tokens: 3, marker: [0xe4]) == printed("a")
    expect demo(unfinished, ['a', 0xe4], tokens: 3, marker: [0xe4; 2]) == printed(['a', 0xe4])
    expect demo(unfinished, "a", tokens: 3, marker: [0xe4; 4]) == printed(['a', 0xe4, 0xe4, 0xe4])
  })
}

test "a byte with no token is reported as it was given" with scenarios {
  scenarios.run(main, autostart: false, () => {
    error = "error: the model has no token for byte 233, at offset 1\n"
    expect demo(unfinished, ['a', 0xe9], tokens: 1) == Outcome { exit_code: 1, error }
  })
}

test "a model's name needn't be valid UTF-8" with scenarios {
  scenarios.run(main, autostart: false, () => {
    name = concat(["caf", [0xe9], ".tfmr"])
    expect demo(unfinished, "a", tokens: 1, name: name) == printed(['a', 0xe4])
  })
}

// The last two are characters that Stet uses in place of bytes that aren't valid.
const awkward: List<List<u8>> = fragments + [[0xf4, 0x8f, 0xbb, 0xa9], [0xef, 0xbf, 0xbd]]

test "any prompt and marker are used just as they're given" (seed: u32) with scenarios {
  var rng = random.new(seed)
  prompt = mixture(edit rng, awkward, rng.between(1, 6))
  reply = mixture(edit rng, awkward, rng.between(1, 6))
  marker = reply[rng.below(reply.size)..].first_items(rng.between(1, 5))

  // The reply is one token, and no bytes but the prompt's can be encoded.
  pieces = [reply] + prompt.map(byte => concat([[byte]]))
  scenarios.run(main, autostart: false, () => {
    expect demo(pieces, prompt, tokens: 1, marker) == printed(prompt + reply.cut_bytes(marker).0)
  })
}
