# tinyformer
A Stet package that runs a small text model on the CPU. Weights and the key-value cache are half floats. The cache is a sliding window, so a conversation can go on for ever in the memory that it started with.

The model has the Llama design: RMS norm, rotary positions, grouped key-value heads and a gated SiLU feed-forward layer.

It runs on one core. With 6.5 million parameters and a window of 512, a Xeon takes about 0.17 ms to feed a token of a prompt and 0.7 ms to produce one, or 0.4 and 0.8 ms without AVX-512. Producing a token reads every weight, so the speed of memory sets its time. The whole program needs 15 MB for the 13 MB file. bench/chat.stet times that on your machine.

## Try it
The demo has a tiny storyteller built in. `--model FILE` runs your own weights, and `--help` lists the rest.

    stet build demo/main.stet -o tmp/demo
    tmp/demo " the little owl" --temperature 1 --seed 7 --stop " ."

That prints ` the little owl flew to the sea and waited for the moon`.

## Use it
Add it with `stet add FOLDER local/tinyformer`. To let it read the file that you hand it, put `may use files.read` under its entry in package.stet.

```stet
import io
import local/tinyformer { Sampler, Session, Stop }

fn main() {
  model = tinyformer.load(io.open("model.tfmr"))
  var session = Session.new(model, window: min(256, model.shape.context_length))
  var sampler = Sampler.with_temperature(0.8, seed: 42)

  session.feed(model.vocabulary.encode("ab"))
  stop = Stop { max_tokens: 200, text: "\nUser:" }
  _ = session.generate(edit sampler, stop, text => io.write_stdout(text))
}
```

| Call | What it does |
|-|-|
| `load(file)`, `Model.from_bytes(bytes)` | Reads a model, or fails with a `BadFile` that says what's wrong. |
| `vocabulary.encode(text)` | Turns text into tokens. `piece(token)` gives a token's bytes, and `find(bytes)` its number. |
| `Session.new(model, window)` | Sets aside all of a conversation's memory. Sessions can share a model. |
| `session.feed(tokens)` | Adds a prompt, or the next turn. One call is several times faster than a call for each token, and gives the same result. |
| `session.next(edit sampler)` | Produces one token. Call it in a loop to stream tokens. |
| `session.generate(edit sampler, stop, write)` | Streams text until a limit, a stop token or a text marker, and returns which it was. A write may end inside a UTF-8 character. |
| `session.logits()` | Returns the next token's scores, for sampling of your own. |
| `session.reset()` | Starts a new conversation in the same memory. |
| `Sampler.greedy()`, `Sampler.with_temperature(t, seed)` | Say how tokens are chosen. |

If a key or a value is too large for a half float, or a score overflows, the call fails with `:overflow` and the conversation is reset.

## The weights file
`encode_model` makes one from a function that gives each weight. demo/story.stet is a full example, and this is the least:

```stet
import io
import local/tinyformer { Shape }

fn main() {
  shape = Shape {
    vocabulary_size: 2,
    width: 8,
    hidden_width: 16,
    layers: 1,
    heads: 2,
    key_value_heads: 1,
    context_length: 64,
  }

  file = tinyformer.encode_model(shape, [['a'], ['b']], (_tensor, _row, _column) => 0.5)
  io.save("model.tfmr", file)
}
```

To write one from another language, follow this layout. Numbers are little-endian, and there's no padding.

| Offset | Contents |
|-|-|
| 0 | `TFMR`, and the version, 1, as a u32 |
| 8 | Seven u32s, each at least 1: vocabulary size V, width D, hidden width H, layers, heads, key-value heads and context length |
| 36 | A u32: 1 if the embedding is also the output matrix, or else 0 |
| 40 | Two positive f32s: the rotary base and the norm's epsilon |
| 48 | V u32s, the size of each token's bytes, and then all those bytes |
| after that | The tensors, as finite IEEE half floats, row by row |

The head size, D / heads, has to be whole and even, and the key-value heads have to divide the heads. With K = head size × key-value heads, the tensors' rows × columns are:
1. The embedding (V × D).
2. For each layer: attention norm (D), query (D × D), key (K × D), value (K × D), attention output (D × D), feed-forward norm (D), gate (H × D), up (H × D) and down (D × H).
3. The final norm (D), and the output (V × D) unless it's shared.

Rotary positions turn neighboring numbers (0 with 1, 2 with 3), so weights that pair a head's two halves need their query and key rows reordered. The encoder starts from single bytes, and keeps joining the two neighbors that spell the lowest token, so list tokens in the order of their merges.

## What's proved
- No cache ever holds more positions than the window. Each one has been given an entry for every token of the conversation, and holds exactly the latest entries that fit, unchanged and in order. What's in an entry, and attention over them, are only tested.
- `feed`, `next` and `reset` never allocate or free memory. Nor does `generate`, with a writer that doesn't.
- `feed`, `next` and `generate` reach nothing outside their arguments, such as a clock or the system's random numbers.
- A token that `next` returns is in the vocabulary. A prompt with a token that isn't is refused, and changes nothing.
- Reading a file's header can't crash.

## What's only tested
- Softmax's outputs are finite, non-negative and sum to one within 0.000001.
- Logits agree with a plain double-precision transformer that has no cache, within 0.005 on small models, well past the window.
- Logits are the same to the last bit as an untuned engine's that takes one token at a time, however a prompt is split, and the two overflow on the same prompts.
- The same weights, prompt and seed give the same tokens, and tokens are drawn as often as their probabilities say.
- A reply ends at the first marker, with all of the text before it and none of the marker.
- Broken files are refused, overflow is reported, and the encoder agrees with a plain one.

Most indexes in the loader and the arithmetic are checked at run time.
