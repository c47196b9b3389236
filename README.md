# tinyformer
A Stet package that runs a small text model on the CPU. Weights and the key-value cache are half floats. The cache is a sliding window, so a conversation can go on for ever in the memory that it started with.

The model has the Llama design: RMS norm, rotary positions, grouped key-value heads and a gated SiLU feed-forward layer.

It runs on one core. With 6.5 million parameters and a window of 512, a Xeon takes about 0.17 ms to feed a token of a prompt and 0.7 ms to produce one, or 0.4 and 0.8 ms without AVX-512. Producing a token reads every weight, so the speed of memory sets its time. The whole program needs 15 MB for the 13 MB file. bench/chat.stet times that on your machine.

## Try it
The demo has a tiny storyteller built in. `--model FILE` runs your own weights, and `--help` lists the rest.

    stet build demo/main.stet -o tmp/demo
    tmp/demo " the little owl" --temperature 1 --seed 7 --stop " ."

That prints ` the little owl flew to the sea and waited for the moon`. With no temperature it's greedy, and sings to the river for ever, unless you add `--repeat-penalty 1.3`. With one, `--top-k` and `--top-p` cut the unlikely words.

The prompt and the `--stop` marker are exactly the bytes that you give, even if they aren't valid UTF-8. So you can continue a reply that ended inside a character.

## Use it
Add it with `stet add FOLDER local/tinyformer`. To let it read the file that you hand it, put `may use files.read` under its entry in package.stet. Your first `stet release` proves some of the package's claims again, which takes about a minute.

```stet
import io
import local/tinyformer { Sampler, Session, Stop }

fn main() {
  model = tinyformer.load(io.open("model.tfmr"))
  var session = Session.new(model, window: min(256, model.shape.context_length))
  var sampler = Sampler.with_temperature(0.8, seed: 42)

  session.feed(model.vocabulary.encode("ab"))
  stop = Stop { max_tokens: 200, text: "\nUser:" }
  _ = session.generate(edit sampler, stop, text => io.write_stdout(text))
}
```

| Call | What it does |
|-|-|
| `load(file)`, `Model.from_bytes(bytes)` | Reads a model, or fails with a `BadFile` that says what's wrong. `load` fails with an `io.Error` if the file can't be read, or changes meanwhile. It has to be a regular file: the error's reason is `:not_file` for a pipe or a device, and `:is_folder` for a folder. |
| `vocabulary.encode(text)` | Turns text into tokens. `piece(token)` gives a token's bytes, and `find(bytes)` its number. If you have another tokenizer, you can feed its numbers instead. |
| `Session.new(model, window)` | Sets aside all of a conversation's memory. Sessions can share a model. |
| `session.feed(tokens)` | Adds a prompt, or the next turn. One call is several times faster than a call for each token, and gives the same result. |
| `session.next(edit sampler)` | Produces one token. Call it in a loop to stream tokens. |
| `session.generate(edit sampler, stop, write)` | Streams text until a limit, a stop token or a text marker, and returns which it was. A stop token that isn't in the vocabulary fails with `:unknown_token`, before anything else is checked. An empty conversation fails with `:no_prompt`, even with a limit of 0. |
| `session.logits()` | Returns the next token's scores, for sampling of your own. No control changes them. |
| `session.probabilities(sampler)` | Returns the probability that the sampler would give each token next, and changes no later token. |
| `session.take_back(count)` | Removes the last tokens, for another try at a reply or a turn. |
| `session.reset()` | Starts a new conversation in the same memory. |
| `Sampler.greedy()`, `Sampler.with_temperature(t, seed)` | Say how tokens are chosen. For a temperature of zero, use the greedy one. Each takes `Controls` as an optional last argument. |

**Feed control tokens, and stop at them, by number.** If 1 starts a turn and 2 ends it, feed `[1]`, then the encoded text, and then `[2]`, and end a reply with `Stop { max_tokens: 200, token: 2 }`. They should have no bytes in the file (see "Control tokens"), so `encode` takes `</s>` for ordinary text, and a text marker never finds them.

`generate` never splits a valid UTF-8 character between writes, so each can be decoded by itself. It holds back the start of a character, three bytes at most, until that's finished or can no longer be, unless the marker still holds it. Bytes that aren't valid pass through unchanged. **A reply can still end inside a character,** at its limit, its stop token or its marker, and those last bytes are then written as they are. If a reply fails, what was held back isn't written.

If a key or a value is too large for a half float, or a score overflows, the call fails with `:overflow` and the conversation is reset. The same happens to a conversation by the time that it passes 2^56 tokens, and can happen as early as its second if the model's rotary base is under 1.

## Controlling the sampler
```stet
import io
import local/tinyformer { Controls, Sampler, Session, Stop }

fn main() {
  model = tinyformer.load(io.open("model.tfmr"))
  controls = Controls {
    banned: model.vocabulary.encode("b"),
    repeat_penalty: 1.3,
    lookback: 32,
    top_k: 40,
    top_p: 0.9,
  }

  var session = Session.new(model, window: min(256, model.shape.context_length))
  var sampler = Sampler.with_temperature(0.8, seed: 42, controls)

  session.feed(model.vocabulary.encode("ab"))
  choices = session.probabilities(sampler).count(probability => probability > 0.0)
  io.write_stdout("from {choices}: ")
  _ = session.generate(edit sampler, Stop { max_tokens: 20 }, text => io.write_stdout(text))
}
```

Each control is optional, and they apply in this order. Ties go to the lower token.

| Field | What it does | To test a user's number |
|-|-|-|
| `banned` | Takes these tokens out. They may still be fed, and banning the stop token forces a long reply. | |
| `repeat_penalty` | Lowers each token that's among the conversation's latest, fed or produced, once however often it's there. A positive score is divided by it, and a negative one multiplied, down to the lowest finite number. It's finite and at least 1. | `RepeatPenalty.of` |
| `lookback` | How many of the latest tokens the penalty covers, from 1. It's the window if it's left out or larger. | `Lookback.of` |
| `exempt` | Tokens that the penalty leaves alone, such as the end of a turn. | |
| `top_k` | Keeps this many of the highest scores, from 1. | `TopK.of` |
| `top_p` | Takes the softmax of what's left, at the temperature, and keeps the fewest tokens, from the highest score down, whose probabilities sum to at least this. It's above 0 and at most 1. | `TopP.of` |

The token is drawn from those that are left, in proportion to their probabilities. A greedy sampler takes the highest score after the penalty, so `top_k` and `top_p` make no difference to it. Controls that lower and remove nothing give the same tokens as none.

**Rounding and top-p.** Its sums are rounded, so one that's within about 0.000001 of P may count as reaching it or not. The cut can then come earlier or later than exact arithmetic would put it, by one token or by several very unlikely ones. It falls in the same place on every run. One token always stays, and a P of 1 cuts nothing.

`next`, `probabilities` and `generate` fail with `:unknown_token` for a banned and then an exempt token that isn't in the vocabulary, then with `:all_banned`, and then with `:no_prompt`. Those failures write nothing, and leave the session and the sampler as they were.

With all four controls, a token of a model with 15 million parameters and a vocabulary of 32,000 takes about a tenth longer, however many tokens are kept. bench/controls.stet times that on your machine.

## Taking tokens back
This writes a reply, takes it back, and tries again:

```stet
import io
import local/tinyformer { Sampler, Session, Stop }

fn main() {
  model = tinyformer.load(io.open("model.tfmr"))
  var session = Session.new(model, window: min(256, model.shape.context_length))
  var sampler = Sampler.with_temperature(0.8, seed: 42)
  stop = Stop { max_tokens: 20 }

  session.feed(model.vocabulary.encode("ab"))
  reply = session.generate(edit sampler, stop, text => io.write_stdout(text))

  session.take_back(reply.token_count)
  io.write_stdout(" or ")
  _ = session.generate(edit sampler, stop, text => io.write_stdout(text))
}
```

Fed and produced tokens count alike, including a stop token and those of a marker. The session then has the logits and probabilities of a new one that was fed only the rest, to the last bit. No sampler is rewound, so a second try with a temperature can differ.

A count of 0 always succeeds, and so does the whole conversation, which is a reset. Any other fails with `:cannot_take_back`, and changes nothing, in these cases:
- It's negative, or more than the conversation has.
- The conversation has been longer than (layers + 2) × window since it was last empty, and would end up more than a window short of the longest that it has been. Tokens that were taken back still count toward that longest. The session no longer has the tokens that it would need, so reset it and feed them again.

So the latest reply or turn can always be taken back if it fits in the window. But in a long conversation, calls in a row share that window's worth.

Up to a length of one window, the call takes as long as producing a token. After that it has to work out the dropped positions again, from up to (layers + 1) × window tokens, however few are taken back. So take them back in one call. **That time grows faster than the window.** With the model at the top of this page, it's about 0.3 s at a window of 512, and 2 s at 2,048. bench/take_back.stet times it on your machine.

The logits that it works out may be ones that `feed` skipped. If they overflow, it fails with `:overflow` and resets the conversation, as a new session would. No other failure of `take_back` changes anything. An overflow here takes a model of over ten billion weights.

## The weights file
`encode_model` makes one from a function that gives each weight. demo/story.stet is a full example, and this is the least:

```stet
import io
import local/tinyformer { Shape }

fn main() {
  shape = Shape {
    vocabulary_size: 2,
    width: 8,
    hidden_width: 16,
    layers: 1,
    heads: 2,
    key_value_heads: 1,
    context_length: 64,
  }

  file = tinyformer.encode_model(shape, [['a'], ['b']], (_tensor, _row, _column) => 0.5)
  io.save("model.tfmr", file)
}
```

To write one from another language, follow this layout. Numbers are little-endian, and there's no padding.

| Offset | Contents |
|-|-|
| 0 | `TFMR`, and the version, 1, as a u32 |
| 8 | Seven u32s, each at least 1: vocabulary size V, width D, hidden width H, layers, heads, key-value heads and context length |
| 36 | A u32 from 0 to 3: 1 if the embedding is also the output matrix, plus 2 if the vocabulary is built on characters |
| 40 | Two positive f32s: the rotary base and the norm's epsilon |
| 48 | V u32s, the size of each token's bytes, and then all those bytes |
| after that | The tensors, as finite IEEE half floats, row by row |

The head size, D / heads, has to be whole and even, and the key-value heads have to divide the heads. With K = head size × key-value heads, the tensors' rows × columns are:
1. The embedding (V × D).
2. For each layer: attention norm (D), query (D × D), key (K × D), value (K × D), attention output (D × D), feed-forward norm (D), gate (H × D), up (H × D) and down (D × H).
3. The final norm (D), and the output (V × D) unless it's shared.

**Use a rotary base of at least 1,** as a smaller one can overflow. Such a file still loads.

Rotary positions turn neighboring numbers (0 with 1, 2 with 3), so weights that pair a head's two halves need their query and key rows reordered.

### Control tokens
**Give control tokens no bytes,** such as those that start or end a turn, even if your tokenizer spells them `<s>` and `</s>`. The encoder can't tell such a spelling from any other piece. If you keep it, the text `<s>x</s>` can encode as the start token, `x` and the end token, so a user's text can start or end a turn. No text ever encodes to a token that has no bytes.

The file doesn't name those tokens, so tell its users their numbers.

### Which kind of vocabulary
The encoder keeps joining the two neighbors that spell the lowest token, so list tokens in the order of their merges. What it starts from has to match the tokenizer that the model was trained with. The wrong kind still spells the text, but in tokens that the model doesn't expect.

- **Built on bytes** is the default. Choose it if the merges start from single bytes. Each byte starts as its lowest token.
- **Built on characters** is for a vocabulary like SentencePiece's, which has 256 fallback bytes, then the merges, then single characters. Put `has_character_vocabulary: true` in the `Shape`, and a loaded model has it in `model.shape`. Each valid UTF-8 character that some token spells exactly starts as the highest such token, and every other byte as its lowest.

`find` gives the lowest token that spells its bytes, except that in the second kind it gives the highest for one valid character.

If the model expects a leading space, adding it to a prompt is left to the caller. Turning "▁" into a space, and a piece such as `<0x0A>` into its byte, is left to the file's writer.

## What's proved
Each rule is followed by where its proof stops. These gaps apply to all of them:
- It's only tested that a file's weights and token texts are read correctly, and that the logits are the right ones for those weights.
- The proofs allow `:overflow` whenever the model runs. That it only comes for the reasons under "Use it" is only tested.
- None covers running out of memory, or says that a call ends. They take the claims of Stet's standard library as given.

The rules are:
- **Softmax.** Its outputs are finite and non-negative, and added up in double precision they're within 0.000001 of one. A row is refused just when a score is infinite or NaN, and is then left unchanged. The proof about its outputs is for rows of up to 4,194,304 scores. It assumes that `exp` of a number up to zero is between 0 and 1, which test/exp.sh tries on every such float.
- **The caches.** A cache never holds more positions than the window. It holds exactly the conversation's latest positions that fit, once each and in order, even after tokens are taken back. That holds for each key-value head of each layer. That a position's key and value are worked out correctly is only tested.
- **Attention** over a cache is the mean of just the values that it holds, weighted by the softmax of their keys' scores. That the layers give it the right queries, at the right time, is only tested.
- **A matrix product** is each row's dot product, with the same roundings however many tokens are fed at once.
- **A reply** ends at its first stop token, its first marker or `max_tokens`, whichever comes first, and says which it was. The conversation grows by `token_count`. All the text before the ending is written, with none of the marker, and no valid character is split between two writes. That's proved for a reply that doesn't fail, and goes by the package's own record of its writes. It's only tested that nothing else is written, that text is written as soon as it can be, and what a failed reply has written.
- **Encoding.** The tokens that `encode` returns spell exactly its text, and each has at least one byte. So no text encodes to a control token, if the file gave that token no bytes. Which tokens it picks, and which texts it refuses, are only tested.
- **Tokens.** One that `next` or `encode` returns is in the vocabulary. A prompt with a token that isn't is refused, and changes nothing. So is a reply with such a stop token.
- **Choosing a token.** `next` never returns a token that's banned or cut, and a reply that doesn't fail has no banned one. Greedy sampling takes the highest score after any bans and penalty, and the lowest such token in a tie. A sampler is refused just for the reasons under "Controlling the sampler", in that order, and nothing then changes. It's only tested that a reply's tokens are the ones that `next` would give.
- **Controls.** The penalty lowers just the conversation's latest tokens, apart from exempt ones. Nothing outside the top K is chosen, and no cut removes the highest score. Where top-p cuts is only tested.
- **Probabilities.** Within softmax's limits, they're finite and non-negative, and sum to one within 0.000001. They're exactly 0 for a token that's banned or cut, or that a greedy sampler wouldn't choose. With a temperature, it's only tested that the other tokens get the shares that it and the penalty call for, and are drawn that often. Asking changes neither the conversation nor its logits. That it changes no later token is only tested.
- **Taking back.** A call that succeeds removes just the last `count` tokens, from the conversation, the caches and what the penalty sees. It's refused just in the cases under "Taking tokens back", and never for the reply that has just ended, if that fits in the window. A refusal changes nothing, and nor does a count of 0. **That the removed tokens have no effect on later logits is only tested,** since the call works out some keys, values and logits again. Its only other failure is `:overflow`. That this takes over ten billion weights is a hand calculation.
- **No crashes.** No file can crash `load` or `Model.from_bytes`, and no text can crash `encode`. On any model that loads, `feed`, `next`, `generate`, `probabilities`, `take_back` and `reset` can't crash. A conversation's logits are always finite, and an `:overflow` from `feed`, `next` or `take_back` leaves it empty. That one from `generate` does too, and which files are refused, are only tested.
- **No heap.** `feed`, `next`, `probabilities`, `take_back` and `reset` never allocate or free memory. Nor does `generate`, if your writer doesn't.
- **No outside state.** `feed`, `next`, `probabilities`, `take_back` and `generate` reach nothing outside their arguments, such as a clock or the system's random numbers. That a seed always gives the same tokens is only tested.

A writer is the function that you give `generate` for its text. `generate` is proved with this package's own writers, one of which can fail.

### Proving that your own code can't crash
Put `claim never panics` on your function, with no exceptions, and `stet release` proves it. That covers your writer too.

```stet
import io
import local/tinyformer { Sampler, Session, Stop, Token }

fn answer(edit session: Session, edit sampler: Sampler, prompt: [Token]) -> List<u8> {
  claim never panics

  session.feed(prompt)
  _ = session.next(edit sampler)
  var reply = List<u8>()
  _ = session.generate(edit sampler, Stop { max_tokens: 20 }, text => reply.extend(text))
  reply
}

fn main() {
  model = tinyformer.load(io.open("model.tfmr"))
  var session = Session.new(model, window: 16), sampler = Sampler.greedy()
  io.write_stdout(answer(edit session, edit sampler, model.vocabulary.encode("ab")))
}
```

## What's only tested
- No probability is over 1, and softmax keeps its tolerance on a row that's too long for the proof.
- Logits agree with a plain double-precision transformer that has no cache, within 0.005 on small models, well past the window.
- Logits are the same to the last bit as an untuned engine's that takes one token at a time, however a prompt is split, and the two overflow on the same prompts, even with extreme weights.
- The same weights, prompt, controls and seed give the same tokens, and controls that lower and remove nothing change none. For eight shapes of awkward sizes, the tokens and logits are pinned, and are the same in builds with AVX-512, without it and with no vectors. The AVX-512 code only runs if the testing machine has it, and none of this has been run on arm64.
- After any mix of feeding, producing and taking back, the logits and probabilities are a new session's to the last bit, before and after the window has slid.
- Tokens are drawn as often as their probabilities say, and those agree with a plain version of the controls that sorts, in double precision.
- The controls add at most a quarter to a token's time. slow/controls.sh tests that, and is run by hand.
- A model is read back as it was written. Broken files are refused, and so is one that's rewritten while it's being loaded. Anything but a regular file is refused with that as the reason.
- For both kinds of vocabulary, `encode` and `find` agree with plain versions.
- The demo encodes, prints and looks for exactly the bytes that it's given.
- Another project can add the package, release the examples above, and prove claims of its own from the package's. slow/importer.sh tests that, and is run by hand.

## What's checked at run time
These mistakes of a caller's panic:
- Giving a temperature that isn't finite and above zero, a window under 1, or a `Shape` that breaks the layout's rules. `Temperature.of` and `Count.of` test a user's number first.
- Giving a control a number that's out of its range.
- Asking `piece` for a token that isn't in the vocabulary.
- Giving `encode_model` the wrong number of pieces, or a piece of 4 GiB.
- Giving `Session.new` a window that's too large for memory. A file's context length can be up to 2^32 - 1, so limit it before you use it as one, as the example above does.
