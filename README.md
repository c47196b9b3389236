# tinyformer
tinyformer is a Stet package that runs a small text model inside your program, with no GPU and little memory. You load a model from a weights file, feed it a prompt, and get its reply as it's written.

The model reads and writes *tokens*, which are numbers that each stand for a short piece of text. It keeps a cache of a conversation's latest tokens, and the length of that cache is the *window*. The window slides as the conversation grows, so a conversation can go on for ever in the memory that it started with.

The model has to have the Llama design, which uses RMS norm, rotary positions, grouped key-value heads and a gated SiLU feed-forward layer. Its weights and the cached keys and values are half floats.

## Try it
The demo has a tiny storyteller built in. Run these commands in this folder:

    stet build demo/main.stet -o tmp/demo
    tmp/demo " the little owl" --temperature 1 --seed 7 --stop " ."

That prints ` the little owl flew to the sea and waited for the moon`. With no temperature, the demo is *greedy*, which means that it always takes the likeliest token. It then sings to the river for ever, unless you add `--repeat-penalty 1.3`. With a temperature, `--top-k` and `--top-p` cut the unlikely words. `--model FILE` runs your own weights, and `--help` lists the other options.

## Use it
Make a project and add the package to it, where FOLDER is the path of this folder. The last line lets the package read the file that you hand it.

    stet new chat tool empty
    cd chat
    stet add FOLDER local/tinyformer
    echo "  may use files.read" >> package.stet

Save this program as src/main.stet. It writes a toy model to toy.tfmr, loads that file, and continues the prompt "ab".

```stet
import io
import local/tinyformer { Sampler, Session, Shape, Stop }

// The toy has the tokens "a" and "b", and every weight is 0.5.
fn save_toy_model() {
  shape = Shape {
    vocabulary_size: 2,
    width: 8,
    hidden_width: 16,
    layers: 1,
    heads: 2,
    key_value_heads: 1,
    context_length: 64,
  }

  file = tinyformer.encode_model(shape, [['a'], ['b']], (_tensor, _row, _column) => 0.5)
  io.save("toy.tfmr", file)
}

fn main() {
  save_toy_model()
  model = tinyformer.load(io.open("toy.tfmr"))
  var session = Session.new(model, window: min(256, model.shape.context_length))
  var sampler = Sampler.with_temperature(0.8, seed: 42)

  session.feed(model.vocabulary.encode("ab"))
  stop = Stop { max_tokens: 200, text: "\nUser:" }
  _ = session.generate(edit sampler, stop, text => io.write_stdout(text))
}
```

Then record which files the program uses, and run it:

    stet needs src/main.stet --fix
    stet run src/main.stet

It prints 200 letters, each of them an a or a b. For real text, load a trained model in place of the toy (see "The weights file"). The later examples open the toy.tfmr that this one leaves behind. When you ship your program, its first `stet release` proves some of the package's claims again, which takes about a minute.

A `Session` holds one conversation, a `Sampler` chooses each token, and a `Stop` says when a reply ends. These are the calls:

| Call | What it does |
|-|-|
| `load(file)`, `Model.from_bytes(bytes)` | These read a model, or fail with a `BadFile` that says what's wrong. |
| `vocabulary.encode(text)` | This turns text into tokens. `piece(token)` gives a token's bytes, and `find(bytes)` gives its number. If you have another tokenizer, you can feed its numbers instead. |
| `Session.new(model, window)` | This sets aside all of a conversation's memory. Sessions can share a model. |
| `session.feed(tokens)` | This adds a prompt, or the next turn. One call is several times faster than a call for each token, and gives the same result. |
| `session.next(edit sampler)` | This produces one token. Call it in a loop to stream tokens. |
| `session.generate(edit sampler, stop, write)` | This streams text until a limit, a stop token or a text marker, and returns which came first. A `Stop` can have all three. The function `write` is called the *writer*. |
| `session.logits()` | This returns the next token's scores, or *logits*, for sampling of your own. No control changes them. |
| `session.probabilities(sampler)` | This returns the probability that the sampler would give each token next, and changes no later token. |
| `session.take_back(count)` | This removes the last tokens, for another try at a reply or a turn. |
| `session.reset()` | This starts a new conversation in the same memory. |
| `Sampler.greedy()`, `Sampler.with_temperature(t, seed)` | These say how tokens are chosen. For a temperature of zero, use the greedy one. Each takes `Controls` as an optional last argument. |

Read "Limits and warnings" before you give the package a user's text, numbers or files. If your model has tokens that start or end a turn, read "Control tokens" too.

## Controlling the sampler
This bans the token "b", and uses each of the other controls:

```stet
import io
import local/tinyformer { Controls, Sampler, Session, Stop }

fn main() {
  model = tinyformer.load(io.open("toy.tfmr"))
  controls = Controls {
    banned: model.vocabulary.encode("b"),
    repeat_penalty: 1.3,
    lookback: 32,
    top_k: 40,
    top_p: 0.9,
  }

  var session = Session.new(model, window: min(256, model.shape.context_length))
  var sampler = Sampler.with_temperature(0.8, seed: 42, controls)

  session.feed(model.vocabulary.encode("ab"))
  choices = session.probabilities(sampler).count(probability => probability > 0.0)
  io.write_stdout("from {choices}: ")
  _ = session.generate(edit sampler, Stop { max_tokens: 20 }, text => io.write_stdout(text))
}
```

Each control is optional, and they apply in this order. Ties go to the lower token.

| Field | What it does | To test a user's number |
|-|-|-|
| `banned` | These tokens are taken out. They may still be fed, and banning the stop token forces a long reply. | |
| `repeat_penalty` | This lowers each token that's among the conversation's latest, fed or produced, once however often it's there. A positive score is divided by it, and a negative one is multiplied, down to the lowest finite number. It's finite and at least 1. | `RepeatPenalty.of` |
| `lookback` | The penalty covers this many of the latest tokens, from 1. It's the window if it's left out or larger. | `Lookback.of` |
| `exempt` | The penalty leaves these tokens alone, such as the one that ends a turn. | |
| `top_k` | This many of the highest scores are kept, from 1. | `TopK.of` |
| `top_p` | This takes the softmax of what's left, at the temperature, and keeps the fewest tokens, from the highest score down, whose probabilities sum to at least this number. It's above 0 and at most 1. | `TopP.of` |

The token is drawn from those that are left, in proportion to their probabilities. A greedy sampler takes the highest score after the penalty, so `top_k` and `top_p` make no difference to it. Controls that lower and remove nothing give the same tokens as none.

## Taking tokens back
This writes a reply, takes it back, and tries again:

```stet
import io
import local/tinyformer { Sampler, Session, Stop }

fn main() {
  model = tinyformer.load(io.open("toy.tfmr"))
  var session = Session.new(model, window: min(256, model.shape.context_length))
  var sampler = Sampler.with_temperature(0.8, seed: 42)
  stop = Stop { max_tokens: 20 }

  session.feed(model.vocabulary.encode("ab"))
  reply = session.generate(edit sampler, stop, text => io.write_stdout(text))

  session.take_back(reply.token_count)
  io.write_stdout(" or ")
  _ = session.generate(edit sampler, stop, text => io.write_stdout(text))
}
```

Fed and produced tokens count alike, including a stop token and those of a marker. The session then has the logits and probabilities of a new one that was fed only the rest, to the last bit. No sampler is rewound, so a second try with a temperature can differ.

The latest reply or turn can always be taken back if it fits in the window. "How far back you can go" has the whole rule.

## The weights file
`encode_model` makes a weights file from a shape, each token's bytes and a function that gives each weight. The program under "Use it" makes a minimal one, and demo/story.stet is a full example.

To write one from another language, follow this layout. Numbers are little-endian, and there's no padding.

| Offset | Contents |
|-|-|
| 0 | `TFMR`, and the version, 1, as a u32 |
| 8 | Seven u32s, each at least 1: vocabulary size V, width D, hidden width H, layers, heads, key-value heads and context length |
| 36 | A u32 from 0 to 3: 1 if the embedding is also the output matrix, plus 2 if the vocabulary is built on characters |
| 40 | Two positive f32s: the rotary base and the norm's epsilon |
| 48 | V u32s, the size of each token's bytes, and then all those bytes |
| after that | The tensors, as finite IEEE half floats, row by row |

The head size, D / heads, has to be whole and even, and the key-value heads have to divide the heads. With K = head size × key-value heads, the tensors' rows × columns are:
1. The embedding (V × D).
2. For each layer: attention norm (D), query (D × D), key (K × D), value (K × D), attention output (D × D), feed-forward norm (D), gate (H × D), up (H × D) and down (D × H).
3. The final norm (D), and the output (V × D) unless it's shared.

**Use a rotary base of at least 1,** as a smaller one can overflow. Such a file still loads.

Rotary positions turn neighboring numbers (0 with 1, 2 with 3), so weights that pair a head's two halves need their query and key rows reordered.

### Control tokens
**Give control tokens no bytes,** such as those that start or end a turn, even if your tokenizer spells them `<s>` and `</s>`. The encoder can't tell such a spelling from any other piece. If you keep it, the text `<s>x</s>` can encode as the start token, `x` and the end token, so a user's text can start or end a turn. No text ever encodes to a token that has no bytes.

The file doesn't name those tokens, so tell its users their numbers.

**Feed control tokens, and stop at them, by number.** If 1 starts a turn and 2 ends it, feed `[1]`, then the encoded text, and then `[2]`, and end a reply with `Stop { max_tokens: 200, token: 2 }`. If they have no bytes, `encode` takes `</s>` for ordinary text, and a text marker never finds them.

### Which kind of vocabulary
The encoder keeps joining the two neighbors that spell the lowest token, so list tokens in the order of their merges. What it starts from has to match the tokenizer that the model was trained with. The wrong kind still spells the text, but in tokens that the model doesn't expect.

- **Built on bytes** is the default. Choose it if the merges start from single bytes. Each byte starts as its lowest token.
- **Built on characters** is for a vocabulary like SentencePiece's, which has 256 fallback bytes, then the merges, then single characters. Put `has_character_vocabulary: true` in the `Shape`, and a loaded model has it in `model.shape`. Each valid UTF-8 character that some token spells exactly starts as the highest such token, and every other byte as its lowest.

`find` gives the lowest token that spells its bytes, except that in the second kind it gives the highest for one valid character.

If the model expects a leading space, adding it to a prompt is left to the caller. Turning "▁" into a space, and a piece such as `<0x0A>` into its byte, is left to the file's writer.

## Limits and warnings
### Speed and memory
The package runs on one core. With 6.5 million parameters and a window of 512, a Xeon takes about 0.17 ms to feed a token of a prompt and 0.7 ms to produce one, or 0.4 and 0.8 ms without AVX-512. Producing a token reads every weight, so the speed of memory sets its time. The whole program needs 15 MB for the 13 MB file. bench/chat.stet times that on your machine.

With all four controls, a token of a model with 15 million parameters and a vocabulary of 32,000 takes about a tenth longer, however many tokens are kept. bench/controls.stet times that on your machine.

Up to a length of one window, `take_back` takes as long as producing a token. After that it has to work out the dropped positions again, from up to (layers + 1) × window tokens, however few are taken back. So take them back in one call. **That time grows faster than the window.** With the model of 6.5 million parameters, it's about 0.3 s at a window of 512, and 2 s at 2,048. bench/take_back.stet times it on your machine.

### Failures
`load` fails with an `io.Error` if the file can't be read, or changes meanwhile. It has to be a regular file: the error's reason is `:not_file` for a pipe or a device, and `:is_folder` for a folder.

`generate` fails with `:unknown_token` for a stop token that isn't in the vocabulary, before anything else is checked. `next`, `probabilities` and `generate` fail with `:unknown_token` for a banned and then an exempt token that isn't in the vocabulary, then with `:all_banned`, and then with `:no_prompt` for an empty conversation, even if a reply's limit is 0. Those failures write nothing, and leave the session and the sampler as they were.

If a key or a value is too large for a half float, or a score overflows, the call fails with `:overflow` and the conversation is reset. The same happens to a conversation by the time that it passes 2^56 tokens, and can happen as early as its second if the model's rotary base is under 1.

### How far back you can go
Taking back a count of 0 always succeeds, and so does taking back the whole conversation, which is a reset. Any other count fails with `:cannot_take_back`, and changes nothing, in these cases:
- It's negative, or more than the conversation has.
- The conversation has been longer than (layers + 2) × window since it was last empty, and would end up more than a window short of the longest that it has been. Tokens that were taken back still count toward that longest. The session no longer has the tokens that it would need, so reset it and feed them again.

So in a long conversation, calls in a row share one window's worth of tokens.

The logits that `take_back` works out may be ones that `feed` skipped. If they overflow, it fails with `:overflow` and resets the conversation, as a new session would. No other failure of `take_back` changes anything. An overflow here takes a model of over ten billion weights.

### Text that isn't whole characters
`generate` never splits a valid UTF-8 character between writes, so each can be decoded by itself. It holds back the start of a character, three bytes at most, until that's finished or can no longer be, unless the marker still holds it. Bytes that aren't valid pass through unchanged. **A reply can still end inside a character,** at its limit, its stop token or its marker, and those last bytes are then written as they are. If a reply fails, what was held back isn't written.

The demo's prompt and its `--stop` marker are exactly the bytes that you give, even if they aren't valid UTF-8. So you can continue a reply that ended inside a character.

### Rounding and top-p
Top-p's sums are rounded, so one that's within about 0.000001 of P may count as reaching it or not. The cut can then come earlier or later than exact arithmetic would put it, by one token or by several very unlikely ones. It falls in the same place on every run. One token always stays, and a P of 1 cuts nothing.

### Mistakes that panic
These mistakes are checked at run time, and stop the caller with a panic:
- You give a temperature that isn't finite and above zero, a window under 1, or a `Shape` that breaks the layout's rules. `Temperature.of` and `Count.of` test a user's number first.
- You give a control a number that's out of its range.
- You ask `piece` for a token that isn't in the vocabulary.
- You give `encode_model` the wrong number of pieces, or a piece of 4 GiB.
- You give `Session.new` a window that's too large for memory. A window has no limit of its own, and a file's context length can be up to 2^32 - 1. So limit that before you use it as a window, as the example under "Use it" does.

## What's proved
Stet's prover has proved the rules below. The proofs don't cover running out of memory, and don't say that a call ends. They allow `:overflow` whenever the model runs, and take the claims of Stet's standard library as given. `generate` is proved with this package's own writers, one of which can fail. "What's only tested" says where each rule's proof stops.

- **Softmax.** Its outputs are finite and non-negative, and added up in double precision they're within 0.000001 of one. A row is refused just when a score is infinite or NaN, and is then left unchanged. The proof about its outputs is for rows of up to 4,194,304 scores. It assumes that `exp` of a number up to zero is between 0 and 1, which test/exp.sh tries on every such float.
- **The caches.** A cache never holds more positions than the window. It holds exactly the conversation's latest positions that fit, once each and in order, even after tokens are taken back. That holds for each key-value head of each layer.
- **Attention** over a cache is the mean of just the values that it holds, weighted by the softmax of their keys' scores.
- **A matrix product** is each row's dot product, with the same roundings however many tokens are fed at once.
- **A reply** ends at its first stop token, its first marker or `max_tokens`, whichever comes first, and says which it was. The conversation grows by `token_count`. All the text before the ending is written, with none of the marker, and no valid character is split between two writes. That's proved for a reply that doesn't fail, and goes by the package's own record of its writes.
- **Encoding.** The tokens that `encode` returns spell exactly its text, and each has at least one byte. So no text encodes to a control token, if the file gave that token no bytes.
- **Tokens.** One that `next` or `encode` returns is in the vocabulary. A prompt with a token that isn't is refused, and changes nothing. So is a reply with such a stop token.
- **Choosing a token.** `next` never returns a token that's banned or cut, and a reply that doesn't fail has no banned one. Greedy sampling takes the highest score after any bans and penalty, and the lowest such token in a tie. A sampler is refused just for the reasons under "Failures", in that order, and nothing then changes.
- **Controls.** The penalty lowers just the conversation's latest tokens, apart from exempt ones. Nothing outside the top K is chosen, and no cut removes the highest score.
- **Probabilities.** Within softmax's limits, they're finite and non-negative, and sum to one within 0.000001. They're exactly 0 for a token that's banned or cut, or that a greedy sampler wouldn't choose. Asking for them changes neither the conversation nor its logits.
- **Taking back.** A call that succeeds removes just the last `count` tokens, from the conversation, the caches and what the penalty sees. It's refused just in the cases under "How far back you can go", and never for the reply that has just ended, if that fits in the window. A refusal changes nothing, and nor does a count of 0. Its only other failure is `:overflow`.
- **No crashes.** No file can crash `load` or `Model.from_bytes`, and no text can crash `encode`. On any model that loads, `feed`, `next`, `generate`, `probabilities`, `take_back` and `reset` can't crash. A conversation's logits are always finite, and an `:overflow` from `feed`, `next` or `take_back` leaves it empty.
- **No heap.** `feed`, `next`, `probabilities`, `take_back` and `reset` never allocate or free memory. Nor does `generate`, if your writer doesn't.
- **No outside state.** `feed`, `next`, `probabilities`, `take_back` and `generate` reach nothing outside their arguments, such as a clock or the system's random numbers.

### Proving that your own code can't crash
Put `claim never panics` on your function, with no exceptions, and `stet release` proves it. That covers your writer too.

```stet
import io
import local/tinyformer { Sampler, Session, Stop, Token }

fn answer(edit session: Session, edit sampler: Sampler, prompt: [Token]) -> List<u8> {
  claim never panics

  session.feed(prompt)
  _ = session.next(edit sampler)
  var reply = List<u8>()
  _ = session.generate(edit sampler, Stop { max_tokens: 20 }, text => reply.extend(text))
  reply
}

fn main() {
  model = tinyformer.load(io.open("toy.tfmr"))
  var session = Session.new(model, window: 16), sampler = Sampler.greedy()
  io.write_stdout(answer(edit session, edit sampler, model.vocabulary.encode("ab")))
}
```

## What's only tested
Tests check each of these on examples, and no proof covers them.

- **Loading.** A file's weights and token texts are read back as they were written. Broken files are refused, and so is one that's rewritten while it's being loaded. Anything but a regular file is refused with that as the reason.
- **The logits are the right ones for the weights.** That includes working out each position's key and value, and giving attention the right queries at the right time. The logits agree with a plain double-precision transformer that has no cache, within 0.005 on small models, well past the window. They're the same to the last bit as an untuned engine's that takes one token at a time, however a prompt is split.
- **Overflow.** It only comes for the reasons under "Failures", and on the same prompts as in the untuned engine, even with extreme weights. One from `generate` leaves the conversation empty. That an overflow in `take_back` takes over ten billion weights is a hand calculation, which no test checks.
- **Softmax.** No probability is over 1, and softmax keeps its tolerance on a row that's too long for the proof.
- **A reply.** Its tokens are the ones that `next` would give. The writer gets nothing but the reply's text, and gets it as soon as it can be written. A reply that fails doesn't write what it had held back.
- **Encoding.** For both kinds of vocabulary, `encode` picks the same tokens and refuses the same texts as a plain version, and `find` agrees with one too.
- **Controls and probabilities.** With a temperature, the tokens that are left get the probabilities that it and the penalty call for, and are drawn that often. Those probabilities, and where top-p cuts, agree with a plain version of the controls that sorts, in double precision. Asking for probabilities changes no later token.
- **Tokens that were taken back have no effect on later logits.** This isn't proved because the call works out some keys, values and logits again. After any mix of feeding, producing and taking back, the logits and probabilities are a new session's to the last bit, before and after the window has slid.
- **A seed always gives the same tokens,** with the same weights, prompt and controls, and controls that lower and remove nothing change none. For eight shapes of awkward sizes, the tokens and logits are pinned, and are the same in builds with AVX-512, without it and with no vectors. The AVX-512 code only runs if the testing machine has it, and none of this has been run on arm64.
- **The controls add at most a quarter to a token's time.** slow/controls.sh tests that, and is run by hand.
- **The demo** encodes, prints and looks for exactly the bytes that it's given.
- **Another project can add the package,** release the examples above, and prove claims of its own from the package's. slow/importer.sh tests that, and is run by hand.
