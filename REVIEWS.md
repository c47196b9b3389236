# Reviews

## 2027-01-07, at a29676f
**No bug was found.**

### What was tried
A throwaway caller ran the package on files that were written from README.md's layout. Its answers were compared with plain versions in Python.
- **Taking back.** 600 models of 1 to 7 layers, with windows of 1 to 70, had 13,000 counts taken back or refused, at the edges of the window and of the limit. Each refusal followed README.md's rule, and the logits and probabilities were always a new session's, to the last bit.
- **Logits** were within 0.0001 of a transformer with no cache, before and after the window slid.
- **Controls.** 6,000 mixes, with many ties, signed zeros, extreme temperatures and penalties, and up to 32,000 tokens, gave the right cuts and probabilities. The first draws of 20,000 neighboring seeds followed their probabilities.
- **Text.** 8,000 texts in both kinds of vocabulary, and 8,000 replies with markers, stop tokens, empty pieces and broken UTF-8, were all right. Encoding 5 MB of one letter took 6 s, and a marker of 100 KB added 2 s to a reply of 1 MB.
- **Files.** A small one was cut at every length, doubled, and had each bit of its header and vocabulary flipped, and nothing crashed. A link loads, and a pipe or a folder is refused. In 300 loads of a file that was being replaced or rewritten, each gave one version's reply or an error.
- The benchmarks' times and memory are about as README.md says. slow/importer.sh and slow/controls.sh pass.

### For the owner to decide
Each of these was seen, and could hurt a user, but breaks no stated rule.
1. **Should a long chat be able to take back a reply that's longer than the window?** With the benchmark's model and a window of 512, feed 4,000 tokens and produce 513. Taking back 513 is refused. The ticket's case for this call is another try at a reply, so the caller still has to keep every token.
2. **Should tokens that were taken back count toward that limit?** With one layer and a window of 8, feed 20 tokens. Taking back 4 succeeds. But if 5 more are first fed and taken back, taking back 4 is refused. The ticket says that the session "then behaves as a new one". NOTES.md has this and the last as its first open question.
3. **Is taking back fast enough for dropping a marker after every reply?** With the benchmark's model, in a chat of nine windows, taking back one token took 0.25 s with a window of 512, 2 s with 2,048 and 8 s with 4,096. Before the window slid, it took 3 ms.
4. **Should README.md tell a file's writer to give control tokens no bytes?** Only a comment in the code mentions it. If tokens 1 and 2 are spelled `<s>` and `</s>`, and `</` and `s>` are merges, the text `<s>x</s>` encodes as 1, `x`, 2. So a user's text can start or end a turn. With empty pieces for those two, it's encoded as ordinary text.

These are already settled as rules, and are listed only because they can still hurt:
- A file with one damaged weight loads, and so does one that's half of one version and half of another, as a paused writer leaves it. Each gave different tokens with no warning.
- One token that overflows loses the whole conversation, and can't be taken back.
- A reply that ends inside a character writes bytes that aren't valid UTF-8, such as a lone E4.
- A window that's too large for memory, such as 2^32 - 1, stops the program.

## 2027-01-07, again, at adc8b7c
**One small bug was found, in the demo.** None was found in the package itself.

### The demo changes a prompt or a marker that isn't valid UTF-8
A user can get such a prompt from a Latin-1 file, or by continuing a reply of the demo's own that ended inside a character.

Make model.tfmr by the example under README.md's "The weights file", with the pieces `[[0xe4], ['a']]`. `tmp/demo a --model model.tfmr --tokens 1` then prints 61 E4, which is right. tmp/model.tfmr is bench/chat.stet's, and has a token for every byte. The arguments are for bash, and outputs are in hex, without their last newline.

| The demo's arguments | The right answer | What it did |
|-|-|-|
| `$'caf\xe9' --model tmp/model.tfmr --tokens 0` | 63 61 66 E9 | It printed 63 61 66 F4 8F BB A9, with no warning, and exited with 0. |
| `$'a\xe4' --model model.tfmr --tokens 1` | 61 E4 E4 | It failed with "the model has no token for byte 244, at offset 1". The prompt has no such byte. |
| `a --model model.tfmr --tokens 3 --stop $'\xe4'` | 61 | It ran past the marker, and printed 61 E4 E4 E4. |

NOTES.md's rule 8 says that a prompt's tokens spell exactly its text, and rule 6 that a reply ends at the first marker. The package's `encode` takes the second prompt, and gives [1, 0]. Refusing these arguments as not UTF-8 would be fair too.

### What else was tried
This review kept to what the last one left out.
- **Other projects.** Six new ones that add the package were released, each with `claim never panics` around a different mix of calls. `stet prove deps` passes there.
- **Callers.** A writer that fails to end a reply early, one that feeds a copy of the session, and taking back in a copy all worked. 32 tasks that shared a model gave the replies that they give alone.
- **Length and depth.** After 40 million tokens, the logits were within 0.01% of those for the same last tokens in a short conversation. Taking back a window was still exact there, and in models of 12, 32 and 100 layers.
- **Extreme numbers.** 600 models had subnormal or huge weights, rows of zeros, and the lowest or highest epsilon and rotary base. Three kinds of build agreed to the last bit. They matched a plain transformer, and overflowed just when it did, with one exception: a rotary base of 1e-32 or less, with heads of 4, gives `:overflow` by the second token. No trained model has such a base, and the failure is reported.
- **Writing a file.** `encode_model` rounded 380,000 weights correctly, at and beside the half floats and the ties between them. It refused 65,520, infinity and NaN, and named the right place.
- **Time and memory.** The benchmark's chat has the same text as before the last ticket, and takes about as long. Windows that are powers of two or mostly empty, sharp attention and extreme temperatures caused no large slowdown. 50,000 turns with taking back had no more page faults or system calls for memory than one.
- **The demo's numbers** were tried at and past their limits, and it streams through a pipe.

There's nothing new for the owner to decide.
