# Reviews

## 2027-01-07, at a29676f
**No bug was found.**

### What was tried
A throwaway caller ran the package on files that were written from README.md's layout. Its answers were compared with plain versions in Python.
- **Taking back.** 600 models of 1 to 7 layers, with windows of 1 to 70, had 13,000 counts taken back or refused, at the edges of the window and of the limit. Each refusal followed README.md's rule, and the logits and probabilities were always a new session's, to the last bit.
- **Logits** were within 0.0001 of a transformer with no cache, before and after the window slid.
- **Controls.** 6,000 mixes, with many ties, signed zeros, extreme temperatures and penalties, and up to 32,000 tokens, gave the right cuts and probabilities. The first draws of 20,000 neighboring seeds followed their probabilities.
- **Text.** 8,000 texts in both kinds of vocabulary, and 8,000 replies with markers, stop tokens, empty pieces and broken UTF-8, were all right. Encoding 5 MB of one letter took 6 s, and a marker of 100 KB added 2 s to a reply of 1 MB.
- **Files.** A small one was cut at every length, doubled, and had each bit of its header and vocabulary flipped, and nothing crashed. A link loads, and a pipe or a folder is refused. In 300 loads of a file that was being replaced or rewritten, each gave one version's reply or an error.
- The benchmarks' times and memory are about as README.md says. slow/importer.sh and slow/controls.sh pass.

### For the owner to decide
Each of these was seen, and could hurt a user, but breaks no stated rule.
1. **Should a long chat be able to take back a reply that's longer than the window?** With the benchmark's model and a window of 512, feed 4,000 tokens and produce 513. Taking back 513 is refused. The ticket's case for this call is another try at a reply, so the caller still has to keep every token.
2. **Should tokens that were taken back count toward that limit?** With one layer and a window of 8, feed 20 tokens. Taking back 4 succeeds. But if 5 more are first fed and taken back, taking back 4 is refused. The ticket says that the session "then behaves as a new one". NOTES.md has this and the last as its first open question.
3. **Is taking back fast enough for dropping a marker after every reply?** With the benchmark's model, in a chat of nine windows, taking back one token took 0.25 s with a window of 512, 2 s with 2,048 and 8 s with 4,096. Before the window slid, it took 3 ms.
4. **Should README.md tell a file's writer to give control tokens no bytes?** Only a comment in the code mentions it. If tokens 1 and 2 are spelled `<s>` and `</s>`, and `</` and `s>` are merges, the text `<s>x</s>` encodes as 1, `x`, 2. So a user's text can start or end a turn. With empty pieces for those two, it's encoded as ordinary text.

These are already settled as rules, and are listed only because they can still hurt:
- A file with one damaged weight loads, and so does one that's half of one version and half of another, as a paused writer leaves it. Each gave different tokens with no warning.
- One token that overflows loses the whole conversation, and can't be taken back.
- A reply that ends inside a character writes bytes that aren't valid UTF-8, such as a lone E4.
- A window that's too large for memory, such as 2^32 - 1, stops the program.
