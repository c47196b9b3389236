# Notes

## Open questions
- **Should a weights file have a checksum?** One of the right size whose second half is zeros, as an unfinished download can be, loads and gives nonsense. A checksum would need a version 2 of the layout.
- **Should a window's memory be taken at once, or as it fills?** It's taken at once, so a window that's too large ends the program in `Session.new`, and not during a reply. That also needs room for one more layer's caches, which is double for a model of one layer. Taking it as it fills would make a long window nearly free until it's used.
- **Should an overflow lose the conversation?** It's reset, and the reply's held-back text is dropped, so a caller who wants to carry on has to keep the tokens and feed them again. Undoing just that call would need a copy of the positions that it drops.
- **May it use several cores?** It uses one. A parallel loop allocates when it starts its threads, and Stet refuses one under `claim never allocates`, so it would cost rule 4. In a trial that only read the weights, four cores were a little over twice as fast.
- **Does "one token at a time" cover a prompt?** I took it to be about the results. A prompt's tokens share each pass over the weights, but they enter the cache and attend one at a time, and every logit is what it would have been.
- **Which transformer?** SPEC.md names only attention and feed-forward layers. This runs the Llama design (RMS norm, rotary positions, grouped key-value heads and a gated SiLU feed-forward), since most small published models use it, and rotary positions let a window slide without recomputing the cache.
- **Who turns text into tokens?** SPEC.md doesn't say. The weights file carries its vocabulary, and the package has a byte-pair encoder for it. A caller with another tokenizer can feed token numbers.
- **Is a marker a token or text?** It can be either, or both at once.

## Rules that must always hold
1. Softmax gives finite, non-negative numbers that sum to one within 0.000001.
2. The cache never holds more positions than the window.
3. The positions that the cache holds are the most recent ones, in order.
4. Once a session is made, producing a token or a reply never allocates or frees memory.
5. The same weights, prompt and seed give the same tokens.
6. A reply ends at the first marker, and all the text before it is delivered unchanged, with none of the marker. No valid UTF-8 character is split between two writes.
7. A file that breaks the layout, or a number that overflows, is reported, and never turns into a crash or made-up text.
8. A prompt's tokens spell exactly its text, and a file that has ever loaded keeps giving the same tokens.

## Other rules
- Greedy sampling takes the lowest token when scores tie.
- A temperature has to be above zero. For zero, use the greedy sampler.
- A sampler's random numbers carry on from one reply to the next, and `reset` doesn't rewind them.
- An empty conversation can't be continued, and no start token is added for the caller.
- Every token that's produced stays in the conversation, including a stop token, and the whole of the token that completes a text marker. Text after the marker in that token isn't written.
- A text marker is only looked for within one reply, and never in the prompt. An empty one is never found.
- The start of a character is written once the next byte rules it out, even if the marker holds that byte back.
- A window may be longer than the model's context length, though the model wasn't trained for that.
- Text with a byte that has no token of its own can't be encoded, unless the vocabulary is built on characters and that byte's character has one.
- A window's memory is set aside at once, and has no limit of its own. The demo asks for no more than its prompt and reply can fill.
- `load` refuses a file whose size or time changes while it's being read, and a pipe. It can't tell that a writer has paused, so save new weights under another name, and then rename them.
- A weights file has no checksum, so damage that leaves a weight finite isn't noticed.
