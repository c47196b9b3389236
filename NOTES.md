# Notes

## Open questions
None.

## Rules that must always hold
1. Softmax gives finite, non-negative numbers that sum to one within 0.000001.
2. The cache never holds more positions than the window.
3. The positions that the cache holds are the most recent ones, in order.
4. Once a session and a sampler are made, producing a token or a reply, asking for probabilities or taking tokens back never allocates or frees memory.
5. The same weights, prompt, controls and seed give the same tokens. Controls that lower and remove nothing give the same tokens as no controls.
6. A reply ends at the first marker, and all the text before it is delivered unchanged, with none of the marker. No valid UTF-8 character is split between two writes.
7. A file that breaks the layout, or a number that overflows, is reported, and never turns into a crash or made-up text.
8. A prompt's tokens spell exactly its text, and a file that has ever loaded still loads, and gives the same tokens for the same prompt bytes.
9. A token that's banned or cut is never produced, whatever the seed or the rounding, and its probability is exactly 0.
10. Asking for probabilities changes neither the conversation nor any later token.
11. Tokens that were taken back have no effect on later logits, probabilities or tokens, which are those of a new session that was fed only the rest.
12. `take_back` takes back all the tokens that it's asked to, or it fails and changes nothing. The one exception is an overflow, which resets the conversation, as it does everywhere.
13. The demo's prompt and marker are exactly the bytes that it was given, valid UTF-8 or not.
14. No text ever encodes to a token that has no bytes.

## Other rules
- Greedy sampling takes the lowest token when scores tie.
- A temperature has to be above zero. For zero, use the greedy sampler.
- A sampler's random numbers carry on from one reply to the next, and neither `reset` nor `take_back` rewinds them.
- An empty conversation can't be continued, even by a reply with a limit of 0, and no start token is added for the caller.
- If a sampler's banned or exempt list has several unknown tokens, the first in the list is reported.
- A token that's both banned and exempt is banned.
- A sampler keeps its own copy of its lists, so making, copying or dropping one may use the heap.
- Scores of 0 and -0 tie.
- Top-k and top-p make no difference to a greedy sampler, so the demo's `--top-k` and `--top-p` only matter with `--temperature`.
- Every token that's produced stays in the conversation until it's taken back, including a stop token, and the whole of the token that completes a text marker. Text after the marker in that token isn't written.
- A marker can be a token, text or both at once.
- A text marker is only looked for within one reply, and never in the prompt. An empty one is never found.
- The start of a character is written once the next byte rules it out, even if the marker holds that byte back.
- A window may be longer than the model's context length, though the model wasn't trained for that.
- A prompt's tokens share each pass over the weights, but they enter the cache and attend one at a time.
- The encoder is optional. A caller with another tokenizer can feed token numbers.
- Text with a byte that has no token of its own can't be encoded, unless the vocabulary is built on characters and that byte's character has one.
- A window's memory is set aside at once, with 4 bytes for each of the (layers + 2) × window tokens that `take_back` may need, and has no limit of its own. `Session.new` also needs room for one more layer's caches, which is double for a model of one layer. The demo asks for no more than its prompt and reply can fill.
- `load` refuses a file whose size or time changes while it's being read. It can't tell that a writer has paused, so save new weights under another name, and then rename them.
- A weights file has no checksum, so damage that leaves a weight finite isn't noticed.
