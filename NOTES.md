# Notes

## Rules that must always hold
1. Softmax gives finite, non-negative numbers that sum to one within 0.000001.
2. The cache holds the most recent positions, in order, and never more of them than the window.
3. Once a session and a sampler are made, producing a token or a reply, asking for probabilities or taking tokens back never allocates or frees memory.
4. The same weights, prompt, controls and seed give the same tokens, and controls that lower and remove nothing are the same as none. Asking for probabilities changes neither the conversation nor any later token.
5. A file that has ever loaded still loads, and gives the same tokens for the same prompt bytes.
6. A file that breaks the layout, or a number that overflows, is reported, and never turns into a crash or made-up text.
7. A prompt's tokens spell exactly its text, and none of them is a token that has no bytes.
8. A reply ends at the first marker, and all the text before it is delivered unchanged, with none of the marker. No valid UTF-8 character is split between two writes.
9. A token that's banned or cut is never produced, whatever the seed or the rounding, and its probability is exactly 0.
10. `take_back` takes back all the tokens that it's asked to, and later logits, probabilities and tokens are those of a new session that was fed only the rest. Otherwise it fails and changes nothing. The one exception is an overflow, which resets the conversation, as it does everywhere.
11. The demo's prompt and marker are exactly the bytes that it was given, valid UTF-8 or not.

## Other rules
- A sampler's random numbers carry on from one reply to the next, and `reset` doesn't rewind them.
- A sampler keeps its own copy of its lists, so making, copying or dropping one may use the heap.
- If a sampler's banned or exempt list has several unknown tokens, the first in the list is reported.
- A token that's both banned and exempt is banned.
- Scores of 0 and -0 tie.
- No start token is added to a conversation for the caller.
- The whole of the token that completes a text marker stays in the conversation, though its text after the marker isn't written.
- A text marker is only looked for within one reply, and never in the prompt. An empty one is never found.
- The start of a character is written once the next byte rules it out, even if the marker holds that byte back.
- Text with a byte that has no token of its own can't be encoded, unless the vocabulary is built on characters and that byte's character has one.
- A window may be longer than the model's context length, though the model wasn't trained for that.
- A session's memory includes 4 bytes for each of the (layers + 2) × window tokens that `take_back` may need. `Session.new` also needs room for one more layer's caches, which is double for a model of one layer.
- The demo asks for no longer a window than its prompt and reply can fill.
- `load` notices a change to its file by the size or the time. It can't tell that a writer has paused, so save new weights under another name, and then rename them.
- A weights file has no checksum, so damage that leaves a weight finite isn't noticed.
