# Notes

## Open questions
- **Which transformer?** SPEC.md names only attention and feed-forward layers. This runs the Llama design (RMS norm, rotary positions, grouped key-value heads and a gated SiLU feed-forward), since most small published models use it, and rotary positions let a window slide without recomputing the cache.
- **Who turns text into tokens?** SPEC.md doesn't say. The weights file carries its vocabulary, and the package has a byte-pair encoder for it. A caller with another tokenizer can feed token numbers.
- **Is a marker a token or text?** It can be either, or both at once.

## Rules that must always hold
1. Softmax gives finite, non-negative numbers that sum to one within 0.000001.
2. The cache never holds more positions than the window.
3. The positions that the cache holds are the most recent ones, in order.
4. Once a session is made, producing a token never allocates or frees memory.
5. The same weights, prompt and seed give the same tokens.
6. A reply ends at the first marker, and all the text before it is delivered, with none of the marker.
7. A broken file or an overflow is reported, and never turns into a crash or made-up text.
