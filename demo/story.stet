// A model that's wired by hand to tell stories, so that the demo needs no download or training.
//
// It predicts each word from the two before it. The state has four parts: the current word, the
// previous word, the next word's scores, and a constant. One attention head fetches the previous
// word from the cache, and the feed-forward layer has a neuron for each pair of words in `lines`.

import tinyformer { Shape, Tensor }

const lines: List<Text> = [
  "the old fox sat by the river and sang to the moon .",
  "the old king walked to the river and lost his crown .",
  "the little owl flew to the moon and found his crown .",
  "the little fox walked to the castle and lost his way .",
  "the old owl sat by the castle and waited for the king .",
  "the little king flew to the sea and sang to the owl .",
  "the old king sat by the sea and waited for the moon .",
  "the little owl walked to the sea and found his way .",
]

// Each word is a token, with a space before it. So that text can be encoded, each start of a word
// and each letter is a token too, after the words.
const words: List<Text> = Set.of(lines.flat_map(line => line.words().map(word => " {word}"))).keys()
const pieces: List<List<u8>> = all_pieces()

// In `lines`, the words `previous` and `current` are followed by `next`.
data Rule { previous: Int, current: Int, next: Int }

const rules: List<Rule> = all_rules()

// The state has room for this many words in each part. The constant has the last part to itself.
const part = 32
const constant = 3 * part
const width = 4 * part

// The head compares positions with this many of its pairs. It carries the word in its values.
const clock_pairs = 16
const rotary_base = 10_000.0

pub fn story_file() -> List<u8> {
  shape = Shape {
    vocabulary_size: pieces.size,
    width,
    hidden_width: rules.size,
    layers: 1,
    heads: 1,
    key_value_heads: 1,
    context_length: 16,
    rotary_base: F32(rotary_base),
  }

  tinyformer.encode_model(shape, pieces, (tensor, row, column) => F32(weight(tensor, row, column)))
}

fn weight(tensor: Tensor, row: Int, column: Int) -> F64 {
  match tensor {
    :embedding => one_if(column == constant or (column == row and row < words.size))

    // These undo the norm's scaling, for a state with two ones in it and then with three.
    :layer(_, :attention_norm) => (2.0 / F64(width)).sqrt()
    :layer(_, :feed_forward_norm) => (3.0 / F64(width)).sqrt()

    // Every key is the same until it's rotated, and each query is that key turned back one step.
    :layer(_, :key) => 10.0 * one_if(column == constant and row < 2 * clock_pairs and row % 2 == 0)
    :layer(_, :query) => {
      step = rotary_base.pow(-F64(row - row % 2) / F64(width))
      turned_back = if row % 2 == 0 { step.cos() } else { -step.sin() }
      10.0 * turned_back * one_if(column == constant and row < 2 * clock_pairs)
    }
    :layer(_, :value) => one_if(row == column and row < part)
    :layer(_, :attention_output) => one_if(row == part + column and column < part)

    // A gate opens only if both of its words are there.
    :layer(_, :gate) => {
      is_input = column == rules[row].current or column == part + rules[row].previous
      40.0 * one_if(is_input) - 60.0 * one_if(column == constant)
    }
    :layer(_, :up) => 0.05 * one_if(column == constant)
    :layer(_, :down) => one_if(row == 2 * part + rules[column].next)

    // After a pair that it doesn't know, only the constant counts, and that ends the sentence.
    :final_norm => 1.0
    :output if row >= words.size => 0.0
    :output => 8.0 * one_if(column == 2 * part + row)
      + 2.0 * one_if(column == constant and words[row] == " .")
  }
}

fn one_if(condition: Bool) -> F64 {
  if condition { 1.0 } else { 0.0 }
}

fn all_pieces() -> List<List<u8>> {
  var found = Set.of(words.map(word => copy word.bytes))
  for word in words {
    for size in 1..word.size { found.add(copy word.bytes[..size]) }
  }

  for letter in "abcdefghijklmnopqrstuvwxyz.".bytes { found.add([letter]) }
  found.keys()
}

fn all_rules() -> List<Rule> {
  // A sentence follows the end of any other, or starts the conversation. There the head has nothing
  // to fetch but the first word itself.
  the = token_of("the")
  period = token_of(".")
  var found = Set<Rule>()
  for token in 0..words.size {
    found.add(Rule { previous: token, current: period, next: the })
  }

  for line in lines {
    tokens = [period] + line.words().map(word => token_of(word))
    found.add(Rule { previous: the, current: the, next: tokens[2] })
    for at in 2..tokens.size {
      found.add(Rule { previous: tokens[at - 2], current: tokens[at - 1], next: tokens[at] })
    }
  }

  found.keys()
}

fn token_of(word: Str) -> Int { words.find(" {word}") else panic("every word is in `words`") }
