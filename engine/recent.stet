// A conversation's latest tokens, in a ring as long as its window.

import ./matrix { Count }
import ./vocabulary { Token }

pub type Recent {
  slots: List<Token>,
  next_slot: Size,
  pub readonly size: Size,
  pub readonly history: ProofOnly<List<Token>>,  // every token since the last clear
}
  claim @next_slot < @slots.size and @size == min(@history.size, @slots.size)
  claim every age in 0..@size { @slots[@slot_of(age)] == @history[@history.size - 1 - age] }
  claim every method { @window() == (old self).window() }

pub fn Recent.new(window: Count) -> Recent {
  claim result.window() == window and result.history.size == 0

  Recent { slots: List.filled(window, Token(0)), next_slot: 0, size: 0, history: proof_only([]) }
}

pub spec fn Recent.window(self) -> Int { @slots.size }

// The tokens that it holds, from the oldest.
pub spec fn Recent.tokens(self) -> [Token] { @history[@history.size - @size..] }

// Adds tokens, and drops the oldest of those that no longer fit.
pub fn Recent.extend(edit self, tokens: [Token]) {
  claim never panics
  claim @history == old @history + tokens

  for token in tokens {
    @slots[@next_slot] = token
    @next_slot = if @next_slot + 1 == @slots.size { 0 } else { @next_slot + 1 }
    @size = min(@size + 1, @slots.size)
    @history = proof_only(@history + [token])
  }
}

// Removes the newest tokens. That's only possible until one has been dropped.
pub fn Recent.take_back(edit self, count: Size) {
  proved require count <= @history.size <= @window()

  claim never panics
  claim @history == (old @history)[..old @history.size - count]

  if count > 0 { @next_slot = @slot_of(count - 1) }
  @size -= count
  @history = proof_only(@history[..@history.size - count])
}

pub fn Recent.clear(edit self) {
  claim @history.size == 0

  @size = 0
  @history = proof_only([])
}

// Returns the token that has had `age` others after it.
pub fn Recent.get(self, age: Size) -> Token {
  require age < @size

  claim result == @history[@history.size - 1 - age]

  @slots[@slot_of(age)]
}

fn Recent.slot_of(self, age: Size) -> Int {
  if age < @next_slot { @next_slot - 1 - age } else { @next_slot - 1 - age + @slots.size }
}
