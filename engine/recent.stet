// A conversation's latest tokens, in a ring. It holds those in the window, and can hold older ones
// for when some are taken back.

import ./count { Count }
import ./vocabulary { Token }

// This is a spec type because a history has no limit, and a bare Int in a `ProofOnly` has 64 bits.
spec data Peak { size: Int }

pub type Recent {
  slots: List<Token>,
  next_slot: Size,
  pub readonly window: Count,
  pub readonly held: Size,
  pub readonly history: ProofOnly<List<Token>>,  // every token since the last clear
  peak: ProofOnly<Peak>,
}
  claim @next_slot < @slots.size and @window <= @slots.size

  // A token is only lost when a newer one takes its slot, and never while it's in the window.
  claim @history.size <= @longest() and @held == @history.size - max(@longest() - @slots.size, 0)
  claim @held >= min(@history.size, @window) and (@history.size > 0 or @longest() == 0)
  claim every age in 0..@held { @slots[@slot_of(age)] == @history[@history.size - 1 - age] }
  claim every method {
    @window == old @window and @capacity() == (old self).capacity()
  }

// `older` is how many tokens it has room for, beyond the window.
pub fn Recent.new(window: Count, older: Size) -> Recent {
  claim result.window == window and result.capacity() == window + older and result.longest() == 0

  Recent {
    slots: List.filled(window + older, Token(0)),
    next_slot: 0,
    window,
    held: 0,
    history: proof_only([]),
    peak: proof_only(Peak { size: 0 }),
  }
}

pub spec fn Recent.capacity(self) -> Int { @slots.size }

// The most tokens that the history has had.
pub spec fn Recent.longest(self) -> Int { @peak.size }

// How many tokens are in the window.
pub fn Recent.size(self) -> Size { min(@held, @window) }

// The tokens in the window, from the oldest.
pub spec fn Recent.tokens(self) -> [Token] { @history[@history.size - @size()..] }

// Adds tokens, and drops the oldest of those that no longer fit.
pub fn Recent.extend(edit self, tokens: [Token]) {
  claim never panics
  claim @history == old @history + tokens and @longest() == max((old self).longest(), @history.size)

  for token in tokens {
    @slots[@next_slot] = token
    @next_slot = if @next_slot + 1 == @slots.size { 0 } else { @next_slot + 1 }
    @held = min(@held + 1, @slots.size)
    @history = proof_only(@history + [token])
    @peak = proof_only(Peak { size: max(@peak.size, @history.size) })
  }
}

// Removes the newest tokens, but not all. It has to hold all those that are then in the window.
pub fn Recent.take_back(edit self, count: Size) {
  proved require 0 < count < @history.size, @held - count >= min(@history.size - count, @window)

  claim never panics
  claim @history == (old @history)[..old @history.size - count]
    and @longest() == (old self).longest()

  @next_slot = @slot_of(count - 1)
  @held -= count
  @history = proof_only(@history[..@history.size - count])
}

pub fn Recent.clear(edit self) {
  claim @longest() == 0

  @held = 0
  @history = proof_only([])
  @peak = proof_only(Peak { size: 0 })
}

// Returns the token that has had `age` others after it.
pub fn Recent.get(self, age: Size) -> Token {
  require age < @held

  claim result == @history[@history.size - 1 - age]

  @slots[@slot_of(age)]
}

// Turns the ring if the newest `count` tokens wrap round it, so that `latest` can return them.
pub fn Recent.line_up(edit self, count: Size) {
  proved require count <= @held

  claim never panics
  claim count <= @end() and @held == old @held
  claim @history == old @history and @longest() == (old self).longest()

  if count <= @end() { return }
  @slots.rotate_left(@next_slot)
  @next_slot = 0
}

// Returns the newest `count` tokens, from the oldest.
pub fn Recent.latest(self, count: Size) -> [Token] {
  proved require count <= @held, count <= @end()

  claim never panics
  claim result == @history[@history.size - count..]

  @slots[@end() - count..@end()]
}

// Where the newest token's slot ends.
pub fn Recent.end(self) -> Size {
  if @next_slot == 0 { @slots.size } else { @next_slot }
}

fn Recent.slot_of(self, age: Size) -> Int {
  if age < @next_slot { @next_slot - 1 - age } else { @next_slot - 1 - age + @slots.size }
}
