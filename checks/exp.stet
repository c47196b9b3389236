// Tries the one fact that softmax's proof takes for granted, on every float that it's about: if
// x <= 0, then exp(x) is between 0 and 1.

import error

const block_size = 4096

// These have a sign bit, so they run from -0 down to minus infinity.
const first_bits = 0x8000_0000
const last_bits = 0xff80_0000

simd fn are_fractions(start: u32, edit powers: [F32]) -> Bool {
  for at, edit power in powers { power = F32.from_bits(start +% u32.wrap(at)) }
  for edit power in powers { power = power.exp() }

  var exceptions: u32 = 0
  for power in powers {
    exceptions |= if power >= 0.0 and power <= 1.0 { 0 } else { 1 }
  }

  exceptions == 0
}

fn main() {
  var powers = [F32(0); block_size]
  if not are_fractions(0, edit powers[..1]) { fail error.other("exp(0) isn't between 0 and 1") }
  for start in first_bits..=last_bits by block_size {
    if not are_fractions(u32(start), edit powers[..min(block_size, last_bits + 1 - start)]) {
      fail error.other("exp isn't between 0 and 1 just below {F32.from_bits(u32(start))}")
    }
  }
}
