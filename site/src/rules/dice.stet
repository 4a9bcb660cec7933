// Random numbers for the sand, which needs millions of them a second. This is Marsaglia's xorshift,
// whose 32-bit steps are much cheaper in a browser than the 64-bit ones of `random`.

pub type Dice { state: u32 }

// A state of zero would never change.
pub fn Dice.new(seed: u32) -> Dice { Dice { state: (seed *% 2654435761) | 1 } }

// A number from 0 up to 1.
pub fn Dice.roll(edit self) -> F64 {
  @state ^= @state <<% 13
  @state ^= @state >> 17
  @state ^= @state <<% 5
  F64(@state) / 4294967296.0
}

// A number between -1 and 1, which is likeliest to be near 0.
pub fn Dice.wobble(edit self) -> F64 { @roll() - @roll() }

pub fn Dice.byte(edit self) -> u8 { u8((256.0 * @roll()).to_int_clamped(0, 255)) }
