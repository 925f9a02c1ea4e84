// Chance that repeats. The same seed and occasion always give the same rolls, so a jar turns out
// the same whether it's watched or left alone.
//
// This is Mulberry32, which needs only 32-bit arithmetic. That's quick in a browser, and a year of
// a jar's life takes millions of rolls.
pub type Dice { state: u32 }

// Rates and odds are in parts per this many.
pub const certain = 100_000

pub fn Dice.new(seed: u32, occasion: Int) -> Dice {
  Dice { state: scramble(seed ^ scramble(u32.wrap(occasion) *% 0x9e3779b9)) }
}

fn scramble(bits: u32) -> u32 {
  once = (bits ^ (bits >> 15)) *% (bits | 1)
  twice = once ^ (once +% (once ^ (once >> 7)) *% (once | 61))
  twice ^ (twice >> 14)
}

// These two let a claim say which roll decided something.
pub spec fn Dice.rolled(self) -> Dice { Dice { state: @state +% 0x6d2b79f5 } }

pub spec fn Dice.next_roll(self) -> Int {
  opaque

  claim result >= 0

  Int(scramble(@rolled().state))
}

pub fn Dice.below(edit self, sides: Int) -> Int {
  require sides > 0
  claim 0 <= result < sides
  claim result == (old self).next_roll() % sides and self == (old self).rolled()

  @state = @state +% 0x6d2b79f5
  Int(scramble(@state)) % sides
}

pub fn Dice.happens(edit self, odds: Int) -> Bool { @below(certain) < odds }

// A share of an amount, in whole units. A fraction of a unit becomes the chance of a whole one, so
// slow processes still happen, at the right rate on average.
pub fn Dice.share(edit self, amount: Int, rate: Int) -> Int {
  if amount == 0 { return 0 }
  (amount * rate + @below(certain)) / certain
}
