// Repeatable chance. The same jar, tended in the same way, always grows the same picture.

// Rates and odds are counted in parts of this.
pub const certain = 4096

pub type Rate = Int where 0 <= it <= certain
pub type Luck = Int where 0 <= it < certain

// Scrambles a seed and a number into a new seed.
pub fn mix(seed: u32, number: Int) -> u32 {
  var bits = seed +% (u32.wrap(number) *% 0x9e3779b1)
  bits = (bits ^ (bits >> 16)) *% 0x21f0aaad
  bits = (bits ^ (bits >> 15)) *% 0x735a2d97
  bits ^ (bits >> 15)
}

pub fn roll(seed: u32, number: Int) -> Luck { Int(mix(seed, number) >> 20) }

// A share of an amount, in whole units. Luck decides whether a fraction is rounded up or down, so
// that even a slow rate moves a small amount in the end.
pub fn Luck.share(self, amount: Size, rate: Rate) -> Size {
  claim result <= amount

  (amount * rate + self) / certain
}

test "over every roll, a share averages exactly its rate" (amount: u16, rate: Rate) {
  var total = 0
  for luck in 0..certain { total += Luck(luck).share(amount, rate) }
  expect total == Int(amount) * rate
}

test "rolls are spread evenly" (seed: u32) {
  var lows = 0
  for number in 0..4000 {
    if roll(seed, number) < certain / 4 { lows += 1 }
  }

  expect 800 < lows < 1200
}
