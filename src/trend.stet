// Whether a habit has clearly changed.
import big { Integer }
import ./recount

pub type Trend = fading | growing

const fewest_chances = 10

// The habit was followed a of m times earlier, and b of n in the latest sitting. A change is clear
// if the two shares are over two standard deviations apart.
pub fn between(a: Int, m: Int, b: Int, n: Int) -> Trend? {
  require 0 <= a <= m, 0 <= b <= n
  claim (result is not none) == recount.is_clear_change(a, m, b, n)

  // Nobody is told that a habit went the way that it didn't.
  claim if result == :fading { b * m < a * n }
  claim if result == :growing { b * m > a * n }

  if m < fewest_chances or n < fewest_chances { return none }

  // These products can overflow an i128 in a game of 80 million rounds.
  drop = Integer.from_i128(i128(a) * n - i128(b) * m)
  change = drop.mul(drop).mul_int(m + n)
  luck = Integer.from_int(4).mul_int(m).mul_int(n).mul_int(a + b).mul_int(m + n - a - b)
  if change.compare(luck) <= 0 { return none }
  if drop.sign() > 0 { :fading } else { :growing }
}

test "a clear change has a direction" {
  expect between(100, 124, 45, 80) == :fading and between(124, 173, 69, 70) == :growing
  expect between(20, 22, 9, 10) is none
  expect between(10, 10, 10, 10) is none and between(0, 10, 0, 10) is none
}

test "each side needs ten chances" {
  expect between(10, 10, 0, 10) == :fading
  expect between(9, 9, 0, 1000) is none and between(0, 1000, 9, 9) is none
}

test "a change of exactly two standard deviations isn't clear" {
  expect between(30, 50, 20, 50) is none and between(31, 50, 20, 50) == :fading
}

test "a huge game overflows nothing" {
  half = 1_000_000_000_000
  expect between(half, half, 0, half) == :fading
  expect between(half / 2, half, half / 2 + 1000, half) is none
}
