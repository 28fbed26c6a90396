// Mixes the contexts' predictions, and learns which to trust.
//
// This is Bayes' rule with a fixed share: each round multiplies a context's weight by the chance
// that it gave the real move, so the weights follow the evidence with no learning rate to tune.
import ./contexts { lanes, rows }

// Each context's chance that the next move is heads.
pub type Chances = [[F32; lanes]; rows]

// This much of the weight is dealt out evenly after each round. No context can then fall so far
// behind that it couldn't take over within a few rounds, once the player changes their ways.
const shared_part = F32(0.004)
const even_weight = F32(1.0) / F32(contexts.count)

pub type Mixer {
  // These add up to 1.
  weights: [[F32; lanes]; rows] = [[even_weight; lanes]; rows],
}

pub fn Mixer.new() -> Mixer { Mixer {} }

// Returns a number that's above 0 if heads is likelier, and exactly 0 if no context has an opinion.
pub inline fn Mixer.lean(self, chances: Chances) -> F32 {
  var scratch = copy self
  scratch.lean_and_learn(chances, true)
}

// No chance may be 0 or 1.
pub inline fn Mixer.learn(edit self, chances: Chances, was_heads: Bool) {
  _ = @lean_and_learn(chances, was_heads)
}

// Returns the lean from before the move, which has no part in it, and learns from the move. Doing
// both at once lets their two sums share a vector.
pub inline fn Mixer.lean_and_learn(edit self, chances: Chances, was_heads: Bool) -> F32 {
  claim identical(result, (old self).blind_lean(chances))

  // For tails this gives the negative of each chance. Scaling by their total takes the sign off.
  offset = [F32(1), F32(0)][Int(was_heads)]
  var leans = [[F32(0); lanes]; rows], earned = [[F32(0); lanes]; rows]
  for row in 0..rows {
    for lane in 0..lanes {
      leans[row][lane] = @weights[row][lane] * (chances[row][lane] - 0.5)
      earned[row][lane] = @weights[row][lane] * (chances[row][lane] - offset)
    }
  }

  (lean, all_earned) = totals(leans, earned)
  scale = (1.0 - shared_part) / all_earned
  for row in 0..rows {
    for lane in 0..lanes {
      @weights[row][lane] = earned[row][lane] * scale + shared_part * even_weight
    }
  }

  lean
}

pub spec fn Mixer.after(self, chances: Chances, was_heads: Bool) -> Mixer {
  var next = self
  _ = next.lean_and_learn(chances, was_heads)
  next
}

// The lean, worked out with no move in sight.
spec fn Mixer.blind_lean(self, chances: Chances) -> F32 {
  opaque
  var sum = @lane_lean(chances, 0)
  for lane in 1..lanes { sum += @lane_lean(chances, lane) }
  sum
}

spec fn Mixer.lane_lean(self, chances: Chances, lane: Int) -> F32 {
  require 0 <= lane < lanes

  @weights[0][lane] * (chances[0][lane] - 0.5)
    + @weights[1][lane] * (chances[1][lane] - 0.5)
    + @weights[2][lane] * (chances[2][lane] - 0.5)
}

// Adds up two tables, in the first two lanes of a vector. Each has its rows added together, and
// then its lanes from left to right. Any other order would round differently, and change some
// guesses.
inline fn totals(first: [[F32; lanes]; rows], second: [[F32; lanes]; rows]) -> (F32, F32) {
  var x = [F32(0); lanes], y = [F32(0); lanes]
  for lane in 0..lanes { x[lane] = first[0][lane] + first[1][lane] + first[2][lane] }
  for lane in 0..lanes {
    y[lane] = second[0][lane] + second[1][lane] + second[2][lane]
  }

  var sums = [x[0], y[0], x[1], y[1]]
  add_pair(edit sums, upper_pair(sums))
  add_pairs(edit sums, [x[2], y[2], x[3], y[3]])
  add_pairs(edit sums, [x[4], y[4], x[5], y[5]])
  add_pairs(edit sums, [x[6], y[6], x[7], y[7]])
  (sums[0], sums[1])
}

inline fn add_pairs(edit sums: [F32; 4], pairs: [F32; 4]) {
  add_pair(edit sums, pairs)
  add_pair(edit sums, upper_pair(pairs))
}

inline fn add_pair(edit sums: [F32; 4], pairs: [F32; 4]) {
  for k in 0..4 { sums[k] += pairs[k] }
}

inline fn upper_pair(pairs: [F32; 4]) -> [F32; 4] { [pairs[2], pairs[3], pairs[2], pairs[3]] }

// Each context's weight, added up over the game. One round's weights are too jumpy to report.
pub type Trust { pub readonly totals: [F64; contexts.count] = [0.0; contexts.count] }

pub fn Trust.new() -> Trust { Trust {} }

// Takes the mixer as it was after each of some rounds.
pub simd fn Trust.add(edit self, mixers: [Mixer]) {
  var sums = @totals
  for mixer in mixers {
    for row in 0..rows {
      for lane in 0..lanes { sums[lanes * row + lane] += F64(mixer.weights[row][lane]) }
    }
  }

  @totals = sums
}
