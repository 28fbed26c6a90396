// Mixes the contexts' predictions, and learns which to trust.
//
// This is Bayes' rule with a fixed share: each round multiplies a context's weight by the chance
// that it gave the real move, so the weights follow the evidence with no learning rate to tune.
import ./contexts

// Each context's chance that the next move is heads.
pub type Chances = [F32; contexts.count]

// This much of the weight is dealt out evenly after each round. No context can then fall so far
// behind that it couldn't take over within a few rounds, once the player changes their ways.
const shared_part = F32(0.004)
const even_weight = F32(1.0) / F32(contexts.count)

pub type Mixer {
  // These add up to 1.
  weights: [F32; contexts.count] = [even_weight; contexts.count],
  // Each context's weight, added up over the game. One round's weights are too jumpy to report.
  pub readonly trust: [F64; contexts.count] = [0.0; contexts.count],
}

pub fn Mixer.new() -> Mixer { Mixer {} }

// Returns a number that's above 0 if heads is likelier, and exactly 0 if no context has an opinion.
pub inline fn Mixer.lean(self, chances: Chances) -> F32 {
  var leans = [F32(0); contexts.count]
  for i in 0..contexts.count { leans[i] = @weights[i] * (chances[i] - 0.5) }
  total(leans)
}

// No chance may be 0 or 1.
pub inline fn Mixer.learn(edit self, chances: Chances, was_heads: Bool) {
  var earned = [F32(0); contexts.count]
  for i in 0..contexts.count {
    earned[i] = @weights[i] * if was_heads { chances[i] } else { 1.0 - chances[i] }
  }

  scale = (1.0 - shared_part) / total(earned)
  for i in 0..contexts.count { @weights[i] = earned[i] * scale + shared_part * even_weight }
  for i in 0..contexts.count { @trust[i] += F64(@weights[i]) }
}

// Adds three vectors of eight first, since the compiler may not reorder a sum of floats.
inline fn total(values: [F32; contexts.count]) -> F32 {
  var lanes = [F32(0); 8]
  for i in 0..8 { lanes[i] = values[i] + values[i + 8] + values[i + 16] }
  var sum = F32(0)
  for lane in lanes { sum += lane }
  sum
}
