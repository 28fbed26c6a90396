// One context is fairly sure of heads, and all the others of tails.
fn lone_voice(context: Int) -> Chances {
  var chances = [[F32(0.2); lanes]; rows]
  chances[context / lanes][context % lanes] = 0.8
  chances
}

test "a new mixer has no opinion of its own" {
  expect Mixer.new().lean([[0.5; lanes]; rows]) == 0.0
}

test "a context that's right soon outweighs all the rest, even after a long time of being wrong" {
  right = each(0..contexts.count)
  var mixer = Mixer.new()
  for _ in 0..500 { mixer.learn(lone_voice(right), false) }
  expect mixer.lean(lone_voice(right)) < 0.0
  for _ in 0..7 { mixer.learn(lone_voice(right), true) }
  expect mixer.lean(lone_voice(right)) > 0.0
}

test "the weights stay positive and add up to 1" (rounds: List<([u8; contexts.count], Bool)>) {
  var mixer = Mixer.new()
  for (levels, was_heads) in rounds {
    var chances = [[F32(0); lanes]; rows]
    for i, level in levels { chances[i / lanes][i % lanes] = (F32(level) + 1.0) / 257.0 }
    mixer.learn(chances, was_heads)
    expect mixer.weights.all(row => row.all(weight => weight > 0.0))
    expect (mixer.weights.sum(row => row.sum()) - 1.0).abs() < 0.0001
  }
}

test "the move has no part in the lean" (levels: [u8; contexts.count]) {
  var chances = [[F32(0); lanes]; rows], after_heads = Mixer.new(), after_tails = Mixer.new()
  for i, level in levels { chances[i / lanes][i % lanes] = (F32(level) + 1.0) / 257.0 }
  expect after_heads.lean_and_learn(chances, true) == after_tails.lean_and_learn(chances, false)
}
