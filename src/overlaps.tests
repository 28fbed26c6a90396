// Repeating a stretch makes its windows come up many times, early in the game and later.
test "every count matches a plain recount" (start: List<Round>, stretch: [Round; 7], lag: Lag) {
  rest = List.filled_by(each(0, 70), i => stretch[i % 7])
  var overlaps = Overlaps.new()
  for batch in [start, rest] { overlaps.add_all(batch) }

  game = start + rest
  var recent = window.empty
  seen = List.filled_by(game.size, at => {
    recent = window.push(recent, game[at])
    (recent, game.get(at - lag)?.move)
  })

  for (ending, _) in seen {
    expect overlaps.count_after_heads(ending, lag)
      == seen.count(pair => pair.0 == ending and pair.1 == :heads)
    expect overlaps.count_too_early(ending, lag)
      == seen.count(pair => pair.0 == ending and pair.1 is none)
  }
}
