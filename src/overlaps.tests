import ./games { game_of, overlaps_of }

// Repeating a stretch makes its windows come up many times, early in the game and later.
test "every count matches a plain recount" (start: List<Round>, stretch: [Round; 7], lag: Lag) {
  rest = List.filled_by(each(0, 70), i => stretch[i % 7])
  var overlaps = Overlaps.new()
  for batch in [start, rest] { overlaps.add_all(batch) }

  game = start + rest
  var recent = window.empty
  seen = List.filled_by(game.size, at => {
    recent = window.push(recent, game[at])
    (recent, game.get(at - lag)?.move)
  })

  for (ending, _) in seen {
    expect overlaps.count_after_heads(ending, lag)
      == seen.count(pair => pair.0 == ending and pair.1 == :heads)
    expect overlaps.count_too_early(ending, lag)
      == seen.count(pair => pair.0 == ending and pair.1 is none)
  }
}

test "batches are counted as their rounds would be" (
  start: List<Round>,
  stretch: [Round; 37],
  repeats: u8,
) {
  middle = List.filled_by(3 * Int(repeats), i => stretch[i % 37])
  var batched = Overlaps.new()
  for batch in [start, middle, start] { batched.add_all(batch) }
  expect is_same(batched, overlaps_of(start + middle + start))
}

test "a batch of one round over and over overflows no count" {
  game = game_of("h".repeat(1000))
  var batched = Overlaps.new()
  batched.add_all(game)
  expect is_same(batched, overlaps_of(game))
}

fn is_same(first: Overlaps, second: Overlaps) -> Bool {
  (first.recent, first.earlier_heads) == (second.recent, second.earlier_heads)
    and (first.opening, first.opening_size) == (second.opening, second.opening_size)
    and first.after_heads == second.after_heads
}
