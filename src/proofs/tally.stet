// Why counting windows gives the same figures as going through the game.
part of tally

spec fn is_end_of(recent: Window, game: [Round]) -> Bool {
  every ago in 0..window.length {
    window.round_at(recent, ago) == game.get(game.size - 1 - ago)
  }
}

// Whether the rounds that ended with this window add to a figure.
spec fn window_adds(recent: Window, habit: Habit, figure: Figure) -> Bool {
  window.round_at(recent, 0) is some(round)
    and recount.adds_to(figure, round, habit.calls_for(recent))
}

// A figure, from the counts of the windows below `end`.
spec fn total(counts: [Int], habit: Habit, figure: Figure, end: Int) -> Int {
  if end <= 1 or end > counts.size or end > window.count { return 0 }
  total(counts, habit, figure, end - 1)
    + if window_adds(end - 1, habit, figure) { counts[end - 1] } else { 0 }
}

proof fn total_of_one_more(counts: [Int], recent: Window, habit: Habit, figure: Figure, end: Int) {
  require counts.size == window.count, end <= window.count
  claim total(counts.with_item_at(recent, counts[recent] + 1), habit, figure, end)
    == total(counts, habit, figure, end) + Int(recent < end and window_adds(recent, habit, figure))
}

proof fn window_is_enough(recent: Window, game: [Round], habit: Habit) {
  require is_end_of(recent, game)
  claim habit.calls_for(recent) == recount.called_for(game, habit)
}
