// Why a batch's guesses are fair, although it has each move before it makes the guess.
part of reader

// Between the rounds of a batch no guess is sealed, and the mixer is kept outside the reader.
spec fn Reader.is_between_rounds(self, history: History, weights: Mixer) -> Bool {
  @has_guessed_fairly(history) and @has_learned(@mind(), weights)
}

spec fn Reader.has_guessed_fairly(self, history: History) -> Bool {
  @start.made_guesses_of(@game)
    and history == @mind().history
    and @tie_breaker == @mind().tie_breaker
}

proof fn one_more_round(start: Mind, game: [Round], round: Round) {
  spec mind = start.after_moves_of(game)

  require start.made_guesses_of(game), round.guess == mind.choice().0

  claim identical(start.after_moves_of(game + [round]), mind.after(round.move))
  claim start.made_guesses_of(game + [round])
  claim mind.after(round.move).history == mind.history.after(round)
  claim mind.after(round.move).tie_breaker == mind.choice().1
}

proof fn same_moves_same_mind(start: Mind, first: [Round], second: [Round]) {
  require first.size == second.size, every at, round in first { round.move == second[at].move }
  decreases first.size
  claim identical(start.after_moves_of(first), start.after_moves_of(second))

  if first.size > 0 {
    same_moves_same_mind(start, first[..first.size - 1], second[..second.size - 1])
  }
}
