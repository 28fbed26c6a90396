// What it is to guess fairly. This is only for claims: a Mind has been shown the earlier moves and
// nothing else, and each of the reader's guesses has to be the one that it makes.
part of reader

pub spec data Mind { table: Table, mixer: Mixer, history: History, tie_breaker: random.Rng }

spec fn first_mind(seed: Int, empty: Table) -> Mind {
  Mind { table: empty, mixer: Mixer.new(), history: History {}, tie_breaker: random.new(seed) }
}

spec fn Mind.chances(self) -> Chances {
  chances_of_heads(memory.lookup(@table, @history), @history)
}

spec fn Mind.lean(self) -> F32 { @mixer.lean(@chances()) }

// Returns the guess, and the tie breaker as that leaves it.
spec fn Mind.choice(self) -> (Side, random.Rng) {
  var dice = @tie_breaker, is_heads = @lean() > 0.0
  if @lean() == 0.0 {
    toss = dice.below(2)
    is_heads = toss == 0
  }

  (if is_heads { Side.heads } else { Side.tails }, dice)
}

spec fn Mind.after(self, move: Side) -> Mind {
  opaque
  (guess, tie_breaker) = @choice()
  Mind {
    table: memory.recorded(@table, @history, move, contexts.count),
    mixer: @mixer.after(@chances(), move is :heads),
    history: @history.after(Round { move, guess }),
    tie_breaker,
  }
}

spec fn Mind.after_moves_of(self, game: [Round]) -> Mind {
  last = game.last() else return self
  @after_moves_of(game[..game.size - 1]).after(last.move)
}

// Whether each guess of a game was made from the moves before it.
spec fn Mind.made_guesses_of(self, game: [Round]) -> Bool {
  opaque
  every at, round in game { round.guess == @after_moves_of(game[..at]).choice().0 }
}

// If two games have had the same moves, their next guesses are the same, whatever is played in that
// round or after it.
pub proof fn guess_ignores_its_move(start: Mind, first: [Round], second: [Round], at: Int) {
  require start.made_guesses_of(first), start.made_guesses_of(second)
  require 0 <= at < min(first.size, second.size)
  require every earlier in 0..at { first[earlier].move == second[earlier].move }
  claim first[at].guess == second[at].guess

  same_moves_same_mind(start, first[..at], second[..at])
}

// Whether every guess so far was fair, and so is the sealed one.
pub spec fn Reader.is_fair(self) -> Bool {
  mind = @mind()
  @start.made_guesses_of(@game)
    and (@guess, @tie_breaker) == mind.choice()
    and @history == mind.history
    and @has_learned(mind, @mixer)
    and identical(@chances, mind.chances())
}

spec fn Reader.mind(self) -> Mind { @start.after_moves_of(@game) }

spec fn Reader.has_learned(self, mind: Mind, weights: Mixer) -> Bool {
  @seen.uncached == mind.table and identical(weights, mind.mixer)
}
