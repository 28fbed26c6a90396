// Exact counts of a game, from which every quoted figure comes. They have nothing to do with the
// reader's hash table: each possible window has a counter of its own, so nothing collides, and the
// game needn't be kept.
part proofs/tally

import ./echoes { Echoes }
import ./habit { Figures, Habit }
import ./recount { Figure }
import ./round { Round }
import ./window { Window }

pub type Tally {
  pub readonly rounds: Int,
  // The rounds that the reader guessed.
  pub readonly caught: Int,
  // How many rounds ended with each window.
  pub readonly counts: List<Int>,
  pub readonly echoes: Echoes,
  recent: Window,
  // Every round so far. Only claims can read it, and it takes no memory.
  pub readonly game: ProofOnly<List<Round>>,
} where counts.size == window.count
  claim @rounds == @game.size and @caught == @game.count(round => round.move == round.guess)
  claim @echoes.game == @game
  claim is_end_of(@recent, @game)
  claim every habit: Habit, figure: Figure {
    total(@counts, habit, figure, window.count) == recount.of_habit(@game, habit, figure)
  }

pub fn Tally.new() -> Tally {
  claim result.game.is_empty()

  Tally {
    rounds: 0,
    caught: 0,
    counts: List.filled(window.count, 0),
    echoes: Echoes.new(),
    recent: window.empty,
    game: proof_only([]),
  }
}

pub fn Tally.add(edit self, round: Round) {
  claim @game == old @game + [round]

  @game = proof_only(@game + [round])
  @rounds += 1
  @caught += Int(not round.is_win())
  @recent = window.push(@recent, round)
  @counts[@recent] += 1
  @echoes.add(round)

  prove every habit: Habit, figure: Figure {
    total(@counts, habit, figure, window.count) == recount.of_habit(@game, habit, figure)
  } by {
    total_of_one_more(old @counts, @recent, habit, figure, window.count)
    window_is_enough(@recent, @game, habit)
  }
}

// Does what `add` does for each round.
pub fn Tally.add_all(edit self, played: [Round]) {
  claim @game == old @game + played

  var recent = @recent, caught = 0
  for at, round in played {
    invariant is_end_of(recent, @game + played[..at])
    invariant every habit: Habit, figure: Figure {
      total(@counts, habit, figure, window.count)
        == recount.of_habit(@game + played[..at], habit, figure)
    }

    spec before = @counts
    spec so_far = @game + played[..at] + [round]
    caught += Int(not round.is_win())
    recent = window.push(recent, round)
    @counts[recent] += 1

    prove every habit: Habit, figure: Figure {
      total(@counts, habit, figure, window.count) == recount.of_habit(so_far, habit, figure)
    } by {
      total_of_one_more(before, recent, habit, figure, window.count)
      window_is_enough(recent, so_far, habit)
    }
  }

  @game = proof_only(@game + played)
  @rounds += played.size
  @caught += caught
  @recent = recent
  @echoes.add_all(played)
}

pub fn Tally.figures(self, habit: Habit) -> Figures {
  claim every figure: Figure {
    recount.quoted(result, figure) == recount.of_habit(@game, habit, figure)
  }

  var figures = Figures {}
  for recent in 1..window.count {
    invariant every figure: Figure {
      recount.quoted(figures, figure) == total(@counts, habit, figure, recent)
    }

    times = @counts[recent]
    if times == 0 { continue }
    side = habit.calls_for(recent) else continue
    round = window.round_at(recent, 0) else panic("a window that was counted has a round")
    figures.chances += times
    if round.move == side { figures.followed += times }
    if round.move == side and not round.is_win() { figures.caught += times }
  }

  figures
}
