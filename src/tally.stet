// Exact counts of a game, from which every quoted figure comes. They have nothing to do with the
// reader's hash table: each possible window has a counter of its own, so nothing collides, and the
// game needn't be kept.
import ./echoes { Echoes }
import ./habit { Figures, Habit }
import ./round { Round }
import ./window { Window }

pub type Tally {
  pub readonly rounds: Int,
  // The rounds that the reader guessed.
  pub readonly caught: Int,
  // How many rounds ended with each window.
  pub readonly counts: List<Int>,
  pub readonly echoes: Echoes,
  recent: Window,
} where counts.size == window.count

pub fn Tally.new() -> Tally {
  Tally {
    rounds: 0,
    caught: 0,
    counts: List.filled(window.count, 0),
    echoes: Echoes.new(),
    recent: window.empty,
  }
}

pub fn Tally.add(edit self, round: Round) {
  @rounds += 1
  @caught += Int(not round.is_win())
  @recent = window.push(@recent, round)
  @counts[@recent] += 1
  @echoes.add(round)
}

pub fn Tally.figures(self, habit: Habit) -> Figures {
  var figures = Figures {}
  for recent in 1..window.count {
    times = @counts[recent]
    if times == 0 { continue }
    side = habit.calls_for(recent) else continue
    round = window.round_at(recent, 0) else panic("a window that was counted has a round")
    figures.chances += times
    if round.move == side { figures.followed += times }
    if round.move == side and not round.is_win() { figures.caught += times }
  }

  figures
}
