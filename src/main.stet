// The command line of penny, the penny matching mind reader.
import cli
import ./game { Game }
import ./opponents { Opponent }
import ./wording

// Guesses heads or tails before you choose, and then shows the habits that gave you away.
data Options {
  seed: Int?,  // repeat a run exactly
  command: Command,
}

type Command =
  | bots(Bots)  // watch the reader play invented opponents

data Bots {
  rounds: Rounds = 100_000,  // how many rounds to play with each
}

type Rounds = Int where it >= 1, "has to be at least 1"

Options is cli.Cli { command as "COMMAND" }
Bots is cli.Cli { rounds as "-n --rounds" }

// Prints each row as its game ends.
fn run_league(rounds: Rounds, seed: Int) {
  Console.print("{rounds.with_noun("round", "rounds")} each, with seed {seed}.\n")
  Console.print("opponent  guessed  ceiling  planted habit")
  for opponent in Opponent.all {
    var current = Game.new(seed)
    opponent.play(edit current, rounds, seed)
    guessed = wording.percent(current.tally.caught, rounds).pad_start(7)
    ceiling = "{opponent.ceiling.to_fixed(1)}%".pad_start(7)
    Console.print("{opponent.name.pad_end(8)}  {guessed}  {ceiling}  {opponent.planted}")
  }
}

fn main() -> u8 {
  options = cli.read<Options>("penny") catch e { return cli.report(e) }
  seed = options.seed else Random.below(1_000_000_000)
  match options.command {
    :bots(bots) => run_league(bots.rounds, seed)
  }

  0
}
