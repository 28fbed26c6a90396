// The command line of penny, the penny matching mind reader.
import cli
import cores
import io
import system
import ./game { Game }
import ./league
import ./opponents { Opponent }
import ./piped
import ./report
import ./report_file
import ./saved { Refusal, Seed }
import ./screen
import ./wording

// Guesses heads or tails before you choose, and then shows the habits that gave you away.
data Options {
  seed: Int?,           // repeat a run exactly
  game: cli.File?,      // keep the game that's played in this file, and carry on from it
  report: cli.File?,    // write the report to this file as well
  quiet: Bool = false,  // print only the report, for a replay or for moves from a pipe or a file
  command: Command?,
}

type Command =
  | play                    // play a game, which is the default
  | replay(file: cli.File)  // print a saved game's rounds and its report
  | bots(Bots)              // watch the reader play invented opponents

data Bots {
  opponent: Opponent?,       // play just this one, and describe its habits
  rounds: Rounds = 100_000,  // how many rounds to play with each
}

type Rounds = Int where it >= 1, "has to be at least 1"

Options is cli.Cli {
  game as "--game FILE", report as "--report FILE", quiet as "-q --quiet", command as "COMMAND"
}

Bots is cli.Cli { opponent as "OPPONENT", rounds as "-n --rounds" }

fn run_game(file: cli.File?, seed: Seed, is_quiet: Bool, report_to: cli.File?) -> u8 {
  if Terminal.is_terminal(:input) and Terminal.is_terminal(:output) {
    run_on_screen(file, seed, report_to)
  } else {
    run_piped(file, seed, is_quiet, report_to)
  }
}

// The report is printed after the screen has closed, so that it stays in the scrollback.
fn run_on_screen(file: cli.File?, seed: Seed, report_to: cli.File?) -> u8 {
  var (current, saver) = saved.resume(file, seed)
  ending = screen.play(edit current, edit saver) catch e {
    if e is Refusal(refusal) { fail refusal }
    return io.report(1, "penny: can't use the terminal: {e}")
  }

  saver.finish()
  exit_code = give_report(report.describe(current, "you"), report_to)
  match ending {
    :interrupted if exit_code == 0 => 130  // This is how a shell reports Ctrl-C.
    :interrupted | :quit => exit_code
  }
}

fn run_piped(file: cli.File?, seed: Seed, is_quiet: Bool, report_to: cli.File?) -> u8 {
  match piped.play(file, seed, is_quiet) {
    :finished(current, new_rounds) => {
      if not is_quiet and new_rounds > 0 { Console.print("") }
      give_report(report.describe(current, "you"), report_to)
    }
    :not_a_move(at) => stop(1, at.message())
    :unreadable(reason) => io.report(1, "penny: {reason}")
    :bad_file(refusal) => fail refusal
  }
}

fn run_replay(file: cli.File, seed: Seed, is_quiet: Bool, report_to: cli.File?) -> u8 {
  finished = piped.replay(file, seed, is_quiet)
  if not is_quiet and finished.tally.rounds > 0 { Console.print("") }
  give_report(report.describe(finished, "you"), report_to)
}

// Prints a report, and then saves it if there's a file for it. Returns the exit code.
fn give_report(text: Str, report_to: cli.File?) -> u8 {
  claim before report_file.overwrite(_, contents) {
    last Console.print(printed) returned _ and contents.bytes == printed.bytes + "\n".bytes
  }

  claim if result == 0 and report_to is not none { report_file.overwrite returned _ }
  claim never uses files except [report_file.overwrite]

  Console.print(text)
  file = report_to else return 0

  // A report that wasn't printed isn't saved. These are the runtime's code and words for that.
  if Stdout.flush() is :failed(_) {
    return io.report(101, "The program couldn't write its standard output.")
  }

  report_file.overwrite(file.path(), "{text}\n") catch problem {
    return stop(1, "{file.text()}: {problem.message()}")
  }

  0
}

// Says why the run ends, and returns its exit code.
fn stop(exit_code: u8, message: Str) -> u8 {
  io.report(exit_code, "penny: {system.unquoted_line(message)}")
}

// Prints each row as its heat ends.
fn run_league(rounds: Rounds, seed: Int) {
  Console.print("{rounds.with_noun("round", "rounds")} each, with seed {seed}.\n")
  Console.print("opponent  guessed  ceiling  planted habit")
  for heat in league.heats(cores.count()) {
    for place, score in league.play_heat(heat, rounds, seed) {
      opponent = heat[place]
      guessed = wording.percent(score.caught, score.rounds).pad_start(7)
      ceiling = "{opponent.ceiling.to_fixed(1)}%".pad_start(7)
      Console.print("{opponent.name.pad_end(8)}  {guessed}  {ceiling}  {opponent.planted}")
    }
  }
}

fn run_duel(opponent: Opponent, rounds: Rounds, seed: Int, report_to: cli.File?) -> u8 {
  Console.print("Playing {opponent.name} with seed {seed}. It {opponent.planted}.\n")
  var current = Game.new(seed)
  current.play_opponent(opponent, rounds, seed)
  give_report(report.describe(current, "it"), report_to)
}

fn main() -> u8 {
  options = cli.read<Options>("penny") catch e { return cli.report(e) }
  seed = Seed {
    value: options.seed else Random.below(1_000_000_000),
    is_chosen: options.seed is not none,
  }

  match options.command else :play {
    :play => return run_game(options.game, seed, options.quiet, options.report) catch refusal {
      stop(refusal.exit_code(), refusal.message())
    }
    :replay(_) | :bots(_) if options.game is not none =>
      return cli.report(cli.invalid("penny", "--game is only for play"))
    :replay(file) => return run_replay(file, seed, options.quiet, options.report) catch refusal {
      stop(refusal.exit_code(), refusal.message())
    }
    :bots(_) if options.quiet => return cli.report(cli.invalid("penny", "--quiet isn't for bots"))
    :bots(Bots { opponent: some(opponent), rounds }) =>
      return run_duel(opponent, rounds, seed.value, options.report)
    :bots(_) if options.report is not none =>
      return cli.report(cli.invalid("penny", "--report isn't for the league"))
    :bots(Bots { opponent: none, rounds }) => run_league(rounds, seed.value)
  }

  0
}
