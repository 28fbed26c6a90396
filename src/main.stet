// The command line of penny, the penny matching mind reader.
import cli
import cores
import io
import system
import terminal
import ./game { Game }
import ./league
import ./letters { NotAMove }
import ./opponents { Opponent }
import ./piped
import ./report
import ./report_file
import ./saved { Refusal, Seed }
import ./screen
import ./wording

// Guesses heads or tails before you choose, and then shows the habits that gave you away.
data Options {
  seed: Int?,           // repeat a run exactly
  game: cli.File?,      // keep the game that's played in this file, and carry on from it
  report: cli.File?,    // write the report to this file as well
  quiet: Bool = false,  // print only the report, for a replay or for moves from a pipe or a file
  command: Command?,
}

type Command =
  | play                    // play a game, which is the default
  | replay(file: cli.File)  // print a saved game's rounds and its report
  | bots(Bots)              // watch the reader play invented opponents

data Bots {
  opponent: Opponent?,       // play just this one, and describe its habits
  rounds: Rounds = 100_000,  // how many rounds to play with each
}

type Rounds = Int where it >= 1, "has to be at least 1"

Options is cli.Cli {
  game as "--game FILE", report as "--report FILE", quiet as "-q --quiet", command as "COMMAND"
}

Bots is cli.Cli { opponent as "OPPONENT", rounds as "-n --rounds" }

// Says why the options don't suit the command, if they don't.
fn Options.conflict(self) -> LogLine? {
  match @command else :play {
    :replay(_) | :bots(_) if @game is not none => "--game is only for play"
    :bots(_) if @quiet => "--quiet isn't for bots"
    :bots(Bots { opponent: none, .. }) if @report is not none => "--report isn't for the league"
    else => none
  }
}

fn main() -> u8 {
  options = cli.read<Options>("penny") catch e { return cli.report(e) }
  if options.conflict() is some(reason) { return cli.report(cli.invalid("penny", reason)) }

  // Each of these ends the run with no report.
  run(options) catch e {
    match e {
      Refusal(refusal) => stop(refusal.exit_code(), refusal.message())
      NotAMove(at) => stop(1, at.message())
      io.Error(unreadable) => io.report(1, "penny: {unreadable}")
      system.FsError(_) | terminal.NoTerminal(_) =>
        io.report(1, "penny: can't use the terminal: {e}")
    }
  }
}

// A game that's ready for its report. `player` is the pronoun that the report uses.
data Finished { game: Game, player: Text = "you", is_interrupted: Bool = false }

// Plays the command's game, and then gives its report. Returns the exit code.
fn run(options: Options) -> u8 {
  seed = Seed {
    value: options.seed else Random.below(1_000_000_000),
    is_chosen: options.seed is not none,
  }

  finished = match options.command else :play {
    :play if has_screen() => play_on_screen(options.game, seed)
    :play => Finished { game: piped.play(options.game, seed, options.quiet) }
    :replay(file) => Finished { game: piped.replay(file, seed, options.quiet) }
    :bots(Bots { opponent: some(opponent), rounds }) => play_duel(opponent, rounds, seed.value)
    :bots(Bots { opponent: none, rounds }) => {
      play_league(rounds, seed.value)
      return 0  // It has a table, and no report.
    }
  }

  exit_code = give_report(report.describe(finished.game, finished.player), options.report)

  // 130 is how a shell reports Ctrl-C.
  if exit_code == 0 and finished.is_interrupted { 130 } else { exit_code }
}

fn has_screen() -> Bool {
  Terminal.is_terminal(:input) and Terminal.is_terminal(:output)
}

// The screen has closed when this returns, so the report stays in the scrollback.
fn play_on_screen(file: cli.File?, seed: Seed) -> Finished {
  var (current, saver) = saved.resume(file, seed)
  ending = screen.play(edit current, edit saver)
  saver.finish()
  Finished { game: current, is_interrupted: ending is :interrupted }
}

fn play_duel(opponent: Opponent, rounds: Rounds, seed: Int) -> Finished {
  Console.print("Playing {opponent.name} with seed {seed}. It {opponent.planted}.\n")
  var current = Game.new(seed)
  current.play_opponent(opponent, rounds, seed)
  Finished { game: current, player: "it" }
}

// Prints each row as its heat ends.
fn play_league(rounds: Rounds, seed: Int) {
  Console.print("{rounds.with_noun("round", "rounds")} each, with seed {seed}.\n")
  Console.print("opponent  guessed  ceiling  planted habit")
  for heat in league.heats(cores.count()) {
    for place, score in league.play_heat(heat, rounds, seed) {
      opponent = heat[place]
      guessed = wording.percent(score.caught, score.rounds).pad_start(7)
      ceiling = "{opponent.ceiling.to_fixed(1)}%".pad_start(7)
      Console.print("{opponent.name.pad_end(8)}  {guessed}  {ceiling}  {opponent.planted}")
    }
  }
}

// Prints a report, and then saves it if there's a file for it. Returns the exit code.
fn give_report(text: Str, report_to: cli.File?) -> u8 {
  claim before report_file.overwrite(_, contents) {
    last Console.print(printed) returned _ and contents.bytes == printed.bytes + "\n".bytes
  }

  claim if result == 0 and report_to is not none { report_file.overwrite returned _ }
  claim never uses files except [report_file.overwrite]

  Console.print(text)
  file = report_to else return 0

  // A report that wasn't printed isn't saved. These are the runtime's code and words for that.
  if Stdout.flush() is :failed(_) {
    return io.report(101, "The program couldn't write its standard output.")
  }

  report_file.overwrite(file.path(), "{text}\n") catch problem {
    return stop(1, "{file.text()}: {problem.message()}")
  }

  0
}

// Says why the run ends, and returns its exit code.
fn stop(exit_code: u8, message: Str) -> u8 {
  io.report(exit_code, "penny: {system.unquoted_line(message)}")
}
