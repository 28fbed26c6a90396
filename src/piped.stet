// Plays moves that come from a file or from another program.
part printer

import cli
import io
import ./game { Game, batch_size }
import ./letters { Parser }
import ./round { Round, Side, unplayed }
import ./saved { Refusal, Saver, Seed }

// Plays each H or T of standard input as it arrives, as a sitting of the game in `file` if there is
// one. Whitespace is skipped. However it ends, the lines of all the new rounds have been printed.
pub fn play(file: cli.File?, seed: Seed, is_quiet: Bool) -> Game {
  with Unprinted = queue.Queue<Batch>.new(most_batches_waiting), Helpers = cores.Crew<Bool>.new(1) {
    if is_quiet { return play_sitting(file, seed, true).0 }
    (finished, new_rounds) = with_printing_thread(() => play_sitting(file, seed, false))
    end_lines(new_rounds)
    finished
  }
}

// Returns the game, and how many of its rounds are new.
fn play_sitting(file: cli.File?, seed: Seed, is_quiet: Bool) -> (Game, Int) {
  var (current, saver) = saved.resume(file, seed)
  rounds_before = current.tally.rounds
  play_input(edit current, edit saver, is_quiet) catch e {
    // Bad input still ends the sitting's line, unless it's the file that failed.
    if e is not Refusal(_) { saver.finish() }
    fail e
  }

  saver.finish()
  new_rounds = current.tally.rounds - rounds_before
  (current, new_rounds)
}

fn play_input(edit current: Game, edit saver: Saver, is_quiet: Bool) {
  claim before Game.play_moves(_, batch, _) {
    last Saver.save(_, moves) returned _
      and any at in 0..moves.size { moves[at..].first_items(batch.size) == batch }
  }

  var parser = Parser.new(), printer = Printer { rounds: current.tally.rounds }
  while io.read_stdin_chunk() is some(chunk) {
    parser.read(chunk, moves => {
      saver.save(moves)
      current.play_in_batches(moves, played => if not is_quiet { printer.print(played) })
    })
  }
}

// Prints a saved game's rounds as if they came from a pipe, unless it's quiet.
pub fn replay(file: cli.File, seed: Seed, is_quiet: Bool) -> Game {
  var text = List<u8>(), printed = 0
  finished = saved.replay(file, seed, played => if not is_quiet {
    print_lines(printed, played, edit text)
    printed += played.size
  })

  end_lines(printed)
  finished
}
