// Plays moves that come from a file or from another program.
part printer

import cli
import io
import ./game { Game, batch_size }
import ./letters { NotAMove, Parser }
import ./round { Round, Side, unplayed }
import ./saved { Refusal, Saver, Seed }

pub type Ending =
  | finished(Game, new_rounds: Int)
  | not_a_move(NotAMove)
  | unreadable(io.Error)
  | bad_file(Refusal)

// Plays each H or T of standard input as it arrives, as a sitting of the game in `file` if there is
// one. Whitespace is skipped. However it ends, the lines of all the new rounds have been printed.
pub fn play(file: cli.File?, seed: Seed, is_quiet: Bool) -> Ending {
  with Unprinted = queue.Queue<Batch>.new(most_batches_waiting), Helpers = cores.Crew<Bool>.new(1) {
    if is_quiet { return play_to_end(file, seed, true) }
    cores.with_threads(Helpers, () => play_to_end(file, seed, false), _ => print_from_queue())
  }
}

// This mustn't fail, since that would cancel the printing.
fn play_to_end(file: cli.File?, seed: Seed, is_quiet: Bool) -> Ending {
  ending = play_sitting(file, seed, is_quiet) catch refusal { :bad_file(refusal) }
  queue.close(unprinted)
  ending
}

fn play_sitting(file: cli.File?, seed: Seed, is_quiet: Bool) -> Ending {
  var (current, saver) = saved.resume(file, seed)
  rounds_before = current.tally.rounds
  play_input(edit current, edit saver, is_quiet) catch e {
    ending: Ending = match e {
      NotAMove(at) => :not_a_move(at)
      io.Error(reason) => :unreadable(reason)
      Refusal(refusal) => fail refusal
    }

    saver.finish()
    return ending
  }

  saver.finish()
  new_rounds = current.tally.rounds - rounds_before
  :finished(current, new_rounds)
}

fn play_input(edit current: Game, edit saver: Saver, is_quiet: Bool) {
  claim before Game.play_moves(_, batch, _) {
    last Saver.save(_, moves) returned _
      and any at in 0..moves.size { moves[at..].first_items(batch.size) == batch }
  }

  var parser = Parser.new(), printer = Printer { rounds: current.tally.rounds }
  while io.read_stdin_chunk() is some(chunk) {
    parser.read(chunk, moves => {
      saver.save(moves)
      current.play_in_batches(moves, played => if not is_quiet { printer.print(played) })
    })
  }
}

// Prints a saved game's rounds as if they came from a pipe, unless it's quiet.
pub fn replay(file: cli.File, seed: Seed, is_quiet: Bool) -> Game {
  var text = List<u8>(), rounds = 0
  saved.replay(file, seed, played => {
    if not is_quiet { print_lines(rounds, played, edit text) }
    rounds += played.size
  })
}
