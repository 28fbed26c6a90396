// Plays moves that come from a file or from another program.
part printer

import io
import ./game { Game }
import ./letters { NotAMove, Parser }
import ./round { Round, Side, unplayed }
import ./saved { Seed }

pub type Ending = finished(Game) | not_a_move(NotAMove) | unreadable(io.Error)

const batch_size = 8192

// Plays each H or T of standard input as it arrives. Whitespace is skipped. However it ends, the
// lines of all the rounds that were played have been printed.
pub fn play(seed: Int, is_quiet: Bool) -> Ending {
  with Unprinted = queue.Queue<Batch>.new(most_batches_waiting), Helpers = cores.Crew<Bool>.new(1) {
    if is_quiet { return play_to_end(seed, true) }
    cores.with_threads(Helpers, () => play_to_end(seed, false), _ => print_from_queue())
  }
}

// This mustn't fail, since that would cancel the printing.
fn play_to_end(seed: Int, is_quiet: Bool) -> Ending {
  var current = Game.new(seed)
  play_input(edit current, is_quiet) catch e {
    queue.close(unprinted)
    return match e {
      NotAMove(at) => :not_a_move(at)
      io.Error(reason) => :unreadable(reason)
    }
  }

  queue.close(unprinted)
  :finished(current)
}

fn play_input(edit current: Game, is_quiet: Bool) {
  var parser = Parser.new(), played = [unplayed; batch_size], printer = Printer {}
  while io.read_stdin_chunk() is some(chunk) {
    parser.read(
      chunk,
      moves => for batch in moves.chunks(batch_size) {
        current.play_moves(batch, edit played[..batch.size])
        if not is_quiet { printer.print(played[..batch.size]) }
      },
    )
  }
}

// Prints a saved game's rounds as if they came from a pipe, unless it's quiet.
pub fn replay(path: Path, seed: Seed, is_quiet: Bool) -> Game {
  var text = List<u8>(), rounds = 0
  saved.replay(path, seed, played => {
    if not is_quiet { print_lines(rounds, played, edit text) }
    rounds += played.size
  })
}
