// Plays moves that come from a file or from another program.
part printer

import io
import ./game { Game }
import ./round { Round, Side, unplayed }

// Both count from 1, and the column is in bytes.
pub data NotAMove { line: Int, column: Int }

pub type Ending = finished(Game) | not_a_move(NotAMove) | unreadable(io.Error)

const batch_size = 8192

// Plays each H or T of standard input as it arrives. Whitespace is skipped. However it ends, the
// lines of all the rounds that were played have been printed.
pub fn play(seed: Int, is_quiet: Bool) -> Ending {
  with Unprinted = queue.Queue<Batch>.new(most_batches_waiting), Helpers = cores.Crew<Bool>.new(1) {
    if is_quiet { return play_to_end(seed, true) }
    cores.with_threads(Helpers, () => play_to_end(seed, false), _ => print_from_queue())
  }
}

// This mustn't fail, since that would cancel the printing.
fn play_to_end(seed: Int, is_quiet: Bool) -> Ending {
  var current = Game.new(seed)
  play_input(edit current, is_quiet) catch e {
    queue.close(unprinted)
    return match e {
      NotAMove(at) => :not_a_move(at)
      io.Error(reason) => :unreadable(reason)
    }
  }

  queue.close(unprinted)
  :finished(current)
}

fn play_input(edit current: Game, is_quiet: Bool) {
  var moves = List<Side>(), played = [unplayed; batch_size], printer = Printer {}
  var line = 1, column = 0
  while io.read_stdin_chunk() is some(chunk) {
    good = chunk[..read_moves(chunk, edit moves)]
    for batch in moves.chunks(batch_size) {
      current.play_moves(batch, edit played[..batch.size])
      if not is_quiet { printer.print(played[..batch.size]) }
    }

    line += good.count(byte => byte == '\n')
    column = if good.find_last('\n') is some(at) { good.size - at - 1 } else { column + good.size }
    if good.size < chunk.size { fail NotAMove { line, column: column + 1 } }
  }
}

type Meaning = heads | tails | blank | invalid

const meanings: List<Meaning> = List.filled_by(256, i => match Side.from_letter(Char(u8(i))) {
  some(:heads) => :heads
  some(:tails) => :tails
  none => if u8(i).is_space() { :blank } else { :invalid }
})

spec fn is_allowed(byte: u8) -> Bool { byte is 'h' | 'H' | 't' | 'T' or byte.is_space() }

spec fn moves_in(bytes: [u8]) -> [Side] {
  last = bytes.last() else return []
  earlier = moves_in(bytes[..bytes.size - 1])
  match last {
    'h' | 'H' => earlier + [Side.heads]
    't' | 'T' => earlier + [Side.tails]
    else => earlier
  }
}

// Sets `moves` to those before the first byte that's neither a move nor whitespace, and returns
// that byte's position, or the size if there's none.
fn read_moves(bytes: [u8], edit moves: List<Side>) -> Size {
  claim result <= bytes.size and moves == moves_in(bytes[..result])
  claim every at in 0..result { is_allowed(bytes[at]) }
  claim result == bytes.size or not is_allowed(bytes[result])

  moves.grow_to(bytes.size, :heads)
  var count: Size = 0
  for at, byte in bytes {
    invariant count <= at and moves.size >= bytes.size and moves[..count] == moves_in(bytes[..at])

    meaning = meanings[Int(byte)]
    if meaning is :invalid {
      moves.truncate(count)
      return at
    }

    // A blank's move is written over, which is cheaper than a branch at the end of each line.
    moves[count] = if meaning is :heads { :heads } else { :tails }
    count += Int(meaning is not :blank)
  }

  moves.truncate(count)
  bytes.size
}
