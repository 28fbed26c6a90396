// Plays moves that come from a file or from another program.
import io
import parallel
import ./game { Game }
import ./round { Round, Side, unplayed }

// Both count from 1, and the column is in bytes.
pub data NotAMove { line: Int, column: Int }

// One batch's lines are printed while the next is played, and about fill a pipe.
const batch_size = 2048

// Plays each H or T of standard input as it arrives. Whitespace is skipped.
pub fn play(edit current: Game, is_quiet: Bool) {
  var line = 1, column = 0, moves = List<Side>(), text = List<u8>()
  while io.read_stdin_chunk() is some(chunk) {
    good = chunk[..read_moves(chunk, edit moves)]
    if is_quiet {
      play_quietly(edit current, moves)
    } else {
      play_aloud(edit current, moves, edit text)
    }

    line += good.count(byte => byte == '\n')
    column = if good.find_last('\n') is some(at) { good.size - at - 1 } else { column + good.size }
    if good.size < chunk.size { fail NotAMove { line, column: column + 1 } }
  }
}

type Meaning = heads | tails | blank | invalid

const meanings: List<Meaning> = List.filled_by(256, i => match Side.from_letter(Char(u8(i))) {
  some(:heads) => :heads
  some(:tails) => :tails
  none => if u8(i).is_space() { :blank } else { :invalid }
})

// Sets `moves` to those before the first byte that's neither a move nor whitespace, and returns
// that byte's position, or the size if there's none.
fn read_moves(bytes: [u8], edit moves: List<Side>) -> Size {
  moves.grow_to(bytes.size, :heads)
  var count: Size = 0
  for at, byte in bytes {
    meaning = meanings[Int(byte)]
    if meaning is :invalid {
      moves.truncate(count)
      return at
    }

    // A blank's move is written over, which is cheaper than a branch at the end of each line.
    moves[count] = if meaning is :heads { :heads } else { :tails }
    count += Int(meaning is not :blank)
  }

  moves.truncate(count)
  bytes.size
}

fn play_quietly(edit current: Game, moves: [Side]) {
  var played = [unplayed; batch_size]
  for batch in moves.chunks(batch_size) { current.play_moves(batch, edit played[..batch.size]) }
}

// Everything is printed by the time that this returns, since the player may be waiting for it.
fn play_aloud(edit current: Game, moves: [Side], edit text: List<u8>) {
  var unprinted = List<Round>(), played = List<Round>()
  for batch in moves.chunks(batch_size) {
    played.clear()
    played.grow_to(batch.size, unplayed)
    printed = current.tally.rounds - unprinted.size
    if unprinted.is_empty() {
      current.play_moves(batch, edit played)
    } else {
      _ = parallel.both_complete(
        () => print_rounds(printed, unprinted, edit text),
        () => current.play_moves(batch, edit played),
      )
    }

    swap(edit unprinted, edit played)
  }

  print_rounds(current.tally.rounds - unprinted.size, unprinted, edit text)
}

fn print_rounds(rounds_before: Int, played: [Round], edit text: List<u8>) {
  text.clear()
  for at, round in played {
    text.extend("round ")
    text.extend_number(rounds_before + at + 1, 10)
    text.extend(line_ends[2 * Int(round.guess) + Int(round.move)])
  }

  Stdout.write(text)
}

const line_ends: List<Text> =
  Side.all.flat_map(guess => Side.all.map(move => line_end(Round { move, guess })))

fn line_end(played: Round) -> Text {
  result = if played.is_win() { "you win" } else { "you lose" }
  ": reader {played.guess.letter}, you {played.move.letter}, {result}\n"
}
