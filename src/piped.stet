// Plays moves that come from a file or from another program.
import io
import ./game { Game }
import ./round { Round, Side }

// Both count from 1, and the column is in bytes.
pub data NotAMove { line: Int, column: Int }

// Plays each H or T of standard input as it arrives. Whitespace is skipped.
pub fn play(edit current: Game, is_quiet: Bool) {
  var line = 1, column = 0
  while io.read_stdin_chunk() is some(chunk) {
    for byte in chunk {
      column += 1
      if byte == '\n' { (line, column) = (line + 1, 0) }
      if byte.is_space() { continue }
      move = Side.from_letter(Char(byte)) else fail NotAMove { line, column }
      played = current.play(move)
      if not is_quiet { Console.print(round_line(current.tally.rounds, played)) }
    }
  }
}

fn round_line(number: Int, played: Round) -> Text {
  result = if played.is_win() { "you win" } else { "you lose" }
  "round {number}: reader {played.guess.letter}, you {played.move.letter}, {result}"
}
