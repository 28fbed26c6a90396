// Reads moves that are written as the letters H and T, with any whitespace between them.
import ./round { Side }

// Both count from 1, and the column is in bytes.
pub data NotAMove { line: Int, column: Int }

pub fn NotAMove.message(self) -> Text { "line {@line}, column {@column}: expected H or T" }

// Keeps its place in a text that arrives in chunks. `moves` is scratch space.
pub type Parser { line: Int, column: Int = 0, moves: List<Side> = [] }

pub fn Parser.new(first_line: Int = 1) -> Parser { Parser { line: first_line } }

// Passes on the chunk's moves. If it has a bad byte, this passes on those before it, and then
// fails.
pub fn Parser.read<E>(edit self, chunk: [u8], handle: fn([Side]) fails E) {
  good = chunk[..read_moves(chunk, edit @moves)]
  handle(@moves)
  @line += good.count(byte => byte == '\n')
  @column = if good.find_last('\n') is some(at) { good.size - at - 1 } else { @column + good.size }
  if good.size < chunk.size { fail NotAMove { line: @line, column: @column + 1 } }
}

type Meaning = heads | tails | blank | invalid

const meanings: List<Meaning> = List.filled_by(256, i => match Side.from_letter(Char(u8(i))) {
  some(:heads) => :heads
  some(:tails) => :tails
  none => if u8(i).is_space() { :blank } else { :invalid }
})

spec fn is_allowed(byte: u8) -> Bool { byte is 'h' | 'H' | 't' | 'T' or byte.is_space() }

spec fn moves_in(bytes: [u8]) -> [Side] {
  last = bytes.last() else return []
  earlier = moves_in(bytes[..bytes.size - 1])
  match last {
    'h' | 'H' => earlier + [Side.heads]
    't' | 'T' => earlier + [Side.tails]
    else => earlier
  }
}

// Sets `moves` to those before the first byte that's neither a move nor whitespace, and returns
// that byte's position, or the size if there's none.
fn read_moves(bytes: [u8], edit moves: List<Side>) -> Size {
  claim result <= bytes.size and moves == moves_in(bytes[..result])
  claim every at in 0..result { is_allowed(bytes[at]) }
  claim result == bytes.size or not is_allowed(bytes[result])

  moves.grow_to(bytes.size, :heads)
  var count: Size = 0
  for at, byte in bytes {
    invariant count <= at and moves.size >= bytes.size and moves[..count] == moves_in(bytes[..at])

    meaning = meanings[Int(byte)]
    if meaning is :invalid {
      moves.truncate(count)
      return at
    }

    // A blank's move is written over, which is cheaper than a branch at the end of each line.
    moves[count] = if meaning is :heads { :heads } else { :tails }
    count += Int(meaning is not :blank)
  }

  moves.truncate(count)
  bytes.size
}
