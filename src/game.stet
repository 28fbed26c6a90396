// A game in progress: the reader, and the tally of every round that it has played.
import ./opponents { Opponent, Player }
import ./overlaps { Overlaps }
import ./reader { Reader }
import ./round { Round, Side, unplayed }
import ./tally { Tally }

// The report has at most this many lines about sittings, so only this many breaks have to be
// marked.
pub const most_sitting_lines = 5

pub const batch_size = 8192

pub type Game {
  pub readonly reader: Reader,
  pub readonly tally: Tally,
  pub readonly overlaps: Overlaps,
  // Where the latest sittings ended, in order.
  pub readonly breaks: List<Break> = [],
}
  claim @tally.game == @reader.game and @reader.is_fair()
  claim @overlaps.game == @tally.game
  claim every stop in @breaks { stop.is_true_of(@tally.game) }

// How the game stood after this many sittings.
pub data Break { sittings: Int, counted: Tally }

pub spec fn Break.is_true_of(self, game: [Round]) -> Bool {
  @counted.rounds <= game.size and @counted.game == game[..@counted.rounds]
}

pub fn Game.new(seed: Int, slot_count: Size = reader.usual_slot_count) -> Game {
  require slot_count > 0
  claim result.tally.game.is_empty()

  Game { reader: Reader.new(seed, slot_count), tally: Tally.new(), overlaps: Overlaps.new() }
}

pub fn Game.play(edit self, move: Side) -> Round {
  claim result == Round { move, guess: old @reader.guess }
  claim @tally.game == old @tally.game + [result]
  claim never allocates

  played = @reader.play(move)
  @tally.add(played)
  @overlaps.add_all([played])
  played
}

// Plays a round for each move, and passes the rounds to `show`, at most `batch_size` at a time.
pub fn Game.play_in_batches(edit self, moves: [Side], show: fn([Round])) {
  var played = [unplayed; batch_size]
  for start in 0..moves.size by batch_size {
    batch = moves[start..].first_items(batch_size)
    @play_moves(batch, edit played[..batch.size])
    show(played[..batch.size])
  }
}

// Plays a round for each move, and puts it in `played`.
pub fn Game.play_moves(edit self, moves: [Side], edit played: [Round]) {
  require played.size == moves.size
  claim every at, move in moves { played[at].move == move }
  claim @tally.game == old @tally.game + played
  claim never allocates

  @reader.play_all(edit played, (at, _) => moves[at])
  @tally.add_all(played)
  @overlaps.add_all(played)
}

pub fn Game.play_opponent(edit self, opponent: Opponent, rounds: Int, seed: Int) {
  claim @tally.rounds == old @tally.rounds + max(rounds, 0)

  var player = Player.new(opponent, seed)
  player.play(edit @reader, rounds, played => {
    @tally.add_all(played)
    @overlaps.add_all(played)
  })
}

// Returns this many of the latest rounds, or all that there are, with the oldest first.
pub fn Game.last_rounds(self, count: Size) -> List<Round> {
  require count <= 64

  size = min(count, @tally.rounds)
  List.filled_by(size, at => @reader.history.round(size - at))
}

// Marks the end of the sitting with this number. The reader isn't told, so it carries on unbroken.
pub fn Game.end_sitting(edit self, number: Int) {
  require @tally.rounds > (@breaks.last()?.counted.rounds else 0)
  claim identical(@reader, old @reader) and identical(@tally, old @tally)
  claim identical(@overlaps, old @overlaps)
  claim @breaks.size == old @breaks.size + 1 and @breaks[..old @breaks.size] == old @breaks
  claim @breaks.last() is some(stop)
    and stop.sittings == number
    and stop.counted.game == @tally.game

  @breaks.push(Break { sittings: number, counted: @tally })
}

// Returns the breaks that come between the report's lines about sittings. A break that no round has
// followed isn't one of them.
pub fn Game.breaks_told(self) -> [Break] {
  claim result.size < most_sitting_lines
  claim every stop in result { stop.is_true_of(@tally.game) }

  is_paused = @breaks.last()?.counted.rounds == @tally.rounds
  @breaks[..@breaks.size - Int(is_paused)].last_items(most_sitting_lines - 1)
}
