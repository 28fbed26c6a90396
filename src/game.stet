// A game in progress: the reader, and the tally of every round that it has played.
import ./opponents { Opponent, Player }
import ./reader { Reader }
import ./round { Round, Side }
import ./tally { Tally }

pub type Game { pub readonly reader: Reader, pub readonly tally: Tally }
  claim @tally.game == @reader.game and @reader.is_fair()

pub fn Game.new(seed: Int, slot_count: Size = reader.usual_slot_count) -> Game {
  require slot_count > 0
  claim result.tally.game.is_empty()

  Game { reader: Reader.new(seed, slot_count), tally: Tally.new() }
}

pub fn Game.play(edit self, move: Side) -> Round {
  claim result == Round { move, guess: old @reader.guess }
  claim @tally.game == old @tally.game + [result]
  claim never allocates

  played = @reader.play(move)
  @tally.add(played)
  played
}

// Plays a round for each move, and puts it in `played`.
pub fn Game.play_moves(edit self, moves: [Side], edit played: [Round]) {
  require played.size == moves.size
  claim every at, move in moves { played[at].move == move }
  claim @tally.game == old @tally.game + played
  claim never allocates

  @reader.play_all(edit played, (at, _) => moves[at])
  @tally.add_all(played)
}

pub fn Game.play_opponent(edit self, opponent: Opponent, rounds: Int, seed: Int) {
  claim @tally.rounds == old @tally.rounds + max(rounds, 0)

  var player = Player.new(opponent, seed)
  player.play(edit @reader, rounds, played => @tally.add_all(played))
}
