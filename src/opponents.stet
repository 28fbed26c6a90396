// Invented players with planted habits. Where its habit doesn't apply, each tosses a fair coin.
import random
import ./contexts { History }
import ./reader { Reader }
import ./round { Round, Side, unplayed }

// `ceiling` is the percentage of a long game that someone who knew the habit would guess. If a
// habit has a cue, that counts how often the cue comes up: 5 in 8 rounds for sulky, and 10 in 61
// for the gambler.
pub table Opponent | planted: Str                                     | ceiling: F64 {
  coin             | "has no habit at all"                            | 50.0
  loyal            | "plays heads 60% of the time"                    | 60.0
  restless         | "switches 70% of the time"                       | 70.0
  sulky            | "switches 90% of the time after two losses"      | 75.0
  shifty           | "stays after a win and switches after a loss, 80% of the time" | 80.0
  gambler          | "switches 85% of the time after three of a kind" | 55.7
  moody            | "mostly stays for 500 rounds, then mostly switches (80%)" | 80.0
  echo             | "repeats the move of ten rounds ago, 85% of the time" | 85.0
  drummer          | "loops a rhythm of 23 moves, and slips 2% of the time" | 98.0
}

const rhythm = "HHTHTTTHHTHHHHTTHTHTTTT"
const mood_rounds = 500

// An opponent that's partway through a game.
pub type Player { opponent: Opponent, dice: random.Rng, rounds_played: Int = 0 }

pub fn Player.new(opponent: Opponent, seed: Int) -> Player {
  // The reader breaks its ties with stream 0 of the same seed.
  Player { opponent, dice: random.stream(seed, 1) }
}

const batch_size = 4096

// Plays some more rounds, and passes them on a batch at a time. An opponent is shown the earlier
// rounds, but not the sealed guess.
pub fn Player.play(edit self, edit against: Reader, rounds: Int, handle: fn([Round])) {
  proved require against.is_fair()
  claim against.is_fair()

  var batch = [unplayed; batch_size], left = rounds
  while left > 0 {
    edit played = batch[..min(left, batch_size)]
    if @opponent is :sulky | :shifty {
      @play_reacting(edit against, edit played)
    } else {
      @play_regardless(edit against, edit played)
    }

    handle(played)
    @rounds_played += played.size
    left -= played.size
  }
}

// An opponent that takes no notice of who won can make all its moves first.
fn Player.play_regardless(edit self, edit against: Reader, edit played: [Round]) {
  require played.size <= batch_size
  proved require against.is_fair()
  claim against.is_fair() and against.game == old against.game + played

  var moves = [Side.heads; batch_size]
  @choose_moves(against.history.heads, edit moves[..played.size])
  against.play_all(edit played, (at, _) => moves[at])
}

fn Player.choose_moves(edit self, earlier_heads: u64, edit moves: [Side]) {
  var heads = earlier_heads, dice = @dice
  for at in 0..moves.size {
    (side, chance) = @opponent.urge(History { heads }, @rounds_played + at)
    moves[at] = side_if(side, dice.float() < chance)
    heads = (heads <<% 1) | u64(moves[at] is :heads)
  }

  @dice = dice
}

// The others only look at their last side and their last two results, which make eight situations.
// So each roll of the dice is turned into a bit for each situation, which is set for heads.
simd fn Player.play_reacting(edit self, edit against: Reader, edit played: [Round]) {
  require played.size <= batch_size
  proved require against.is_fair()
  claim against.is_fair() and against.game == old against.game + played

  var chances = [0.0; 8], urges_tails: u8 = 0, replies = [u8(0); batch_size]
  for situation in 0..8 {
    history = History { heads: u64(situation % 2), wins: u64(situation / 2) }
    (side, chance) = @opponent.urge(history, @rounds_played)
    chances[situation] = chance
    urges_tails |= u8(side is :tails) << situation
  }

  for at in 0..played.size {
    roll = @dice.float()
    var follows: u32 = 0
    for situation in 0..8 {
      follows |= if roll < chances[situation] { u32(1) << situation } else { 0 }
    }

    replies[at] = u8(follows) ^ urges_tails
  }

  against.play_all(edit played, (at, history) => {
    situation = Int(2 * (history.wins & 0b11) + (history.heads & 1))
    side_if(:heads, (replies[at] >> situation) & 1 == 1)
  })
}

inline fn side_if(side: Side, is_kept: Bool) -> Side {
  if (side is :heads) == is_kept { :heads } else { :tails }
}

// The gambler's urge, by its last three moves. A branch on them would often be mispredicted.
const after_three: List<(Side, F64)> = List.filled_by(8, heads => match heads {
  0b000 => (Side.heads, 0.85)
  0b111 => (Side.tails, 0.85)
  else => (Side.heads, 0.5)
})

// Returns the side that the opponent leans to next, and the chance that it plays that side.
inline fn Opponent.urge(self, history: History, rounds_played: Int) -> (Side, F64) {
  stay = history.side(1)
  switch = stay.opposite()
  toss = (Side.heads, 0.5)
  match self {
    :coin => toss
    :loyal => (:heads, 0.6)
    :restless => (switch, 0.7)
    :sulky => if history.wins & 0b11 == 0 { (switch, 0.9) } else { toss }
    :shifty => (if history.wins & 1 == 1 { stay } else { switch }, 0.8)
    :gambler => after_three[Int(history.heads & 0b111)]
    :moody => (if (rounds_played / mood_rounds) % 2 == 0 { stay } else { switch }, 0.8)
    :echo => (history.side(10), 0.85)
    :drummer => (if rhythm[rounds_played % rhythm.size] == 'H' { :heads } else { :tails }, 0.98)
  }
}
