// Plays several opponents at once, on all the cores. A league only needs each game's score, so it
// keeps no tally.
import parallel
import ./opponents { Opponent, Player }
import ./reader { Reader }

// Splits the opponents, in order, into heats that are played one after another. Each game of a heat
// needs its own table, so there are as many heats as there can be with a game for every core.
pub fn heats(core_count: Int) -> List<List<Opponent>> {
  require core_count >= 1

  all = Opponent.all
  count = max(all.size / core_count, 1)
  List.filled_by(count, i => copy all[i * all.size / count..(i + 1) * all.size / count])
}

// A heat may have more games than cores. They then take turns of this many rounds, so that no core
// is idle while the last game is played.
pub const usual_turn = 1 << 17

type Match { place: Size, player: Player, reader: Reader, rounds_left: Int, caught: Int = 0 }
type Heat { waiting: Deque<Match>, scores: List<Int> }

// Returns how many rounds the reader guessed against each opponent.
pub fn play_heat(
  opponents: [Opponent],
  rounds: Int,
  seed: Int,
  turn: Int = usual_turn,
) -> List<Int> {
  require opponents.size > 0, rounds >= 0, turn > 0

  var waiting = Deque<Match>()
  for place, opponent in opponents {
    waiting.push_back(Match {
      place,
      player: Player.new(opponent, seed),
      reader: Reader.new(seed),
      rounds_left: rounds,
    })
  }

  parallel.work_through(
    Heat { waiting, scores: List.filled(opponents.size, 0) },
    at_once: opponents.size,
    next: (edit heat) => heat.waiting.pop_front(),
    run: (take game) => after_turn(game, turn),
    finish: (edit heat, take game) => {
      heat.scores[game.place] = game.caught
      if game.rounds_left > 0 { heat.waiting.push_back(game) }
    },
  ).scores
}

fn after_turn(take game: Match, turn: Int) -> Match {
  rounds = min(turn, game.rounds_left)
  var caught = 0
  game.player.play(edit game.reader, rounds, played => {
    caught += played.count(round => not round.is_win())
  })

  game.caught += caught
  game.rounds_left -= rounds
  game
}
