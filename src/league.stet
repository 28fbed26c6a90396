// Plays several opponents at once, on all the cores. A league only needs each game's score, so it
// keeps no tally.
import parallel
import ./opponents { Opponent, Player }
import ./reader { Reader }
import ./round { Round }

// Splits the opponents, in order, into heats that are played one after another. Each game of a heat
// needs its own table, so there are as many heats as there can be with a game for every core.
pub fn heats(core_count: Int) -> List<List<Opponent>> {
  require core_count >= 1

  all = Opponent.all
  count = max(all.size / core_count, 1)
  List.filled_by(count, i => copy all[i * all.size / count..(i + 1) * all.size / count])
}

// A heat may have more games than cores. They then take turns of this many rounds, so that no core
// is idle while the last game is played.
pub const usual_turn = 1 << 17

// How many rounds of a game the reader guessed.
pub type Score {
  pub readonly rounds: Int = 0,
  pub readonly caught: Int = 0,
  game: ProofOnly<List<Round>> = proof_only([]),
}
  claim @rounds == @game.size and @caught == @game.count(round => round.move == round.guess)

type Match { place: Size, player: Player, reader: Reader, score: Score = Score {} }
  claim @score.game == @reader.game and @reader.is_fair()

type Heat { waiting: Deque<Match>, scores: List<Score> }

// Returns the reader's score against each opponent.
pub fn play_heat(
  opponents: [Opponent],
  rounds: Int,
  seed: Int,
  turn: Int = usual_turn,
) -> List<Score> {
  require opponents.size > 0, rounds >= 0, turn > 0

  var waiting = Deque<Match>()
  for place, opponent in opponents {
    waiting.push_back(Match { place, player: Player.new(opponent, seed), reader: Reader.new(seed) })
  }

  parallel.work_through(
    Heat { waiting, scores: List.filled(opponents.size, Score {}) },
    at_once: opponents.size,
    next: (edit heat) => heat.waiting.pop_front(),
    run: (take game) => after_turn(game, min(turn, rounds - game.score.rounds)),
    finish: (edit heat, take game) => {
      heat.scores[game.place] = game.score
      if game.score.rounds < rounds { heat.waiting.push_back(game) }
    },
  ).scores
}

fn after_turn(take game: Match, rounds: Int) -> Match {
  claim result.score.rounds == (old game).score.rounds + max(rounds, 0)

  var score = game.score
  game.player.play(edit game.reader, rounds, played => score.add(played))
  game.score = score
  game
}

fn Score.add(edit self, played: [Round]) {
  claim @game == old @game + played

  @rounds += played.size
  @caught += played.count(round => not round.is_win())
  @game = proof_only(@game + played)
}
