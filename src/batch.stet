// Playing many rounds in one call. The guesses are those of `play`, but each round's lookup and
// update are done together, and the reader's state stays in registers from one round to the next.
part of reader

// The mixer after each round of a stretch, following the one that it began with. Adding up the
// trust afterward is several times cheaper than doing so in the round.
const longest_stretch = 128
type MixerLog = [Mixer; longest_stretch + 1]

// Plays a round for each item of `played`. `move_at` is given its position and the earlier rounds,
// but not the guess, and may be asked more than once.
pub fn Reader.play_all(edit self, edit played: [Round], move_at: pure fn(Int, History) -> Side) {
  proved require @is_fair()
  claim every at, round in played {
    any history: History { round.move == move_at(at, history) }
  }

  claim @game == old @game + played
  claim @seen.slot_count() == old @seen.slot_count()

  if played.is_empty() { return }
  played[0] = Round { move: move_at(0, @history), guess: @guess }
  @learn(played[0])

  var log = [@mixer; longest_stretch + 1]
  for start in 1..played.size by longest_stretch {
    invariant @is_between_rounds(@history, @mixer)
    invariant @game == old @game + played[..min(start, played.size)]
    invariant every at in 0..min(start, played.size) {
      any history: History { played[at].move == move_at(at, history) }
    }

    end = min(start + longest_stretch, played.size)
    log[0] = @mixer
    @play_stretch(edit played[start..end], edit log, (at, history) => move_at(start + at, history))
    @mixer = log[end - start]
    @trust.add(log[1..=end - start])
  }

  @seal_guess()
}

// This isn't `simd`, which keeps what it calls from being inlined around the hot loop.
fn Reader.play_stretch(
  edit self,
  edit played: [Round],
  edit log: MixerLog,
  move_at: pure fn(Int, History) -> Side,
) {
  require played.size <= longest_stretch
  proved require @is_between_rounds(@history, log[0])
  claim @is_between_rounds(@history, log[played.size])
  claim every at, round in played {
    any history: History { round.move == move_at(at, history) }
  }

  claim @game == old @game + played

  var next: Size = 0
  while next < played.size {
    invariant next <= played.size and @game == old @game + played[..next]
    invariant @is_between_rounds(@history, log[next])
    invariant every i in 0..next {
      any history: History { played[i].move == move_at(i, history) }
    }

    (at, is_tied) = @play_usual(next, edit played, edit log, move_at)
    if at == played.size { return }
    move = move_at(at, @history)
    if not is_tied { log[at + 1] = log[at] }
    lean = if is_tied { F32(0) } else { @learn_unusual(edit log[at + 1], move) }
    played[at] = Round { move, guess: @choose(lean) }
    proof one_more_round(@start, @game, played[at])
    @history = @history.after(played[at])
    @game = proof_only(@game + [played[at]])
    next = at + 1
  }
}

// Learns from a move in any round, and returns the lean from before it.
simd fn Reader.learn_unusual(edit self, edit weights: Mixer, move: Side) -> F32 {
  proved require @is_between_rounds(@history, weights)
  claim identical(result, @mind().lean()) and @has_learned(@mind().after(move), weights)

  found = @seen.exchange(@history, move)
  proof memory.only_one_lookup(found, @mind().table, @history)
  weights.lean_and_learn(chances_of_heads(found, @history), move is :heads)
}

// This is the hot loop. It makes no calls, so it stops at a round that needs one, and returns its
// position. If the evidence was tied, that round has been learned from and only lacks its guess.
simd fn Reader.play_usual(
  edit self,
  from: Size,
  edit played: [Round],
  edit log: MixerLog,
  move_at: pure fn(Int, History) -> Side,
) -> (Size, Bool) {
  require from <= played.size <= longest_stretch
  proved require @is_between_rounds(@history, log[from])
  claim from <= result.0 <= played.size and @has_guessed_fairly(@history)
  claim if result.1 {
    result.0 < played.size
      and @mind().lean() == 0.0
      and @has_learned(@mind().after(move_at(result.0, @history)), log[result.0 + 1])
  } else {
    @has_learned(@mind(), log[result.0])
  }

  claim every i in 0..from { played[i] == (old played)[i] }
  claim every i in from..result.0 {
    any history: History { played[i].move == move_at(i, history) }
  }

  claim @game == old @game + played[from..result.0]

  var history = @history, weights = log[from], at = from, is_tied = false
  var addresses = @seen.locate_long(history.heads)
  while at < played.size {
    invariant @seen.is_sound() and history.is_consistent()
    invariant memory.are_long_addresses(addresses, @seen.slot_count(), history.heads)
    invariant from <= at <= played.size and @game == old @game + played[from..at]
    invariant not is_tied and @is_between_rounds(history, weights) and identical(weights, log[at])
    invariant every i in 0..from { played[i] == (old played)[i] }
    invariant every i in from..at {
      any earlier: History { played[i].move == move_at(i, earlier) }
    }

    // The next round's slots load while this one is played.
    move = move_at(at, history)
    next_addresses = @seen.locate_long((history.heads <<% 1) | u64(move is :heads))

    long = @seen.find_long(addresses)
    found = @seen.gather(history, long)
    if not @seen.is_usual(found, long) { break }
    proof memory.only_one_lookup(found, @seen.uncached, history)
    proof unfold @mind().after(move)
    @seen.scatter(history, long, found, move)
    lean = weights.lean_and_learn(chances_of_heads(found, history), move is :heads)
    log[at + 1] = weights
    if lean == 0.0 {
      is_tied = true
      break
    }

    round = Round { move, guess: if lean > 0.0 { :heads } else { :tails } }
    proof one_more_round(@start, @game, round)
    played[at] = round
    history = history.after(round)
    @game = proof_only(@game + [round])
    addresses = next_addresses
    at += 1
  }

  @history = history
  (at, is_tied)
}
