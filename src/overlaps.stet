// How the windows overlap with the echoes: for the rounds that ended with each window, what had
// been played at each lag. That shows whether an echo and a cue are two habits or one. No figure is
// quoted from here, so a game keeps these apart from its tally, which is copied at each break.
import ./echoes { Lag, longest_lag }
import ./round { Round }
import ./window { Window }

pub type Overlaps {
  recent: Window = window.empty,
  // A bit for each earlier move that was heads, with the latest lowest.
  earlier_heads: u64 = 0,
  // For each window, item i counts the rounds that came i + 1 after heads.
  after_heads: List<[Int; longest_lag]>,
  // The windows of the first rounds, for which some lags reach back before the game.
  opening: [Window; longest_lag] = [window.empty; longest_lag],
  opening_size: Size = 0,
  // The rounds that were counted. Only claims can read them, and they take no memory.
  pub readonly game: ProofOnly<List<Round>> = proof_only([]),
} where after_heads.size == window.count, opening_size <= longest_lag

pub fn Overlaps.new() -> Overlaps {
  claim result.game.is_empty()

  Overlaps { after_heads: List.filled(window.count, [0; longest_lag]) }
}

pub simd fn Overlaps.add_all(edit self, played: [Round]) {
  claim @game == old @game + played

  var recent = @recent, heads = @earlier_heads
  for round in played {
    recent = window.push(recent, round)
    edit counts = @after_heads[recent]

    // No count is above the game's length, so these can't wrap, and without guards the loop is
    // vectorized.
    for i in 0..longest_lag { counts[i] +%= Int((heads >> i) & 1) }
    heads = (heads <<% 1) | u64(round.move is :heads)
    if @opening_size < longest_lag {
      @opening[@opening_size] = recent
      @opening_size += 1
    }
  }

  @recent = recent
  @earlier_heads = heads
  @game = proof_only(@game + played)
}

// How many rounds ended with this window, and came `lag` rounds after heads.
pub fn Overlaps.count_after_heads(self, recent: Window, lag: Lag) -> Int {
  @after_heads[recent][lag - 1]
}

// How many rounds ended with this window, and had no move `lag` rounds before.
pub fn Overlaps.count_too_early(self, recent: Window, lag: Lag) -> Int {
  @opening[..min(lag, @opening_size)].count(early => early == recent)
}
