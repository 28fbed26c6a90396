// The reader, written as plainly as it can be. The real one has to make exactly the same guesses,
// through every collision and eviction, so this shares none of its code but the list of contexts.
import random
import ./contexts { Context }
import ./round { Round, Side }

data Entry { check: Int = 0, no: Int = 0, yes: Int = 0 }

pub type PlainReader {
  pub guess: Side = :heads,
  pub trust: List<F64>,
  heads: u64 = 0,
  wins: u64 = 0,
  slots: List<[Entry; 16]>,
  weights: List<F32>,
  chances: List<F32> = [],
  tie_breaker: random.Rng,
}

const even_weight = F32(1.0) / F32(24)

pub fn PlainReader.new(seed: Int, slot_count: Size) -> PlainReader {
  var reader = PlainReader {
    trust: List.filled(24, 0.0),
    slots: List.filled(slot_count, [Entry {}; 16]),
    weights: List.filled(24, even_weight),
    tie_breaker: random.new(seed),
  }

  reader.make_guess()
  reader
}

pub fn PlainReader.play(edit self, move: Side) -> Round {
  round = Round { move, guess: @guess }
  earned = List.filled_by(
    24,
    i => @weights[i] * if move is :heads { @chances[i] } else { 1.0 - @chances[i] },
  )

  scale = (1.0 - F32(0.004)) / total(earned)
  for i, context in contexts.all {
    @weights[i] = earned[i] * scale + F32(0.004) * even_weight
    @trust[i] += F64(@weights[i])
    @record(@hash(context), (move is :heads) == @is_heads_a_yes(context))
  }

  @heads = (@heads <<% 1) | u64(move is :heads)
  @wins = (@wins <<% 1) | u64(move != round.guess)
  @make_guess()
  round
}

fn PlainReader.make_guess(edit self) {
  @chances = contexts.all.map(context => {
    hash = @hash(context)
    entry = @slots[@slot_of(hash)].first_where(held => held.check == hash % 65_536) else Entry {}
    heads = if @is_heads_a_yes(context) { entry.yes } else { entry.no }
    F32(heads + 1) / F32(entry.yes + entry.no + 2)
  })

  lean = total(List.filled_by(24, i => @weights[i] * (@chances[i] - 0.5)))
  is_heads = if lean == 0.0 { @tie_breaker.below(2) == 0 } else { lean > 0.0 }
  @guess = if is_heads { :heads } else { :tails }
}

fn PlainReader.record(edit self, hash: u64, is_yes: Bool) {
  check = Int(hash % 65_536)
  at = @slot_of(hash)
  edit slot = @slots[at]
  way = slot.find_where(held => held.check == check) else least_used(slot, check)
  edit entry = slot[way]
  if entry.check != check { entry = Entry { check } }
  if (if is_yes { entry.yes } else { entry.no }) == 255 {
    entry = Entry { check, no: entry.no / 2, yes: entry.yes / 2 }
  }

  if is_yes { entry.yes += 1 } else { entry.no += 1 }
}

fn least_used(slot: [Entry], check: Int) -> Int {
  ranks = List.filled_by(16, way => (slot[way].no + slot[way].yes, way ^ (check % 16)))
  ranks.find_min_by(rank => rank) else panic("a slot has entries")
}

fn PlainReader.is_heads_a_yes(self, context: Context) -> Bool {
  context.view is :sides or @heads % 2 == 0
}

fn PlainReader.slot_of(self, hash: u64) -> Int { Int(hash.mul_high(u64(@slots.size))) }

fn PlainReader.hash(self, context: Context) -> u64 {
  mask = (u64(1) << context.length) - 1
  seen = match context.view {
    :sides => @heads & mask
    :results => @wins & mask
    :switches_and_results => (((@heads ^ (@heads >> 1)) & mask) << 32) | (@wins & mask)
  }

  scramble(seen ^ scramble(u64(64 * Int(context.view) + context.length + 1)))
}

fn scramble(bits: u64) -> u64 {
  var mixed = bits
  for _ in 0..2 { mixed = (mixed ^ (mixed >> 32)) *% 0x9e37_79b9_7f4a_7c15 }
  mixed ^ (mixed >> 32)
}

// The order of the additions decides how they're rounded, and so some guesses.
fn total(values: [F32]) -> F32 {
  var sum = F32(0)
  for i in 0..8 { sum += values[i] + values[i + 8] + values[i + 16] }
  sum
}

// A game that loops a tune, and slips from it never, now and then, or half the time. The first kind
// fills counts, and the last fills slots.
pub fn any_moves(seed: Int, rounds: Size) -> List<Side> {
  var dice = random.new(seed)
  tune = List.filled_by(1 + dice.below(1 << dice.below(6)), _ => dice.chance(0.5))
  slips = [0.0, 0.01, 0.1, 0.5][dice.below(4)]
  List.filled_by(rounds, i => if tune[i % tune.size] != dice.chance(slips) {
    :heads
  } else {
    :tails
  })
}

// Entries are evicted all the time in the smallest tables, and never in the largest.
pub table TableSize | slots: Size {
  one_slot          | 1
  crowded           | 7
  filling           | 100
  roomy             | 4096
}
