import ./games { looped }
import ./plain { PlainReader, TableSize, any_moves }
import ./round { unplayed }

// Plays a string of H and T over and over, and returns how many of the last 50 moves were guessed.
fn late_hits(edit reader: Reader, tune: Str, rounds: Int) -> Int {
  played = looped(tune, rounds).map(move => reader.play(move))
  played.last_items(50).count(round => not round.is_win())
}

test "a repeated tune is learned, short or long" {
  tune = each("H", "T", "HT", "HHT", "HHTHTTTH", "HHHHHHHHHHHHHT")
  var reader = Reader.new(1, 256)
  expect late_hits(edit reader, tune, 300) == 50
}

test "a new tune replaces an old one" {
  var reader = Reader.new(1, 256)
  _ = late_hits(edit reader, "H", 600)
  expect late_hits(edit reader, "HTT", 80) == 50
}

test "the reader trusts a length that's long enough" {
  var reader = Reader.new(1, 256)
  _ = late_hits(edit reader, "HHHHHHHHHHT", 600)
  expect reader.most_trusted() is some(context) and context.length >= 12
}

// Short histories lead at first, because they learn sooner.
test "no length stands out once many have learned the habit" {
  var reader = Reader.new(1, 256), dice = random.new(2)
  for _ in 0..50_000 {
    _ = reader.play(if dice.chance(0.6) { :heads } else { :tails })
  }

  expect reader.most_trusted() is none
}

test "a table of one slot still learns a short habit" {
  var reader = Reader.new(1, 1)
  expect late_hits(edit reader, "HT", 200) == 50
}

test "the first guess is a toss-up" {
  expect 35
    <= List.filled_by(100, seed => Reader.new(seed, 1).guess).count(side => side is :heads)
    <= 65
}

test "games get the same guesses up to and including the round where they part" (
  seed: Int,
  start: List<Side>,
) {
  var first = Reader.new(seed, 4), second = Reader.new(seed, 4)
  for move in start { expect first.play(move) == second.play(move) }
  expect first.play(:heads).guess == second.play(:tails).guess
}

// The plain version has no hashes or slots. It searches the whole game for the same history.
fn plain_chance(context: Context, game: [Round]) -> F64 {
  var heads = 1.0, total = 2.0
  for at, round in game {
    if plain_view(context, game[..at]) != plain_view(context, game) { continue }
    is_mirrored = context.view is not :sides and back(game[..at], 1).move != back(game, 1).move
    if (round.move is :heads) != is_mirrored { heads += 1.0 }
    total += 1.0
  }

  heads / total
}

fn plain_view(context: Context, game: [Round]) -> List<(Bool, Bool)> {
  List.filled_by(context.length, i => {
    round = back(game, i + 1)
    match context.view {
      :sides => (round.move is :heads, false)
      :results => (false, round.move != round.guess)
      :switches_and_results => (round.move != back(game, i + 2).move, round.move != round.guess)
    }
  })
}

fn back(game: [Round], rounds_ago: Int) -> Round {
  game.get(game.size - rounds_ago) else Round { move: :tails, guess: :tails }
}

// Such a short game fills no slot and no count.
test "each prediction is what a search of the game gives" (moves: [Side; 40]) {
  var reader = Reader.new(0, 1024), game = List<Round>()
  for move in moves { game.push(reader.play(move)) }
  for i, context in contexts.all {
    expect (F64(reader.chances[i / lanes][i % lanes]) - plain_chance(context, game)).abs()
      < 0.000001
  }
}

test "every guess is the plain reader's" (seed: Int, size: TableSize) {
  var reader = Reader.new(seed, size.slots), plain = PlainReader.new(seed, size.slots)
  for move in any_moves(seed, 600) { expect reader.play(move) == plain.play(move) }
  expect reader.trust.totals[..] == plain.trust
}

// The player turns some moves over after a win, so that a wrong guess would also change the game.
test "batches of any size get the plain reader's guesses" (
  seed: Int,
  size: TableSize,
  cuts: [u8; 4],
  is_reactive: Bool,
) {
  var reader = Reader.new(seed, size.slots), plain = PlainReader.new(seed, size.slots)
  moves = any_moves(seed, 1500)
  var start = 0, has_won = false
  for batch_size in cuts.map(cut => Int(cut)) + [moves.size - cuts.sum(cut => Int(cut))] {
    var played = List.filled(batch_size, unplayed)
    reader.play_all(
      edit played,
      (at, history) => turned(moves[start + at], is_reactive and history.wins & 1 == 1),
    )

    for at, round in played {
      expect round == plain.play(turned(moves[start + at], is_reactive and has_won))
      has_won = round.is_win()
    }

    expect reader.guess == plain.guess and reader.trust.totals[..] == plain.trust
    start += batch_size
  }
}

fn turned(side: Side, is_turned: Bool) -> Side {
  if is_turned { side.opposite() } else { side }
}

test "later moves of a batch don't change a guess" (seed: Int, others: [Side; 20], kept: u8) {
  moves = any_moves(seed, 300)
  changed = moves[..kept] + others
  var first = Reader.new(seed, 1024), first_played = List.filled(moves.size, unplayed)
  var second = Reader.new(seed, 1024), second_played = List.filled(changed.size, unplayed)
  first.play_all(edit first_played, (at, _) => moves[at])
  second.play_all(edit second_played, (at, _) => changed[at])
  for at in 0..=Int(kept) { expect first_played[at].guess == second_played[at].guess }
}

// Real play seldom ties once its histories are in their cells, so this plants even counts.
test "a tie in the middle of a batch is tossed for" (seed: Int) {
  var batched = Reader.new(seed, 4096), played = [unplayed; 5]
  for move in [Side.heads, :heads, :heads, :tails, :tails] { batched.seen.record(History {}, move) }
  batched.guess = :tails
  var single = copy batched
  batched.play_all(edit played, (_, _) => :tails)
  for round in played { expect round == single.play(:tails) }
  expect batched.tie_breaker.next() == single.tie_breaker.next()
}
