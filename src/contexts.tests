expect all.size == count

test "a history has the latest round in its lowest bit" {
  history = History {}
    .after(Round { move: :heads, guess: :heads })
    .after(Round { move: :tails, guess: :heads })
  expect history == History { heads: 0b10, wins: 0b01, turns: 0b10_11 }
  expect history.side(1) == :tails and history.side(2) == :heads
}

test "a context sees exactly as far back as its length" (history: History) {
  for context in all {
    for bit in 0..64 {
      changed = if context.view is :sides {
        History { ..history, heads: history.heads ^ (1 << bit) }
      } else {
        History { ..history, wins: history.wins ^ (1 << bit) }
      }

      expect (context.hash(changed) != context.hash(history)) == (bit < context.length)
    }
  }
}

test "only the view of sides tells heads from tails" (history: History) {
  mirrored = History { ..history, heads: ~history.heads }
  for context in all.filter(context => context.length > 0) {
    expect (context.hash(mirrored) != context.hash(history)) == (context.view is :sides)
  }
}

test "no two contexts share a hash" (history: History) {
  expect Set.of(all.map(context => context.hash(history))).size == count
}

test "similar histories spread over the slots and the checks" {
  context = Context { view: :sides, length: 12 }
  hashes = List.filled_by(4096, i => context.hash(History { heads: u64(i) }))

  // 4,096 random hashes would have about 3,970 different values in any 16 bits.
  expect Set.of(hashes.map(hash => hash >> 48)).size > 3900
  expect Set.of(hashes.map(hash => u16.wrap(hash))).size > 3900
}

test "a key is enough to work out the hash" (game: List<Round>) {
  var history = History {}
  for round in game { history = history.after(round) }
  for context in all {
    expect context.hash_of_key(context.key(history)) == context.hash(history)
  }
}
