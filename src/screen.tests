import ./games { game_of }

fn screen_after(keys: Str, size: (Int, Int) = (80, 24), seed: Int = 1) -> Text {
  var current = Game.new(seed, 64), recent = List<Round>(), session = ui.Session.new(size)
  session.send_keys(keys)
  session
    .render((edit provider) => with ui.View = edit provider { view(edit current, edit recent) })
    .text()
}

test "the screen shows the last round, the recent ones and the score" {
  shown = screen_after("ht")
  expect shown.contains("I guessed heads, but you played tails. Yours again.")
  expect shown.contains("you     {"· ".repeat(22)}H T")
  expect shown.contains("reader  {"· ".repeat(22)}T H")
  expect shown.contains("you 2 ") and shown.contains(" reader 0 (0%)")
  expect shown.contains("Round 3. ")
}

test "the screen is the same whichever guess is sealed" {
  expect Set.of(List.filled_by(8, seed => Game.new(seed, 64).reader.guess)).size == 2
  for seed in 0..8 { expect screen_after("", seed: seed) == screen_after("") }
}

test "later on, games with the same score and recent rounds look alike, whichever guess is sealed" {
  var screens = Map<Side, Text>(), recent = game_of(each("hTtH", "HtTh"))
  for moves in 0..16 {
    var current = Game.new(1, 64), session = ui.Session.new((80, 24))
    for at in 0..4 { _ = current.play(Side.all[(moves >> at) & 1]) }
    if current.tally.caught != 2 { continue }
    shown = session.render((edit provider) => with ui.View = edit provider {
      view(edit current, edit recent)
    })

    screens[current.reader.guess] = shown.text()
  }

  expect screens[:heads] == screens[:tails]
}

test "arrows and capitals are moves, and other keys and pastes aren't" {
  expect screen_after("\x1b[D\x1b[CHT") == screen_after("htht")
  expect screen_after("x \r\x1b[A\x1b[200~hhh\x1b[201~") == screen_after("")
}

test "only the latest rounds are shown" {
  expect screen_after("t".repeat(30) + "h".repeat(23)).contains("you     T{" H".repeat(23)}")
}

test "a tiny terminal gets what fits" {
  (columns, rows) = (each(1, 10), each(1, 3))
  expect screen_after("hth", (columns, rows)).lines().all(line => line.char_count() <= columns)
}

test "a streak changes the remark" {
  expect remark(game_of("HHHh")) == "I guessed heads, and you played heads. My round."
  expect remark(game_of("Htttt")).ends_with("Saw it coming.")
  expect remark(game_of("HHHHHH")).ends_with("Who are you?")
}
