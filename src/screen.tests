import ./games { game_of }

// Handles the session's keys, as if every move were saved, and draws the screen.
fn render(edit session: ui.Session, edit current: Game, edit recent: List<Round>) -> tui.Frame {
  session.render((edit provider) => with ui.View = edit provider {
    view(edit current, edit recent, _ => true)
  })
}

fn screen_after(keys: Str, size: (Int, Int) = (80, 24), seed: Int = 1) -> Text {
  var current = Game.new(seed, 64), recent = List<Round>(), session = ui.Session.new(size)
  session.send_keys(keys)
  render(edit session, edit current, edit recent).text()
}

test "the screen shows the last round, the recent ones and the score" {
  shown = screen_after("ht")
  expect shown.contains("I guessed heads, but you played tails. Yours again.")
  expect shown.contains("you     {"· ".repeat(22)}H T")
  expect shown.contains("reader  {"· ".repeat(22)}T H")
  expect shown.contains("you 2 ") and shown.contains(" reader 0 (0%)")
  expect shown.contains("Round 3. ")
}

test "the screen is the same whichever guess is sealed" {
  expect Set.of(List.filled_by(8, seed => Game.new(seed, 64).reader.guess)).size == 2
  for seed in 0..8 { expect screen_after("", seed: seed) == screen_after("") }
}

test "later on, games with the same score and recent rounds look alike, whichever guess is sealed" {
  var screens = Map<Side, Text>(), recent = game_of(each("hTtH", "HtTh"))
  for moves in 0..16 {
    var current = Game.new(1, 64), session = ui.Session.new((80, 24))
    for at in 0..4 { _ = current.play(Side.all[(moves >> at) & 1]) }
    if current.tally.caught != 2 { continue }
    shown = render(edit session, edit current, edit recent)
    screens[current.reader.guess] = shown.text()
  }

  expect screens[:heads] == screens[:tails]
}

// Every cell with its style, at each size from nothing to a little over the panel's.
fn at_all_sizes(edit current: Game, edit recent: List<Round>) -> List<List<List<Run>>> {
  var frames = List<List<List<Run>>>()
  for columns in 0..=panel_columns + 1 {
    for rows in 0..=panel_rows + 1 {
      var session = ui.Session.new((columns, rows))
      frames.push(render(edit session, edit current, edit recent).runs())
    }
  }

  frames
}

test "at no size does the sealed guess change a letter or a color" {
  (rounds, caught, letters) = each((0, 0, ""), (4, 2, "hTtH"), (4, 2, "HtTh"))
  var games = Map<Side, Game>(), recent = game_of(letters)
  for seed in 0..16 {
    var current = Game.new(seed, 64)
    for at in 0..rounds { _ = current.play(Side.all[(seed >> at) & 1]) }
    if current.tally.caught == caught { games[current.reader.guess] = current }
  }

  expect at_all_sizes(edit games[:heads], edit recent)
    == at_all_sizes(edit games[:tails], edit recent)
}

test "arrows and capitals are moves, and other keys and pastes aren't" {
  expect screen_after("\x1b[D\x1b[CHT") == screen_after("htht")
  expect screen_after("x \r\x1b[A\x1b[200~hhh\x1b[201~") == screen_after("")
}

test "only the latest rounds are shown" {
  expect screen_after("t".repeat(30) + "h".repeat(23)).contains("you     T{" H".repeat(23)}")
}

// The screen's lines, without any border or margin.
fn bare_lines(shown: Str) -> List<Text> {
  shown.replace("│", "").lines().map(line => "{line.trim()}")
}

const thirty_keys = "hhthttt".repeat(4) + "hh"

test "a small terminal shows the latest round, the score and what to press" {
  shown = screen_after(thirty_keys, each((40, 10), (60, 24), (80, 12)))
  for title in ["you  ", "reader  "] {
    expect bare_lines(shown)
      .any(line => line.starts_with(title) and line.ends_with("H T H T T T H H"))
  }

  for words in [
    "you 7", "reader 23", "Round 31. ", "Heads or tails?", "← heads", "→ tails", " q ",
  ] {
    expect shown.contains(words)
  }
}

// The letters and dots in the row that has this title, each with its column.
fn strip_of(shown: Str, title: Str) -> List<(Int, Char)> {
  line = shown.lines().first_where(text => text.contains("{title}  ")) else return []
  var cells = List<(Int, Char)>()
  for column, cell in line.char_list() {
    if cell is 'H' | 'T' | '·' { cells.push((column, cell)) }
  }

  cells
}

// These take in every size at which the layout changes.
const sizes_from_limit: List<(Int, Int)> = (List.filled_by(24, i => 40 + i) + [80, 300]).flat_map(
  columns => [10, 11, 12, 13, 14, 15, 16, 100].map(rows => (columns, rows))
)

test "at every size from 40 by 10 up, all that a player needs is there, and nothing is cut off" {
  earlier_rounds = each(0, 200_000)
  keys = each("", "hth", thirty_keys)
  var current = Game.new(1, 64), recent = List<Round>(), session = ui.Session.new((40, 10))
  current.play_opponent(:coin, earlier_rounds, 1)
  session.send_keys(keys)
  for size in sizes_from_limit {
    session.resize(size)
    shown = render(edit session, edit current, edit recent).text()
    expect not shown.contains("…")

    (moves, guesses) = (strip_of(shown, "you"), strip_of(shown, "reader"))
    expect moves.size >= 10 and moves.map(cell => cell.0) == guesses.map(cell => cell.0)
    for ago in 0..moves.size {
      (round, at) = (recent.get(recent.size - 1 - ago), moves.size - 1 - ago)
      expect "{moves[at].1}" == (round?.move.letter else "·")
      expect "{guesses[at].1}" == (round?.guess.letter else "·")
    }

    (rounds, caught) = (earlier_rounds + keys.size, current.tally.caught)
    words = "{shown.replace("\n", " ")} "
    expect words.contains("you {(rounds - caught).with_commas()} ")
    expect words.contains("reader {caught.with_commas()} ")
    expect words.contains("Round {(rounds + 1).with_commas()}. ")
    for needed in ["Heads or tails?", "h or ← heads", "t or → tails", " q ", "habits"] {
      expect words.contains(needed)
    }
  }
}

test "from 61 by 15 up the game is in its panel" {
  expect screen_after(thirty_keys, each((61, 15), (80, 24), (200, 60))).trim_end() == """
    ╭ Penny Matching Mind Reader ───────────────────────────────╮
    │                                                           │
    │  I guessed heads, and you played heads. An open book.     │
    │                                                           │
    │  you     T H H T H T T T H H T H T T T H H T H T T T H H  │
    │  reader  H T H T H T T T H H T H T T T H H T H T T T H H  │
    │                                                           │
    │  score   ██████████▒▒▒▒▒▒▒▒▒▒▒▒▒▒▒▒▒▒▒▒▒▒▒▒▒▒▒▒▒▒▒▒▒▒▒▒▒  │
    │          you 7                           reader 23 (77%)  │
    │                                                           │
    │  Round 31. My guess is sealed. Heads or tails?            │
    │                                                           │
    │  h or ← heads    t or → tails    q see your habits        │
    │                                                           │
    ╰───────────────────────────────────────────────────────────╯
    """
}

test "after a resize the screen is as if it had always been that size, and the game goes on" {
  (before, after) = each(((40, 10), (80, 24)), ((80, 24), (40, 10)), ((0, 0), (60, 24)))
  var current = Game.new(1, 64)
  var recent = List<Round>()
  var session = ui.Session.new(before)
  var typed = ""
  for (size, keys) in [(before, thirty_keys), (after, ""), (after, "t")] {
    session.resize(size)
    session.send_keys(keys)
    typed.add(keys)
    shown = render(edit session, edit current, edit recent)
    expect shown.text() == screen_after(typed, size)
  }
}

test "a tiny terminal gets what fits" {
  (columns, rows) = (each(1, 10), each(1, 3))
  expect screen_after("hth", (columns, rows)).lines().all(line => line.char_count() <= columns)
}

test "a streak changes the remark" {
  expect remark(game_of("HHHh")) == "I guessed heads, and you played heads. My round."
  expect remark(game_of("Htttt")).ends_with("Saw it coming.")
  expect remark(game_of("HHHHHH")).ends_with("Who are you?")
}
