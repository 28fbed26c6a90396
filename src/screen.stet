// The game on a terminal, at one key for each round. It draws only rounds that are over, so the
// sealed guess can't leak onto the screen.
import screen_io { ScreenIo }
import terminal
import extra/term_ui as ui
import extra/tui { Run, Style }
import ./game { Game }
import ./round { Round, Side }
import ./saved { Refusal, Saver }
import ./tally { Tally }
import ./wording

const game_name = "Penny Matching Mind Reader"
const time_to_stop = 5s
const rounds_shown = 24
const bar_width = 2 * rounds_shown - 1
const strip_title_columns = 7

// The room that the panel takes, that any remark fits in, and that the compact screen takes with
// its heading and spacing.
const panel_columns = bar_width + 14
const panel_rows = 15
const remark_columns = 54
const compact_rows = 10

const player_style = Style { color: :green, bold: true }
const reader_style = Style { color: :magenta, bold: true }
const bold = Style { bold: true }
const faint = Style { dim: true }

// Plays until the player finishes or is interrupted, or a move can't be saved.
pub fn play(edit current: Game, edit saver: Saver) -> ui.Ending {
  claim before Game.play(_, move) { last Saver.save(_, moves) returned _ and moves == [move] }

  var recent = current.last_rounds(rounds_shown), unsaved: Refusal? = none
  (ending, received) = terminal.full_screen(time_to_stop, display => with ScreenIo = display.io() {
    ui.run_without_undo(
      ui.Options { uses_mouse: false },
      (edit provider) => with ui.View = edit provider {
        view(edit current, edit recent, move => {
          saver.save([move]) catch refusal { unsaved = refusal }
          unsaved is none
        })
      },
    )
  })

  if received is some(signal) { Signals.exit_with_signal(signal) }
  if unsaved is some(refusal) { fail refusal }
  ending
}

// A move is only played if `save` returns true for it.
fn view(edit current: Game, edit recent: List<Round>, save: fn(Side) -> Bool) {
  ui.intercept_keys(event => {
    :key(key, :plain) = event else return false
    if key is :char('q') | :char('Q') | :escape { ui.quit() }
    if move_for(key) is some(move) {
      if save(move) { recent.push(current.play(move)) } else { ui.quit() }
      if recent.size > rounds_shown { _ = recent.remove(0) }
    }

    true
  })

  ui.with_size((columns, rows) => {
    if columns >= panel_columns and rows >= panel_rows {
      show_panel(recent, current.tally)
    } else {
      show_compact(recent, current.tally, columns, rows)
    }
  })
}

fn show_panel(recent: [Round], counted: Tally) {
  ui.panel(game_name, width: :fixed(panel_columns), gap: 1, padding: (2, 1), children: () => {
    show_last_round(recent)
    show_strips(recent, rounds_shown)
    show_score(counted)
    ui.label("{round_name(counted)}. My guess is sealed. Heads or tails?", style: bold)
    ui.label("h or ← heads    t or → tails    q see your habits", style: faint)
  })
}

// This fits 40 columns by 10 rows. Each score has a row, so that a long game's figures fit too.
fn show_compact(recent: [Round], counted: Tally, columns: Size, rows: Size) {
  has_spare_rows = rows >= compact_rows
  ui.column(gap: Int(has_spare_rows), children: () => {
    if has_spare_rows {
      if columns >= remark_columns { show_last_round(recent) } else { ui.label(game_name) }
    }

    show_strips(recent, ((columns - strip_title_columns) / 2).clamp(0, rounds_shown))
    ui.column(() => {
      show_pair("score", player_score(counted), "")
      show_pair("", "", reader_score(counted))
    })

    ui.column(() => {
      ui.label("{round_name(counted)}. Heads or tails?", style: bold)
      ui.label("h or ← heads  t or → tails  q habits", style: faint)
    })
  })
}

fn round_name(counted: Tally) -> Text { "Round {(counted.rounds + 1).with_commas()}" }

fn move_for(key: tui.Key) -> Side? {
  match key {
    :char(letter) => Side.from_letter(letter)
    :left => :heads
    :right => :tails
    else => none
  }
}

fn show_last_round(recent: [Round]) {
  last = recent.last() else {
    ui.label("If I guess your side, I win. Give me 100 rounds or so.")
    return
  }

  ui.label(remark(recent), style: if last.is_win() { player_style } else { reader_style })
}

fn remark(recent: [Round]) -> Text {
  last = recent[recent.size - 1]
  streak =
    recent.size - 1 - (recent.find_last_where(round => round.is_win() != last.is_win()) else -1)
  if last.is_win() {
    "I guessed {last.guess.name}, but you played {last.move.name}. {concession(streak)}"
  } else {
    "I guessed {last.guess.name}, and you played {last.move.name}. {taunt(streak)}"
  }
}

table concession(streak: Int) -> Str {
  1     => "Your round."
  2..=3 => "Yours again."
  4..=5 => "Slippery."
  else  => "Who are you?"
}

table taunt(streak: Int) -> Str {
  1     => "My round."
  2..=3 => "Mine again."
  4..=5 => "Saw it coming."
  else  => "An open book."
}

// The player's row above the reader's, with room for this many rounds.
fn show_strips(recent: [Round], room: Size) {
  latest = recent.last_items(room)
  ui.column(() => {
    show_strip(
      "you",
      latest,
      room,
      round => (round.move, if round.is_win() { player_style } else { faint }),
    )
    show_strip(
      "reader",
      latest,
      room,
      round => (round.guess, if round.is_win() { faint } else { reader_style }),
    )
  })
}

// One row of the recent rounds, with the latest on the right.
fn show_strip(title: Str, recent: [Round], room: Size, cell: fn(Round) -> (Side, Style)) {
  var runs: List<Run> = [
    Run { text: title.pad_end(strip_title_columns) },
    Run { text: " ·".repeat(room - recent.size), style: faint },
  ]
  for round in recent {
    (side, style) = cell(round)
    runs.push(Run { text: " {side.letter}", style })
  }

  ui.styled_text(runs, wraps: false)
}

// A tug of war between the player's wins and the reader's.
fn show_score(counted: Tally) {
  wins = counted.rounds - counted.caught
  filled = if counted.rounds == 0 { bar_width / 2 } else { bar_width * wins / counted.rounds }
  left = player_score(counted)
  right = reader_score(counted).pad_start(bar_width - left.size)
  ui.column(() => {
    show_pair("score", "█".repeat(filled), "▒".repeat(bar_width - filled))
    show_pair("", left, right)
  })
}

fn player_score(counted: Tally) -> Text { "you {(counted.rounds - counted.caught).with_commas()}" }

fn reader_score(counted: Tally) -> Text {
  share = if counted.rounds == 0 {
    ""
  } else {
    " ({wording.percent(counted.caught, counted.rounds)})"
  }

  "reader {counted.caught.with_commas()}{share}"
}

fn show_pair(title: Str, player_part: Str, reader_part: Str) {
  ui.styled_text(
    [
      Run { text: title.pad_end(8) },
      Run { text: player_part, style: player_style },
      Run { text: reader_part, style: reader_style },
    ],
    wraps: false,
  )
}
