// The game on a terminal, at one key for each round. It draws only rounds that are over, so the
// sealed guess can't leak onto the screen.
import screen_io { ScreenIo }
import terminal
import extra/term_ui as ui
import extra/tui { Run, Style }
import ./game { Game }
import ./round { Round, Side }
import ./tally { Tally }
import ./wording

const time_to_stop = 5s
const rounds_shown = 24
const bar_width = 2 * rounds_shown - 1

const player_style = Style { color: :green, bold: true }
const reader_style = Style { color: :magenta, bold: true }
const faint = Style { dim: true }

// Plays until the player finishes or is interrupted.
pub fn play(edit current: Game) -> ui.Ending {
  var recent = List<Round>()
  (ending, received) = terminal.full_screen(time_to_stop, display => with ScreenIo = display.io() {
    ui.run_without_undo(
      ui.Options { uses_mouse: false },
      (edit provider) => with ui.View = edit provider { view(edit current, edit recent) },
    )
  })

  if received is some(signal) { Signals.exit_with_signal(signal) }
  ending
}

fn view(edit current: Game, edit recent: List<Round>) {
  ui.intercept_keys(event => {
    :key(key, :plain) = event else return false
    if key is :char('q') | :char('Q') | :escape { ui.quit() }
    if move_for(key) is some(move) {
      recent.push(current.play(move))
      if recent.size > rounds_shown { _ = recent.remove(0) }
    }

    true
  })

  ui.panel(
    "Penny Matching Mind Reader",
    width: :fixed(bar_width + 14),
    gap: 1,
    padding: (2, 1),
    children: () => {
      show_last_round(recent)
      ui.column(() => {
        show_strip(
          "you",
          recent,
          round => (round.move, if round.is_win() { player_style } else { faint }),
        )
        show_strip(
          "reader",
          recent,
          round => (round.guess, if round.is_win() { faint } else { reader_style }),
        )
      })

      show_score(current.tally)
      ui.label(
        "Round {(current.tally.rounds + 1).with_commas()}. My guess is sealed. Heads or tails?",
        style: Style { bold: true },
      )
      ui.label("h or ← heads    t or → tails    q see your habits", style: faint)
    },
  )
}

fn move_for(key: tui.Key) -> Side? {
  match key {
    :char(letter) => Side.from_letter(letter)
    :left => :heads
    :right => :tails
    else => none
  }
}

fn show_last_round(recent: [Round]) {
  last = recent.last() else {
    ui.label("If I guess your side, I win. Give me 100 rounds or so.")
    return
  }

  ui.label(remark(recent), style: if last.is_win() { player_style } else { reader_style })
}

fn remark(recent: [Round]) -> Text {
  last = recent[recent.size - 1]
  streak =
    recent.size - 1 - (recent.find_last_where(round => round.is_win() != last.is_win()) else -1)
  if last.is_win() {
    "I guessed {last.guess.name}, but you played {last.move.name}. {concession(streak)}"
  } else {
    "I guessed {last.guess.name}, and you played {last.move.name}. {taunt(streak)}"
  }
}

table concession(streak: Int) -> Str {
  1     => "Your round."
  2..=3 => "Yours again."
  4..=5 => "Slippery."
  else  => "Who are you?"
}

table taunt(streak: Int) -> Str {
  1     => "My round."
  2..=3 => "Mine again."
  4..=5 => "Saw it coming."
  else  => "An open book."
}

// One row of the recent rounds, with the latest on the right.
fn show_strip(title: Str, recent: [Round], cell: fn(Round) -> (Side, Style)) {
  var runs: List<Run> = [
    Run { text: title.pad_end(7) },
    Run { text: " ·".repeat(rounds_shown - recent.size), style: faint },
  ]
  for round in recent {
    (side, style) = cell(round)
    runs.push(Run { text: " {side.letter}", style })
  }

  ui.styled_text(runs, wraps: false)
}

// A tug of war between the player's wins and the reader's.
fn show_score(counted: Tally) {
  wins = counted.rounds - counted.caught
  filled = if counted.rounds == 0 { bar_width / 2 } else { bar_width * wins / counted.rounds }
  left = "you {wins.with_commas()}"
  share = if counted.rounds == 0 {
    ""
  } else {
    " ({wording.percent(counted.caught, counted.rounds)})"
  }

  right = "reader {counted.caught.with_commas()}{share}".pad_start(bar_width - left.size)
  ui.column(() => {
    show_pair("score", "█".repeat(filled), "▒".repeat(bar_width - filled))
    show_pair("", left, right)
  })
}

fn show_pair(title: Str, player_part: Str, reader_part: Str) {
  ui.styled_text(
    [
      Run { text: title.pad_end(8) },
      Run { text: player_part, style: player_style },
      Run { text: reader_part, style: reader_style },
    ],
    wraps: false,
  )
}
