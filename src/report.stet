// The report at the end of a game.
import ./discovery { Finding }
import ./game { Game }
import ./tally { Tally }
import ./wording

const bar_width = 20

type Verdict = read | escaped | undecided

// Returns the report without a last newline. `player` is a pronoun, such as "you".
pub fn describe(finished: Game, player: Str) -> Text {
  counted = finished.tally
  if counted.rounds == 0 { return "No rounds were played." }

  var lines: List<Text> = [
    "The reader guessed {wording.share(counted.caught, counted.rounds, "round")}.",
  ]
  match verdict(counted) {
    :read => {
      lines.push("That's more than luck.")
      lines.push(match finished.reader.most_trusted() {
        some(context) => "It put most trust in {wording.context_phrase(context)}."
        none => "It spread its trust over many lengths of history."
      })
    }
    :escaped => lines.push("That's worse than a coin would do, so {player} outwitted the reader.")
    :undecided => lines.push("A tossed coin might have done the same.")
  }

  lines.push("")
  findings = discovery.find_habits(counted)
  lines.push(heading(findings))
  for i, finding in findings {
    lines.push("")
    sentence = match finding.pattern {
      :cued(habit) => wording.sentence(habit, player)
      :echo(lag) => wording.echo_sentence(lag, player)
    }

    lines.push("{i + 1}. {sentence}")
    lines.append(figure_lines(finding))
  }

  lines.join("\n")
}

// A score is more than luck if it's over two standard deviations from half.
fn verdict(counted: Tally) -> Verdict {
  lead = 2 * i128(counted.caught) - counted.rounds
  if lead * lead <= 4 * i128(counted.rounds) {
    :undecided
  } else if lead > 0 {
    :read
  } else {
    :escaped
  }
}

fn heading(findings: [Finding]) -> Str {
  match findings {
    [] => "No habit stands out."
    [only] if only.could_be_luck => "No habit is certain. This comes closest, but it could be luck:"
    [_] => "The most telling habit:"
    else => "The most telling habits:"
  }
}

fn figure_lines(finding: Finding) -> List<Text> {
  figures = finding.figures
  filled = Int(bar_width * i128(figures.followed) / figures.chances)
  bar = "█".repeat(filled) + "░".repeat(bar_width - filled)
  [
    "   {bar} {wording.share(figures.followed, figures.chances, "time")}",
    "   The reader saw {figures.caught.with_commas()} of those coming.",
  ]
}
