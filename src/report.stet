// The report at the end of a game.
import ./discovery { Finding, Pattern }
import ./game { Break, Game }
import ./habit { Figures }
import ./recount
import ./round { Round }
import ./tally { Tally }
import ./trend
import ./wording

const bar_width = 20

type Verdict = read | escaped | undecided

// Returns the report without a last newline. `player` is a pronoun, such as "you".
pub fn describe(finished: Game, player: Str) -> Text {
  claim finished.tally.game.is_empty()
    or result
      == (
        score_lines(finished, player) + sitting_lines(finished) + habit_lines(finished, player)
      ).join("\n")

  if finished.tally.rounds == 0 { return "No rounds were played." }
  (score_lines(finished, player) + sitting_lines(finished) + habit_lines(finished, player)).join(
    "\n"
  )
}

fn score_lines(finished: Game, player: Str) -> List<Text> {
  spec played = finished.tally.game
  spec caught = played.count(round => round.move == round.guess)
  claim result.size > 0
    and result[0] == "The reader guessed " + recount.share(caught, played.size, "round") + "."

  counted = finished.tally
  var lines: List<Text> = [
    "The reader guessed {wording.share(counted.caught, counted.rounds, "round")}.",
  ]
  match verdict(counted) {
    :read => {
      lines.push("That's more than luck.")
      lines.push(match finished.reader.most_trusted() {
        some(context) => "It put most trust in {wording.context_phrase(context)}."
        none => "It spread its trust over many lengths of history."
      })
    }
    :escaped => lines.push("That's worse than a coin would do, so {player} outwitted the reader.")
    :undecided => lines.push("A tossed coin might have done the same.")
  }

  lines
}

// A blank line, and then a line for the rounds on each side of a break. One sitting has no lines.
fn sitting_lines(finished: Game) -> List<Text> {
  spec told = finished.breaks_told()
  spec played = finished.tally.game
  claim result.size == if told.is_empty() { 0 } else { told.size + 2 }
  claim every i in 0..result.size - 1 {
    quotes_sittings(
      result[i + 1],
      if i == 0 { 1 } else { told[i - 1].sittings + 1 },
      if i < told.size { told[i].sittings } else { told[i - 1].sittings + 1 },
      played,
      if i == 0 { 0 } else { told[i - 1].counted.rounds },
      if i < told.size { told[i].counted.rounds } else { played.size },
    )
  }

  breaks = finished.breaks_told()
  latest = breaks.last() else return []
  now = Break { sittings: latest.sittings + 1, counted: finished.tally }
  stops = [Break { sittings: 0, counted: Tally.new() }] + breaks + [now]
  var lines: List<Text> = [""]
  for i in 1..stops.size {
    invariant lines.size == i

    lines.push(sitting_line(stops[i - 1], stops[i], finished.tally.game))
  }

  lines
}

// Whether a line names these sittings, and gives a recount of their rounds.
spec fn quotes_sittings(
  line: [u8],
  first: Int,
  last: Int,
  played: [Round],
  from: Int,
  to: Int,
) -> Bool {
  opaque
  if not (0 <= from < to <= played.size) { return false }
  caught = played[from..to].count(round => round.move == round.guess)
  line
    == recount.sittings(first, last) + ": it guessed " + recount.share(caught, to - from, "round")
}

fn sitting_line(start: Break, end: Break, played: ProofOnly<List<Round>>) -> Text {
  proved require start.is_true_of(played), end.is_true_of(played)
  claim quotes_sittings(
    result,
    start.sittings + 1,
    end.sittings,
    played,
    start.counted.rounds,
    end.counted.rounds,
  )

  (before, after) = (start.counted, end.counted)
  share = wording.share(after.caught - before.caught, after.rounds - before.rounds, "round")
  "{wording.sittings(start.sittings + 1, end.sittings)}: it guessed {share}"
}

// A blank line and a heading, and then a paragraph for each habit.
fn habit_lines(finished: Game, player: Str) -> List<Text> {
  spec found = discovery.find_habits(finished.tally, finished.overlaps)
  claim result == ["", heading(found)] + paragraphs(found, finished, player).flatten()

  findings = discovery.find_habits(finished.tally, finished.overlaps)
  ["", heading(findings)] + paragraphs(findings, finished, player).flatten()
}

fn paragraphs(findings: [Finding], finished: Game, player: Str) -> List<List<Text>> {
  proved require every finding in findings { finding.is_true_of(finished.tally.game) }
  claim result.size == findings.size
  claim every i, finding in findings {
    tells_habit(result[i], i + 1, finding.pattern, finished, player)
  }

  List.filled_by(findings.size, i => paragraph(i + 1, findings[i], finished, player))
}

fn paragraph(number: Int, finding: Finding, finished: Game, player: Str) -> List<Text> {
  proved require finding.is_true_of(finished.tally.game)
  claim tells_habit(result, number, finding.pattern, finished, player)

  lines = ["", title(number, finding.pattern, player)] + figure_lines(finding)
  latest = finished.breaks_told().last() else return lines
  lines + progress_lines(finding.pattern.figures(latest.counted), finding.figures)
}

// What's promised about one habit. After a blank line, it has its title and a recount of the whole
// game. If there has been a break, it ends with a recount on each side of the latest one.
spec fn tells_habit(
  lines: [Text],
  number: Int,
  pattern: Pattern,
  finished: Game,
  player: Str,
) -> Bool {
  opaque
  ["", named, followed, seen, ..] = lines else return false
  played = finished.tally.game
  named == title(number, pattern, player)
    and quotes_recount(followed, seen, pattern, played)
    and match (finished.breaks_told().last(), lines) {
      (none, [_, _, _, _]) => true
      (some(stop), [_, _, _, _, earlier, latest]) =>
        splits_recount(earlier, latest, pattern, played, stop.counted.rounds)
      else => false
    }
}

// Whether the two lines under a habit give the figures that a recount of the game does.
spec fn quotes_recount(first: [u8], second: [u8], pattern: Pattern, played: [Round]) -> Bool {
  quotes(
    first,
    second,
    pattern.recount(played, :chances),
    pattern.recount(played, :followed),
    pattern.recount(played, :caught),
  )
}

spec fn quotes(first: [u8], second: [u8], chances: Int, followed: Int, caught: Int) -> Bool {
  opaque
  if chances <= 0 or followed < 0 or followed > chances { return false }
  first
      == "   "
        + bar(bar_width * followed / chances)
        + " "
        + recount.share(followed, chances, "time")
    and second == "   The reader saw " + decimal_with_commas(caught) + " of those coming."
}

// Whether two lines give a recount of a habit before the latest sitting's start, and from there on.
spec fn splits_recount(
  first: [u8],
  second: [u8],
  pattern: Pattern,
  played: [Round],
  start: Int,
) -> Bool {
  if not (0 <= start <= played.size) { return false }
  (a, m) = (pattern.recount(played[..start], :followed), pattern.recount(played[..start], :chances))
  splits(
    first,
    second,
    a,
    m,
    pattern.recount(played, :followed) - a,
    pattern.recount(played, :chances) - m,
  )
}

spec fn splits(first: [u8], second: [u8], a: Int, m: Int, b: Int, n: Int) -> Bool {
  opaque
  first == "   Earlier: " + recount.times(a, m)
    and second == "   Latest sitting: " + recount.times(b, n) + recount.remark(a, m, b, n)
}

fn title(number: Int, pattern: Pattern, player: Str) -> Text {
  match pattern {
    :cued(habit) => "{number}. {wording.sentence(habit, player)}"
    :echo(echo) => "{number}. {wording.echo_sentence(echo, player)}"
  }
}

// A score is more than luck if it's over two standard deviations from half.
fn verdict(counted: Tally) -> Verdict {
  lead = 2 * i128(counted.caught) - counted.rounds
  if lead * lead <= 4 * i128(counted.rounds) {
    :undecided
  } else if lead > 0 {
    :read
  } else {
    :escaped
  }
}

fn heading(findings: [Finding]) -> Str {
  match findings {
    [] => "No habit stands out."
    [only] if only.could_be_luck => "No habit is certain. This comes closest, but it could be luck:"
    [_] => "The most telling habit:"
    else => "The most telling habits:"
  }
}

fn figure_lines(finding: Finding) -> List<Text> {
  claim result.size == 2
    and quotes(
      result[0],
      result[1],
      finding.figures.chances,
      finding.figures.followed,
      finding.figures.caught,
    )

  figures = finding.figures
  filled = Int(bar_width * i128(figures.followed) / figures.chances)
  [
    "   {bar(filled)} {wording.share(figures.followed, figures.chances, "time")}",
    "   The reader saw {figures.caught.with_commas()} of those coming.",
  ]
}

fn bar(filled: Int) -> Text { "█".repeat(filled) + "░".repeat(bar_width - filled) }

// Compares a habit's figures before the latest sitting with what that sitting added to them.
fn progress_lines(earlier: Figures, overall: Figures) -> List<Text> {
  claim result.size == 2
    and splits(
      result[0],
      result[1],
      earlier.followed,
      earlier.chances,
      overall.followed - earlier.followed,
      overall.chances - earlier.chances,
    )

  (a, m) = (earlier.followed, earlier.chances)
  (b, n) = (overall.followed - a, overall.chances - m)
  remark = if trend.between(a, m, b, n) is some(change) { ", so it's {change.name}" } else { "" }
  ["   Earlier: {wording.times(a, m)}", "   Latest sitting: {wording.times(b, n)}{remark}"]
}
