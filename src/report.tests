import random
import ./games { game_of, looped, moves_of, tally_of }
import ./habit { Figures }
import ./round { Side }

fn Game.play_each(edit self, moves: [Side]) {
  for move in moves { _ = @play(move) }
}

fn played(tune: Str, rounds: Int) -> Game {
  var current = Game.new(1, 64)
  current.play_each(looped(tune, rounds))
  current
}

// With this seed the reader misses the first two rounds, before it has seen the habit.
test "a whole report" {
  expect describe(played("HT", 40), "you") == """
    The reader guessed 38 of 40 rounds (95%).
    That's more than luck.
    It put most trust in the balance of switches and repeats.

    The most telling habit:

    1. Overall, you switched sides.
       ████████████████████ 39 of 39 times (100%)
       The reader saw 38 of those coming.
    """
}

test "a loop is told by its length" {
  expect describe(played("HHT", 60), "you").contains(
    "1. Overall, you played the same side as 3 rounds before.\n   ████████████████████ 57 of 57 times (100%)"
  )
}

test "a short game claims little" {
  expect describe(played("H", 0), "you") == "No rounds were played."
  expect describe(played("H", 1), "you").ends_with("same.\n\nNo habit stands out.")
  expect describe(played("H", 5), "you")
    .contains("but it could be luck:\n\n1. Overall, you played heads.")
}

test "a player who works out every guess is said to have outwitted the reader" {
  var current = Game.new(1, 64)
  for _ in 0..300 { _ = current.play(current.reader.guess.opposite()) }
  expect describe(current, "you")
    .starts_with("The reader guessed 0 of 300 rounds (0%).\nThat's worse than a coin would do")
}

test "of 100 rounds, 40 to 60 could be luck" {
  verdicts = [39, 40, 60, 61].map(
    caught => verdict(tally_of(game_of("h".repeat(caught) + "H".repeat(100 - caught))))
  )
  expect verdicts == [:escaped, :undecided, :undecided, :read]
}

// What `play --quiet --seed 1` prints for these letters.
fn report_on(letters: Str) -> Text {
  var current = Game.new(1)
  current.play_each(moves_of(letters))
  describe(current, "you")
}

test "outwitting the reader needn't show a habit" {
  expect report_on("HTTHHHTHHTHTTTTTHHTTHTTT") == """
    The reader guessed 0 of 24 rounds (0%).
    That's worse than a coin would do, so you outwitted the reader.

    No habit stands out.
    """
}

test "the opposite of 3 rounds before is told, without its side effects" {
  moves = """
    TTHHHTTTHHHTTTHHHTTTHHHTTTHHHTTTHHHHTTTHTHTHTHTHTH
    THHHTTTHHHTTTHHHTTTHHHTTTTHHHTTTHHHTTTHHHTTTHHHHTT
    THHHTTTHHHTTHHHTTHHHTTTHTTTHHHTTHHHTTTHHHHTTTHHHTT
    THTHTHTHTHTHTHTHTHTTTHTHTHTHTHTHTHTHHHTTTHHHTTTHHT
    TTHHHTTTHHHTTTHHHHTTTHHHTHTHHHTTTHHHTHTHTHTHTHTHHT
    TTHHHHTTTHHHTTTHTHTHTHTTTHHHTTTHTHTTTHHTTTHHHTTTHH
    """
  expect report_on(moves) == """
    The reader guessed 266 of 300 rounds (89%).
    That's more than luck.
    It put most trust in the heads and tails of the last 3 rounds.

    The most telling habit:

    1. Overall, you played the opposite side to 3 rounds before.
       ██████████████████░░ 269 of 297 times (91%)
       The reader saw 264 of those coming.
    """
}

test "the opposite of 7 rounds before isn't told as the same as 14" {
  moves = """
    TTHTTTTHHTHHHTTTHTTTTTHTHHHHHTHTHTTHHTHTHHTTHHHTTH
    HHTTHHTTTHHTTHHTTTHHTHHHTTTHHHTHHHTTTHTTTHHHTHHHTT
    """
  expect report_on(moves) == """
    The reader guessed 50 of 100 rounds (50%).
    A tossed coin might have done the same.

    The most telling habit:

    1. Overall, you played the opposite side to 7 rounds before.
       █████████████████░░░ 81 of 93 times (87%)
       The reader saw 42 of those coming.
    """
}

test "the opposite of 32 rounds before is told, though the reader missed it" {
  moves = """
    TTHTTTTTTHHTHHTHTHHTTHTTTHTTTHHHHHTHTHHHHTTHTTHTTT
    THHTHHHTHHHTTTTTHTHTTHTHHTHHTHHHHTTHTTTHTTTTHHHHTH
    THHTHTTHHTHTTHTHHTHHTHHHHHTTHTHTHTTHTTHTTHTHHTHTHH
    TTHTTTTTHHTHTHTTHTTHTHHTHTTHTHTTTHTHHHHHTTHTHHHHTH
    """
  expect report_on(moves) == """
    The reader guessed 107 of 200 rounds (54%).
    A tossed coin might have done the same.

    The most telling habit:

    1. Overall, you played the opposite side to 32 rounds before.
       ██████████████████░░ 153 of 168 times (91%)
       The reader saw 86 of those coming.
    """
}

test "a loop whose second half is the opposite of its first is told by that half" {
  expect report_on("HHTT".repeat(25)) == """
    The reader guessed 96 of 100 rounds (96%).
    That's more than luck.
    It put most trust in the switches and wins of the last round.

    The most telling habit:

    1. Overall, you played the opposite side to 2 rounds before.
       ████████████████████ 98 of 98 times (100%)
       The reader saw 95 of those coming.
    """

  expect report_on("HHHTTT".repeat(10)) == """
    The reader guessed 56 of 60 rounds (93%).
    That's more than luck.
    It put most trust in the switches and wins of the last 2 rounds.

    The most telling habit:

    1. Overall, you played the opposite side to 3 rounds before.
       ████████████████████ 57 of 57 times (100%)
       The reader saw 54 of those coming.
    """
}

test "a distance of 2 is told if it beats both 1 and 3" {
  moves = """
    TTTTTTHTHTHTHTTTTTTTTTTTHTHHTHTHTHTHTHTHTHTTTTTTTTTTTTTTTTTT
    TTTHTTTTTTHTHTHHHHHHHHHTHTHTHTHHHHHHTHTHTHTHTHTHHHTHTHTHTHTH
    """
  expect report_on(moves) == """
    The reader guessed 103 of 120 rounds (86%).
    That's more than luck.
    It put most trust in the heads and tails of the last 2 rounds.

    The most telling habit:

    1. Overall, you played the same side as 2 rounds before.
       █████████████████░░░ 103 of 118 times (87%)
       The reader saw 101 of those coming.
    """
}

test "the opposite of the last move is told as switching" {
  expect report_on("HT".repeat(30)) == """
    The reader guessed 58 of 60 rounds (97%).
    That's more than luck.
    It put most trust in the balance of switches and repeats.

    The most telling habit:

    1. Overall, you switched sides.
       ████████████████████ 59 of 59 times (100%)
       The reader saw 58 of those coming.
    """
}

test "any other loop is told by its whole length" {
  expect report_on("HHTHTT".repeat(15)) == """
    The reader guessed 84 of 90 rounds (93%).
    That's more than luck.
    It put most trust in the heads and tails of the last 3 rounds.

    The most telling habit:

    1. Overall, you played the same side as 6 rounds before.
       ████████████████████ 84 of 84 times (100%)
       The reader saw 83 of those coming.
    """

  expect report_on("HHTHTTT".repeat(14)) == """
    The reader guessed 91 of 98 rounds (93%).
    That's more than luck.
    It put most trust in the heads and tails of the last 3 rounds.

    The most telling habit:

    1. Overall, you played the same side as 7 rounds before.
       ████████████████████ 91 of 91 times (100%)
       The reader saw 90 of those coming.
    """
}

// Plays a game that mostly goes by the move from `lag` rounds before. Returns it, with that habit's
// figures as they were counted along the way.
fn looking_back(lag: Int, is_opposite: Bool, rounds: Int) -> (Game, Figures) {
  var dice = random.new(lag), current = Game.new(1, 64), moves = List<Side>(), figures = Figures {}
  for at in 0..rounds {
    called = moves.get(at - lag).map(side => if is_opposite { side.opposite() } else { side })
    move = if called is some(side) and dice.chance(0.7) { side } else { Side.all[dice.below(2)] }
    round = current.play(move)
    moves.push(move)
    figures.chances += Int(called is not none)
    figures.followed += Int(called == move)
    figures.caught += Int(called == move and round.guess == move)
  }

  (current, figures)
}

// Luck adds a habit to about one game in 20, so four of these 31 may have a second.
test "whoever goes by an earlier move is told which and how, with true figures and little else" {
  (is_opposite, words) = each((false, "the same side as"), (true, "the opposite side to"))
  var told_more = List<Int>()
  for lag in 2..=32 {
    (finished, figures) = looking_back(lag, is_opposite, 600)
    lines = habit_lines(finished, "it")
    expect lines[3] == "1. Overall, it played {words} {lag} rounds before."
    expect lines[4].contains(" {figures.followed} of {figures.chances} times ")
    expect lines[5] == "   The reader saw {figures.caught} of those coming."
    expect lines.count(line => line.contains("rounds before")) == 1
    if lines.size > 6 { told_more.push(lag) }
  }

  expect told_more.size <= 4
}

// The same side as 6 rounds before fits no better, at 132 of 194 times.
test "HHHTTT with many slips is still told as the opposite of 3 rounds before" {
  letters = """
    HHTTHHTHHTTTTHHHHHHHTTTTHHTTTTHHHTTTHHHHTTHHHTTTHH
    HHTTHHHTTTHHHHTTHHTTTHHHHTTTHHHTTTHHHHTHHHHHTHHHTT
    TTHTTTHTHHHTTTTHHHTTHHHTTTTHHHTTHTHTTTHHHTTHHHHTTT
    HHTTTTHTHHTTTHHTHTHHHTHTHHTTHTHHHHHTTHHTTTTHHTHTHH
    """
  expect report_on(letters).contains(
    "the opposite side to 3 rounds before.\n   █████████████░░░░░░░ 134 of 197 times (68%)"
  )
}

test "HT with many slips is told as switching, and not by a distance" {
  moves = """
    TTTTHTHTHHTTHHTTHTHHTTHTHTHHHTTTHTHTHTHTHTTTHHTTHHHTTHHTHTTTHTHHTTHTHTTHTHH
    TTHTTTTHHHTHTTTHTHTHTHTHHHTHTTTHTHTHTHTHTHTHTHTHTHTTHHTHHHTHTTTTTHTHTHHTHHT
    HTHTHTHHTTHTTTHHHTHTHHHTTTTHHTHTTTHTTHHTHTHTHTHTHTHHTTHTHTHTTTHTHTHTHTHHHTH
    TTTHTHTHTTTHTHHTHHTTTTTHHHTHTHTTHTHTTHTHHHTHTTTHHHTTHHTHTTTHTTTHTHTHTHTTHHT
    """
  expect report_on(moves) == """
    The reader guessed 192 of 300 rounds (64%).
    That's more than luck.
    It put most trust in the balance of switches and repeats.

    The most telling habit:

    1. Overall, you switched sides.
       █████████████░░░░░░░ 200 of 299 times (67%)
       The reader saw 175 of those coming.
    """
}

test "a real copy is told beside a habit of playing heads" {
  moves = """
    HHTTHTHHHHTHTHHHHTHHHHHHTHHHHTHTHHHHHHTHHHHHTTHHHHHHTHHHHTHHHTHHTHHHTTHTHHH
    THHTHHHTTHTHHHTHHHHHHTTHHHHTTTHHHHHTHHHHHHHHHHTTHHHTHHHHHTHHHHHHTHHHHHHTHHH
    HHHTHHHHHHTHHTHHHTHHTHHHTHTTHHHHTTTHHHHTTTHHTHTTTHHTHHHHHHTHHHHHHTHTHHHHHHH
    HHHHHHHTHHHHHHTHHTHTHTHTHHHHTHTHHHHTHTHHHHHHHHHHHHHHHHHHHHHHHHHHHHHHHHHHHHH
    """
  expect report_on(moves) == """
    The reader guessed 226 of 300 rounds (75%).
    That's more than luck.
    It put most trust in the heads and tails of the last 8 rounds.

    The most telling habits:

    1. Overall, you played the same side as 7 rounds before.
       ████████████████░░░░ 248 of 293 times (85%)
       The reader saw 204 of those coming.

    2. Overall, you played heads.
       ███████████████░░░░░ 231 of 300 times (77%)
       The reader saw 220 of those coming.
    """
}

test "playing heads after three wins is told with its whole cue" {
  moves = """
    HHTTHHTTHHTTTHHHTHHHHTHHTTTTTHTHTHHTHTTHTTTTTHTHTHTHHTTHHTTHTHTHHTTTHHHTTTH
    HTHHHHHTTTHHTTTHTTTTHTTHTTTTTHTTHTHHTTTTTTHHHTTTTTHTHTTTTTHHHTHTHHHHHHTTHTH
    HTHTTHHHHHHTTHTHTTTTTTTTTHTHHHHTHHTTTHHTHHHHHTHHTHHTHHTHHTHTTHTHHHHHHTHHTTH
    THTHTTHHHHHHHTHHTTHTHTTTTTTHTTHHTHHHTTHHTHTHHTTTTTHHHTHTHTHHTTTHTHHHTHTHHHH
    THHHTHHTHHHTTHHHHHHHTHHHHHTTTTTTTHTHTHTTHHHHHTTTHHTHHTHTTTHTHHTHHTHTTHTTHTH
    HTHTHTHHHHTHHTHHHTHHTHTHHHHTTHHTHHTTTTTHHTTHTHTHTHTTHTTTHHTHTHTTHTHHHTHTHHH
    TTTHTTTHHHHHHTTHTTTHHHTTHTHTTHTTHHTHHHHHHHTHHTHHHHTTTHHTTTTHTHTTHHHHHTHTHHH
    THTHHTHHHTHHTHTTTHHHHHTHHHTHTTHHTHHHTTTHTHTTHTTTTHHTTTTHTHHHTTHTHHHHHTHHHHH
    """
  expect report_on(moves) == """
    The reader guessed 310 of 600 rounds (52%).
    A tossed coin might have done the same.

    The most telling habit:

    1. After three wins in a row, you played heads.
       ███████████████████░ 54 of 55 times (98%)
       The reader saw 37 of those coming.
    """
}

test "playing tails after four losses is told with its whole cue" {
  moves = """
    TTHTTTTTTTTTTTTTTHHTHHTTHTTTHTTTHHHTHTTHTHHHHHTHHTTHTTTTHTTHTTHTHHHHTTHHHHH
    HTTHHTTTTTTTTTTTTTTTTTTTTTTTTTTTTTTTHHHHHHTHHHTHTHHHTTTHHTHHTHTTTHTHHHHTTHT
    HHTTTTTTHHTHTHTHHTTTTHTTTHHHTHTTTTHTTHHTHTHTTHHTTTTHTHHHHTTTHHHHHHHHTTHHTTH
    HTTHTHTHHTHHHHTTTHTTTTHHTTHHHTTTTHTHHTHHTTTHTHTHHTHHTTTTTTTTTTTTTTTTTTTTTHH
    HHHTHTHHTTTTHTHTHTHTHTHHHTHHTTTHHHHHHTTHHTHTTTTTTTTTTTTTTTTTTTTTTTTTTTTTTTT
    TTTTTTTTTTTTTTTTTHTHHHHTTTHTTTTTTHHHHTTHHTTHTHHTTHTTTHHTHHHHTHTHTTHHTTHTHTT
    HHHTTTHTTHHHTTHHHHTTHHTTTTTTTTTTTTTHTHTHHTHTTHHHTHHHHHHHTTHHHHTHTTTHTHTTTTT
    THHHTHTHHHTHHHTTTHHHTHHHTTTHTTTHHTTHTTHTTTHTTTHHHTHHTTHTTHHTTHTTHTHTHTTHHTH
    """
  expect report_on(moves) == """
    The reader guessed 334 of 600 rounds (56%).
    That's more than luck.
    It put most trust in the switches and wins of the last 6 rounds.

    The most telling habit:

    1. After four losses in a row, you played tails.
       ███████████████████░ 116 of 121 times (96%)
       The reader saw 109 of those coming.
    """
}

// Plays each word as a sitting. All but the last are ended.
fn in_sittings(words: Str) -> Game {
  var current = Game.new(1, 64)
  for ended, word in words.words().list() {
    if ended > 0 { current.end_sitting(ended) }
    current.play_each(moves_of(word))
  }

  current
}

test "two sittings or more get a paragraph after the score's" {
  expect describe(in_sittings("{"HT".repeat(10)} H"), "you").contains("""
    switches and repeats.

    Sitting 1: it guessed 18 of 20 rounds (90%)
    Sitting 2: it guessed 1 of 1 round (100%)

    The most telling habit:
    """)
}

test "with over five sittings, all but the latest four share a line" {
  expect sitting_lines(in_sittings("HTHT HT HTHT HTHTHT H")).map(line => "{line.cut(':').0}")
    == ["", "Sitting 1", "Sitting 2", "Sitting 3", "Sitting 4", "Sitting 5"]
  expect sitting_lines(in_sittings("HTHT HT HTHT HTHTHT H THT")) == [
    "",
    "Sittings 1 to 2: it guessed 4 of 6 rounds (67%)",
    "Sitting 3: it guessed 4 of 4 rounds (100%)",
    "Sitting 4: it guessed 6 of 6 rounds (100%)",
    "Sitting 5: it guessed 1 of 1 round (100%)",
    "Sitting 6: it guessed 3 of 3 rounds (100%)",
  ]
}

test "a break that no round follows changes nothing" {
  count = each(1..=7)
  var current = in_sittings("HHTH ".repeat(count))
  before = describe(current, "you")
  current.end_sitting(count)
  expect describe(current, "you") == before and before.contains("Sitting") == (count > 1)
}

// Only the second and third moves of the last sitting differ from those of 4 rounds before.
test "a habit's figures are split at the start of the latest sitting" {
  expect describe(in_sittings("{"HT".repeat(20)} HT HHTTHHTTHHTT"), "you").ends_with("""
    1. Overall, you played the same side as 4 rounds before.
       ███████████████████░ 48 of 50 times (96%)
       The reader saw 45 of those coming.
       Earlier: 38 of 38 times (100%)
       Latest sitting: 10 of 12 times (83%), so it's fading
    """)
}

test "a chance belongs to the sitting of its move, wherever its cue began" {
  expect describe(in_sittings("H {"TH".repeat(10)}"), "you")
    .ends_with("   Earlier: no chances\n   Latest sitting: 20 of 20 times (100%)")
  expect describe(in_sittings("HHTH {"HTH".repeat(20)}"), "you")
    .contains("   Earlier: 1 of 1 time (100%)\n   Latest sitting: 60 of 60 times (100%)")
}

test "a hint is split too" {
  shown = describe(in_sittings("HHH HH"), "you")
  expect shown.contains("it could be luck")
  expect shown.ends_with("   Earlier: 3 of 3 times (100%)\n   Latest sitting: 2 of 2 times (100%)")
}
