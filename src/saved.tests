// These tests run the real main on a simulated machine.
import random
import server/scenarios {
  CommandResult, HostProcess, becomes_true, check_concurrent, read_file, remove_file, run_command,
  set_disk_fault, start_command, write_file,
}
import ./plain { any_moves }
import ./tool { screen_of, start_on_screen, with_tool }

fn refusal(message: Str, exit_code: Int = 1) -> CommandResult {
  CommandResult { exit_code, stderr: "penny: {message}\n" }
}

// Six sittings, written loosely, and with no end to the last line.
const old_lines: List<Text> = [
  "penny game, seed 42",
  "TTHTTTTHTTTHTTTTHTHTTHTHTHTTHTHTTHTTHTTT",
  "hthtthttthththtththhhtthtthhth",
  "",
  "H H T H",
  "HTHHHTTHHHTHTTTHHTHHHTHHTHHHTTHTHHTHTTTHHTHTHT\r",
  "  ",
  "HTTHTTHHHTHTTTHHTHTTTHHTTTHTHHHTTHTHTHTTTHTTHTTTHTHHTHTHTHTH",
  "HTHTHTHHTHTHTHHTHTHTHHTHTHTHHTHTHTHHTHTHTHHTTTHTHHTTTHTHHTTTHTHHTTTHTH",
]

const old_game = old_lines.join("\n")

test "replay reports on each sitting, and changes nothing" with scenarios {
  with_tool(() => {
    write_file("old.txt", old_game)
    expect run_command("replay old.txt --quiet") == CommandResult {
      stdout: """
        The reader guessed 169 of 250 rounds (68%).
        That's more than luck.
        It put most trust in the heads and tails of the last 8 rounds.

        Sittings 1 to 2: it guessed 46 of 70 rounds (66%)
        Sitting 3: it guessed 1 of 4 rounds (25%)
        Sitting 4: it guessed 20 of 46 rounds (43%)
        Sitting 5: it guessed 40 of 60 rounds (67%)
        Sitting 6: it guessed 62 of 70 rounds (89%)

        The most telling habits:

        1. Overall, you played the same side as 7 rounds before.
           ███████████████░░░░░ 193 of 243 times (79%)
           The reader saw 143 of those coming.
           Earlier: 124 of 173 times (72%)
           Latest sitting: 69 of 70 times (99%), so it's growing

        2. After the same side three times running, you switched sides.
           ██████████████████░░ 24 of 26 times (92%)
           The reader saw 18 of those coming.
           Earlier: 20 of 22 times (91%)
           Latest sitting: 4 of 4 times (100%)

        """,
    }

    expect read_file("old.txt") == old_game
  })
}

test "replay gives the rounds and a hint for a short game that's written loosely" with scenarios {
  expected = """
    round 1: reader T, you H, you win
    round 2: reader H, you H, you lose
    round 3: reader H, you H, you lose
    round 4: reader H, you H, you lose
    round 5: reader H, you H, you lose

    The reader guessed 4 of 5 rounds (80%).
    A tossed coin might have done the same.

    Sitting 1: it guessed 2 of 3 rounds (67%)
    Sitting 2: it guessed 2 of 2 rounds (100%)

    No habit is certain. This comes closest, but it could be luck:

    1. Overall, you played heads.
       ████████████████████ 5 of 5 times (100%)
       The reader saw 4 of those coming.
       Earlier: 3 of 3 times (100%)
       Latest sitting: 2 of 2 times (100%)

    """
  with_tool(() => {
    write_file("me.txt", "penny game, seed 1\r\nHHH\r\n\r\nh h")
    expect run_command("replay me.txt") == CommandResult { stdout: expected }
  })
}

test "replay prints what a pipe does, and reads no input" with scenarios {
  moves = each("", "h", "HHT".repeat(3000))
  with_tool(() => {
    write_file("me.txt", "penny game, seed -7\n{moves}\n")
    expect run_command("replay me.txt", input: "?") == run_command("--seed -7", input: moves)
  })
}

test "an empty file, or a first line alone, is a game with no rounds" with scenarios {
  text = each(
    "",
    "penny game, seed 0",
    "penny game, seed 1\r\n \n",
    "penny game, seed {Int.min_value()}\r\n",
  )
  with_tool(() => {
    write_file("me.txt", text)
    expect run_command("replay me.txt") == CommandResult { stdout: "No rounds were played.\n" }
  })
}

test "a wrong first line is refused" with scenarios {
  command = each("replay", "--game")
  line = each(
    "",
    "HHTH",
    "penny game, seed",
    "penny game, seed ",
    "penny game, seed x",
    "penny game, seed 1 HT",
    "penny game, seed 01",
    "Penny game, seed 1",
    "penny game, seed 9223372036854775808",
    "penny game, seed {"0".repeat(100)}",
  )
  with_tool(() => {
    write_file("me.txt", "{line}\nHT\n")
    expect run_command("{command} me.txt", input: "HT") == refusal("me.txt: not a saved game")
    expect read_file("me.txt") == "{line}\nHT\n"
  })
}

test "a bad byte is refused with its place, however far in it is" with scenarios {
  command = each("replay", "play --game")
  (text, place) = each(
    ("penny game, seed 1\nHHTH\nTTH?T\n", "line 3, column 4"),
    ("penny game, seed 1\n\n{"H ".repeat(40_000)}é", "line 3, column 80001"),
  )
  with_tool(() => {
    write_file("bad.txt", text)
    expect run_command("{command} bad.txt", input: "HT\n")
      == refusal("bad.txt: {place}: expected H or T")
    expect read_file("bad.txt") == text
  })
}

test "replay refuses another seed, a missing file and a folder" with scenarios {
  with_tool(() => {
    write_file("games/me.txt", "penny game, seed 1\nHT\n")
    expect run_command("replay games/me.txt --seed 1").exit_code == 0
    expect run_command("replay games/me.txt --seed 2")
      == refusal("games/me.txt: this game's seed is 1", 2)
    expect run_command("replay games") == refusal("games: it's a folder")
    expect run_command("replay me.txt") == refusal("me.txt: no such file or folder")
    expect read_file("me.txt") is none
  })
}

test "a game carries on from one piped sitting to the next" with scenarios {
  first = """
    HTTHTHTHTHTTHTHTHTTTHTHHTHTHTHTHTHTHTTHTHHHTHTHHTTHTHHHTHTHT
    HTHTHTHTHTHTHTHHTHTHHTHHTHHTHTHHTHHHTTHTHTTHTHTHTHTHTHTHTTHT

    """
  last = "THHTHHTHTTHTTHTHTHTHTTTHHHTHTTHHHHTTTTHHTTHHTHHHTTHHHTHTTHHHHTTTTTHTHHTHTTHTHHHT\n"
  with_tool(() => {
    expect run_command("--game me.txt --seed 1 --quiet", input: first) == CommandResult {
      stdout: """
        The reader guessed 94 of 120 rounds (78%).
        That's more than luck.
        It put most trust in the balance of switches and repeats.

        The most telling habit:

        1. Overall, you switched sides.
           ████████████████░░░░ 97 of 119 times (82%)
           The reader saw 94 of those coming.

        """,
    }

    expect run_command("play --game me.txt", input: "thh\n") == CommandResult {
      stdout: """
        round 121: reader H, you T, you win
        round 122: reader H, you H, you lose
        round 123: reader T, you H, you win

        The reader guessed 95 of 123 rounds (77%).
        That's more than luck.
        It put most trust in the balance of switches and repeats.

        Sitting 1: it guessed 94 of 120 rounds (78%)
        Sitting 2: it guessed 1 of 3 rounds (33%)

        The most telling habit:

        1. Overall, you switched sides.
           ████████████████░░░░ 98 of 122 times (80%)
           The reader saw 95 of those coming.
           Earlier: 97 of 119 times (82%)
           Latest sitting: 1 of 3 times (33%)

        """,
    }

    expect run_command("play --game me.txt", input: "THxH\n") == CommandResult {
      exit_code: 1,
      stdout: "round 124: reader T, you T, you lose\nround 125: reader H, you H, you lose\n",
      stderr: "penny: line 1, column 3: expected H or T\n",
    }

    kept = "penny game, seed 1\n{first.replace("\n", "")}\nTHH\nTH\n"
    expect read_file("me.txt") == kept
    expect run_command("play --game me.txt --seed 2", input: "HHHH\n")
      == refusal("me.txt: this game's seed is 1", 2)
    expect read_file("me.txt") == kept

    expect run_command("play --game me.txt --seed 1 -q", input: last) == CommandResult {
      stdout: """
        The reader guessed 148 of 205 rounds (72%).
        That's more than luck.
        It put most trust in the balance of switches and repeats.

        Sitting 1: it guessed 94 of 120 rounds (78%)
        Sitting 2: it guessed 1 of 3 rounds (33%)
        Sitting 3: it guessed 2 of 2 rounds (100%)
        Sitting 4: it guessed 51 of 80 rounds (64%)

        The most telling habit:

        1. Overall, you switched sides.
           ██████████████░░░░░░ 145 of 204 times (71%)
           The reader saw 141 of those coming.
           Earlier: 100 of 124 times (81%)
           Latest sitting: 45 of 80 times (56%), so it's fading

        """,
    }
  })
}

// The first 400 moves are heads 80% of the time, and the rest are a fair coin's.
test "whoever gives up playing heads is told of just that, in two sittings or one" with scenarios {
  earlier = """
    HHHHHHHHHTHTHHHHHTHHHHHHHHHHHHHHTTTHHHHHTHHHHHTHHTHHHHHHHHHTTHHHHHTHTHHHHHTTHHHH
    HHHTHHHHHHTHHHHTHHHHHHTHHHTHHHHHHTHHTHTTHHHHHTHTTTHHHHHHHHHHTHHHHTHHTHHHTHHHHHHT
    THHHHHHHHHHHHHTTHHHHHHHHHHHHTHTTHHHHHHHHHTHTHHTHTHHHHTHHHHHHHTHTHHHTHHHTHHTHHHHH
    HTHHTHHHHHHHTHHTTHHTHHHTHHHHHHTHHTHHHHHHHTHHHHHHTHTHTHHHHHTTHHTHHHHHHHHTTHHHTHTH
    THHHHHHHHHHHHHHHHHTHTHHHHTHHHHHHHTHHHTHHTTHHHHHHHTHHHHTHHHHTHHHHHHTHHHHHHHHHHHHT
    """
  latest = """
    HHTHHTTTHHTHTTHHHHTTTHHTHHHHTTTHHTHHTTTHHHTTTTHHHHTHTHTTTHTHHTHTHTTHHTHHHHHTHHTH
    THHHHHTTTHTTHTHTHHHTHHHTHTHTTHHHTHHHHHHTTHTHTTHHTHTHTHTHHHTTHHHHTHTHTTHTHTHHHHTH
    HTTHHTHTHTHTTHTTTHTTTTTTTTHHHTTHTHTHTTHTTHTHTTTTHTHTTTTHTHHTHTTTTHHHHTHTTHTHHTHH
    HHHTTTTHHHTTTHHTTHHHHTTTHHTTTHHHHTTHTTTHHHTTHHTTTHTHTHTTHHTTHHTTHHTTHHTTHTTHTTTH
    HHHTHHHHHHHTTTHTTHTHTHHTTTTHHHTHTTTHHTHHTTHHTTHTTTTTHTTHTTTHHTTHHHTHTHHHHHHTHHTH
    """
  in_two = """
    The reader guessed 516 of 800 rounds (65%).
    That's more than luck.
    It put most trust in the balance of heads and tails.

    Sitting 1: it guessed 317 of 400 rounds (79%)
    Sitting 2: it guessed 199 of 400 rounds (50%)

    The most telling habit:

    1. Overall, you played heads.
       █████████████░░░░░░░ 525 of 800 times (66%)
       The reader saw 502 of those coming.
       Earlier: 318 of 400 times (80%)
       Latest sitting: 207 of 400 times (52%), so it's fading

    """
  in_one = """
    The reader guessed 516 of 800 rounds (65%).
    That's more than luck.
    It put most trust in the balance of heads and tails.

    The most telling habit:

    1. Overall, you played heads.
       █████████████░░░░░░░ 525 of 800 times (66%)
       The reader saw 502 of those coming.

    """
  with_tool(() => {
    write_file("me.txt", "penny game, seed 1\n{earlier.replace("\n", "")}\n")
    expect run_command("--game me.txt --quiet", input: latest) == CommandResult { stdout: in_two }
    expect run_command("--quiet --seed 1", input: earlier + latest)
      == CommandResult { stdout: in_one }
  })
}

test "a sitting gets a line of its own after one that wasn't ended" with scenarios {
  with_tool(() => {
    write_file("old.txt", old_game)
    expect run_command("play --game old.txt --quiet", input: "H") == CommandResult {
      stdout: """
        The reader guessed 170 of 251 rounds (68%).
        That's more than luck.
        It put most trust in the heads and tails of the last 8 rounds.

        Sittings 1 to 3: it guessed 47 of 74 rounds (64%)
        Sitting 4: it guessed 20 of 46 rounds (43%)
        Sitting 5: it guessed 40 of 60 rounds (67%)
        Sitting 6: it guessed 62 of 70 rounds (89%)
        Sitting 7: it guessed 1 of 1 round (100%)

        The most telling habits:

        1. Overall, you played the same side as 7 rounds before.
           ███████████████░░░░░ 194 of 244 times (80%)
           The reader saw 144 of those coming.
           Earlier: 193 of 243 times (79%)
           Latest sitting: 1 of 1 time (100%)

        2. After the same side three times running, you switched sides.
           ██████████████████░░ 24 of 26 times (92%)
           The reader saw 18 of those coming.
           Earlier: 24 of 26 times (92%)
           Latest sitting: no chances

        """,
    }

    expect read_file("old.txt") == "{old_game}\nH\n"

    write_file("new.txt", "penny game, seed 3")
    expect run_command("--game new.txt", input: "t").exit_code == 0
    expect read_file("new.txt") == "penny game, seed 3\nT\n"
  })
}

test "a run that plays no round is no sitting" with scenarios {
  with_tool(() => {
    write_file("old.txt", old_game)
    expect run_command("--game old.txt", input: " \n") == run_command("replay old.txt -q")
    expect run_command("--game old.txt", input: "?H").exit_code == 1
    expect read_file("old.txt") == old_game
  })
}

test "a missing or empty file starts a game, and keeps the seed that was drawn" with scenarios {
  is_empty = each(false, true)
  with_tool(() => {
    if is_empty { write_file("me.txt", "") }
    expect run_command("--game me.txt") == CommandResult { stdout: "No rounds were played.\n" }
    seed = (read_file("me.txt") else "").trim_prefix("penny game, seed ").trim_suffix("\n").to_int()
      else panic("no seed")
    expect run_command("--game me.txt", input: "HHTH")
      == run_command("--seed {seed}", input: "HHTH")
  })
}

test "a game that's being played can be replayed, but not played by another run" with scenarios {
  with_tool(() => {
    first = start_command("--game me.txt --seed 1")
    first.type_text("ht")
    expect becomes_true(1s, () => first.stdout().contains("round 2: "))
    expect run_command("--game me.txt", input: "H") == refusal("me.txt: in use")
    expect run_command("--game me.txt", has_terminal: true).exit_code == 1
    expect run_command("replay me.txt") == run_command("--seed 1", input: "HT")
    expect read_file("me.txt") == "penny game, seed 1\nHT"

    first.signal(:kill)
    _ = first.wait_for_exit(1s)
    expect run_command("--game me.txt", input: "H").stdout.starts_with("round 3: ")
  })
}

// Starts a game on the screen, presses the keys, and waits for the prompt for this round.
fn play_until(arguments: Str, keys: Str, round: Int) -> HostProcess {
  process = start_on_screen(arguments)
  process.type_text(keys)
  expect becomes_true(1s, () => screen_of(process).contains("Round {round}. "))
  process
}

test "the screen carries on after q and after a kill, as if the game had never stopped"
    with scenarios {
  keys = "hhthttt".repeat(4)
  with_tool(() => {
    first = play_until("--game me.txt --seed 1", keys, 29)
    first.type_text("q")
    expect first.wait_for_exit(1s) == 0

    second = play_until("--game me.txt", "hh", 31)
    second.signal(:kill)
    _ = second.wait_for_exit(1s)

    third = play_until("--game me.txt", "", 31)
    expect screen_of(third) == screen_of(play_until("--seed 1", "{keys}hh", 31))
    expect screen_of(third).contains("you 7 ") and screen_of(third).contains("reader 23 ")
    third.type_text("q")
    expect third.wait_for_exit(1s) == 0

    shown = third.terminal_output()
    expect shown.contains("Sitting 1: it guessed 21 of 28 rounds (75%)")
    expect shown.contains("Sitting 2: it guessed 2 of 2 rounds (100%)")
    expect not shown.contains("Sitting 3")
    expect read_file("me.txt") == "penny game, seed 1\n{keys.upper_ascii()}\nHH"
  })
}

test "a short game's rows come back too" with scenarios {
  with_tool(() => {
    write_file("me.txt", "penny game, seed 1\nH\nTT\n")
    expect screen_of(play_until("--game me.txt", "h", 5))
      == screen_of(play_until("--seed 1", "htth", 5))
  })
}

// The lines of a run's output, without those about sittings.
fn unbroken_lines(output: Str) -> List<Text> {
  output.lines()
    .filter(
      line => not (line.is_empty()
        or ["Sitting", "   Earlier", "   Latest"].any(start => line.starts_with(start)))
    )
    .map(line => "{line}")
}

fn round_lines(output: Str) -> List<Text> {
  unbroken_lines(output).filter(line => line.starts_with("round "))
}

test "however a game is split, it has the guesses and habits of the unbroken one" (seed: Int)
    with scenarios {
  var dice = random.new(seed)
  moves = any_moves(seed, 150).map(move => move.letter).join("")
  cuts = ([0, moves.size] + List.filled_by(dice.below(8), _ => dice.below(moves.size))).sorted()
  with_tool(() => {
    var rounds = List<Text>(), last = ""
    for at in 1..cuts.size {
      last = run_command("--game me.txt --seed={seed}", input: moves[cuts[at - 1]..cuts[at]]).stdout
      rounds.append(round_lines(last))
    }

    unbroken = unbroken_lines(run_command("--seed={seed}", input: moves).stdout)
    expect rounds + unbroken_lines(last)[round_lines(last).size..] == unbroken
    expect unbroken_lines(run_command("replay me.txt").stdout) == unbroken
  })
}

// A power cut in the middle of a write can leave zeros, which can't be told from other bad bytes.
// They have their own test below.
test "whatever fails, the file opens and has every round that was shown" with scenarios {
  before = each("", "penny game, seed 1\nHT\n", "penny game, seed 1\nHT")
  with_tool(() => {
    if before != "" { write_file("me.txt", before) }
    earlier = if before == "" { [] } else { round_lines(run_command("replay me.txt").stdout) }
    shown = round_lines(
      simulate(
        except: [:torn_power_loss],
        () => run_command("--game me.txt --seed 1", input: "HHT"),
      ).stdout
    )

    next = run_command("--game me.txt --seed 1", input: "T")
    expect next.exit_code == 0
    kept = round_lines(run_command("replay me.txt").stdout)
    expect kept.first_items(earlier.size + shown.size) == earlier + shown
    expect kept.last_items(1) == round_lines(next.stdout)
  })
}

test "a first line that's cut short doesn't spoil the file" with scenarios {
  with_tool(() => {
    write_file("me.txt", "")
    _ = simulate(() => run_command("--game me.txt --seed 12"))
    expect ["", "penny game, seed 12\n"].any(text => read_file("me.txt") == text)
  })
}

test "zeros from a torn write are refused, and the rounds before them are left alone"
    with scenarios {
  torn = "penny game, seed 1\nHT\x00\x00"
  with_tool(() => {
    write_file("me.txt", torn)
    expect run_command("--game me.txt", input: "H")
      == refusal("me.txt: line 2, column 3: expected H or T")
    expect read_file("me.txt") == torn
  })
}

test "two runs that start together take turns or are refused" with scenarios {
  with_tool(
    () => check_concurrent(
      "--game me.txt --seed 1",
      "--game me.txt --seed 1",
      busy: ["in use"],
      first_input: "HHT",
      second_input: "TH",
    )
  )
}

test "a piped round that can't be saved isn't shown, and ends the run" with scenarios {
  is_full = each(true, false)
  with_tool(() => {
    process = start_command("--game me.txt --seed 1")
    process.type_text("h")
    expect becomes_true(1s, () => process.stdout() != "")
    set_disk_fault(if is_full { :full } else { :error })
    process.type_text("t")
    expect process.wait_for_exit(1s) == 1
    expect process.stdout() == "round 1: reader T, you H, you win\n"
    expect process.stderr().starts_with("penny: me.txt: can't save: ")

    set_disk_fault(:ok)
    expect run_command("replay me.txt") == run_command("--seed 1", input: "H")
  })
}

test "a round on the screen that can't be saved isn't shown, and ends the run" with scenarios {
  with_tool(() => {
    process = play_until("--game me.txt --seed 1", "h", 2)
    set_disk_fault(:full)
    process.type_text("tt")
    expect process.wait_for_exit(1s) == 1
    shown = process.terminal_output()
    expect not shown.contains("Yours again") and not shown.contains("The reader guessed")
    expect "{shown}{process.stderr()}".contains("penny: me.txt: can't save: the disk is full")
    expect read_file("me.txt") == "penny game, seed 1\nH"
  })
}

test "play stops if its file is removed meanwhile" with scenarios {
  with_tool(() => {
    process = start_command("--game me.txt --seed 1")
    process.type_text("h")
    expect becomes_true(1s, () => process.stdout() != "")
    remove_file("me.txt")
    process.type_text("t")
    expect process.wait_for_exit(1s) == 1
    expect process.stdout().lines().size == 1
      and process.stderr().starts_with("penny: me.txt: can't save: ")
  })
}

test "a file that may not be used is refused" with scenarios {
  command = each("replay", "--game")
  with_tool(() => {
    write_file("me.txt", old_game)
    scenarios.main_host().edit_disk((edit disk) => { disk.denied = ["me.txt"] })
    expect run_command("{command} me.txt", input: "H") == refusal("me.txt: access is denied")
  })
}
