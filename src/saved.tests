// These tests run the real main on a simulated machine.
import server/scenarios { CommandResult, main_host, read_file, run_command, write_file }
import ./main

fn with_tool(scene: fn()) { scenarios.run(main.main, autostart: false, scene) }

fn refusal(message: Str, exit_code: Int = 1) -> CommandResult {
  CommandResult { exit_code, stderr: "penny: {message}\n" }
}

// Six sittings, written loosely, and with no end to the last line.
const old_lines: List<Text> = [
  "penny game, seed 42",
  "TTHTTTTHTTTHTTTTHTHTTHTHTHTTHTHTTHTTHTTT",
  "hthtthttthththtththhhtthtthhth",
  "",
  "H H T H",
  "HTHHHTTHHHTHTTTHHTHHHTHHTHHHTTHTHHTHTTTHHTHTHT\r",
  "  ",
  "HTTHTTHHHTHTTTHHTHTTTHHTTTHTHHHTTHTHTHTTTHTTHTTTHTHHTHTHTHTH",
  "HTHTHTHHTHTHTHHTHTHTHHTHTHTHHTHTHTHHTHTHTHHTTTHTHHTTTHTHHTTTHTHHTTTHTH",
]

const old_game = old_lines.join("\n")

test "replay reports on each sitting, and changes nothing" with scenarios {
  with_tool(() => {
    write_file("old.txt", old_game)
    expect run_command("replay old.txt --quiet") == CommandResult {
      stdout: """
        The reader guessed 169 of 250 rounds (68%).
        That's more than luck.
        It put most trust in the heads and tails of the last 8 rounds.

        Sittings 1 to 2: it guessed 46 of 70 rounds (66%)
        Sitting 3: it guessed 1 of 4 rounds (25%)
        Sitting 4: it guessed 20 of 46 rounds (43%)
        Sitting 5: it guessed 40 of 60 rounds (67%)
        Sitting 6: it guessed 62 of 70 rounds (89%)

        The most telling habits:

        1. Overall, you played the same side as 7 rounds before.
           ███████████████░░░░░ 193 of 243 times (79%)
           The reader saw 143 of those coming.
           Earlier: 124 of 173 times (72%)
           Latest sitting: 69 of 70 times (99%), so it's growing

        2. After the same side three times running, you switched sides.
           ██████████████████░░ 24 of 26 times (92%)
           The reader saw 18 of those coming.
           Earlier: 20 of 22 times (91%)
           Latest sitting: 4 of 4 times (100%)

        """,
    }

    expect read_file("old.txt") == old_game
  })
}

test "replay prints what a pipe does, and reads no input" with scenarios {
  moves = each("", "h", "HHT".repeat(3000))
  with_tool(() => {
    write_file("me.txt", "penny game, seed -7\n{moves}\n")
    expect run_command("replay me.txt", input: "?") == run_command("--seed -7", input: moves)
  })
}

test "an empty file, or a first line alone, is a game with no rounds" with scenarios {
  text = each(
    "",
    "penny game, seed 0",
    "penny game, seed 1\r\n \n",
    "penny game, seed {Int.min_value()}\r\n",
  )
  with_tool(() => {
    write_file("me.txt", text)
    expect run_command("replay me.txt") == CommandResult { stdout: "No rounds were played.\n" }
  })
}

test "a wrong first line is refused" with scenarios {
  line = each(
    "",
    "HHTH",
    "penny game, seed",
    "penny game, seed ",
    "penny game, seed x",
    "penny game, seed 1 HT",
    "penny game, seed 01",
    "Penny game, seed 1",
    "penny game, seed 9223372036854775808",
    "penny game, seed {"0".repeat(100)}",
  )
  with_tool(() => {
    write_file("me.txt", "{line}\nHT\n")
    expect run_command("replay me.txt") == refusal("me.txt: not a saved game")
    expect read_file("me.txt") == "{line}\nHT\n"
  })
}

test "a bad byte is refused with its place, however far in it is" with scenarios {
  (text, place) = each(
    ("penny game, seed 1\nHHTH\nTTH?T\n", "line 3, column 4"),
    ("penny game, seed 1\n\n{"H ".repeat(40_000)}é", "line 3, column 80001"),
  )
  with_tool(() => {
    write_file("bad.txt", text)
    expect run_command("replay bad.txt") == refusal("bad.txt: {place}: expected H or T")
    expect read_file("bad.txt") == text
  })
}

test "replay refuses another seed, a missing file and a folder" with scenarios {
  with_tool(() => {
    write_file("games/me.txt", "penny game, seed 1\nHT\n")
    expect run_command("replay games/me.txt --seed 1").exit_code == 0
    expect run_command("replay games/me.txt --seed 2")
      == refusal("games/me.txt: this game's seed is 1", 2)
    expect run_command("replay games") == refusal("games: it's a folder")
    expect run_command("replay me.txt") == refusal("me.txt: no such file or folder")
    expect read_file("me.txt") is none
  })
}
