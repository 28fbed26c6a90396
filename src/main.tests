// These tests run the real main on a simulated machine.
import tasks
import extra/tui
import server/scenarios { CommandResult, HostProcess, becomes_true, run_command, start_command }
import ./plain { PlainReader, any_moves }
import ./round { Side }
import ./tool { start_on_screen, with_tool }

test "bots lists every opponent, and a seed repeats the run" with scenarios {
  with_tool(() => {
    league = run_command("bots -n 20 --seed 5")
    expect league.exit_code == 0
    expect league.stdout.starts_with("20 rounds each, with seed 5.\n")
    for opponent in Opponent.all { expect league.stdout.contains("\n{opponent.name} ") }
    expect run_command("bots -n 20 --seed 5") == league
  })
}

test "each row of the league has the score that its opponent gets alone" with scenarios {
  with_tool(() => {
    rows = run_command("bots -n 100 --seed 2").stdout
    for opponent in Opponent.all {
      words = rows.lines()[3 + Int(opponent)].words().list()
      expect words[0] == opponent.name
      expect run_command("bots {opponent.name} -n 100 --seed 2").stdout
        .contains(" of 100 rounds ({words[1]}).")
    }
  })
}

test "one opponent gets a report" with scenarios {
  with_tool(() => {
    expect run_command("bots sulky -n 300 --seed 1").stdout
      .contains("1. After two losses in a row, it switched sides.\n")
  })
}

test "the league's whole table" with scenarios {
  expected = """
    1,000 rounds each, with seed 1.

    opponent  guessed  ceiling  planted habit
    coin        49.8%    50.0%  has no habit at all
    loyal       59.8%    60.0%  plays heads 60% of the time
    restless    71.0%    70.0%  switches 70% of the time
    sulky       71.9%    75.0%  switches 90% of the time after two losses
    shifty      79.6%    80.0%  stays after a win and switches after a loss, 80% of the time
    gambler     55.0%    55.7%  switches 85% of the time after three of a kind
    moody       76.4%    80.0%  mostly stays for 500 rounds, then mostly switches (80%)
    echo        63.2%    85.0%  repeats the move of ten rounds ago, 85% of the time
    drummer     92.0%    98.0%  loops a rhythm of 23 moves, and slips 2% of the time

    """
  with_tool(() => {
    expect run_command("bots --rounds 1000 --seed 1") == CommandResult { stdout: expected }
  })
}

test "an opponent with two habits is told of both" with scenarios {
  expected = """
    Playing shifty with seed 1. It stays after a win and switches after a loss, 80% of the time.

    The reader guessed 796 of 1,000 rounds (79.6%).
    That's more than luck.
    It put most trust in the wins and losses of the last round.

    The most telling habits:

    1. After a loss, it switched sides.
       ████████████████░░░░ 643 of 795 times (81%)
       The reader saw 640 of those coming.

    2. After a win, it kept the same side.
       ███████████████░░░░░ 162 of 204 times (79%)
       The reader saw 151 of those coming.

    """
  with_tool(() => {
    expect run_command("bots shifty -n 1000 --seed 1") == CommandResult { stdout: expected }
  })
}

test "of two options that don't suit a command, --game is the one that's named" with scenarios {
  with_tool(() => {
    refused = run_command("bots --quiet --game me.txt")
    expect refused.exit_code == 2 and refused.stdout == "" and refused.stderr.contains("--game")
  })
}

test "a bad command line is refused" with scenarios {
  with_tool(() => {
    refused = run_command(
      each(
        "bots -n 0",
        "bots -n many",
        "bots --seed x",
        "bots nobody",
        "juggle",
        "bots -q",
        "-q bots",
        "replay",
        "bots --game me.txt",
        "--game me.txt bots",
        "replay me.txt --game me.txt",
      )
    )
    expect refused.exit_code == 2 and refused.stdout == ""
  })
}

test "piped moves get a line each, and then the report" with scenarios {
  with_tool(() => {
    expect run_command("--seed 1", input: "h T\r\n").stdout == """
      round 1: reader T, you H, you win
      round 2: reader H, you T, you win

      The reader guessed 0 of 2 rounds (0%).
      A tossed coin might have done the same.

      No habit stands out.

      """
    expect run_command("play --quiet", input: "HT").stdout.starts_with("The reader guessed ")
    expect run_command("-q --seed 1", input: "HT") == run_command("play -q --seed 1", input: "HT")
    expect run_command("play", input: "") == CommandResult { stdout: "No rounds were played.\n" }
  })
}

test "anything but a move is refused" with scenarios {
  with_tool(() => {
    expect run_command("play -q", input: each("HH\nT x", "HH\nT é", "\nhhe"))
      == CommandResult { exit_code: 1, stderr: "penny: line 2, column 3: expected H or T\n" }
  })
}

test "a long input gets the plain reader's lines, up to a mistake" with scenarios {
  var plain = PlainReader.new(4, 1 << 16), input = "", lines = ""
  for at, move in any_moves(4, 4500) {
    round = plain.play(move)
    result = if round.is_win() { "win" } else { "lose" }
    lines.add("round {at + 1}: reader {round.guess.letter}, you {move.letter}, you {result}\n")
    input.add(if at % 80 == 79 { "{move.letter.lower_ascii()} \r\n" } else { move.letter })
  }

  with_tool(() => {
    expect run_command("--seed 4", input: "{input}?H") == CommandResult {
      exit_code: 1,
      stdout: lines,
      stderr: "penny: line 57, column 21: expected H or T\n",
    }
  })
}

test "a mistake's place doesn't depend on how the input arrives" with scenarios {
  input = "H\n\nT h x"
  cut = each(1..input.size)
  with_tool(() => {
    process = start_command("play -q")
    process.type_text(input[..cut])
    _ = tasks.sleep(10ms)
    process.type_text(input[cut..])
    expect process.wait_for_exit(1s) == 1
    expect process.stderr() == "penny: line 3, column 5: expected H or T\n"
  })
}

test "a program gets each answer before it has to send the next move" with scenarios {
  with_tool(() => {
    process = start_command("play")
    process.type_text("h")
    expect becomes_true(1s, () => process.stdout().starts_with("round 1: "))
    process.close_input()
    expect process.wait_for_exit(1s) == 0
  })
}

test "answers keep coming in order once a second thread prints them" with scenarios {
  with_tool(() => {
    process = start_command("play")
    var sent = 0
    for count in [3, 2000, 1, 1700] {
      process.type_text("h".repeat(count))
      sent += count
      expect becomes_true(1s, () => process.stdout().count("\n") == sent)
    }

    for at, line in process.stdout().lines() { expect line.starts_with("round {at + 1}: ") }
    process.close_input()
    expect process.wait_for_exit(1s) == 0
  })
}

test "moves that are already waiting in the pipe don't change a guess" (
  start: List<Side>,
  rest: List<Side>,
) with scenarios {
  with_tool(() => {
    before = start.map(side => side.letter).join("")
    after = rest.map(side => side.letter).join("")
    heads = run_command("--seed 3", input: "{before}H{after}").stdout.lines()[start.size].cut(',').0
    tails = run_command("--seed 3", input: "{before}T").stdout.lines()[start.size].cut(',').0
    expect heads.starts_with("round {start.size + 1}: reader ") and heads == tails
  })
}

test "on a terminal each key is a round, and q or Ctrl-C ends with the report" with scenarios {
  (key, exit_code) = each(("q", 0), ("\x03", 130))
  with_tool(() => {
    process = start_on_screen("--seed 1")
    process.type_text("ht".repeat(20) + key)
    expect process.wait_for_exit(1s) == exit_code
    expect process.terminal_output().contains("The reader guessed 38 of 40 rounds (95%).")
  })
}

// Resizes the terminal, and waits until what's drawn on it afterwards has this text.
fn resize_and_see(process: HostProcess, columns: Int, rows: Int, expected: Str) {
  drawn_before = process.terminal_output().size
  process.resize(columns, rows)
  expect becomes_true(1s, () => {
    var pane = tui.Pane.new(columns, rows, 0)
    _ = pane.push(process.terminal_output().bytes[drawn_before..])
    pane.frame(0).text().contains(expected)
  })
}

test "the screen follows a resize, and the keys work in a tiny terminal" with scenarios {
  with_tool(() => {
    process = start_on_screen("--seed 1")
    resize_and_see(process, 40, 10, "Round 1. Heads or tails?")
    process.type_text("hhthttt".repeat(4))
    resize_and_see(process, 80, 24, "Round 29. My guess is sealed.")
    resize_and_see(process, 20, 4, "you     H T H T T T")
    process.type_text("hhq")
    expect process.wait_for_exit(1s) == 0
    expect process.terminal_output().contains("The reader guessed 23 of 30 rounds (77%).")
  })
}
