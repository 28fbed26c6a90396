// These tests of --report run the real main on a simulated machine.
import server/scenarios {
  CommandResult, becomes_true, check_concurrent, read_file, run_command, set_disk_fault,
  start_command, write_file,
}
import ./tool { start_on_screen, with_tool }

const seven_loop = "hhthttt".repeat(4)

const seven_loop_report = """
  The reader guessed 21 of 28 rounds (75%).
  That's more than luck.
  It put most trust in the heads and tails of the last 3 rounds.

  The most telling habit:

  1. Overall, you played the same side as 7 rounds before.
     ████████████████████ 21 of 21 times (100%)
     The reader saw 20 of those coming.

  """

const short_report = """
  The reader guessed 0 of 4 rounds (0%).
  A tossed coin might have done the same.

  No habit stands out.

  """

const no_rounds = "No rounds were played.\n"
const shopping_list = "Shopping list\n" + "eggs, milk and bread\n".repeat(40)

test "the file gets the latest report, without the rounds" with scenarios {
  first_two = "round 1: reader T, you H, you win\nround 2: reader H, you T, you win\n"
  next_two = "round 3: reader H, you T, you win\nround 4: reader T, you H, you win\n"
  with_tool(() => {
    expect run_command(
      "play --quiet --seed 1 --report r.txt",
      input: "{seven_loop.upper_ascii()}\n",
    ) == CommandResult { stdout: seven_loop_report }
    expect read_file("r.txt") == seven_loop_report

    expect run_command("--seed 1 --report r.txt", input: "ht th\n")
      == CommandResult { stdout: "{first_two}{next_two}\n{short_report}" }
    expect read_file("r.txt") == short_report

    expect run_command("--seed 1 --report r.txt", input: "HTx\n") == CommandResult {
      exit_code: 1,
      stdout: first_two,
      stderr: "penny: line 1, column 3: expected H or T\n",
    }

    expect read_file("r.txt") == short_report

    expect run_command("--report r.txt") == CommandResult { stdout: no_rounds }
    expect read_file("r.txt") == no_rounds
  })
}

test "a saved game's report replaces a longer file, and replay writes the same" with scenarios {
  earlier = "THTTHHTHHTTHTHTHTHTTHTHTHTHHTHHHTTHTHHTTTHTHTHTHTHTHTHTHTHHTHTHTHTHTHHTHHHTHTHTH"
  latest = "HHTTHTTTHHHTHTHTTTHTTTHTTTHTHHTHHTTTTTHTHHTHHHHTHH\n"
  expected = """
    The reader guessed 86 of 130 rounds (66%).
    That's more than luck.
    It put most trust in the balance of switches and repeats.

    Sitting 1: it guessed 61 of 80 rounds (76%)
    Sitting 2: it guessed 25 of 50 rounds (50%)

    The most telling habit:

    1. Overall, you switched sides.
       █████████████░░░░░░░ 89 of 129 times (69%)
       The reader saw 82 of those coming.
       Earlier: 63 of 79 times (80%)
       Latest sitting: 26 of 50 times (52%), so it's fading

    """
  with_tool(() => {
    write_file("me.txt", "penny game, seed 1\n{earlier}\n")
    write_file("r.txt", shopping_list)
    expect run_command("--game me.txt --report r.txt --quiet", input: latest)
      == CommandResult { stdout: expected }
    expect read_file("r.txt") == expected

    expect run_command("replay me.txt --quiet --report again.txt")
      == CommandResult { stdout: expected }
    expect read_file("again.txt") == expected

    expect run_command("replay me.txt --report loud.txt") == run_command("replay me.txt")
    expect read_file("loud.txt") == expected
  })
}

test "an opponent's report is saved without the line before it" with scenarios {
  playing = "Playing sulky with seed 1. It switches 90% of the time after two losses.\n\n"
  expected = """
    The reader guessed 358 of 500 rounds (72%).
    That's more than luck.
    It put most trust in the wins and losses of the last 2 rounds.

    The most telling habit:

    1. After two losses in a row, it switched sides.
       ██████████████████░░ 262 of 291 times (90%)
       The reader saw 261 of those coming.

    """
  with_tool(() => {
    expect run_command("bots sulky --rounds 500 --seed 1 --report sulky.txt")
      == CommandResult { stdout: playing + expected }
    expect read_file("sulky.txt") == expected
  })
}

test "the league has no report to save" with scenarios {
  with_tool(() => {
    refused = run_command(each("bots --rounds 500 --report league.txt", "--report league.txt bots"))
    expect refused.exit_code == 2 and refused.stdout == "" and refused.stderr.contains("--report")
    expect read_file("league.txt") is none
  })
}

// Plays the loop on the screen and presses `key`. Returns the exit code, and all that was shown.
fn play_on_screen(arguments: Str, key: Str) -> (Int?, Text) {
  process = start_on_screen("--seed 1 {arguments}")
  process.type_text(seven_loop + key)
  exit_code = process.wait_for_exit(1s)
  (exit_code, process.terminal_output().replace("\r\n", "\n"))
}

test "on the screen, q and Ctrl-C both save the plain report" with scenarios {
  (key, expected_code) = each(("q", 0), ("\x03", 130))
  game = each("", " --game me.txt")
  with_tool(() => {
    (exit_code, shown) = play_on_screen("--report r.txt{game}", key)
    expect exit_code == expected_code and shown.ends_with(seven_loop_report)
    expect read_file("r.txt") == seven_loop_report
  })
}

test "a run with no report leaves the file as it was, or missing" with scenarios {
  (command, exit_code) = each(
    ("play", 1),
    ("--game bad.txt", 1),
    ("replay missing.txt", 1),
    ("replay me.txt --seed 2", 2),
    ("bots sulky -q", 2),
  )
  before: Text? = each(none, shopping_list)
  with_tool(() => {
    write_file("bad.txt", "HT\n")
    write_file("me.txt", "penny game, seed 1\n")
    if before is some(text) { write_file("r.txt", text) }
    expect run_command("{command} --report r.txt", input: "HT?").exit_code == exit_code
    expect read_file("r.txt") == before
  })
}

test "if the file can't be written, the report is still printed" with scenarios {
  command = each("--seed 1", "replay games/me.txt", "bots sulky -n 20 --seed 1")
  (file, reason) = each(
    ("nowhere/r.txt", "no such file or folder"),
    ("games", "it's a folder"),
    ("locked.txt", "access is denied"),
  )
  with_tool(() => {
    write_file("games/me.txt", "penny game, seed 1\nHT\n")
    write_file("locked.txt", shopping_list)
    scenarios.main_host().edit_disk((edit disk) => { disk.denied = ["locked.txt"] })
    expect run_command("{command} --report {file}") == CommandResult {
      exit_code: 1,
      stdout: run_command(command).stdout,
      stderr: "penny: {file}: {reason}\n",
    }
  })
}

test "on the screen, a file that can't be written gives 1, even after Ctrl-C" with scenarios {
  key = each("q", "\x03")
  with_tool(() => {
    (exit_code, shown) = play_on_screen("--report nowhere/r.txt", key)
    expect exit_code == 1
    expect shown.ends_with("{seven_loop_report}penny: nowhere/r.txt: no such file or folder\n")
  })
}

const saved_game = "penny game, seed 1\nHHTH\n"

fn kept_from_report(printed: Str, file: Str) -> CommandResult {
  CommandResult {
    exit_code: 1,
    stdout: printed,
    stderr: "penny: {file}: a report can't replace a saved game\n",
  }
}

test "a report doesn't replace the run's own game, however it's spelled" with scenarios {
  file = each("me.txt", "./me.txt")
  is_new = each(true, false)
  with_tool(() => {
    if not is_new { write_file("me.txt", saved_game) }
    played = run_command("--game me.txt --seed 1 -q --report {file}", input: "TT")
    expect played == kept_from_report(run_command("replay me.txt -q").stdout, file)
    expect run_command("replay me.txt -q --report {file}") == played
    expect read_file("me.txt")
      == if is_new { "penny game, seed 1\nTT\n" } else { "{saved_game}TT\n" }
  })
}

test "a run whose report is aimed at its own game still prints and saves its sitting"
    with scenarios {
  rounds = "round 5: reader H, you T, you win\nround 6: reader H, you T, you win\n"
  expected = """
    The reader guessed 1 of 6 rounds (17%).
    A tossed coin might have done the same.

    Sitting 1: it guessed 1 of 4 rounds (25%)
    Sitting 2: it guessed 0 of 2 rounds (0%)

    No habit stands out.

    """
  with_tool(() => {
    write_file("me.txt", saved_game)
    expect run_command("--game me.txt --report me.txt", input: "TT\n")
      == kept_from_report("{rounds}\n{expected}", "me.txt")
    expect read_file("me.txt") == "penny game, seed 1\nHHTH\nTT\n"
    expect run_command("replay me.txt --quiet") == CommandResult { stdout: expected }
  })
}

test "Ctrl-C on the screen doesn't put the report over the game" with scenarios {
  with_tool(() => {
    expect play_on_screen("--game me.txt --report me.txt", "\x03").0 == 1
    expect run_command("replay me.txt -q") == CommandResult { stdout: seven_loop_report }
  })
}

test "a report doesn't replace another game, even a damaged one or one with no rounds"
    with scenarios {
  command = each("play", "--game other.txt", "bots sulky -n 20 --seed 1")
  text = each(
    saved_game,
    "penny game, seed {Int.min_value()}\r\n{"HT".repeat(100)}",
    "penny game, seed 1\nHT\x00\x00",
    "penny game, seed 1",
    "penny game, seed catalogue\n",
    "\n{saved_game}",
  )
  with_tool(() => {
    write_file("me.txt", text)
    expect run_command("{command} --report me.txt")
      == kept_from_report(run_command(command).stdout, "me.txt")
    expect read_file("me.txt") == text
  })
}

test "a report doesn't replace a game whose first line an editor has changed" with scenarios {
  with_tool(() => {
    marked = "\u{feff}penny game, seed 1\r\nHHTHTTTHHTHTTT\r\nTHH\r\n"
    write_file("me.txt", marked)
    expect run_command("--report me.txt") == kept_from_report(no_rounds, "me.txt")
    expect read_file("me.txt") == marked

    spaced = "penny game, seed 1 \nHHTHTTTHHTHTTT\n"
    write_file("me.txt", spaced)
    expect run_command("--quiet --seed 1 --report me.txt", input: "HTTH\n")
      == kept_from_report(short_report, "me.txt")
    expect read_file("me.txt") == spaced

    for damaged in [marked, spaced] {
      write_file("me.txt", damaged)
      for command in ["--game me.txt", "replay me.txt"] {
        expect run_command(command, input: "HT")
          == CommandResult { exit_code: 1, stderr: "penny: me.txt: not a saved game\n" }
        expect read_file("me.txt") == damaged
      }
    }
  })
}

// The words take 16 bytes, so they're within the first 100 if at most 84 come before them.
test "any file with a game's first words in its first 100 bytes is kept, and no other" (
  lead: [u8; 100],
  rest: List<u8>,
) with scenarios {
  offset = each(0, 3, 49, 84, 85, 100)
  contents = concat([lead[..offset], "penny game, seed", rest])
  with_tool(() => {
    write_file("me.txt", contents)
    ended = run_command("--report me.txt")
    if offset <= 84 {
      expect ended == kept_from_report(no_rounds, "me.txt")
      expect scenarios.read_file_bytes("me.txt") == contents
    } else {
      expect ended == CommandResult { stdout: no_rounds } and read_file("me.txt") == no_rounds
    }
  })
}

test "a game that's being played goes on after a report is aimed at it" with scenarios {
  with_tool(() => {
    player = start_command("--game me.txt --seed 1")
    player.type_text("h")
    expect becomes_true(1s, () => player.stdout() != "")
    expect run_command("--report me.txt") == kept_from_report(no_rounds, "me.txt")
    player.type_text("t")
    player.close_input()
    expect player.wait_for_exit(1s) == 0
    expect read_file("me.txt") == "penny game, seed 1\nHT\n"
  })
}

test "a file that only looks like a game is replaced" with scenarios {
  text = each("", "HHTH\n", "penny game, see", "penny game\nseed 1\n", "é".repeat(100))
  with_tool(() => {
    write_file("r.txt", text)
    expect run_command("--report r.txt") == CommandResult { stdout: no_rounds }
    expect read_file("r.txt") == no_rounds
  })
}

test "a report doesn't replace a game that starts while it's being saved" with scenarios {
  is_empty = each(false, true)
  with_tool(() => {
    if is_empty { write_file("me.txt", "") }
    check_concurrent(
      "--report me.txt",
      "--game me.txt --seed 1",
      busy: ["in use", "busy"],
      second_input: "HT",
    )
  })
}

test "two runs that save at once leave the whole report of one" with scenarios {
  before: Text? = each(none, "", shopping_list)
  with_tool(() => {
    if before is some(text) { write_file("r.txt", text) }
    check_concurrent("-q --seed 1 --report r.txt", "--report r.txt", first_input: seven_loop)
  })
}

test "whatever fails, the file is as it was or has the whole report" with scenarios {
  before: Text? = each(none, "", shopping_list)
  with_tool(() => {
    if before is some(text) { write_file("r.txt", text) }
    ended = simulate(() => run_command("-q --seed 1 --report r.txt", input: seven_loop))
    after = read_file("r.txt")
    expect after == seven_loop_report or (after == before and ended.exit_code != 0)
    if after != before { expect ended.stdout == seven_loop_report }

    expect run_command("--report r.txt") == CommandResult { stdout: no_rounds }
    expect read_file("r.txt") == no_rounds
  })
}

test "a full disk leaves the file as it was, and the report is still printed" with scenarios {
  before: Text? = each(none, "", shopping_list)
  with_tool(() => {
    if before is some(text) { write_file("r.txt", text) }
    set_disk_fault(:full)
    expect run_command("--report r.txt") == CommandResult {
      exit_code: 1,
      stdout: no_rounds,
      stderr: "penny: r.txt: the disk is full\n",
    }

    expect read_file("r.txt") == before
    set_disk_fault(:ok)
  })
}

test "whatever fails, a report doesn't replace a saved game" with scenarios {
  is_playing_it = each(false, true)
  with_tool(() => {
    write_file("me.txt", saved_game)
    command = if is_playing_it { "--game me.txt --report me.txt" } else { "--report me.txt" }
    expect simulate(() => run_command(command, input: "T")).exit_code != 0
    after = read_file("me.txt") else panic("the game is gone")
    expect if is_playing_it { after.starts_with(saved_game) } else { after == saved_game }
  })
}
