// These tests run the real main on a simulated machine.
import server/scenarios { run_command }

fn with_tool(scene: fn()) { scenarios.run(main, autostart: false, scene) }

test "bots lists every opponent, and a seed repeats the run" with scenarios {
  with_tool(() => {
    league = run_command("bots -n 20 --seed 5")
    expect league.exit_code == 0
    expect league.stdout.starts_with("20 rounds each, with seed 5.\n")
    for opponent in Opponent.all { expect league.stdout.contains("\n{opponent.name} ") }
    expect run_command("bots -n 20 --seed 5") == league
  })
}

test "one opponent gets a report" with scenarios {
  with_tool(() => {
    expect run_command("bots sulky -n 300 --seed 1").stdout
      .contains("1. After two losses in a row, it switched sides.\n")
  })
}

test "a bad command line is refused" with scenarios {
  with_tool(() => {
    refused =
      run_command(each("bots -n 0", "bots -n many", "bots --seed x", "bots nobody", "juggle"))
    expect refused.exit_code == 2 and refused.stdout == ""
  })
}
