// Helpers for the tests that run the real main on a simulated machine.
import extra/tui
import server/scenarios { HostProcess, becomes_true, start_command }
import ./main

pub fn with_tool(scene: fn()) { scenarios.run(main.main, autostart: false, scene) }

// Starts a game on the screen, and waits for its first prompt.
pub fn start_on_screen(arguments: Str) -> HostProcess {
  process = start_command(arguments, has_terminal: true)
  expect becomes_true(1s, () => screen_of(process).contains("My guess is sealed"))
  process
}

pub fn screen_of(process: HostProcess) -> Text {
  var pane = tui.Pane.new(80, 24, 0)
  _ = pane.push(process.terminal_output().bytes)
  pane.frame(0).text()
}
