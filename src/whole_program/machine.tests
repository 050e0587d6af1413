// Works the real program on a simulated machine, as a chair would. Waiting there takes no time.
import tasks
import extra/tui
import server/scenarios { HostProcess, becomes_true, start_command }

pub const arguments = "jury.json ranking.txt"

pub fn screen(program: HostProcess) -> Text {
  var pane = tui.Pane.new(80, 24, 0)
  _ = pane.push(program.terminal_output().bytes)
  pane.frame(0).text()
}

// Types the keys, and returns as soon as the screen shows the text. The jury may not be saved yet.
pub fn type_and_wait_for(program: HostProcess, keys: Str, expected: Str) {
  program.type_text(keys)
  expect becomes_true(2s, () => screen(program).contains(expected))
}

// Types the keys, and returns the screen once all that they lead to has happened.
pub fn screen_after(program: HostProcess, keys: Str) -> Text {
  program.type_text(keys)
  _ = tasks.sleep(1s)
  screen(program)
}

pub fn start() -> HostProcess {
  program = start_command(arguments, has_terminal: true)
  type_and_wait_for(program, "", "The Jury's Ranking")
  program
}

pub fn quit(program: HostProcess) -> Int? {
  program.type_text("q")
  program.wait_for_exit(5s)
}

// Returns all that the program has written, on its screen or after it.
pub fn said(program: HostProcess) -> Text { program.stderr() + program.terminal_output() }
