// Runs the real main in a scenario, for the tests that need a terminal or several programs.
import tasks
import extra/tui { Dimension }
import server/scenarios { HostProcess, becomes_true, start_command }

pub data Running { process: HostProcess, columns: Dimension, rows: Dimension }

// Starts the program on a snapshot that's already on the disk, and waits for its title.
pub fn Running.new(file: Str, columns: Dimension = 80, rows: Dimension = 24) -> Running {
  running = Running { process: start_command(file, has_terminal: true), columns, rows }
  running.process.resize(columns, rows)
  expect becomes_true(1s, () => running.is_showing(" machine"))
  running
}

// Types these keys all at once, and waits until the screen is at rest.
pub fn Running.press(self, keys: Str) {
  @process.type_text(keys)
  _ = tasks.sleep(2s)
}

pub fn Running.lines(self) -> List<Text> {
  var pane = tui.Pane.new(@columns, @rows, 0)
  _ = pane.push(@process.terminal_output().bytes)
  pane.frame(0).text().lines().map(line => copy line)
}

pub fn Running.is_showing(self, text: Str) -> Bool { @lines().any(line => line.contains(text)) }
