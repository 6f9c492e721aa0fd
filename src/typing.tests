// What the real main does with keys that arrive together, as they do during a long ranking.
import tasks
import extra/tui
import server/scenarios { HostProcess, becomes_true, read_file, start_command, write_file }
import ./main as program

const escape = "\x1b"
const right = "\x1b[C"

// The program, running in a scene on fleet.csv.
data Viewer { process: HostProcess, columns: tui.Dimension, rows: tui.Dimension }

fn Viewer.new(columns: tui.Dimension, rows: tui.Dimension) -> Viewer {
  viewer = Viewer { process: start_command("fleet.csv", has_terminal: true), columns, rows }
  viewer.process.resize(columns, rows)
  expect becomes_true(10s, () => viewer.lines().any(line => line.contains(" machines ")))
  viewer
}

// Types these keys all at once, and waits until the screen is at rest.
fn Viewer.press(self, keys: Str) {
  @process.type_text(keys)
  _ = tasks.sleep(2s)
}

fn Viewer.lines(self) -> List<Text> {
  var pane = tui.Pane.new(@columns, @rows, 0)
  _ = pane.push(@process.terminal_output().bytes)
  pane.frame(0).text().lines().map(line => copy line)
}

// Of 100,000 machines in four buildings, those with versions 0 and 1 are sick.
fn two_bad_versions() -> Text {
  var text = "machine,health,building,row,rack,version\n"
  for at in 0..100_000 {
    text.add("m{at},{if at % 10 < 2 { "sick" } else { "ok" }},b{at / 25_000},r,k,{at % 10}\n")
  }

  text
}

test "a quick Esc zooms out, and the key after it moves to the tile that's saved" with scenarios {
  run_as_written()
  set_time_limit(120s)
  scenarios.run(program.main, autostart: false, () => {
    write_file("fleet.csv", two_bad_versions())
    viewer = Viewer(120, 40)
    viewer.press(each("1+{escape}lw", "1+{escape}{right}w", "1++{escape}{escape}lw"))
    expect viewer.lines()[37] == "rest of b0  2,500 sick  20,000 healthy  0 silent"
    expect read_file("sick-1.txt") == List.filled_by(2500, at => "m{10 * at + 1}\n").join("")
  })
}

test "a quick Esc closes the help or the menu, and the key after it counts" with scenarios {
  run_as_written()
  set_time_limit(120s)
  scenarios.run(program.main, autostart: false, () => {
    write_file("fleet.csv", two_bad_versions())
    viewer = Viewer(120, 40)
    opened = viewer.lines()
    viewer.press("{each("?", "g")}{escape}w")
    expect viewer.lines() == opened[..39] + ["Wrote 5,000 sick machines to sick-1.txt"]
  })
}
