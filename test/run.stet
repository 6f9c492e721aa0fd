// Types into the built program, PROGRAM, on a terminal of its own, and checks what it draws.
// It opens files of 100,000 machines.
import exec
import io
import net
import settings
import tasks
import extra/tui
import /src/demo

// Plays the program's output on `screen`, which is a terminal emulator, until that shows `text`.
fn wait_for(terminal: net.Conn, edit screen: tui.Pane, text: Str) {
  while not screen.frame(0).text().contains(text) {
    output = tasks.limit_waits(10s, () => terminal.next()) catch _ { none }
    _ = screen.push(output else panic("it didn't show {text}, but {screen.frame(0).text()}"))
  }
}

// Opens this snapshot, takes the steps and quits.
fn visit<E>(snapshot: Str, steps: fn(net.Conn, edit tui.Pane) fails E) {
  io.save("fleet.csv", snapshot)
  program = settings.program("PROGRAM") else panic("PROGRAM isn't set")
  options = exec.Start {
    input: :terminal,
    output: :terminal,
    rows: 24,
    columns: 80,
    input_permit: exec.any_input(),
  }

  :started(child) = exec.start("{program} fleet.csv", options) else panic("it didn't start")
  terminal = Exec.stream(child, :input) else panic("it has no terminal")
  var screen = tui.Pane.new(80, 24, 0)
  wait_for(terminal, edit screen, "100,000 machines")
  steps(terminal, edit screen)
  terminal.add("q".bytes)

  // Read to the end, since it can't end while the terminal's buffer is full.
  while tasks.limit_waits(10s, () => terminal.next()) is not none {}
  if not exec.wait_for_end(child) is :exited(0) { panic("it didn't end cleanly") }
}

fn explore(terminal: net.Conn, edit screen: tui.Pane) {
  terminal.add("l++".bytes)
  wait_for(terminal, edit screen, "north › r01 › k")
  terminal.add("?\x1b]1111".bytes)  // The keys after a quick Esc all count.
  wait_for(terminal, edit screen, "#4 rack=west/r02/k14")
  terminal.add("\x1b[Hi".bytes)
  wait_for(terminal, edit screen, "Suspects in #1")
  terminal.add("xouuuugjj\r\x1b[H".bytes)
  wait_for(terminal, edit screen, "west/r02/k14  36 sick  4 healthy  0 silent")
  terminal.add("n++".bytes)
  wait_for(terminal, edit screen, "Machines that share each of its attributes")
}

// One tile has the whole fleet, and every machine is sick.
fn save_whole_fleet() {
  names = List.filled_by(100_000, at => "m{at}")
  rows = names.map(name => "{name},sick,b,r,k\n").join("")
  visit("machine,health,building,row,rack\n{rows}", (terminal, edit screen) => {
    terminal.add("w".bytes)
    wait_for(terminal, edit screen, "Wrote 100,000 sick machines to sick-1.txt")
  })

  if io.read_text("sick-1.txt") != names.join("\n") + "\n" { panic("it saved the wrong names") }
  if io.list_names(".") != ["fleet.csv", "sick-1.txt"] { panic("it left another file") }
}

fn main() {
  visit(demo.snapshot(), explore)
  save_whole_fleet()
}
