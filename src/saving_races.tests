// What happens to a save when something else comes between two of its file operations.
import io
import sim { pause_at_file_operation }
import unix
import extra/tui
import server/scenarios { HostProcess, becomes_true, read_file, start_command, write_file }
import ./main as program

fn is_showing(viewer: HostProcess, text: Str) -> Bool {
  var pane = tui.Pane.new(80, 24, 0)
  _ = pane.push(viewer.terminal_output().bytes)
  pane.frame(0).text().contains(text)
}

// Starts the program in a scene, on a fleet of one sick machine.
fn start_viewer(machine: Str) -> HostProcess {
  write_file("{machine}.csv", "machine,health,building,row,rack\n{machine},sick,north,r1,k1\n")
  viewer = start_command("{machine}.csv", has_terminal: true)
  expect becomes_true(1s, () => is_showing(viewer, machine))
  viewer
}

fn press_w(viewer: HostProcess) {
  viewer.type_text("w")
  expect becomes_true(10s, () => is_showing(viewer, "Wrote"))
}

const most_operations = 30

test "two programs that save at once get a file each" with scenarios {
  scenarios.run(program.main, autostart: false, () => {
    (web, db) = (start_viewer("web1"), start_viewer("db1"))
    operation = each(1..=most_operations)
    (_, second) = pause_at_file_operation(operation, 1s, () => press_w(web), _ => press_w(db))
    if operation == 1 { expect second is not none }
    if operation == most_operations { expect second is none }  // So no operation was left out.
    if second is none { press_w(db) }

    (web_file, db_file) = if is_showing(web, "sick-1.txt") { (1, 2) } else { (2, 1) }
    expect is_showing(web, "sick-{web_file}.txt") and read_file("sick-{web_file}.txt") == "web1\n"
    expect is_showing(db, "sick-{db_file}.txt") and read_file("sick-{db_file}.txt") == "db1\n"
  })
}

test "a file that someone else makes during a save isn't replaced" with scenarios {
  scenarios.run(program.main, autostart: false, () => {
    web = start_viewer("web1")
    operation = each(1..=most_operations)
    (_, was_first) = pause_at_file_operation(
      operation,
      1s,
      () => press_w(web),
      _ => {
        is_free = read_file("sick-1.txt") is none
        if is_free { write_file("sick-1.txt", "theirs") }
        is_free
      },
    )

    if was_first == true {
      expect read_file("sick-1.txt") == "theirs" and read_file("sick-2.txt") == "web1\n"
      expect is_showing(web, "sick-2.txt")
    } else {
      expect operation > 1 and read_file("sick-1.txt") == "web1\n"
    }
  })
}

fn save_and_quit(viewer: HostProcess) {
  viewer.type_text("wq")
  expect viewer.wait_for_exit(10s) is not none
}

test "a signal leaves a whole file or none, and SIGTERM leaves no other" with scenarios {
  scenarios.run(program.main, autostart: false, () => {
    web = start_viewer("web1")
    before = io.list_names(".")
    expect before.has("web1.csv")
    signal: unix.SignalKind = each(:term, :kill)
    operation = each(1..=most_operations)
    _ = pause_at_file_operation(operation, 1s, () => save_and_quit(web), _ => web.signal(signal))

    expect read_file("sick-1.txt") is none | some("web1\n")
    if signal == :term {
      expect io.list_names(".").filter(name => name != "sick-1.txt") == before
    }
  })
}
