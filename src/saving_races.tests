// What happens to a save when something else comes between two of its file operations.
import io
import sim { pause_at_file_operation }
import unix
import server/scenarios { becomes_true, read_file, write_file }
import ./main as program
import ./running { Running }

// Starts the program on a fleet of one sick machine.
fn start_with(machine: Str) -> Running {
  write_file("{machine}.csv", "machine,health,building,row,rack\n{machine},sick,north,r1,k1\n")
  running = Running("{machine}.csv")
  expect running.is_showing(machine)
  running
}

fn press_w(running: Running) {
  running.process.type_text("w")
  expect becomes_true(10s, () => running.is_showing("Wrote"))
}

const most_operations = 30

test "two programs that save at once get a file each" with scenarios {
  scenarios.run(program.main, autostart: false, () => {
    (web, db) = (start_with("web1"), start_with("db1"))
    operation = each(1..=most_operations)
    (_, second) = pause_at_file_operation(operation, 1s, () => press_w(web), _ => press_w(db))
    if operation == 1 { expect second is not none }
    if operation == most_operations { expect second is none }  // So no operation was left out.
    if second is none { press_w(db) }

    (web_file, db_file) = if web.is_showing("sick-1.txt") { (1, 2) } else { (2, 1) }
    expect web.is_showing("sick-{web_file}.txt") and read_file("sick-{web_file}.txt") == "web1\n"
    expect db.is_showing("sick-{db_file}.txt") and read_file("sick-{db_file}.txt") == "db1\n"
  })
}

test "a file that someone else makes during a save isn't replaced" with scenarios {
  scenarios.run(program.main, autostart: false, () => {
    web = start_with("web1")
    operation = each(1..=most_operations)
    (_, was_first) = pause_at_file_operation(
      operation,
      1s,
      () => press_w(web),
      _ => {
        is_free = read_file("sick-1.txt") is none
        if is_free { write_file("sick-1.txt", "theirs") }
        is_free
      },
    )

    if was_first == true {
      expect read_file("sick-1.txt") == "theirs" and read_file("sick-2.txt") == "web1\n"
      expect web.is_showing("sick-2.txt")
    } else {
      expect operation > 1 and read_file("sick-1.txt") == "web1\n"
    }
  })
}

fn save_and_quit(running: Running) {
  running.process.type_text("wq")
  expect running.process.wait_for_exit(10s) is not none
}

test "a signal leaves a whole file or none, and SIGTERM leaves no other" with scenarios {
  scenarios.run(program.main, autostart: false, () => {
    web = start_with("web1")
    before = io.list_names(".")
    expect before.has("web1.csv")
    signal: unix.SignalKind = each(:term, :kill)
    operation = each(1..=most_operations)
    _ = pause_at_file_operation(
      operation,
      1s,
      () => save_and_quit(web),
      _ => web.process.signal(signal),
    )

    expect read_file("sick-1.txt") is none | some("web1\n")
    if signal == :term {
      expect io.list_names(".").filter(name => name != "sick-1.txt") == before
    }
  })
}
