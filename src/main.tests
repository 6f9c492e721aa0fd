// These tests run the real main on a fake terminal. Time is simulated, so waiting takes no time.
import file_details
import sockets { FakeSignals }
import system { FakeDisk, FakeEnv, FakeLog, FakeStdin, FakeStdout }
import unix { FakeTerminal }

fn disk_with_snapshots() -> FakeDisk {
  var disk = FakeDisk.new()
  header = "machine,health,building,row,rack"
  disk.files["fleet.csv"] = copy "{header}\nweb1,sick,north,r1,k1\n".bytes
  disk.files["bad.csv"] = copy "{header}\nweb1,poorly,north,r1,k1\n".bytes
  disk
}

fn main_with(arguments: List<Text>) -> u8 {
  with Env = FakeEnv { arguments } { main() }
}

with Env = FakeEnv.new(),
  Fs, Disk, FileInfo, FileControl = disk_with_snapshots(),
  Log = FakeLog.new(),
  Signals = FakeSignals.new(),
  Stdin = FakeStdin { input: [], stays_open: true },
  Stdout, Console = FakeStdout.new(),
  Terminal = FakeTerminal.new()

test "q quits, and the terminal is put back" {
  // If the q were lost, the program would rightly keep running.
  run_as_written()
  Stdin.after(2s, "q")
  expect main_with(["fleet.csv"]) == 0 and Terminal.mode is :normal
  expect Stdout.out.contains("web1")
}

test "the wall is in color just when the terminal has 256 of them, and NO_COLOR isn't set" {
  run_as_written()
  (name, value, has_colors) = each(
    ("TERM", "xterm-256color", true),
    ("COLORTERM", "truecolor", true),
    ("TERM", "xterm", false),
    ("NO_COLOR", "1", false),
  )

  var vars = Map<Text, Text>()
  vars["TERM"] = "xterm-256color"
  vars[name] = value
  Stdin.after(2s, "q")
  with Env = FakeEnv { arguments: ["fleet.csv"], vars } { expect main() == 0 }
  expect Stdout.out.contains("48;5;203") == has_colors
  expect Stdout.out.contains("###") == not has_colors
}

// A thorough run also damages this file, and checks that nothing panics.
test "a snapshot with every part of the format is ranked, explained and zoomed" {
  run_as_written()
  Fs.files["sample.csv"] = copy """
    \u{feff}Machine,health,building,row,rack,slot,feed,version
    web1,sick,north,r1,k1,1,"A, west",2.0
    web2,healthy,north,r1,k1,2,B,1.9
    web3,unhealthy,north,r1,k2,1,B,2.0
    web4,OK,north,r1,k2,2,"A, west",1.9
    web5, sick ,南,r1,k1,9,,2.0
    web6,healthy,南,r1,k1,10,B,1.9
    web7,sick,南,r1,k2,1,B,2.0
    web8,healthy,南,r1,k2,2,"the ""new"" one",1.9
    web9,,南,r1,k2,3,B,2.0
    web10,silent,南,r2,k1,1,B,1.9
    """.bytes

  Stdin.after(1s, "1")
  Stdin.after(2s, "+++++")
  Stdin.after(3s, "q")
  expect main_with(["sample.csv"]) == 0
  expect Stdout.out.contains("#1 version=2.0") and Stdout.out.contains("feed=A, west")
}

test "q is still a success after a file couldn't be written" {
  run_as_written()
  file_details.chmod(".", 0o555)
  Stdin.after(1s, "w")
  Stdin.after(2s, "q")
  expect main_with(["fleet.csv"]) == 0 and Stdout.out.contains("Can't write sick-1.txt: ")
  expect io.list_names(".") == ["bad.csv", "fleet.csv"]
}

test "Ctrl-C isn't a success" {
  run_as_written()
  Stdin.after(1s, "\x03")
  expect main_with(["fleet.csv"]) == 130
}

test "the terminal is put back after SIGTERM" {
  run_as_written()  // If the signal were lost, the program would rightly keep running.
  Signals.after(1s, :term)
  _ = main_with(["fleet.csv"])
  expect Terminal.mode is :normal and Signals.exit_signal == :term
}

test "it says so if there's no terminal" {
  Terminal.attached = false
  expect main_with(["fleet.csv"]) == 1
    and Log.lines.any(line => line.contains("can't use the terminal"))
}

test "a snapshot that can't be read is reported before the screen opens" {
  expect main_with(["bad.csv"]) == 1 and main_with(["gone.csv"]) == 1
  expect Log.lines[0].contains("line 2: health is poorly") and Log.lines[1].contains("no such file")
  expect Stdout.out.is_empty()
}

test "it needs a file or --demo, and not both" {
  expect main_with([]) == 2 and main_with(["--demo", "fleet.csv"]) == 2
  expect Log.lines[0].contains("give either a FILE or --demo")
}
