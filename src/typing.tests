// What the real main does with keys that arrive together, as they do during a long ranking.
import io
import server/scenarios { read_file, write_file }
import ./keyboard { down, end, escape, home, left, page_down, page_up, right, up }
import ./main as program
import ./running { Running }

// Of 100,000 machines in four buildings, those with versions 0 and 1 are sick.
fn two_bad_versions() -> Text {
  var text = "machine,health,building,row,rack,version\n"
  for at in 0..100_000 {
    text.add("m{at},{if at % 10 < 2 { "sick" } else { "ok" }},b{at / 25_000},r,k,{at % 10}\n")
  }

  text
}

test "a quick Esc zooms out, and the key after it moves to the tile that's saved" with scenarios {
  run_as_written()
  set_time_limit(120s)
  scenarios.run(program.main, autostart: false, () => {
    write_file("fleet.csv", two_bad_versions())
    running = Running("fleet.csv", 120, 40)
    running.press(each("1+{escape}lw", "1+{escape}{right}w", "1++{escape}{escape}lw"))
    expect running.lines()[37] == "rest of b0  2,500 sick  20,000 healthy  0 silent"
    expect read_file("sick-1.txt") == List.filled_by(2500, at => "m{10 * at + 1}\n").join("")
  })
}

test "a quick Esc closes the help or the menu, and the key after it counts" with scenarios {
  run_as_written()
  set_time_limit(120s)
  scenarios.run(program.main, autostart: false, () => {
    write_file("fleet.csv", two_bad_versions())
    running = Running("fleet.csv", 120, 40)
    opened = running.lines()
    running.press("{each("?", "g")}{escape}w")
    expect running.lines() == opened[..39] + ["Wrote 5,000 sick machines to sick-1.txt"]
  })
}

// Runs the program, with a pause after each burst of keys. Returns its last screen and the contents
// of the files that it saved, which are removed.
fn outcome(bursts: [Text]) -> (List<Text>, List<Text>) {
  running = Running("fleet.csv", 80, 12)
  for burst in bursts { running.press(burst) }
  lines = running.lines()
  running.process.signal(:kill)

  var saved = List<Text>()
  while read_file("sick-{saved.size + 1}.txt") is some(names) {
    saved.push(names)
    io.remove("sick-{saved.size}.txt")
  }

  (lines, saved)
}

// This has several tiles at each level, and more suspects than a short screen can show.
fn small_fleet() -> Text {
  var text = "machine,health,building,row,rack,version\n"
  for at in 0..480 {
    word = if at % 15 < 5 { "sick" } else { "ok" }
    text.add("m{at},{word},b{at / 160},r{at / 80},k{at / 40},{at % 15}\n")
  }

  text
}

// The quick typist pauses only where the keys would spell the start of a terminal's own code.
fn expect_same_at_any_speed(keys: [Text]) {
  var bursts: List<Text> = [""]
  for key in keys {
    if key is "[" | "O" and bursts[bursts.size - 1].ends_with(escape) { bursts.push("") }
    bursts[bursts.size - 1].add(key)
  }

  expect outcome(bursts) == outcome(keys)
}

test "any keys do the same whether they're typed quickly or slowly" (presses: List<(Bool, u8)>)
    with scenarios {
  run_as_written()
  set_time_limit(120s)
  choices = "hjklnN+=-123ioxugw[]?OP_G;é\r\t\x7f".char_list().map(char => "{char}")
    + [up, down, right, left, "{escape}OC", home, end, page_up, page_down, "{escape}OP"]
  var keys = List<Text>()
  for (follows_escape, choice) in presses.first_items(12) {
    if follows_escape { keys.push(escape) }
    keys.push(choices[Int(choice) % choices.size])
  }

  scenarios.run(program.main, autostart: false, () => {
    write_file("fleet.csv", small_fleet())
    expect_same_at_any_speed(keys + ["w"])
  })
}

test "no character is lost after a quick Esc, or takes the keys after it along" with scenarios {
  run_as_written()
  set_time_limit(120s)
  scenarios.run(program.main, autostart: false, () => {
    write_file("fleet.csv", small_fleet())
    key = "{Char(u8(each(32..=127)))}"
    expect_same_at_any_speed(["+", escape, key, each("l", "1", "G"), "w"])
  })
}

test "a paste and a function key still do nothing" with scenarios {
  run_as_written()
  scenarios.run(program.main, autostart: false, () => {
    write_file("fleet.csv", small_fleet())
    expect outcome(["{escape}[200~]1P1_w{escape}[201~{escape}OPlw"]) == outcome(["l", "w"])
  })
}
