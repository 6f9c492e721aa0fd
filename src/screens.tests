// Reads the screen, for the other modules' tests.
import extra/tui { Frame, Run }
import ./fleet { Machine }
import ./inquiry_view
import ./looks
import ./samples { plain_tally }

pub data Screen { columns: Size, lines: List<Text> }

pub fn Screen.of(frame: Frame) -> Screen {
  Screen { columns: frame.columns, lines: frame.text().lines().map(line => copy line) }
}

pub fn Screen.text(self) -> Text { @lines.join("\n") }

pub fn Screen.contains(self, part: Str) -> Bool { @text().contains(part) }

pub fn Screen.title(self) -> Str { @lines[0] }

// The three lines below the wall, from the top down.
pub fn Screen.path_line(self) -> Str { @lines[@lines.size - 3] }
pub fn Screen.machine_line(self) -> Str { @lines[@lines.size - 2] }
pub fn Screen.bottom_line(self) -> Str { @lines[@lines.size - 1] }

// Returns the path to the selected tile, without its counts.
pub fn Screen.path(self) -> Text { @path_line().cut_text("  ").0 }

// These need a screen that's wide enough for the whole panel.
pub fn Screen.without_panel(self) -> List<Text> {
  @lines.map(line => cut_out(line, 0, @columns - inquiry_view.width))
}

pub fn Screen.wall(self) -> List<Text> { copy @without_panel()[1..@lines.size - 3] }

// Returns the words on the wall that have a digit. Those are the headings, if the tiles are too
// short for counts.
pub fn Screen.headings(self) -> List<Text> {
  words = @wall().flat_map(line => line.words().map(word => copy word))
  words.filter(word => word.bytes.any(byte => byte.is_digit()))
}

pub fn Screen.panel(self) -> List<Text> {
  @lines[1..@lines.size - 3].map(line => cut_out(line, @columns - inquiry_view.width, @columns))
}

// Returns the panel's rows, with each entry's counts after its name, as sick/healthy/silent.
pub fn Screen.entries(self) -> List<Text> {
  var rows = List<Text>()
  for row in @panel() {
    match row.words().list() {
      [] | ["rate", ..] => {}
      [rate, sick, healthy, silent] if rate.ends_with("%") =>
        rows[rows.size - 1].add(" {sick}/{healthy}/{silent}")
      else => rows.push(row)
    }
  }

  rows
}

pub fn cut_out(line: Str, from: Size, to: Size) -> Text {
  line.pad_end(to).char_list()[from..to].map(char => "{char}").join("").trim()
}

// Returns each row's cells. The frame can't have wide characters.
pub fn cells(frame: Frame) -> List<List<Run>> {
  frame.runs().map(runs => {
    var row = runs.flat_map(run => run.text.char_list().map(char => Run { ..run, text: "{char}" }))
    row.grow_to(frame.columns, Run { text: " " })
    row
  })
}

pub fn count_diamonds(screen: Str) -> Size {
  screen.char_list().count(char => looks.is_diamond("{char}"))
}

pub fn diamond_for(machine: Machine) -> Str {
  match machine.health {
    :sick => "◆"
    :silent => "◈"
    :healthy => "◇"
  }
}

pub fn three_counts(machines: [Machine]) -> Text {
  counted = plain_tally(machines)
  "{counted.sick} sick  {counted.healthy} healthy  {counted.silent} silent"
}
