// What a terminal sends for the keys that aren't characters, and the keys that generated tests
// press.

pub const escape = "\x1b"
pub const up = "\x1b[A"
pub const down = "\x1b[B"
pub const right = "\x1b[C"
pub const left = "\x1b[D"
pub const home = "\x1b[H"
pub const end = "\x1b[F"
pub const page_up = "\x1b[5~"
pub const page_down = "\x1b[6~"

pub table Step | keys: Str | keeps_selection: Bool {
  zoom_in      | "+"       | true
  zoom_out     | "-"       | true
  explain      | "1"       | true
  explain_next | "2"       | true
  look_inside  | "i"       | true
  look_outward | "o"       | true
  release      | "x"       | true
  undo         | "u"       | true
  group_next   | "gjj\r"   | true
  group_back   | "gk\r"    | true
  left         | "h"       | false
  right        | "l"       | false
  up           | "k"       | false
  down         | "j"       | false
  page_down    | page_down | false
  page_up      | page_up   | false
  next_sick    | "n"       | false
}
