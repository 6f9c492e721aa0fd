// The color of a dot, which may stand for many machines.
import extra/tui { Color, Style }
import ./health { Health, Tally }
import ./looks

// These go from the least alarming to the most. `color` is one of the 256 indexed colors, and
// `mark` is for a terminal that doesn't have those. Healthy is gray and not green, since many
// people can't tell red from green. The palette has few reds that are bright enough to show against
// that gray, so some shades share one.
pub table Shade | color: u8 | mark: Str | health: Health {
  healthy       | 236       | "·"       | :healthy
  some_silent   | 24        | "?"       | :silent
  mostly_silent | 33        | "?"       | :silent
  barely_sick   | 160       | ":"       | :sick
  slightly_sick | 160       | "+"       | :sick
  partly_sick   | 196       | "x"       | :sick
  largely_sick  | 196       | "X"       | :sick
  mostly_sick   | 203       | "#"       | :sick
}

pub fn Shade.of(machines: Tally) -> Shade {
  // One sick machine is enough to make a dot red, and nothing else is.
  claim (result.health == :sick) == (machines.sick > 0)

  // A dot looks healthy only if all of its machines said that they are.
  claim (result.health == :healthy) == (machines.sick == 0 and machines.silent == 0)

  if machines.sick == 0 {
    if machines.silent == 0 { return :healthy }
    return if machines.silent >= machines.healthy { :mostly_silent } else { :some_silent }
  }

  match machines.sick * 100 / machines.reported() {
    0..=2 => :barely_sick
    3..=9 => :slightly_sick
    10..=24 => :partly_sick
    25..=49 => :largely_sick
    else => :mostly_sick
  }
}

pub fn Shade.of_one(health: Health) -> Shade {
  var one = Tally {}
  one.add(health)
  Shade.of(one)
}

// Whether dots are drawn in color, two to a cell, or as marks.
pub type Ink = colors | marks

// Returns the glyph for the selection. With marks there may be no color to show its health.
pub table diamond(health: Health, ink: Ink) -> Str {
  :healthy | :marks => "◇"
  :silent  | :marks => "◈"
  _        | _      => "◆"
}

// Returns a style for text about machines with this health.
pub fn text_style(health: Health) -> Style {
  Style { color: text_color(health), bold: health == :sick }
}

table text_color(health: Health) -> Color {
  :healthy => :usual
  :sick    => :red
  :silent  => :numbered(33)
}

expect Shade.of(Tally { healthy: 99_999, sick: 1 }) == :barely_sick
expect Shade.of(Tally { healthy: 1, sick: 1, silent: 50 }) == :mostly_sick
expect Shade.of(Tally { healthy: 50, silent: 1 }) == :some_silent
expect Shade.of_one(:silent) == :mostly_silent

test "a dot is a brighter red if more of its machines are sick" {
  colors = [1, 2, 3, 9, 10, 24, 25, 49, 50, 100].map(sick => {
    Shade.of(Tally { sick, healthy: 100 - sick, silent: 500 }).color
  })

  expect colors == [160, 160, 160, 160, 196, 196, 196, 196, 203, 203]

  luminances = colors.filter_map(color => looks.luminance(:numbered(color)))
  expect luminances.is_sorted() and Set.of(luminances).size >= 3
}

test "one sick machine among a thousand has a contrast of 2 to 1 against a healthy dot" {
  (speck, healthy) = (Shade.of(Tally { sick: 1, healthy: 999 }), Shade.of(Tally { healthy: 1000 }))
  expect (looks.contrast(:numbered(speck.color), :numbered(healthy.color)) else 0) >= 200
}
