// What a cell of the wall looks like to a person. Only claims and tests use this. It judges the
// drawing code, so it goes by the terminal's palette and the README, and never by a Shade.
import extra/tui { Color, Style }
import ./health { Health }

// Red is sick, blue is silent and gray is healthy. Any other color says nothing.
pub fn of_color(color: Color) -> Health? {
  :numbered(number) = color else return none
  if number >= 232 { return :healthy }
  if number < 16 { return none }

  // The palette's other colors are a cube, with six levels each of red, green and blue.
  (red, green, blue) = ((number - 16) / 36, (number - 16) / 6 % 6, (number - 16) % 6)
  if red > green and red > blue { return :sick }
  if blue > red and blue > green { :silent } else { none }
}

pub fn of_upper_half(glyph: Str, style: Style) -> Health? {
  of_color(if (glyph == "▀") != style.reverse { style.color } else { style.background })
}

pub fn of_lower_half(glyph: Str, style: Style) -> Health? {
  of_color(if (glyph == "▄") != style.reverse { style.color } else { style.background })
}

// A mark has to speak for itself, since the terminal may have no colors at all.
pub table of_mark(glyph: Str) -> Health? {
  ":" or "+" or "x" or "X" or "#" or "◆" => :sick
  "?" or "◈"                             => :silent
  "·" or "◇"                             => :healthy
  else                                   => none
}

pub fn is_diamond(glyph: Str) -> Bool { glyph is "◆" | "◈" | "◇" }
