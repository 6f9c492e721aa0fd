// What a cell of the wall looks like to a person. Only claims and tests use this. It judges the
// drawing code, so it goes by the terminal's palette and the README, and never by a Shade.
import extra/tui { Color, Style }
import ./health { Health }

// Red is sick, blue is silent and gray is healthy. Any other color says nothing.
pub fn of_color(color: Color) -> Health? {
  :numbered(number) = color else return none
  if number >= 232 { return :healthy }
  if number < 16 { return none }

  // The palette's other colors are a cube, with six levels each of red, green and blue.
  (red, green, blue) = ((number - 16) / 36, (number - 16) / 6 % 6, (number - 16) % 6)
  if red > green and red > blue { return :sick }
  if blue > red and blue > green { :silent } else { none }
}

pub fn upper_color(glyph: Str, style: Style) -> Color {
  if (glyph == "▀") != style.reverse { style.color } else { style.background }
}

pub fn lower_color(glyph: Str, style: Style) -> Color {
  if (glyph == "▄") != style.reverse { style.color } else { style.background }
}

pub fn of_upper_half(glyph: Str, style: Style) -> Health? { of_color(upper_color(glyph, style)) }

pub fn of_lower_half(glyph: Str, style: Style) -> Health? { of_color(lower_color(glyph, style)) }

// A mark has to speak for itself, since the terminal may have no colors at all.
pub table of_mark(glyph: Str) -> Health? {
  ":" or "+" or "x" or "X" or "#" or "◆" => :sick
  "?" or "◈"                             => :silent
  "·" or "◇"                             => :healthy
  else                                   => none
}

pub fn is_diamond(glyph: Str) -> Bool { glyph is "◆" | "◈" | "◇" }

// Returns a color's relative luminance as WCAG defines it, in millionths. The first 16 colors have
// none, since each terminal chooses its own.
pub fn luminance(color: Color) -> Int? {
  :numbered(number) = color else return none
  if number < 16 { none } else { luminances[number - 16] }
}

const luminances: List<Int> = List.filled_by(240, at => {
  levels = [0, 95, 135, 175, 215, 255]
  gray = 8 + 10 * (at - 216)
  (red, green, blue) = if at < 216 {
    (levels[at / 36], levels[at / 6 % 6], levels[at % 6])
  } else {
    (gray, gray, gray)
  }

  light = 0.2126 * linear(red) + 0.7152 * linear(green) + 0.0722 * linear(blue)
  (light * 1_000_000.0).round().to_int() else panic("it's from 0 to 1")
})

fn linear(level: Int) -> F64 {
  share = F64(level) / 255.0
  if share <= 0.04045 { share / 12.92 } else { ((share + 0.055) / 1.055).pow(2.4) }
}

// Returns WCAG's contrast ratio in hundredths, rounded down.
pub fn contrast(color: Color, against: Color) -> Int? {
  (one, other) = (try luminance(color), try luminance(against))
  100 * (max(one, other) + 50_000) / (min(one, other) + 50_000)
}

pub const black: Color = :numbered(16)

test "the contrasts are WCAG's" {
  expect contrast(:numbered(231), black) == 2100 and contrast(:numbered(196), black) == 525
  expect contrast(:numbered(46), black) == 1530 and contrast(:numbered(21), black) == 244
  expect contrast(:numbered(243), black) == 462 and contrast(:numbered(52), :numbered(236)) == 107
}
