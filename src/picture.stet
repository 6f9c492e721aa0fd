// A picture of shaded pixels, two to a cell, and how it's put on the terminal.
import extra/tui { Color, Frame, Run, Style }
import ./looks
import ./mosaic { Rect }
import ./shade { Ink, Shade }

pub type Picture { columns: Size, rows: Size, pixels: List<Shade?> }

pub fn Picture.new(columns: Size, rows: Size) -> Picture {
  Picture { columns, rows, pixels: List.filled(columns * rows * 2, none) }
}

pub fn Picture.fill(edit self, area: Rect, shade: Shade) {
  for y in area.y..area.y + area.height {
    for x in area.x..area.x + area.width { @pixels[y * @columns + x] = shade }
  }
}

fn Picture.halves(self, column: Size, row: Size) -> (Shade?, Shade?) {
  (@pixels[2 * row * @columns + column], @pixels[(2 * row + 1) * @columns + column])
}

// Where a cell has to show one shade, it's the more alarming of its two.
fn worse_of(halves: (Shade?, Shade?)) -> Shade? {
  claim result == halves.0 or result == halves.1

  // A sick half is never hidden, and a silent one never passes for healthy.
  claim if halves.0?.health == :sick or halves.1?.health == :sick { result?.health == :sick }
  claim if halves.0?.health == :silent or halves.1?.health == :silent {
    result?.health is some(:silent | :sick)
  }

  match halves {
    (some(top), some(bottom)) => if Int(top) > Int(bottom) { top } else { bottom }
    (top, bottom) => top else bottom
  }
}

pub fn Picture.draw(self, edit frame: Frame, ink: Ink) {
  for row in 0..@rows {
    for column in 0..@columns {
      (glyph, style) = match ink {
        :colors => colored_cell(@halves(column, row))
        :marks => marked_cell(worse_of(@halves(column, row)))
      }

      frame.put(column, row, glyph, style)
    }
  }
}

fn colored_cell(halves: (Shade?, Shade?)) -> (Str, Style) {
  // Each half is red, blue or gray just when its own pixel is sick, silent or healthy.
  claim looks.of_upper_half(result.0, result.1) == halves.0?.health
  claim looks.of_lower_half(result.0, result.1) == halves.1?.health

  // It's the shade's own color, which `sickness_shows_without_hue` is about.
  claim looks.upper_color(result.0, result.1) == color_of(halves.0)
  claim looks.lower_color(result.0, result.1) == color_of(halves.1)

  match halves {
    (some(top), some(bottom)) if top == bottom => (" ", Style { background: color_of(top) })
    (some(top), bottom) => ("▀", Style { color: color_of(top), background: color_of(bottom) })
    (none, some(bottom)) => ("▄", Style { color: color_of(bottom) })
    (none, none) => (" ", Style {})
  }
}

fn marked_cell(shown: Shade?) -> (Str, Style) {
  claim looks.of_mark(result.0) == shown?.health

  if shown is some(each) { (each.mark, shade.text_style(each.health)) } else { (" ", Style {}) }
}

fn color_of(shown: Shade?) -> Color {
  if shown is some(each) { :numbered(each.color) } else { :usual }
}

// Someone who can't see red can still tell a sick dot from a healthy one, and that from no dot.
pub proof fn sickness_shows_without_hue(sick: Shade, healthy: Shade) {
  require sick.health == :sick, healthy.health == :healthy
  claim looks.contrast(color_of(sick), color_of(healthy)) is some(ratio) and ratio >= 200
  claim looks.contrast(color_of(healthy), looks.black) is some(ratio) and ratio >= 150
}

// Returns a cell that's all one shade, for a legend.
pub fn swatch(shown: Shade, ink: Ink) -> Run {
  (text, style) = if ink == :colors { colored_cell((shown, shown)) } else { marked_cell(shown) }
  Run { text, style }
}

// Draws a diamond on the cell in the middle of `area`, which has to be filled already.
pub fn Picture.draw_marker(self, edit frame: Frame, area: Rect, ink: Ink) {
  column = area.x + (area.width - 1) / 2
  row = (area.y + (area.height - 1) / 2) / 2
  under = worse_of(@halves(column, row)) else panic("the selected machine's dot is painted")
  (glyph, style) = marker_cell(under, ink)
  frame.put(column, row, glyph, style)
}

fn marker_cell(under: Shade, ink: Ink) -> (Str, Style) {
  // The cell still looks as sick, silent or healthy as it did without the diamond.
  claim match ink {
    :colors => looks.of_upper_half(result.0, result.1) == under.health
    :marks => looks.of_mark(result.0) == under.health
  }

  claim if ink == :colors { looks.upper_color(result.0, result.1) == color_of(under) }

  style = match ink {
    :colors => Style { color: :numbered(231), background: color_of(under), bold: true }
    :marks => Style { ..shade.text_style(under.health), reverse: true }
  }

  (shade.diamond(under.health, ink), style)
}

test "a cell shows both of its pixels in color, and the worse one as a mark" {
  var picture = Picture.new(3, 1), frame = Frame.new((3, 1))
  picture.fill(Rect { x: 0, y: 0, width: 2, height: 1 }, :healthy)
  picture.fill(Rect { x: 1, y: 1, width: 2, height: 1 }, :mostly_sick)
  picture.draw(edit frame, :marks)
  expect frame.text().trim() == "·##"

  picture.draw(edit frame, :colors)
  expect frame.text().trim() == "▀▀▄"
  expect frame.runs()[0][1].style == Style { color: :numbered(236), background: :numbered(203) }
}

test "a pixel that's alone in its cell has its own color, in either half" {
  shown = each(Shade.all)
  var picture = Picture.new(2, 1), frame = Frame.new((2, 1))
  picture.fill(Rect { x: 0, y: 0, width: 1, height: 1 }, shown)
  picture.fill(Rect { x: 1, y: 1, width: 1, height: 1 }, shown)
  picture.draw(edit frame, :colors)
  expect frame.runs() == [[Run { text: "▀▄", style: Style { color: :numbered(shown.color) } }]]
}
