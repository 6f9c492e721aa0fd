// The colors that reach the screen. wall_view.tests compares each pixel with its machines.
import extra/tui
import ./inquiry_view
import ./looks
import ./screens
import ./viewer { full_demo }

test "in the demo, every speck has a contrast of 2 to 1 against the healthy dots" {
  set_time_limit(120s)
  var viewer = full_demo((80, 24))
  frame = viewer.frame(:colors)
  cells = screens.cells(frame)[1..21].flat_map(row => copy row[..80 - inquiry_view.width])
  var reds = List<tui.Color>(), grays = List<tui.Color>()
  for cell in cells {
    for color in [
      looks.upper_color(cell.text, cell.style),
      looks.lower_color(cell.text, cell.style),
    ] {
      if looks.of_color(color) == :sick { reds.push_unique(color) }
      if looks.of_color(color) == :healthy { grays.push_unique(color) }
    }
  }

  expect not reds.is_empty() and not grays.is_empty()
  for red in reds {
    for gray in grays { expect (looks.contrast(red, gray) else 0) >= 200 }
  }
}
