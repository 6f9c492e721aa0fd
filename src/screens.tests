// Reads the screen, for the other modules' tests.
import extra/tui { Frame, Run }
import ./looks

// Returns each row's cells. The frame can't have wide characters.
pub fn cells(frame: Frame) -> List<List<Run>> {
  frame.runs().map(runs => {
    var row = runs.flat_map(run => run.text.char_list().map(char => Run { ..run, text: "{char}" }))
    row.grow_to(frame.columns, Run { text: " " })
    row
  })
}

pub fn count_diamonds(screen: Str) -> Size {
  screen.char_list().count(char => looks.is_diamond("{char}"))
}
