// Presses keys and draws the screen with no terminal, for the other modules' tests.
import extra/term_ui as ui
import extra/tui { Frame }
import ./app { App }
import ./demo
import ./fleet { Fleet, Machine }
import ./inquiry_view
import ./page { Page }
import ./partition { Span }
import ./samples { parsed }
import ./screens { Screen }
import ./shade { Ink }
import ./view

// The height of a screen that has room for some of the wall.
pub type Rows = Int where 5 <= it <= 30

pub data Viewer { state: App, session: ui.Session }

// Opens a fleet, and draws its first frame.
pub fn Viewer.new(whole: Fleet, size: (Int, Int) = (80, 24)) -> Viewer {
  var viewer = Viewer.undrawn(App.new(whole), size)
  _ = viewer.frame()
  viewer
}

pub fn Viewer.undrawn(take state: App, size: (Int, Int)) -> Viewer {
  Viewer { state, session: ui.Session.new(size) }
}

// Handles what was sent to the session, and draws one frame.
pub fn Viewer.frame(edit self, ink: Ink = :marks) -> Frame {
  @session.render((edit provider) => with ui.View = edit provider { view.show(edit @state, ink) })
}

// Returns the first frame after these keys, in which specks may be flying.
pub fn Viewer.send(edit self, keys: Str) -> Screen {
  @session.send_keys(keys)
  Screen.of(@frame())
}

// Returns the screen at rest after these keys. It skips the specks' flight, which is slow to draw.
pub fn Viewer.press(edit self, keys: Str) -> Screen {
  _ = @send(keys)
  @state.flight = none
  Screen.of(@frame())
}

// Returns each frame after these keys, until nothing is moving.
pub fn Viewer.play(edit self, keys: Str) -> List<Screen> {
  var shown: List<Screen> = [@send(keys)]
  while @session.next_timeout() is some(wait) {
    @session.advance(wait)
    shown.push(Screen.of(@frame()))
  }

  shown
}

// Returns the screen that these keys would end on, and leaves this viewer as it is.
pub fn Viewer.after(self, keys: Str) -> Screen {
  var tried = copy self
  tried.play(keys).last() else panic("there's always a frame")
}

// Returns the page for a screen of this size, which has to have room for the whole panel.
pub fn Viewer.page(self, size: (Int, Int)) -> Page {
  @state.page(size.0 - inquiry_view.width, size.1 - 4)  // Four rows have only text.
}

pub fn Viewer.machines_in(self, span: Span) -> List<Machine> {
  @state.wall.order[span.start..span.end].map(id => @state.snapshot.machines[id])
}

// Returns the selected tile's machines.
pub fn Viewer.tile_machines(self) -> List<Machine> {
  @machines_in(@state.wall.span_at(@state.level, @state.position()))
}

// The demo, with 12,000 machines.
pub fn small_demo(size: (Int, Int) = (100, 30)) -> Viewer { Viewer(parsed(demo.snapshot(3)), size) }

pub fn full_demo(size: (Int, Int)) -> Viewer { Viewer(parsed(demo.snapshot()), size) }
