// What the screen does with names that are too long for it.
import ./keyboard { Step, end, home }
import ./samples { Server, crowd_of, fleet_with_names, parsed }
import ./screens { Screen, three_counts }
import ./viewer { Rows, Viewer, small_demo }

// Returns the screen at 120x30, zoomed to one rack's machines.
fn rack_of(names: [Text]) -> Screen {
  rows = names.map(name => "{name},healthy,b,r,k\n").join("")
  Viewer(parsed("machine,health,building,row,rack\n{rows}"), (120, 30)).after("+")
}

test "machines with long names are told apart on their tiles" {
  numbers = List.filled_by(40, at => at.zero_pad(4))
  screen = rack_of(numbers.map(number => "prod-search-frontend-euw1-{number}.example.net"))
  expect screen.headings() == numbers.map(number => "…{number}…")
  expect screen.machine_line().starts_with("◇ prod-search-frontend-euw1-0000.example.net healthy")
}

test "names that fit their tiles stay whole" {
  names = List.filled_by(40, at => "web{at + 1}")
  expect rack_of(names).headings() == names
}

test "on 80 columns, a long path keeps its counts" {
  screen = small_demo((80, 24)).after("1{home}++++")
  expect screen.path_line().ends_with("  1 sick  0 healthy  0 silent")
}

type Wide = Int where 80 <= it <= 100
type NameLength = Int where 0 <= it <= 90

test "whatever the names are, 80 columns have room for the counts, the page and the health" (
  first: Server,
  others: List<Server>,
  filler: (Text, NameLength),
  steps: List<Step>,
  size: (Wide, Rows),
) {
  set_time_limit(120s)
  servers = crowd_of([first] + others.first_items(10))
  var viewer = Viewer(fleet_with_names(filler.0 + "x".repeat(filler.1), servers), size)
  for pressed in steps.first_items(8).map(step => step.keys) + ["", "g{end}\r", "+++++"] {
    screen = viewer.send(pressed)
    expect screen.title().contains(three_counts(viewer.state.snapshot.machines))
    page = viewer.page(size)
    if page.page_count() > 1 {
      expect screen.title().contains("page {page.number()} of {page.page_count()}")
    }

    tile = viewer.tile_machines()
    expect screen.path_line().ends_with("  {three_counts(tile)}")
    expect screen.machine_line().contains(" {viewer.state.machine().health.name}")
  }
}
