// What g does to the wall.
import ./keyboard { down, home }
import ./viewer { small_demo }

test "g regroups the wall, and the selected machine stays in view" {
  viewer = small_demo()
  by_version = viewer.after("++gjjjj{down}\r")
  expect by_version.title().ends_with("by version")
  expect by_version.lines[1].starts_with("25.0-rc1")
  expect by_version.text().count("◆") == 2 and by_version.contains("◆ m003040")

  expect viewer.after("gjj\r").path() == "east/r01/k01"
  expect viewer.after("gjj\r{home}").path() == "west/r02/k14"

  // In a fleet this small, the one rack on feed west-17 is the failing one.
  expect viewer.after("gjjjj\r{home}").path() == "west-17"
    and viewer.after("gjjjj\r{home}l").path() == "east-7"
}

test "grouping by an attribute keeps the blocks, and divides the leftovers" {
  screen = small_demo().after("1gjjjjj\r")
  expect screen.lines[1].starts_with("#1 firmware") and screen.contains("rest of 25.0-rc1")
}
