// What choosing a suspect among the leftovers does, and undoing that.
import ./keyboard { home }
import ./viewer { small_demo }

test "choosing a suspect gathers its machines, and the leftovers are ranked in turn" {
  viewer = small_demo()
  expect viewer.after("").contains("1 firmware=4.2.1 + nic=cx6")
  expect viewer.after("++1{home}").path() == "#1 firmware=4.2.1 + nic=cx6"
  expect viewer.after("1{home}").contains("nic=cx6  72 sick  8 healthy  3 silent")
  expect viewer.after("1").contains("1 rack=west/r02/k14")
  expect viewer.after("2").contains("#1 rack=west/r02/k14")
  expect viewer.after("1111").contains("Nothing separates the sick")
}

test "u undoes an explanation, and a number with no suspect does nothing" {
  viewer = small_demo()
  expect viewer.after("11u") == viewer.after("1")
  expect viewer.after("1uu") == viewer.after("")
  expect viewer.after("++9") == viewer.after("++")
}
