import ./keyboard { escape }
import ./viewer { small_demo }

test "on 80 columns, the bottom line is whole and the help has the keys for blocks" {
  viewer = small_demo((80, 24))
  expect viewer.after("").bottom_line() == reminder and reminder.contains("  i inside  ")
  shown = viewer.after("?")
  for key in ["i", "o", "x"] { expect help.any(((name, _)) => name == key) }
  for (key, meaning) in help { expect shown.contains(key.pad_end(20) + meaning) }
}

test "a dialog takes the keys until it's closed" {
  viewer = small_demo()
  expect viewer.after("?").contains("zoom in")
  expect viewer.after("?l+{escape}") == viewer.after("")
  expect viewer.after("gjj{escape}") == viewer.after("")
}

test "q works on a terminal that's too small to show anything" {
  var viewer = small_demo((each(1, 2, 9), each(1, 2, 4, 5)))
  _ = viewer.send("+l1q")
  expect viewer.session.has_quit()
}
