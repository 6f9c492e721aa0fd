import ./viewer { small_demo }

test "the help's legend goes from sick through silent to healthy" {
  shown = small_demo().after("?")
  rows = ["are sick, from a few to most", "didn't report", "all of them are healthy"].filter_map(
    part => shown.lines.find_where(line => line.contains(part))
  )
  expect rows.size == 3 and rows.is_sorted()
}
