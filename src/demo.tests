import ./fleet
import ./snapshot as reader

test "the demo has a hundred thousand machines, and few of them are sick or silent" {
  set_time_limit(120s)
  counted = fleet.tally(reader.parse(snapshot()).machines)
  expect counted.total() == 100_000
  expect 1000 < counted.sick < 1500 and 320 < counted.silent < 400
}
