// Measures how well a part of the fleet separates sick machines from healthy ones. Silent machines
// play no part in it.
import ./health { Tally }

// Returns whether the part's machines are sick more often than the rest of the whole.
pub fn is_sicker(part: Tally, whole: Tally) -> Bool {
  rest = whole.without(part)
  part.sick * rest.reported() > rest.sick * part.reported()
}

// Returns how much likelier the snapshot is if the part and the rest each have their own rate of
// sickness, as a natural logarithm. This is half of the G statistic. It's 0 for a part that's no
// sicker than the rest, however many of the sick machines are in it.
pub fn weigh(part: Tally, whole: Tally) -> F64 {
  if not is_sicker(part, whole) { return 0.0 }
  log_likelihood(part) + log_likelihood(whole.without(part)) - log_likelihood(whole)
}

fn log_likelihood(machines: Tally) -> F64 {
  n_log_n(machines.sick) + n_log_n(machines.healthy) - n_log_n(machines.reported())
}

fn n_log_n(count: Size) -> F64 {
  if count == 0 { 0.0 } else { F64(count) * F64(count).ln() }
}

// This leaves luck a chance of a few in a hundred to put anything in a ranking.
const margin = 2.0

// Returns the weight that a part needs if it's the best of this many. Among thousands of racks,
// some will have two or three sick machines by luck alone.
pub fn needed(choices: F64) -> F64 { choices.ln() + margin }

test "a perfect split of 2 sick from 2 healthy machines weighs 4 ln 2" {
  expect weigh(Tally { sick: 2 }, Tally { sick: 2, healthy: 2 }).to_fixed(4) == "2.7726"
}

test "a part that's no sicker than the rest has no weight, however large it is" {
  whole = Tally { sick: 100, healthy: 9900 }
  expect weigh(whole, whole) == 0.0
  expect weigh(Tally { sick: 95, healthy: 9405 }, whole) == 0.0
  expect weigh(Tally { healthy: 5000 }, whole) == 0.0
}

test "silent machines don't change the weight" (inside: u16, outside: u16) {
  part = Tally { sick: 8, healthy: 2, silent: inside }
  whole = Tally { sick: 9, healthy: 91, silent: Int(inside) + outside }
  expect weigh(part, whole) == weigh(Tally { ..part, silent: 0 }, Tally { ..whole, silent: 0 })
}
