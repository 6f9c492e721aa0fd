// Measures how well a part of the fleet separates sick machines from healthy ones. Silent machines
// play no part in it.
import ./health { Tally }

// Returns whether the part's machines are sick more often than the rest of the whole.
pub fn is_sicker(part: Tally, whole: Tally) -> Bool {
  rest = whole.without(part)
  part.sick * rest.reported() > rest.sick * part.reported()
}

// Returns how much likelier the snapshot is if the part and the rest each have their own rate of
// sickness, as a natural logarithm. This is half of the G statistic. It's 0 for a part that's no
// sicker than the rest, however many of the sick machines are in it.
pub fn weigh(part: Tally, whole: Tally) -> F64 {
  if not is_sicker(part, whole) { return 0.0 }
  log_likelihood(part) + log_likelihood(whole.without(part)) - log_likelihood(whole)
}

fn log_likelihood(machines: Tally) -> F64 {
  n_log_n(machines.sick) + n_log_n(machines.healthy) - n_log_n(machines.reported())
}

fn n_log_n(count: Size) -> F64 {
  if count == 0 { 0.0 } else { F64(count) * F64(count).ln() }
}

// This leaves luck a chance of a few in a hundred to put anything in a ranking.
const margin = 2.0

// Returns the weight that a part needs if it's the best of this many. Among thousands of racks,
// some will have two or three sick machines by luck alone.
pub fn needed(choices: F64) -> F64 { choices.ln() + margin }

// Some machines, and the others that are like them.
pub data Comparison { part: Tally, rest: Tally }

fn Comparison.whole(self) -> Tally { @part.plus(@rest) }

// Returns false if the part couldn't have been any more or less sick than the rest.
fn Comparison.is_telling(self) -> Bool {
  @part.reported() > 0 and @rest.reported() > 0 and @whole().sick > 0 and @whole().healthy > 0
}

// Returns whether the parts are sicker than luck would make them, either taken together or in one
// comparison alone. That one needs more weight, since it's the best of several.
pub fn beats_luck(comparisons: [Comparison], weight_needed: F64) -> Bool {
  telling = comparisons.filter(each => each.is_telling())
  needed_alone = weight_needed + F64(telling.size).ln()
  weigh_together(telling) >= weight_needed
    or telling.any(each => weigh(each.part, each.whole()) >= needed_alone)
}

// Adding up the weights would count each part's bad luck and never its good luck. So this adds up
// how many more are sick than expected, and weighs that excess by Bennett's inequality: luck gives
// a weight of w with a chance of at most e to the -w.
fn weigh_together(telling: [Comparison]) -> F64 {
  var excess = 0.0, variance = 0.0
  for each in telling {
    size = F64(each.whole().reported())
    rate = F64(each.whole().sick) / size
    expected = rate * F64(each.part.reported())
    excess += F64(each.part.sick) - expected
    variance += expected * (1.0 - rate) * F64(each.rest.reported()) / (size - 1.0)
  }

  if excess <= 0.0 { return 0.0 }
  (variance + excess) * (1.0 + excess / variance).ln() - excess
}

test "a perfect split of 2 sick from 2 healthy machines weighs 4 ln 2" {
  expect weigh(Tally { sick: 2 }, Tally { sick: 2, healthy: 2 }).to_fixed(4) == "2.7726"
}

test "a part that's no sicker than the rest has no weight, however large it is" {
  whole = Tally { sick: 100, healthy: 9900 }
  expect weigh(whole, whole) == 0.0
  expect weigh(Tally { sick: 95, healthy: 9405 }, whole) == 0.0
  expect weigh(Tally { healthy: 5000 }, whole) == 0.0
}

test "silent machines don't change the weight" (inside: u16, outside: u16) {
  part = Tally { sick: 8, healthy: 2, silent: inside }
  whole = Tally { sick: 9, healthy: 91, silent: Int(inside) + outside }
  expect weigh(part, whole) == weigh(Tally { ..part, silent: 0 }, Tally { ..whole, silent: 0 })
}

test "parts that are a little sicker add up, unless others make up for them" {
  (worse, better) = (Tally { sick: 15, healthy: 85 }, Tally { sick: 10, healthy: 90 })
  sicker = List.filled(20, Comparison { part: worse, rest: better })
  expect beats_luck(sicker, 5.0) and not beats_luck(sicker[..1], 5.0)
  expect not beats_luck(sicker + List.filled(20, Comparison { part: better, rest: worse }), 5.0)
  expect not beats_luck([], 5.0)
}

test "one clear comparison isn't drowned by a large one that shows nothing" {
  half_sick = Tally { sick: 5000, healthy: 5000 }
  clear = Comparison { part: Tally { sick: 10, healthy: 90 }, rest: Tally { healthy: 5000 } }
  expect beats_luck([Comparison { part: half_sick, rest: half_sick }, clear], 5.0)
}
