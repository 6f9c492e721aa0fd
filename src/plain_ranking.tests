// A slow, plain version of the ranking, which works on lists of machines and follows README.md's
// rule. Keep it apart from the code that it checks.
import ./evidence
import ./fleet { FeatureId, Fleet, Machine }
import ./samples { plain_tally }
import ./suspect { Condition }

// A feature or a pair, with the weight that it has and the weight that luck could give it. A
// single feature's `siblings` are the machines with another value of its attribute that beats luck.
data Trial {
  condition: Condition,
  members: Set<Text>,
  weight: F64,
  needed: F64,
  siblings: Set<Text> = Set(),
}

pub fn plain_ranking(snapshot: Fleet, machines: [Machine]) -> List<Condition> {
  reporting = machines.filter(machine => machine.health != :silent)
  trials = plain_trials(snapshot, reporting)
  var listed = List<Trial>(), earlier = List<List<Trial>>(), waiting = copy trials, turns = 0
  while not waiting.is_empty() and (listed.size < 9 or turns < 2 * trials.size) {
    turns += 1
    trial = waiting.remove(0)
    listed = plain_turn(listed, trial, trials, reporting)
    if earlier.has(listed) { continue }

    // Every other trial gets a turn against a new list.
    earlier.push(listed)
    at = trials.find(trial) else panic("it's one of them")
    waiting = trials[at + 1..] + trials[..at]
  }

  listed.map(trial => trial.condition)
}

// Counts each feature and each pair separately, and returns those that beat luck. Among equals, a
// single feature comes before a pair.
fn plain_trials(snapshot: Fleet, reporting: [Machine]) -> List<Trial> {
  var singles = List<Trial>(), pairs = List<Trial>()
  for first in 0..snapshot.features.size {
    with_first = reporting.filter(machine => machine.features.has(first))
    for second in first..snapshot.features.size {
      both = with_first.filter(machine => machine.features.has(second))
      if not both.any(machine => machine.health == :sick) { continue }
      with_second = reporting.filter(machine => machine.features.has(second))
      first_cost = plain_cost(snapshot, reporting, first)
      second_cost = plain_cost(snapshot, reporting, second)
      members = Set.of(both.map(machine => machine.name))
      weight = checked_weight(both, reporting)
      if first == second {
        singles.push(Trial {
          condition: Condition { first },
          members,
          weight,
          needed: first_cost + 2.0,
        })
      } else if plain_weight(both, with_first) >= second_cost + 2.0
          and plain_weight(both, with_second) >= first_cost + 2.0 {
        needed = first_cost + second_cost + 2.0
        pairs.push(Trial { condition: Condition { first, second }, members, weight, needed })
      }
    }
  }

  suspected = singles.filter(trial => trial.weight >= trial.needed)
  for edit trial in singles {
    for other in suspected {
      (one, another) = (trial.condition.first, other.condition.first)
      if one != another
          and snapshot.features[one].attribute == snapshot.features[another].attribute {
        trial.siblings.add_all(other.members)
      }
    }
  }

  (singles + pairs).filter(trial => trial.weight >= trial.needed).sorted_by(trial => -trial.weight)
}

// Returns the list after one of the trials has had a turn.
fn plain_turn(
  take listed: List<Trial>,
  trial: Trial,
  trials: [Trial],
  reporting: [Machine],
) -> List<Trial> {
  rival_weight = trials[0].weight - 5.0
  fits = first_nine(trials, listed + [trial]).has(trial)
  if listed.has(trial) or (trial.condition.second is not none and not fits) { return listed }
  while trial.weight >= rival_weight
      or adds_evidence(trial, listed, reporting)
      or exceeds_halves(trial, listed, reporting) {
    echo = listed.find_last_where(each => {
      others = listed.filter(other => other != each) + [trial]
      each.weight < rival_weight
        and not adds_evidence(each, others, reporting)
        and not exceeds_halves(each, others, reporting)
    })

    _ = listed.remove(echo else return first_nine(trials, listed + [trial]))
  }

  listed
}

fn first_nine(trials: [Trial], wanted: [Trial]) -> List<Trial> {
  copy trials.filter(trial => wanted.any(each => each.condition == trial.condition)).first_items(9)
}

// Returns whether the trial still beats luck if each machine is compared only with those that have
// just the same other suspects. With its siblings left out, it needs twice the weight.
fn adds_evidence(trial: Trial, others: [Trial], reporting: [Machine]) -> Bool {
  no_siblings = reporting.filter(machine => not trial.siblings.has(machine.name))
  plain_beats_luck(plain_groups(trial, others, reporting), trial.needed)
    or plain_beats_luck(plain_groups(trial, others, no_siblings), 2.0 * trial.needed)
}

fn plain_groups(
  trial: Trial,
  others: [Trial],
  machines: [Machine],
) -> List<(List<Machine>, List<Machine>)> {
  alike_in(others, machines).map(alike => {
    (alike.filter(machine => trial.members.has(machine.name)), alike)
  })
}

fn alike_in(trials: [Trial], machines: [Machine]) -> List<List<Machine>> {
  machines.group_by(machine => trials.map(each => each.members.has(machine.name))).values()
}

// Each group is a part, and the whole that it's in.
fn plain_beats_luck(groups: [(List<Machine>, List<Machine>)], needed: F64) -> Bool {
  var weights = List<F64>(), excess = 0.0, variance = 0.0
  for (part, whole) in groups {
    (inside, all, size) = (plain_tally(part), plain_tally(whole), whole.size)
    margins = part.size * (size - part.size) * all.sick * all.healthy
    if margins == 0 { continue }
    weights.push(plain_weight(part, whole))
    excess += F64(inside.sick * all.healthy - inside.healthy * all.sick) / F64(size)
    variance += F64(margins) / F64(size * size * (size - 1))
  }

  ratio = 1.0 + excess / variance
  (excess > 0.0 and variance * (ratio * ratio.ln() - ratio + 1.0) >= needed)
    or weights.any(weight => weight - F64(weights.size).ln() >= needed)
}

// Returns whether the trial is a pair whose halves are among the others, and don't add up to it.
fn exceeds_halves(trial: Trial, others: [Trial], reporting: [Machine]) -> Bool {
  features = [trial.condition.first, trial.condition.second else return false]
  halves = features.map(first => Condition { first })
  unrelated = others.filter(each => not halves.has(each.condition))
  if unrelated.size + 2 != others.size { return false }
  if not others.any(each => halves.has(each.condition) and each.weight < trial.weight) {
    return false
  }

  var groups = List<(List<Machine>, List<Machine>)>()
  for alike in alike_in(unrelated, reporting) {
    both = alike.filter(machine => trial.members.has(machine.name))
    var alone =
      features.map(id => alike.filter(each => each.features.has(id) and not both.has(each)))
    if both.is_empty() or alone.any(machines => machines.is_empty()) { continue }
    alone.sort_by(machines => F64(plain_tally(machines).sick) / F64(machines.size))
    var to_sicken = plain_tally(alone[0]).sick * alone[1].size, whole = copy both
    for machine in alone[1] {
      whole.push(if to_sicken > 0 { Machine { ..machine, health: :sick } } else { machine })
      if machine.health == :healthy { to_sicken -= alone[0].size }
    }

    groups.push((both, whole))
  }

  groups.is_empty() or plain_beats_luck(groups, trial.needed)
}

// Checks the program's weight against the plain one, and returns it. Different counts can have the
// same weight, and then it's the program's rounding that puts them in order.
fn checked_weight(part: [Machine], whole: [Machine]) -> F64 {
  weight = evidence.weigh(plain_tally(part), plain_tally(whole))
  expect (weight - plain_weight(part, whole)).abs() < 0.000001
  weight
}

fn plain_cost(snapshot: Fleet, reporting: [Machine], feature: FeatureId) -> F64 {
  attribute = snapshot.features[feature].attribute
  values = Set.of(reporting.map(machine => machine.features[attribute]))
  F64(snapshot.attributes.size).ln() + F64(values.size).ln()
}

// The sum of observed * ln(observed / expected) over the four cells of the table.
pub fn plain_weight(part: [Machine], whole: [Machine]) -> F64 {
  sick_inside = part.count(machine => machine.health == :sick)
  sick = whole.count(machine => machine.health == :sick)
  if sick_inside * whole.size <= sick * part.size { return 0.0 }
  rest = whole.size - part.size
  cells: List<(Int, Int)> = [
    (sick_inside, sick * part.size),
    (part.size - sick_inside, (whole.size - sick) * part.size),
    (sick - sick_inside, sick * rest),
    (rest - (sick - sick_inside), (whole.size - sick) * rest),
  ]

  var sum = 0.0
  for (observed, product) in cells {
    if observed > 0 {
      sum += F64(observed) * (F64(observed * whole.size) / F64(product)).ln()
    }
  }

  sum
}

pub fn plain_g(snapshot: Fleet, feature: Str) -> F64 {
  id = List.filled_by(snapshot.features.size, at => snapshot.describe(at)).find(feature)
    else panic("no machine has {feature}")
  2.0 * plain_weight(snapshot.machines.filter(each => each.features.has(id)), snapshot.machines)
}
