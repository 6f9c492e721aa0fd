// A possible explanation for sick machines. Only `assess` makes a Suspect, so its claims hold for
// everything in a ranking, however that was searched for.
import ./evidence
import ./fleet { FeatureId, Fleet, Machine }
import ./health { Health, Tally }

// One feature, or a pair that a machine has to have both of.
pub data Condition { first: FeatureId, second: FeatureId? = none }

pub fn Condition.is_pair(self) -> Bool { @second is not none }

pub fn Condition.matches(self, machine: Machine) -> Bool {
  machine.features.has(@first) and (@second is not some(second) or machine.features.has(second))
}

pub fn Condition.describe(self, snapshot: Fleet) -> Text {
  second = @second else return snapshot.describe(@first)
  "{snapshot.describe(@first)} + {snapshot.describe(second)}"
}

// `matching` counts the machines that meet the condition, out of those in `among`.
pub type Suspect {
  pub readonly condition: Condition,
  pub readonly matching: Tally,
  pub readonly among: Tally,
}
  // A greater share of the sick machines have it than of the healthy ones.
  claim @matching.sick * @among.healthy > @matching.healthy * @among.sick

spec fn count_matching(machines: [Machine], condition: Condition, health: Health) -> Int {
  machines.count(machine => condition.matches(machine) and machine.health == health)
}

// Says that a suspect's counts are those of exactly these machines.
pub spec fn Suspect.is_counted_among(self, machines: [Machine]) -> Bool {
  fleet.is_tally(@among, machines)
    and @matching.sick == count_matching(machines, @condition, :sick)
    and @matching.healthy == count_matching(machines, @condition, :healthy)
    and @matching.silent == count_matching(machines, @condition, :silent)
}

// Returns none unless the machines that meet the condition are sick more often than the others.
pub fn assess(condition: Condition, machines: [Machine]) -> Suspect? {
  claim (result is not none)
    == (count_matching(machines, condition, :sick) * machines.count(each => each.health == :healthy)
      > count_matching(machines, condition, :healthy)
        * machines.count(each => each.health == :sick))
  claim if result is some(suspect) {
    suspect.condition == condition and suspect.is_counted_among(machines)
  }

  // What every machine has explains nothing.
  claim if machines.all(machine => condition.matches(machine)) { result is none }

  var matching = Tally {}
  for machine in machines {
    if condition.matches(machine) { matching.add(machine.health) }
  }

  among = fleet.tally(machines)
  if evidence.is_sicker(matching, among) { Suspect { condition, matching, among } } else { none }
}
