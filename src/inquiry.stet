// The explanations that have been chosen so far, and the suspects for what they leave over.
import ./fleet { Fleet, Machine }
import ./health { Tally }
import ./ranking
import ./suspect { Condition, Suspect }

pub type Inquiry {
  // Each was counted among the machines that the ones before it left over.
  pub readonly chosen: List<Suspect>,
  pub readonly leftovers: Tally,
  pub readonly suspects: List<Suspect>,
}

// The machines that meet none of the chosen conditions.
pub spec fn left_over(machines: [Machine], chosen: [Suspect]) -> [Machine] {
  machines.filter(machine => every each in chosen { not each.condition.matches(machine) })
}

// Says that the ranking and its counts are of all the leftovers of this fleet, and nothing else.
pub spec fn Inquiry.is_about(self, snapshot: Fleet) -> Bool {
  left = left_over(snapshot.machines, @chosen)
  fleet.is_tally(@leftovers, left)
    and @suspects == ranking.rank(snapshot, left)
    and every each in @suspects { each.is_counted_among(left) }
}

// Says that each was counted among the machines that the ones before it left over.
pub spec fn are_counted_in_turn(chosen: [Suspect], machines: [Machine]) -> Bool {
  every number, each in chosen { each.is_counted_among(left_over(machines, chosen[..number])) }
}

pub fn Inquiry.new(snapshot: Fleet, take chosen: List<Suspect> = []) -> Inquiry {
  claim result.chosen == old chosen and result.is_about(snapshot)

  machines = unexplained(snapshot.machines, chosen)
  Inquiry { chosen, leftovers: fleet.tally(machines), suspects: ranking.rank(snapshot, machines) }
}

pub fn Inquiry.explanations(self) -> List<Condition> { @chosen.map(each => each.condition) }

fn unexplained(machines: [Machine], chosen: [Suspect]) -> List<Machine> {
  claim result == left_over(machines, chosen)

  machines.filter(machine => not chosen.any(each => each.condition.matches(machine)))
}
