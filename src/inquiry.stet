// The explanations that have been chosen so far, and the suspects for what they leave over.
import ./fleet { Fleet, Machine }
import ./health { Tally }
import ./ranking
import ./suspect { Condition, Suspect }

pub type Inquiry {
  // Each was counted among the machines that the ones before it left over.
  pub readonly chosen: List<Suspect>,
  pub readonly leftovers: Tally,
  pub readonly suspects: List<Suspect>,
}

pub fn Inquiry.new(snapshot: Fleet, take chosen: List<Suspect> = []) -> Inquiry {
  machines = unexplained(snapshot.machines, chosen)
  Inquiry { chosen, leftovers: fleet.tally(machines), suspects: ranking.rank(snapshot, machines) }
}

pub fn Inquiry.explanations(self) -> List<Condition> { @chosen.map(each => each.condition) }

fn unexplained(machines: [Machine], chosen: [Suspect]) -> List<Machine> {
  machines.filter(machine => not chosen.any(each => each.condition.matches(machine)))
}
