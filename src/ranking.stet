// Searches for the features that best separate sick machines from healthy ones.
import ./evidence
import ./fleet { Fleet, Machine }
import ./health { Tally }
import ./suspect { Condition, Suspect }

// There's a digit key for each.
pub const max_suspects = 9

// The machines to explain, and what's worked out about them once for the whole search.
type Search {
  machines: [Machine],
  whole: Tally,
  // These have an entry for each feature. `choices` is how many others were as likely to be tried.
  tallies: List<Tally>,
  choices: List<F64>,
}

// A condition whose weight is more than luck would give it.
type Candidate { condition: Condition, weight: F64 }

// Returns the best suspects among these machines of the fleet, with the strongest first.
pub fn rank(snapshot: Fleet, machines: [Machine]) -> List<Suspect> {
  search = Search.new(snapshot, machines)
  var candidates = search.singles()
  candidates.sort_by(candidate => -candidate.weight)
  candidates.first_items(max_suspects).filter_map(each => suspect.assess(each.condition, machines))
}

fn Search.new(snapshot: Fleet, machines: [Machine]) -> Search {
  tallies = snapshot.tally_by_feature(machines)
  var value_counts = List.filled(snapshot.attributes.size, 0)
  for id, feature in snapshot.features {
    if tallies[id].reported() > 0 { value_counts[feature.attribute] += 1 }
  }

  choices = snapshot.features.map(each => F64(value_counts.size * value_counts[each.attribute]))
  Search { machines, whole: fleet.tally(machines), tallies, choices }
}

fn Search.singles(self) -> List<Candidate> {
  var found = List<Candidate>()
  for feature, counted in @tallies {
    if counted.sick == 0 { continue }
    weight = evidence.weigh(counted, @whole)
    if weight >= evidence.needed(@choices[feature]) {
      found.push(Candidate { condition: Condition { first: feature }, weight })
    }
  }

  found
}
