// Searches for the features, and pairs of features, that best separate sick machines from healthy
// ones.
import ./evidence { Comparison }
import ./fleet { FeatureId, Fleet, Machine }
import ./health { Tally }
import ./suspect { Condition, Suspect }

// There's a digit key for each.
pub const max_suspects = 9

// The snapshot can't tell a candidate from the best one if its weight is at most this far below,
// which is 10 in the G statistic. It may be the one that's to blame, so it's listed even if it has
// the same machines.
const rival_gap = 5.0

// The machines to explain, and what's worked out about them once for the whole search.
type Search {
  machines: [Machine],
  whole: Tally,
  // These have an entry for each feature. `choices` is how many others were as likely to be tried.
  tallies: List<Tally>,
  choices: List<F64>,
  // The positions in `machines` of those that have the feature.
  owners: List<List<Size>>,
}

// A condition whose weight is more than luck would give it.
type Candidate { condition: Condition, weight: F64 }

// Returns the best suspects among these machines of the fleet, with the strongest first.
pub fn rank(snapshot: Fleet, machines: [Machine]) -> List<Suspect> {
  claim every each in result { each.is_counted_among(machines) }

  search = Search.new(snapshot, machines)
  var candidates = search.singles() + search.pairs()
  candidates.sort_by(candidate => -candidate.weight)
  search.without_echoes(candidates).map(condition => {
    suspect.assess(condition, machines)
      else panic("a candidate's machines are sicker than the rest")
  })
}

fn Search.new(snapshot: Fleet, machines: [Machine]) -> Search {
  tallies = snapshot.tally_by_feature(machines)
  var value_counts = List.filled(snapshot.attributes.size, 0)
  for id, feature in snapshot.features {
    if tallies[id].reported() > 0 { value_counts[feature.attribute] += 1 }
  }

  choices = snapshot.features.map(each => F64(value_counts.size * value_counts[each.attribute]))
  var owners = List.filled(snapshot.features.size, List<Size>())
  for at, machine in machines {
    for feature in machine.features { owners[feature].push(at) }
  }

  Search { machines, whole: fleet.tally(machines), tallies, choices, owners }
}

fn Search.singles(self) -> List<Candidate> {
  var found = List<Candidate>()
  for feature, counted in @tallies {
    if counted.sick == 0 { continue }
    condition = Condition { first: feature }
    weight = evidence.weigh(counted, @whole)
    if weight >= @weight_needed(condition) { found.push(Candidate { condition, weight }) }
  }

  found
}

// Tries every pair that some machine has, since a pair can matter where neither half stands out.
fn Search.pairs(self) -> List<Candidate> {
  var found = List<Candidate>()

  // These are the features seen together with `first`, and their tallies. Only the entries that
  // were used are cleared for the next one, because there can be a feature for every machine.
  var partners = List<FeatureId>(), together = List.filled(@tallies.size, Tally {})
  for first, owners in @owners {
    if @tallies[first].sick == 0 { continue }
    for at in owners {
      machine = @machines[at]
      for second in machine.features {
        if second <= first { continue }
        if together[second].total() == 0 { partners.push(second) }
        together[second].add(machine.health)
      }
    }

    partners.sort()
    for second in partners {
      both = replace(edit together[second], Tally {})
      if @judge_pair(first, second, both) is some(candidate) { found.push(candidate) }
    }

    partners.clear()
  }

  found
}

// Each half has to narrow the other down. Otherwise a real cause would be listed again with every
// common attribute attached to it.
fn Search.judge_pair(self, first: FeatureId, second: FeatureId, both: Tally) -> Candidate? {
  if both.sick == 0 { return none }
  condition = Condition { first, second }
  weight = evidence.weigh(both, @whole)
  is_candidate = weight >= @weight_needed(condition)
    and evidence.weigh(both, @tallies[first]) >= evidence.needed(@choices[second])
    and evidence.weigh(both, @tallies[second]) >= evidence.needed(@choices[first])

  if is_candidate { Candidate { condition, weight } } else { none }
}

fn Search.weight_needed(self, condition: Condition) -> F64 {
  second_choices = if condition.second is some(second) { @choices[second] } else { 1.0 }
  evidence.needed(@choices[condition.first] * second_choices)
}

// The machines, divided by the listed conditions. Layer 0 meets none.
type Layers { layer_of: List<Size>, tallies: List<Tally> }

// An echo only stands out because it overlaps stronger candidates. If a power feed fails, each of
// its racks is one, and so is a common vendor who happened to supply them. To tell, this compares a
// candidate's machines only with others in the same layer.
fn Search.without_echoes(self, strongest_first: [Candidate]) -> List<Condition> {
  var listed = List<Condition>()
  var layers = Layers.new(@machines, @whole)
  for candidate in strongest_first {
    if listed.size == max_suspects { break }
    members = @members(candidate.condition)
    needed = @weight_needed(candidate.condition)
    is_rival = strongest_first[0].weight - candidate.weight <= rival_gap
    if is_rival or evidence.beats_luck(layers.compare(@machines, members), needed) {
      listed.push(candidate.condition)
      layers.split(@machines, members)
    }
  }

  listed
}

// Returns the positions of the machines that meet the condition. Thousands of pairs may get this
// far, so it goes by the lists of owners, and doesn't search each machine's features.
fn Search.members(self, condition: Condition) -> List<Size> {
  second = condition.second else return @owners[condition.first]
  var has_second = List.filled(@machines.size, false)
  for at in @owners[second] { has_second[at] = true }
  @owners[condition.first].filter(at => has_second[at])
}

fn Layers.new(machines: [Machine], whole: Tally) -> Layers {
  Layers { layer_of: List.filled(machines.size, 0), tallies: [whole] }
}

// Compares the members with the other machines of each layer.
fn Layers.compare(self, machines: [Machine], members: [Size]) -> List<Comparison> {
  var parts = List.filled(@tallies.size, Tally {})
  for at in members { parts[@layer_of[at]].add(machines[at].health) }
  List.filled_by(parts.size, layer => {
    Comparison { part: parts[layer], rest: @tallies[layer].without(parts[layer]) }
  })
}

// Divides every layer in two, by moving its members to a new layer.
fn Layers.split(edit self, machines: [Machine], members: [Size]) {
  var moved = List.filled(@tallies.size, Tally {})
  for at in members {
    moved[@layer_of[at]].add(machines[at].health)
    @layer_of[at] += moved.size
  }

  for layer, part in moved { @tallies[layer] = @tallies[layer].without(part) }
  @tallies.extend(moved)
}
