// Finds the features, and pairs of features, whose machines are sicker than luck would make them.
import ./evidence
import ./fleet { AttributeId, Feature, FeatureId, Fleet, Machine }
import ./health { Tally }
import ./suspect { Condition }

// A condition whose weight is at least what it `needed` to beat luck.
pub data Candidate { condition: Condition, weight: F64, needed: F64 }

// The strongest come first. Among equals, a single feature comes before a pair.
pub fn Candidate.order(self) -> (F64, Bool, FeatureId, FeatureId) {
  (-@weight, @condition.is_pair(), @condition.first, @condition.second else 0)
}

// The machines to explain, and what's worked out about them once for the whole search.
pub type Search {
  pub readonly machines: [Machine],
  pub readonly whole: Tally,
  // These have an entry for each feature. `choices` is how many others were as likely to be tried.
  features: [Feature],
  tallies: List<Tally>,
  choices: List<F64>,
  // The positions in `machines` of those that have the feature.
  owners: List<List<Size>>,
}

pub fn Search.new(snapshot: Fleet, machines: [Machine]) -> Search {
  tallies = snapshot.tally_by_feature(machines)
  var value_counts = List.filled(snapshot.attributes.size, 0)
  for id, feature in snapshot.features {
    if tallies[id].reported() > 0 { value_counts[feature.attribute] += 1 }
  }

  choices = snapshot.features.map(each => F64(value_counts.size * value_counts[each.attribute]))
  var owners = List.filled(snapshot.features.size, List<Size>())
  for at, machine in machines {
    for feature in machine.features { owners[feature].push(at) }
  }

  whole = fleet.tally(machines)
  Search { machines, whole, features: snapshot.features, tallies, choices, owners }
}

// Returns the features and pairs that beat luck, with the strongest first.
pub fn Search.strongest_first(self) -> List<Candidate> {
  var found = @singles() + @pairs()
  found.sort_by(candidate => candidate.order())
  found
}

fn Search.singles(self) -> List<Candidate> {
  var found = List<Candidate>()
  for feature, counted in @tallies {
    if @judge(Condition { first: feature }, counted) is some(candidate) { found.push(candidate) }
  }

  found
}

// Tries every pair that some machine has, since a pair can matter where neither half stands out.
fn Search.pairs(self) -> List<Candidate> {
  var found = List<Candidate>()

  // These are the features seen together with `first`, and their tallies. Only the entries that
  // were used are cleared for the next one, because there can be a feature for every machine.
  var partners = List<FeatureId>(), together = List.filled(@tallies.size, Tally {})
  for first, owners in @owners {
    if @tallies[first].sick == 0 { continue }
    for at in owners {
      machine = @machines[at]
      for second in machine.features {
        if second <= first { continue }
        if together[second].total() == 0 { partners.push(second) }
        together[second].add(machine.health)
      }
    }

    partners.sort()
    for second in partners {
      both = replace(edit together[second], Tally {})
      if @judge_pair(first, second, both) is some(candidate) { found.push(candidate) }
    }

    partners.clear()
  }

  found
}

// Returns none unless the condition's machines, which `counted` tallies, are sicker than the rest
// by more than luck would give.
fn Search.judge(self, condition: Condition, counted: Tally) -> Candidate? {
  if counted.sick == 0 { return none }
  second_choices = if condition.second is some(second) { @choices[second] } else { 1.0 }
  needed = evidence.needed(@choices[condition.first] * second_choices)
  weight = evidence.weigh(counted, @whole)
  if weight >= needed { Candidate { condition, weight, needed } } else { none }
}

// Each half has to narrow the other down. Otherwise a real cause would be listed again with every
// common attribute attached to it.
fn Search.judge_pair(self, first: FeatureId, second: FeatureId, both: Tally) -> Candidate? {
  candidate = try @judge(Condition { first, second }, both)
  each_narrows = evidence.weigh(both, @tallies[first]) >= evidence.needed(@choices[second])
    and evidence.weigh(both, @tallies[second]) >= evidence.needed(@choices[first])

  if each_narrows { candidate } else { none }
}

pub fn Search.attribute_of(self, feature: FeatureId) -> AttributeId { @features[feature].attribute }

// Returns the positions of the machines that meet the condition. Thousands of pairs may get this
// far, so it goes by the lists of owners, and doesn't search each machine's features.
pub fn Search.members(self, condition: Condition) -> List<Size> {
  second = condition.second else return @owners[condition.first]
  var has_second = List.filled(@machines.size, false)
  for at in @owners[second] { has_second[at] = true }
  @owners[condition.first].filter(at => has_second[at])
}
