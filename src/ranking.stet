// Searches for the features, and pairs of features, that best separate sick machines from healthy
// ones.
import bitset { BitSet }
import ./evidence
import ./fleet { AttributeId, Feature, FeatureId, Fleet, Machine }
import ./health { Tally }
import ./layers { Census, Layers }
import ./suspect { Condition, Suspect }

// There's a digit key for each.
pub const max_suspects = 9

// The snapshot can't tell a candidate from the best one if its weight is at most this far below,
// which is 10 in the G statistic. It may be the one that's to blame, so it's listed even if it has
// the same machines.
const rival_gap = 5.0

// The values that don't beat luck are partly the lucky ones, so it takes this many times the weight
// to stand out from those alone.
const unsuspected_factor = 2.0

// The machines to explain, and what's worked out about them once for the whole search.
type Search {
  machines: [Machine],
  whole: Tally,
  // These have an entry for each feature. `choices` is how many others were as likely to be tried.
  features: [Feature],
  tallies: List<Tally>,
  choices: List<F64>,
  // The positions in `machines` of those that have the feature.
  owners: List<List<Size>>,
  // Where several values of an attribute beat luck, the positions of the machines with none of
  // them.
  unsuspected: Map<AttributeId, BitSet> = Map(),
}

// A condition whose weight is more than luck would give it.
type Candidate { condition: Condition, weight: F64 }

// The strongest come first. Among equals, a single feature comes before a pair.
fn Candidate.order(self) -> (F64, Bool, FeatureId, FeatureId) {
  (-@weight, @condition.is_pair(), @condition.first, @condition.second else 0)
}

// Returns the best suspects among these machines of the fleet, with the strongest first.
pub fn rank(snapshot: Fleet, machines: [Machine]) -> List<Suspect> {
  claim every each in result { each.is_counted_among(machines) }

  search = Search.new(snapshot, machines)
  var candidates = search.singles() + search.pairs()
  candidates.sort_by(candidate => candidate.order())
  search.without_echoes(candidates).map(condition => {
    suspect.assess(condition, machines)
      else panic("a candidate's machines are sicker than the rest")
  })
}

fn Search.new(snapshot: Fleet, machines: [Machine]) -> Search {
  tallies = snapshot.tally_by_feature(machines)
  var value_counts = List.filled(snapshot.attributes.size, 0)
  for id, feature in snapshot.features {
    if tallies[id].reported() > 0 { value_counts[feature.attribute] += 1 }
  }

  choices = snapshot.features.map(each => F64(value_counts.size * value_counts[each.attribute]))
  var owners = List.filled(snapshot.features.size, List<Size>())
  for at, machine in machines {
    for feature in machine.features { owners[feature].push(at) }
  }

  whole = fleet.tally(machines)
  var search = Search { machines, whole, features: snapshot.features, tallies, choices, owners }
  search.unsuspected = search.find_unsuspected()
  search
}

fn Search.find_unsuspected(self) -> Map<AttributeId, BitSet> {
  suspected = @singles().map(each => each.condition.first)
  var found = Map<AttributeId, BitSet>()
  for attribute, values in suspected.group_by(id => @features[id].attribute) {
    if values.size == 1 { continue }
    found[attribute] = BitSet.of(values.flat_map(id => @owners[id])).complement(@machines.size)
  }

  found
}

fn Search.singles(self) -> List<Candidate> {
  var found = List<Candidate>()
  for feature, counted in @tallies {
    if counted.sick == 0 { continue }
    condition = Condition { first: feature }
    weight = evidence.weigh(counted, @whole)
    if weight >= @weight_needed(condition) { found.push(Candidate { condition, weight }) }
  }

  found
}

// Tries every pair that some machine has, since a pair can matter where neither half stands out.
fn Search.pairs(self) -> List<Candidate> {
  var found = List<Candidate>()

  // These are the features seen together with `first`, and their tallies. Only the entries that
  // were used are cleared for the next one, because there can be a feature for every machine.
  var partners = List<FeatureId>(), together = List.filled(@tallies.size, Tally {})
  for first, owners in @owners {
    if @tallies[first].sick == 0 { continue }
    for at in owners {
      machine = @machines[at]
      for second in machine.features {
        if second <= first { continue }
        if together[second].total() == 0 { partners.push(second) }
        together[second].add(machine.health)
      }
    }

    partners.sort()
    for second in partners {
      both = replace(edit together[second], Tally {})
      if @judge_pair(first, second, both) is some(candidate) { found.push(candidate) }
    }

    partners.clear()
  }

  found
}

// Each half has to narrow the other down. Otherwise a real cause would be listed again with every
// common attribute attached to it.
fn Search.judge_pair(self, first: FeatureId, second: FeatureId, both: Tally) -> Candidate? {
  if both.sick == 0 { return none }
  condition = Condition { first, second }
  weight = evidence.weigh(both, @whole)
  is_candidate = weight >= @weight_needed(condition)
    and evidence.weigh(both, @tallies[first]) >= evidence.needed(@choices[second])
    and evidence.weigh(both, @tallies[second]) >= evidence.needed(@choices[first])

  if is_candidate { Candidate { condition, weight } } else { none }
}

fn Search.weight_needed(self, condition: Condition) -> F64 {
  second_choices = if condition.second is some(second) { @choices[second] } else { 1.0 }
  evidence.needed(@choices[condition.first] * second_choices)
}

// An echo only stands out because it overlaps other suspects. If a power feed fails, each of its
// racks is one, and so is a common vendor who happened to supply them.
fn Search.without_echoes(self, strongest_first: [Candidate]) -> List<Condition> {
  var lineup = @line_up([]), seen = Set<List<Condition>>(), turn = 0, end = strongest_first.size

  // One that was left out may stand out once a weaker one is listed. So the candidates take turns
  // until a whole round gives no new list, which also stops any that keep replacing each other.
  while turn < end {
    @offer(edit lineup, strongest_first[turn % strongest_first.size])
    if seen.add(lineup.conditions()) { end = turn + strongest_first.size }
    turn += 1

    // With more causes than fit, the list could go on changing for many rounds.
    if turn >= 2 * strongest_first.size and lineup.listed.size == max_suspects { break }
  }

  lineup.conditions()
}

// The suspects so far, with the strongest first, and the machines divided by them in that order.
type Lineup { listed: List<Candidate>, layers: Layers, unsuspected: Map<AttributeId, Census> }

fn Search.line_up(self, listed: [Candidate]) -> Lineup {
  var layers = Layers.new(@whole)
  for each in listed { layers.split(@machines, @members(each.condition)) }
  var unsuspected = Map<AttributeId, Census>()
  for attribute, positions in @unsuspected {
    unsuspected[attribute] = layers.count(@machines, positions.list())
  }

  Lineup { listed, layers, unsuspected }
}

fn Lineup.conditions(self) -> List<Condition> { @listed.map(each => each.condition) }

fn Lineup.strongest_with(self, newcomer: Candidate) -> List<Candidate> {
  copy (@listed + [newcomer]).sorted_by(each => each.order()).first_items(max_suspects)
}

// Lists the newcomer unless it's an echo, and takes out the suspects that it shows to be echoes.
fn Search.offer(self, edit lineup: Lineup, newcomer: Candidate) {
  if lineup.listed.has(newcomer) { return }

  // A weak candidate may make room for itself in a full list, but there are too many pairs to try.
  if newcomer.condition.is_pair() and not lineup.strongest_with(newcomer).has(newcomer) { return }

  while @last_echo(lineup, newcomer) is some(place) {
    if place == lineup.listed.size { return }
    lineup = @line_up(lineup.listed[..place] + lineup.listed[place + 1..])
  }

  listed = lineup.strongest_with(newcomer)
  if listed.has(newcomer) { lineup = @line_up(listed) }
}

// Puts the newcomer after the listed suspects, and returns the place of the last one that the
// others account for. To tell, this compares its machines only with those that are alike in all the
// others.
fn Search.last_echo(self, lineup: Lineup, newcomer: Candidate) -> Size? {
  all = lineup.listed + [newcomer]
  members = @members(newcomer.condition)
  census = lineup.layers.census.split(lineup.layers.count(@machines, members))
  for place, each in reverse all {
    needed = @weight_needed(each.condition)
    stays = all[0].weight - each.weight <= rival_gap
      or evidence.beats_luck(census.compare(place, census), needed)
      or (@count_unsuspected(lineup, members, each.condition) is some(others)
        and evidence.beats_luck(census.compare(place, others), unsuspected_factor * needed))
      or exceeds_listed_halves(census, all, place, needed)

    if not stays { return place }
  }

  none
}

// Several bad values of an attribute hide each other, since none is sicker than the rest of them.
// So this counts the machines with the attribute's other values, as the newcomer would divide them.
fn Search.count_unsuspected(
  self,
  lineup: Lineup,
  newcomers: [Size],
  condition: Condition,
) -> Census? {
  if condition.is_pair() { return none }
  attribute = @features[condition.first].attribute
  positions = try @unsuspected.get(attribute)
  moved = lineup.layers.count(@machines, newcomers.filter(at => positions.has(at)))
  (try lineup.unsuspected.get(attribute)).split(moved)
}

// If both halves of a pair are listed, no machine without the pair is like one with it. Then it has
// to outweigh one of them, and be sicker than their sum wherever that can be worked out.
fn exceeds_listed_halves(census: Census, all: [Candidate], place: Size, needed: F64) -> Bool {
  pair = all[place].condition
  second = pair.second else return false
  halves = [pair.first, second].filter_map(first => {
    all.find_where(each => each.condition == Condition { first })
  })

  [one, other] = halves else return false
  if all[place].weight <= min(all[one].weight, all[other].weight) { return false }
  comparisons = census.compare_with_sum(place, one, other)
  comparisons.is_empty() or evidence.beats_luck(comparisons, needed)
}

// Returns the positions of the machines that meet the condition. Thousands of pairs may get this
// far, so it goes by the lists of owners, and doesn't search each machine's features.
fn Search.members(self, condition: Condition) -> List<Size> {
  second = condition.second else return @owners[condition.first]
  var has_second = List.filled(@machines.size, false)
  for at in @owners[second] { has_second[at] = true }
  @owners[condition.first].filter(at => has_second[at])
}
