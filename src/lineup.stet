// Settles which candidates are listed, and leaves out the echoes. An echo only stands out because
// it overlaps other suspects. If a power feed fails, each of its racks is one, and so is a common
// vendor who happened to supply them.
import bitset { BitSet }
import ./candidates { Candidate, Search }
import ./evidence
import ./fleet { AttributeId }
import ./layers { Census, Layers }
import ./suspect { Condition }

// There's a digit key for each.
pub const max_suspects = 9

// The snapshot can't tell a candidate from the best one if its weight is at most this far below,
// which is 10 in the G statistic. It may be the one that's to blame, so it's listed even if it has
// the same machines.
const rival_gap = 5.0

// The values that don't beat luck are partly the lucky ones, so it takes this many times the weight
// to stand out from those alone.
const unsuspected_factor = 2.0

// Gives each candidate a turn, round after round, and returns the list that they end on. One round
// isn't enough, since a candidate that was left out may matter once a weaker one is listed.
pub fn settle(search: Search, strongest_first: [Candidate]) -> List<Condition> {
  if strongest_first.is_empty() { return [] }
  var lineup = Lineup.new(search, strongest_first), finished_rounds = 0
  var earlier_lists = Set<List<Condition>>(), turns_since_new_list = 0
  loop {
    for candidate in strongest_first {
      // With more causes than fit, the list could go on changing for many rounds.
      if finished_rounds >= 2 and lineup.is_full() { return lineup.conditions() }
      lineup.offer(candidate)

      // It's settled once every other candidate has had a turn and made no new list. An earlier
      // list doesn't count as new, which stops candidates that keep replacing each other.
      is_new_list = earlier_lists.add(lineup.conditions())
      turns_since_new_list = if is_new_list { 0 } else { turns_since_new_list + 1 }
      if turns_since_new_list == strongest_first.size - 1 { return lineup.conditions() }
    }

    finished_rounds += 1
  }
}

// The list as it stands between two turns.
type Lineup {
  search: read Search,
  // The strongest of all the candidates.
  best: Candidate,
  // The suspects so far, with the strongest first, and the machines divided by them in that order.
  listed: List<Candidate> = [],
  layers: Layers,
  // This has each attribute with several values that beat luck.
  unsuspected: Map<AttributeId, Unsuspected>,
}

// The machines whose value of one attribute doesn't beat luck, and how many are in each layer.
type Unsuspected { positions: BitSet, census: Census }

fn Lineup.new(search: Search, strongest_first: [Candidate]) -> Lineup {
  layers = Layers.new(search.whole)
  singles = strongest_first.map(each => each.condition).filter(each => not each.is_pair())
  var unsuspected = Map<AttributeId, Unsuspected>()
  for attribute, values in singles.group_by(each => search.attribute_of(each.first)) {
    if values.size == 1 { continue }
    suspected = BitSet.of(values.flat_map(each => search.members(each)))
    positions = suspected.complement(search.machines.size)
    census = layers.count(search.machines, positions.list())
    unsuspected[attribute] = Unsuspected { positions, census }
  }

  Lineup { search, best: strongest_first[0], layers, unsuspected }
}

fn Lineup.conditions(self) -> List<Condition> { @listed.map(each => each.condition) }

fn Lineup.is_full(self) -> Bool { @listed.size == max_suspects }

fn Lineup.strongest_with(self, newcomer: Candidate) -> List<Candidate> {
  copy (@listed + [newcomer]).sorted_by(each => each.order()).first_items(max_suspects)
}

// Replaces the list, and divides the machines again.
fn Lineup.relist(edit self, take listed: List<Candidate>) {
  machines = @search.machines
  @layers = Layers.new(@search.whole)
  for each in listed { @layers.split(machines, @search.members(each.condition)) }
  for _, edit each in @unsuspected { each.census = @layers.count(machines, each.positions.list()) }
  @listed = listed
}

// One candidate's turn. If it matters, it joins the list, and takes out those that no longer do.
fn Lineup.offer(edit self, newcomer: Candidate) {
  if @listed.has(newcomer) { return }

  // A weak candidate may make room for itself in a full list, but there are too many pairs to try.
  if newcomer.condition.is_pair() and not @strongest_with(newcomer).has(newcomer) { return }

  // Taking one out changes which machines are alike, so all of the rest are judged again.
  loop {
    tryout = Tryout.new(self, newcomer)
    if not tryout.keeps_newcomer() { return }
    echo = tryout.weakest_echo() else break
    @relist(@listed[..echo] + @listed[echo + 1..])
  }

  listed = @strongest_with(newcomer)
  if listed.has(newcomer) { @relist(listed) }
}

// A lineup with a newcomer added, so that each suspect can be judged against all of the others.
type Tryout {
  lineup: read Lineup,
  // The listed suspects and then the newcomer. A `place` is a position here.
  suspects: List<Candidate>,
  newcomer_members: List<Size>,
  // The machines, divided by all of the suspects.
  census: Census,
}

fn Tryout.new(lineup: Lineup, newcomer: Candidate) -> Tryout {
  newcomer_members = lineup.search.members(newcomer.condition)
  census = lineup.layers.census.split(lineup.layers.count(lineup.search.machines, newcomer_members))
  Tryout { lineup, suspects: lineup.listed + [newcomer], newcomer_members, census }
}

fn Tryout.keeps_newcomer(self) -> Bool { @keeps(@suspects.size - 1) }

// Returns the place of the weakest listed suspect that the others account for.
fn Tryout.weakest_echo(self) -> Size? {
  for place in reverse 0..@lineup.listed.size {
    if not @keeps(place) { return place }
  }

  none
}

// These are the four reasons to be listed, in the order that README.md gives them.
fn Tryout.keeps(self, place: Size) -> Bool {
  @is_best_or_rival(place)
    or @stands_out_from_alike(place)
    or @stands_out_from_unsuspected(place)
    or @exceeds_listed_halves(place)
}

fn Tryout.is_best_or_rival(self, place: Size) -> Bool {
  @lineup.best.weight - @suspects[place].weight <= rival_gap
}

// Compares the suspect's machines with those that are alike in all of the other suspects.
fn Tryout.stands_out_from_alike(self, place: Size) -> Bool {
  evidence.beats_luck(@census.compare(place, @census), @suspects[place].needed)
}

// Several bad values of an attribute hide each other, since none is sicker than the rest of them.
// So this compares a value's machines with just the alike ones whose value doesn't beat luck.
fn Tryout.stands_out_from_unsuspected(self, place: Size) -> Bool {
  Candidate { condition, needed, .. } = @suspects[place]
  if condition.is_pair() { return false }
  attribute = @lineup.search.attribute_of(condition.first)
  unsuspected = @lineup.unsuspected.get(attribute) else return false

  // The lineup's census of them isn't divided by the newcomer yet.
  with_newcomer = @newcomer_members.filter(at => unsuspected.positions.has(at))
  others = unsuspected.census.split(@lineup.layers.count(@lineup.search.machines, with_newcomer))
  evidence.beats_luck(@census.compare(place, others), unsuspected_factor * needed)
}

// If both halves of a pair are listed, no machine without the pair is like one with it. Then it has
// to outweigh one of them, and be sicker than their sum wherever that can be worked out.
fn Tryout.exceeds_listed_halves(self, place: Size) -> Bool {
  pair = @suspects[place]
  second = pair.condition.second else return false
  halves = [pair.condition.first, second].filter_map(first => {
    @suspects.find_where(each => each.condition == Condition { first })
  })

  [one, other] = halves else return false
  if pair.weight <= min(@suspects[one].weight, @suspects[other].weight) { return false }
  comparisons = @census.compare_with_sum(place, one, other)
  comparisons.is_empty() or evidence.beats_luck(comparisons, pair.needed)
}
