// An arrangement of the fleet. It lines the machines up so that every group, at every level of
// zoom, is one unbroken span of the line.
import ./block { Block, BlockId, owner_of }
import ./fleet { AttributeId, FeatureId, Fleet, Machine, MachineId }
import ./health { Health, Tally }
import ./partition { Partition, Span }

// What the wall's tiles stand for, from the outside in. The sections depend on the arrangement, and
// each is then divided by location. At `details`, one machine fills the screen.
pub type Level = section | building | row | rack | machine | details

pub fn Level.inner(self) -> Level? { Level.all.get(Int(self) + 1) }

pub fn Level.outer(self) -> Level? { Level.all.get(Int(self) - 1) }

// One block's own machines, or the leftovers that share a feature.
pub type Section = block(BlockId) | leftovers(FeatureId)

pub type Wall {
  // The machines that were arranged. Only claims read this, so it takes no memory.
  pub readonly machines: ProofOnly<List<Machine>>,
  pub readonly blocks: List<Block>,
  // The machine at each position, and the position of each machine.
  pub readonly order: List<MachineId>,
  pub readonly positions: List<Size>,
  // What each group at the outermost level stands for.
  pub readonly sections: List<Section>,
  // The groups at each Level.
  levels: List<Partition>,
  // The tally of the machines before each position, so that any span is counted in one step.
  tallies_before: List<Tally>,
}
  // Every machine has exactly one position, and every position has exactly one machine.
  claim @positions.size == @order.size and @machines.size == @order.size
  claim every id, position in @positions { @order.get(position) == id }
  claim every position, id in @order { @positions.get(id) == position }
  // Every level's groups cover all of the positions.
  claim every level in @levels { level.size() == @order.size }
  claim are_running_tallies(@tallies_before, @machines, @order)
  // Each section is one group at the outermost level, and has only machines that belong in it.
  claim @levels.size > 0 and @sections.size == @levels[0].group_count()
  claim @sections.all_distinct(section => section)
  claim every group, section in @sections {
    every position in @levels[0].cuts[group]..@levels[0].cuts[group + 1] {
      belongs_in(section, @machines[@order[position]], @blocks)
    }
  }

pub spec fn belongs_in(section: Section, machine: Machine, blocks: [Block]) -> Bool {
  match section {
    :block(owner) => owner < blocks.size
      and blocks[owner].accepts(machine)
      and not blocks[..owner].any(each => each.accepts(machine))
    :leftovers(feature) =>
      machine.features.has(feature) and not blocks.any(each => each.accepts(machine))
  }
}

// Says that each section of leftovers stands for its machines' value of this attribute.
pub spec fn Wall.is_grouped_by(self, attribute: AttributeId) -> Bool {
  every position, id in @order {
    if @section_at(position) is :leftovers(feature) {
      @machines[id].features.get(attribute) == feature
    }
  }
}

// Says that `counted` has the true number of sick, healthy and silent machines among `ids`.
pub spec fn is_tally_of(counted: Tally, machines: [Machine], ids: [MachineId]) -> Bool {
  counted.sick == ids.count(id => has_health(machines, id, :sick))
    and counted.healthy == ids.count(id => has_health(machines, id, :healthy))
    and counted.silent == ids.count(id => has_health(machines, id, :silent))
}

pub spec fn has_health(machines: [Machine], id: MachineId, health: Health) -> Bool {
  id < machines.size and machines[id].health == health
}

spec fn are_running_tallies(tallies: [Tally], machines: [Machine], order: [MachineId]) -> Bool {
  tallies.size == order.size + 1
    and every end, counted in tallies { is_tally_of(counted, machines, order[..end]) }
}

// Gathers the machines of each block, and divides the leftovers by the attribute `grouping`.
pub fn Wall.arrange(snapshot: Fleet, grouping: AttributeId, blocks: [Block] = []) -> Wall {
  claim result.order.size == snapshot.machines.size
  claim result.machines == snapshot.machines and result.blocks == blocks
  claim result.is_grouped_by(grouping)

  homes = snapshot.machines.map(machine => section_for(machine, blocks, grouping))
  section_of = places_in(sorted_sections(snapshot.machines, homes, grouping), homes)
  order = line_up(section_of)
  levels = Level.all.map(level => {
    Partition.of_runs(order.map(id => (section_of[id], place_at(level, snapshot, id))))
  })

  cuts = levels[0].cuts
  sections = List.filled_by(cuts.size - 1, group => homes[order[cuts[group]]])

  // The sections' numbers rise at each cut, so no section comes up twice.
  prove every later in 0..sections.size {
    every earlier in 0..later { sections[earlier] != sections[later] }
  } by {
    prove every group in 1..sections.size {
      section_of[order[cuts[group] - 1]] < section_of[order[cuts[group]]]
    }
  }

  // Between two cuts the number stays the same, and so does the section.
  prove every group, section in sections {
    every position in cuts[group]..cuts[group + 1] { homes[order[position]] == section }
  }

  Wall {
    machines: proof_only(snapshot.machines),
    blocks,
    positions: positions_in(order),
    tallies_before: running_tallies(snapshot.machines, order),
    order,
    sections,
    levels,
  }
}

// A machine belongs to the first block that accepts it.
pub fn section_for(machine: Machine, blocks: [Block], grouping: AttributeId) -> Section {
  claim belongs_in(result, machine, blocks)
  claim if result is :leftovers(feature) { machine.features.get(grouping) == feature }

  found = owner_of(machine, blocks) else return :leftovers(machine.features[grouping])
  :block(found)
}

// The kinds of section, in the order that the wall has them.
type Tier = block | building | has_sick | has_no_sick

// Within its tier, the most urgent section comes first, and ties go by `id`.
type Standing { tier: Tier, urgency: F64 = 0.0, id: Size }

// Blocks stay in their own order, and so do buildings, like a map. Any other grouping puts the
// sickest first, and then those with the greatest share of silent machines.
fn standing_of(section: Section, counted: Tally, grouping: AttributeId) -> Standing {
  match section {
    :block(id) => Standing { tier: :block, id }
    :leftovers(id) if grouping == fleet.building => Standing { tier: :building, id }
    :leftovers(id) if counted.sick_share() is some(share) and share > 0.0 => Standing {
      tier: :has_sick,
      urgency: share,
      id,
    }
    :leftovers(id) => Standing { tier: :has_no_sick, urgency: counted.silent_share(), id }
  }
}

fn sorted_sections(machines: [Machine], homes: [Section], grouping: AttributeId) -> List<Section> {
  var tallies = Map<Section, Tally>()
  for id, machine in machines {
    tallies.get_or_insert(homes[id], Tally {}).add(machine.health)
  }

  tallies.keys().sorted_by(section => {
    standing = standing_of(section, tallies[section], grouping)
    (Int(standing.tier), -standing.urgency, standing.id)
  })
}

// Returns each home's place among the sections.
fn places_in(sections: [Section], homes: [Section]) -> List<Size> {
  claim result.size == homes.size
  claim every id, place in result { sections.get(place) == homes[id] }
  claim every id, place in result {
    every other, home in homes { (result[other] == place) == (home == homes[id]) }
  }

  var places = Map<Section, Size>()
  for place, section in sections {
    invariant every known, at in places { sections.get(at) == known }

    places[section] = place
  }

  homes.map(home => places[home])
}

spec fn lists_each_once(order: [MachineId]) -> Bool {
  order.all(id => id < order.size)
    and order.all_distinct(id => id)
    and every id in 0..order.size { order.has(id) }
}

// Sorts the machines by section. The sort is stable, so each section is in order of location.
fn line_up(section_of: [Size]) -> List<MachineId> {
  claim result.size == section_of.size
  claim lists_each_once(result)
  claim every later in 0..result.size {
    every earlier in 0..later { section_of[result[earlier]] <= section_of[result[later]] }
  }

  var order = List.filled_by(section_of.size, id => MachineId(id))
  order.sort_by_int(id => section_of[id])
  order
}

fn positions_in(order: [MachineId]) -> List<Size> {
  proved require lists_each_once(order)
  claim result.size == order.size
  claim every id, position in result { order.get(position) == id }
  claim every position, id in order { result.get(id) == position }

  var positions = List.filled(order.size, Size(0))
  for position, id in order { positions[id] = position }

  positions
}

fn running_tallies(machines: [Machine], order: [MachineId]) -> List<Tally> {
  claim are_running_tallies(result, machines, order)

  var tallies: List<Tally> = [Tally {}], so_far = Tally {}
  for position, id in order {
    invariant is_tally_of(so_far, machines, order[..position])

    so_far.add(machines[id].health)
    tallies.push(so_far)
  }

  tallies
}

// Returns what tells this machine's group from the others in its section.
pub fn place_at(level: Level, snapshot: Fleet, id: MachineId) -> Size {
  features = snapshot.machines[id].features
  match level {
    :section => 0
    :building => features[fleet.building]
    :row => features[fleet.row]
    :rack => features[fleet.rack]
    :machine | :details => id
  }
}

pub fn Wall.groups(self, level: Level) -> read Partition { @levels[Int(level)] }

pub fn Wall.whole(self) -> Span { Span { start: 0, end: @order.size } }

pub fn Wall.tally(self, span: Span) -> Tally {
  claim span.end <= @order.size and is_tally_of(result, @machines, @order[span.start..span.end])

  @tallies_before[span.end].without(@tallies_before[span.start])
}

// Returns the positions of the group at this level that `position` is in.
pub fn Wall.span_at(self, level: Level, position: Size) -> Span {
  @groups(level).span(@groups(level).group_at(position))
}

// Returns the positions of the group one level further out.
pub fn Wall.parent_at(self, level: Level, position: Size) -> Span {
  require position < @order.size
  claim result.has(position)

  if level.outer() is some(outer) { @span_at(outer, position) } else { @whole() }
}

// Returns the numbers of the groups at this level that share a parent with `position`.
pub fn Wall.siblings_at(self, level: Level, position: Size) -> Span {
  claim result.has(@groups(level).group_at(position))

  parent = @parent_at(level, position)
  groups = @groups(level)
  Span { start: groups.group_at(parent.start), end: groups.group_at(parent.end - 1) + 1 }
}

pub fn Wall.section_at(self, position: Size) -> Section {
  @sections[@groups(:section).group_at(position)]
}

// A machine is in a block's section just when that's the first block that accepts it, and the
// section is one group of the wall, with nothing else in it.
pub proof fn a_block_has_exactly_its_machines(wall: Wall, owner: BlockId, id: MachineId) {
  require id < wall.machines.size
  claim (wall.section_at(wall.positions[id]) == :block(owner))
    == belongs_in(:block(owner), wall.machines[id], wall.blocks)
  claim every group, section in wall.sections {
    if section == :block(owner) {
      wall.groups(:section).span(group).has(wall.positions[id])
        == belongs_in(section, wall.machines[id], wall.blocks)
    }
  }
}
