// The machines of a snapshot, and what each one has.
import ./health { Health, Tally }

// Positions in a Fleet's `machines`, `attributes` and `features`.
pub type MachineId = Size
pub type AttributeId = Size
pub type FeatureId = Size

// A machine's location is its first three attributes.
pub const building: AttributeId = 0
pub const row: AttributeId = 1
pub const rack: AttributeId = 2

// One value of one attribute, such as firmware 4.2. A row is `inside` its building and a rack is
// inside its row, so two buildings can each have a row 1.
pub data Feature { attribute: AttributeId, value: Text, inside: FeatureId? = none }

// `features` has one entry for each of the fleet's attributes.
pub data Machine { name: Text, health: Health, features: List<FeatureId> }

// The machines are in order of location, and each attribute's features are in order of value.
pub data Fleet { attributes: List<Text>, features: List<Feature>, machines: List<Machine> }
  where machines.size > 0

pub spec fn is_tally(counted: Tally, machines: [Machine]) -> Bool {
  counted.healthy == machines.count(machine => machine.health == :healthy)
    and counted.sick == machines.count(machine => machine.health == :sick)
    and counted.silent == machines.count(machine => machine.health == :silent)
}

pub fn tally(machines: [Machine]) -> Tally {
  // Each kind of machine is counted by itself, and each machine once.
  claim is_tally(result, machines)
  claim result.healthy + result.sick + result.silent == machines.size

  var counted = Tally {}
  for machine in machines { counted.add(machine.health) }
  counted
}

// Returns, for each of the fleet's features, the tally of those of `machines` that have it.
pub fn Fleet.tally_by_feature(self, machines: [Machine]) -> List<Tally> {
  var tallies = List.filled(@features.size, Tally {})
  for machine in machines {
    for feature in machine.features { tallies[feature].add(machine.health) }
  }

  tallies
}

pub fn Feature.short_name(self) -> Str {
  if @value.is_empty() { "(blank)" } else { @value }
}

// Returns a feature's value, after those of the places that it's inside, as in north/r02/k17.
pub fn Fleet.full_name(self, id: FeatureId) -> Text {
  feature = @features[id]
  outer = feature.inside else return feature.short_name()
  "{@full_name(outer)}/{feature.short_name()}"
}

// Returns a feature with its attribute, as in firmware=4.2.
pub fn Fleet.describe(self, id: FeatureId) -> Text {
  "{@attributes[@features[id].attribute]}={@full_name(id)}"
}
