// Words the name of each group on the wall, and the path to it.
import ./block { Block }
import ./fleet { AttributeId, Fleet }
import ./wall { Level, Section, Wall, place_at }

// Returns the name of the group at this level that `position` is in.
pub fn name_at(snapshot: Fleet, wall: Wall, level: Level, position: Size) -> Text {
  id = wall.order[position]
  match level {
    :section => section_name(snapshot, wall.blocks, wall.section_at(position))
    :building | :row | :rack => snapshot.features[place_at(level, snapshot, id)].short_name()
    :machine | :details => snapshot.machines[id].name
  }
}

fn section_name(snapshot: Fleet, blocks: [Block], section: Section) -> Text {
  match section {
    :block(owner) if blocks[owner].has_inner(blocks) => "rest of {blocks[owner].describe(snapshot)}"
    :block(owner) => blocks[owner].describe(snapshot)
    :leftovers(feature) if blocks.is_empty() => snapshot.full_name(feature)
    :leftovers(feature) => "rest of {snapshot.full_name(feature)}"
  }
}

// Returns the names of the groups that `position` is in, from its section down to this level.
pub fn path_to(snapshot: Fleet, wall: Wall, level: Level, position: Size) -> List<Text> {
  shared_attribute: AttributeId? = match wall.section_at(position) {
    :block(_) => none
    :leftovers(feature) => snapshot.features[feature].attribute
  }

  levels = Level.all[..=Int(level)].filter(each => not repeats_name(each, shared_attribute))
  levels.map(each => name_at(snapshot, wall, each, position))
}

// A section that's one building, row or rack has that much of the location in its own name.
fn repeats_name(level: Level, shared_attribute: AttributeId?) -> Bool {
  match level {
    :section | :machine => false
    :building => shared_attribute is some(fleet.building | fleet.row | fleet.rack)
    :row => shared_attribute is some(fleet.row | fleet.rack)
    :rack => shared_attribute == fleet.rack
    :details => true
  }
}
