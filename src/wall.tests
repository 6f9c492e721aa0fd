import ./samples { Cluster, Grouping, Server, fleet_of, fleet_of_clusters, plain_tally }
import ./snapshot as reader
import ./suspect { Condition }
import ./tile_names

const by_feed = """
  machine,health,building,row,rack,feed
  a,healthy,north,r1,k1,f1
  b,sick,north,r1,k1,f2
  c,healthy,north,r1,k2,f2
  d,sick,south,r1,k1,f3
  e,,south,r1,k1,f3
  f,,south,r1,k1,f0
  """

fn names(snapshot: Fleet, wall: Wall, level: Level) -> List<Text> {
  groups = wall.groups(level)
  List.filled_by(groups.group_count(), group => {
    span = groups.span(group)
    wall.order[span.start..span.end].map(id => snapshot.machines[id].name).join("")
  })
}

fn blocks_for(conditions: [Condition]) -> List<Block> {
  List.filled_by(conditions.size, at => Block { number: [at + 1], condition: conditions[at] })
}

test "by building, the wall is in order of location" {
  snapshot = reader.parse(by_feed)
  wall = Wall.arrange(snapshot, fleet.building)
  expect names(snapshot, wall, :section) == ["abc", "def"]
  expect names(snapshot, wall, :rack) == ["ab", "c", "def"]
}

test "by another attribute, the sickest come first, and the healthy last" {
  snapshot = reader.parse(by_feed)
  wall = Wall.arrange(snapshot, 3)
  expect names(snapshot, wall, :section) == ["de", "bc", "f", "a"]
  expect names(snapshot, wall, :rack) == ["de", "b", "c", "f", "a"]
}

test "racks that went dark come after the sick ones, and before the healthy ones" {
  var text = "machine,health,building,row,rack\n"
  for at, (sick, silent) in [(0, 0), (0, 1), (0, 4), (1, 0), (0, 0), (0, 3)] {
    for slot in 0..4 {
      word = if slot < sick { "sick" } else if slot < silent { "silent" } else { "healthy" }
      text.add("m{at}{slot},{word},b,r,k{at + 1}\n")
    }
  }

  snapshot = reader.parse(text)
  wall = Wall.arrange(snapshot, fleet.rack)
  expect [0, 4, 8, 12, 16, 20].map(position => tile_names.name_at(snapshot, wall, :rack, position))
    == ["k4", "k3", "k6", "k2", "k1", "k5"]
  expect wall.tally(wall.whole()) == Tally { sick: 1, healthy: 15, silent: 8 }
}

test "a group's rate of sickness is of the machines that reported" {
  snapshot = reader.parse("""
    machine,health,building,row,rack,feed
    a,sick,b,r,k,half
    b,healthy,b,r,k,half
    c,sick,b,r,k,whole
    d,silent,b,r,k,whole
    e,silent,b,r,k,whole
    """)

  expect names(snapshot, Wall.arrange(snapshot, 3), :section) == ["cde", "ab"]
}

test "each explanation gathers the machines that an earlier one didn't" {
  snapshot = reader.parse(by_feed)
  (b, c) = (snapshot.machines[1].features, snapshot.machines[2].features)
  in_rack_and_feed = Condition { first: c[fleet.rack], second: c[3] }
  blocks = blocks_for([in_rack_and_feed, Condition { first: b[3] }])
  wall = Wall.arrange(snapshot, fleet.building, blocks)
  expect names(snapshot, wall, :section) == ["c", "b", "a", "def"]
  expect tile_names.path_to(snapshot, wall, :rack, 0)
    == ["#1 rack=north/r1/k2 + feed=f2", "north", "r1", "k2"]
  expect tile_names.path_to(snapshot, wall, :rack, 2) == ["rest of north", "r1", "k1"]
}

test "at every level, each machine is in one group, which is counted correctly" (
  first: Server,
  others: List<Server>,
  grouping: Grouping,
  choices: List<u8>,
) {
  snapshot = fleet_of([first] + others)
  blocks =
    blocks_for(choices.map(choice => Condition { first: Int(choice) % snapshot.features.size }))
  wall = Wall.arrange(snapshot, grouping, blocks)
  homes = snapshot.machines.map(machine => section_for(machine, blocks, grouping))
  for id in 0..snapshot.machines.size {
    expect wall.order[wall.positions[id]] == id and wall.section_at(wall.positions[id]) == homes[id]
  }

  for level in Level.all {
    groups = wall.groups(level)
    var seen = List<MachineId>(), places = Set<(Section, Size)>()
    for group in 0..groups.group_count() {
      span = groups.span(group)
      ids = wall.order[span.start..span.end]
      seen.extend(ids)
      expect wall.tally(span) == fleet.tally(ids.map(id => snapshot.machines[id]))

      // A group's machines belong together, and no other group has any that belong with them.
      keys = ids.map(id => (homes[id], place_at(level, snapshot, id)))
      expect keys.all(key => key == keys[0]) and not places.has(keys[0])
      places.add(keys[0])
    }

    expect seen.sorted() == List.filled_by(snapshot.machines.size, id => id)
  }
}

// Compares two groups' odds, which are in the same order as their shares. Returns none for a tie.
fn is_more_alarming(one: Tally, other: Tally) -> Bool? {
  if (one.sick > 0) != (other.sick > 0) { return one.sick > 0 }
  lead = if one.sick > 0 {
    one.sick * other.healthy - other.sick * one.healthy
  } else {
    one.silent * other.healthy - other.silent * one.healthy
  }

  if lead == 0 { none } else { lead > 0 }
}

fn expect_true_order(snapshot: Fleet, grouping: Grouping, blocks: [Block]) {
  wall = Wall.arrange(snapshot, grouping, blocks)
  tallies = wall.sections.map(section => {
    plain_tally(snapshot.machines.filter(each => section_for(each, blocks, grouping) == section))
  })

  for later in 0..tallies.size {
    for earlier in 0..later {
      match (wall.sections[earlier], wall.sections[later]) {
        (:block(one), :block(other)) => expect one < other
        (:leftovers(one), :leftovers(other)) if grouping == fleet.building => expect one < other
        (:leftovers(one), :leftovers(other)) => {
          expect is_more_alarming(tallies[earlier], tallies[later]) else (one < other)

          // Whatever the rule is, nothing that needs a look hides behind a wholly healthy group.
          if tallies[earlier].healthy == tallies[earlier].total() {
            expect tallies[later].healthy == tallies[later].total()
          }
        }
        (one, _) => expect one is :block(_)
      }
    }
  }
}

test "the blocks come first, and then the groups that most need a look" (
  first: Cluster,
  others: List<Cluster>,
  servers: List<Server>,
  choices: List<u8>,
) {
  set_time_limit(120s)

  // Most clusters have a sick machine, so every other one is cured.
  var clusters = [first] + others.first_items(11)
  for at in 0..clusters.size by 2 { clusters[at].sick = 0 }
  for snapshot in [fleet_of_clusters(clusters), fleet_of([first.server] + servers)] {
    features = choices.first_items(2).map(choice => Int(choice) % snapshot.features.size)
    for grouping in 0..snapshot.attributes.size {
      expect_true_order(snapshot, grouping, [])
      expect_true_order(snapshot, grouping, blocks_for(features.map(each => Condition {
        first: each,
      })))
    }
  }
}
