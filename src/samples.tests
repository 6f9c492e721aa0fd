// Small fleets for the other modules' tests.
import ./fleet { Fleet }
import ./health { Health }
import ./snapshot

// There are few values, so that generated machines often share one.
pub type Few = Int where 0 <= it <= 2

pub data Server { health: Health, building: Few, row: Few, rack: Few, feed: Few, version: Few }

// Each machine is named for its place in `servers`, as in m0. The list can't be empty.
pub fn fleet_of(servers: [Server]) -> Fleet {
  var text = "machine,health,building,row,rack,feed,version\n"
  for at, server in servers {
    location = "b{server.building},r{server.row},k{server.rack}"
    text.add("m{at},{server.health.name},{location},f{server.feed},v{server.version}\n")
  }

  snapshot.parse(text) catch problem { panic("{problem}") }
}

// The attributes of such a fleet: building, row, rack, feed and version.
pub type Grouping = Int where 0 <= it <= 4
