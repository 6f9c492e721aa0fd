// Small fleets for the other modules' tests.
import csv
import ./fleet { Fleet, Machine }
import ./health { Health, Tally }
import ./snapshot

// Reads a snapshot that has to be valid.
pub fn parsed(text: Str) -> Fleet {
  snapshot.parse(text) catch problem { panic("{problem}") }
}

// There are few values, so that generated machines often share one.
pub type Few = Int where 0 <= it <= 2

pub data Server { health: Health, building: Few, row: Few, rack: Few, feed: Few, version: Few }

// Each machine is named for its place in `servers`, as in m0. The list can't be empty.
pub fn fleet_of(servers: [Server]) -> Fleet {
  var text = "machine,health,building,row,rack,feed,version\n"
  for at, server in servers {
    location = "b{server.building},r{server.row},k{server.rack}"
    text.add("m{at},{server.health.name},{location},f{server.feed},v{server.version}\n")
  }

  parsed(text)
}

// Each server is repeated, so that there's enough evidence to rank something.
pub fn crowd_of(servers: [Server]) -> List<Server> {
  servers.first_items(30).flat_map(server => List.filled(8, server))
}

// The attributes of such a fleet: building, row, rack, feed and version.
pub type Grouping = Int where 0 <= it <= 4

pub type Several = Int where 0 <= it <= 25

// A server, and how many more there are with its attributes. A few of these give enough evidence
// for a ranking, and three counts that differ.
pub data Cluster { server: Server, sick: Several, healthy: Several, silent: Several }

// `place` is its building and its version, and `counts` are its sick, healthy and silent machines.
pub fn cluster(place: Few, feed: Few, counts: (Int, Int, Int)) -> Cluster {
  server = Server { health: :silent, building: place, row: 0, rack: 0, feed, version: place }
  Cluster { server, sick: counts.0, healthy: counts.1, silent: counts.2 }
}

pub fn fleet_of_clusters(clusters: [Cluster]) -> Fleet {
  fleet_of(clusters.flat_map(cluster => {
    [cluster.server]
      + List.filled(cluster.sick, Server { ..cluster.server, health: :sick })
      + List.filled(cluster.healthy, Server { ..cluster.server, health: :healthy })
      + List.filled(cluster.silent, Server { ..cluster.server, health: :silent })
  }))
}

// Some machines in one rack, all with the same attributes.
pub data Batch { values: Text, sick: Size = 0, healthy: Size = 0, silent: Size = 0 }

// The machines are named from m0 up, and each batch begins with its sick ones.
pub fn fleet_of_batches(batches: [Batch], attributes: Str = "x,y,z") -> Fleet {
  var text = "machine,health,building,row,rack,{attributes}\n", serial = 0
  for Batch { values, sick, healthy, silent } in batches {
    for (word, count) in [("sick", sick), ("healthy", healthy), ("silent", silent)] {
      for _ in 0..count {
        text.add("m{serial},{word},b,r,k,{values}\n")
        serial += 1
      }
    }
  }

  parsed(text)
}

// Every name in it, including the last column's, has `filler` in front. Each machine has its own
// value in that column, so that there are several pages.
pub fn fleet_with_names(filler: Str, servers: [Server]) -> Fleet {
  var writer = csv.Writer.for_programs(',')
  writer.write_row(["machine", "health", "building", "row", "rack", "{filler}serial"])
  for at, server in servers {
    names = [at, server.building, server.row, server.rack].map(number => "{filler}{number}")
    writer.write_row([names[0], server.health.name, names[1], names[2], names[3], names[0]])
  }

  parsed(writer.take_text())
}

// Each of five attributes makes sickness likelier, so there's more to find inside most blocks.
pub fn layered_faults() -> Fleet {
  var text = "machine,health,building,row,rack,a,b,c,d,e\n"
  for mix in 0..32 {
    bits = mix.to_radix(2, 5).char_list().map(bit => "{bit}")
    sick = [0, 0, 1, 6, 18, 28][bits.count(bit => bit == "1")]
    for at in 0..30 {
      word = if at < sick { "sick" } else if at < 29 { "healthy" } else { "silent" }
      text.add("m{mix}-{at},{word},b{at % 2},r,k,{bits.join(",")}\n")
    }
  }

  parsed(text)
}

// Returns values such as v0, v1 and v2.
pub fn numbered(name: Str, count: Size) -> List<Text> { List.filled_by(count, at => "{name}{at}") }

// Counts without the program's help, to check its counts by.
pub fn plain_tally(machines: [Machine]) -> Tally {
  Tally {
    sick: machines.count(machine => machine.health == :sick),
    healthy: machines.count(machine => machine.health == :healthy),
    silent: machines.count(machine => machine.health == :silent),
  }
}
