// The order and the length of the list, and the whole ranking against its plain version.
import random
import ./demo
import ./fleet
import ./health { Health }
import ./plain_ranking { plain_ranking }
import ./samples { Batch, Server, crowd_of, fleet_of, fleet_of_batches, parsed }

// Returns the names of the suspects. The other tests of the ranking use these two as well.
pub fn ranked(snapshot: Fleet) -> List<Text> {
  rank(snapshot, snapshot.machines).map(each => each.condition.describe(snapshot))
}

pub fn ranked_batches(batches: [Batch]) -> List<Text> { ranked(fleet_of_batches(batches)) }

test "the value that separates best comes first" {
  expect ranked_batches([
    Batch { values: "fine,-,-", sick: 2, healthy: 900 },
    Batch { values: "bad,-,-", sick: 15, healthy: 25 },
    Batch { values: "worse,-,-", sick: 38, healthy: 2 },
  ]) == ["x=worse", "x=bad"]
}

test "of a dozen separate causes, the nine strongest are listed" {
  values: List<Text> = List.filled_by(12, at => "c{at},-,-")
  causes = List.filled_by(12, at => Batch { values: values[at], sick: 10 + at })
  expect ranked_batches(causes + [Batch { values: "fine,-,-", healthy: 1000 }])
    == [11, 10, 9, 8, 7, 6, 5, 4, 3].map(at => "x=c{at}")
}

test "the demo's four faults are found, and nothing else" {
  set_time_limit(120s)
  expect ranked(parsed(demo.snapshot()))
    == ["firmware=4.2.1 + nic=cx6", "feed=east-7", "version=25.0-rc1", "rack=west/r02/k14"]
}

test "the ranking is the same without the silent machines" (servers: List<Server>) {
  all = crowd_of(servers)
  reporting = all.filter(server => server.health != :silent)
  if not reporting.is_empty() { expect ranked(fleet_of(all)) == ranked(fleet_of(reporting)) }
}

// Compares the whole ranking, and then those of the leftovers as the first suspects are chosen.
fn expect_plain_rankings(snapshot: Fleet) {
  var left = copy snapshot.machines
  for _ in 0..3 {
    conditions = rank(snapshot, left).map(each => each.condition)
    expect conditions == plain_ranking(snapshot, left)
    chosen = conditions.first() else return
    left.retain(machine => not chosen.matches(machine))
  }
}

test "the ranking is what a plain search finds, in a crowd with many ties" (
  first: Server,
  others: List<Server>,
) {
  set_time_limit(120s)
  expect_plain_rankings(fleet_of(crowd_of([first] + others.first_items(11))))
}

// Generated lists seldom have a suspect that's close to a limit. These fleets have up to three
// overlapping faults of any strength, and so they have many.
fn faulty_fleet(seed: u64) -> Fleet {
  var rng = random.new(seed)
  faults = List.filled_by(1 + rng.below(3), _ => {
    (List.filled_by(1 + rng.below(2), _ => (rng.below(5), rng.below(3))), 0.3 + 0.7 * rng.float())
  })

  var servers = List<Server>()
  for _ in 0..10 + rng.below(20) {
    values = List.filled_by(5, _ => samples.Few(rng.below(3)))
    var chance = 0.03
    for (causes, strength) in faults {
      if causes.all(((attribute, value)) => values[attribute] == value) {
        chance = max(chance, strength)
      }
    }

    [building, row, rack, feed, version] = values else panic("there are five")
    for _ in 0..1 + rng.below(25) {
      health: Health = if rng.chance(0.1) {
        :silent
      } else if rng.chance(chance) {
        :sick
      } else {
        :healthy
      }

      servers.push(Server { health, building, row, rack, feed, version })
    }
  }

  fleet_of(servers)
}

test "the ranking is what a plain search finds, in a fleet with overlapping faults" (seed: u64) {
  set_time_limit(120s)
  expect_plain_rankings(faulty_fleet(seed))
}
