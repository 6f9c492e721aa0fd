import random
import ./health { Health }
import ./samples { Server, fleet_of }
import ./snapshot as reader

// Some machines in one rack, all with the same attributes x, y and z.
data Batch { values: Str, sick: Size = 0, healthy: Size = 0, silent: Size = 0 }

fn ranked(snapshot: Fleet) -> List<Text> {
  rank(snapshot, snapshot.machines).map(each => each.condition.describe(snapshot))
}

fn ranked_batches(batches: [Batch]) -> List<Text> {
  var text = "machine,health,building,row,rack,x,y,z\n"
  for number, batch in batches {
    counted = Tally { sick: batch.sick, healthy: batch.healthy, silent: batch.silent }
    for kind in Health.all {
      for at in 0..counted.count(kind) {
        text.add("{number}-{kind.name}-{at},{kind.name},b,r,k,{batch.values}\n")
      }
    }
  }

  ranked(reader.parse(text) catch problem { panic("{problem}") })
}

test "the value that separates best comes first" {
  expect ranked_batches([
    Batch { values: "fine,-,-", sick: 2, healthy: 900 },
    Batch { values: "bad,-,-", sick: 15, healthy: 25 },
    Batch { values: "worse,-,-", sick: 38, healthy: 2 },
  ]) == ["x=worse", "x=bad"]
}

test "what most machines have isn't ranked, though most sick ones have it too" {
  expect ranked_batches([
    Batch { values: "common,-,-", sick: 96, healthy: 855 },
    Batch { values: "rare,-,-", sick: 4, healthy: 45 },
  ]) == []
}

test "what most machines have is ranked if the others really are spared" {
  expect ranked_batches([
    Batch { values: "new,-,-", sick: 90, healthy: 810 },
    Batch { values: "old,-,-", healthy: 100 },
  ]) == ["x=new"]
}

test "silent machines neither accuse a value nor clear it" {
  expect ranked_batches([
    Batch { values: "fine,-,-", sick: 1, healthy: 500 },
    Batch { values: "dark,-,-", silent: 300 },
    Batch { values: "dying,-,-", sick: 6, silent: 900 },
  ]) == ["x=dying"]
}

test "nothing is ranked if no machine is sick, none is healthy or none reported" {
  other = Batch { values: "b,-,-", silent: 9 }
  expect ranked_batches([Batch { values: "a,-,-", healthy: 50 }, other]) == []
  expect ranked_batches([Batch { values: "a,-,-", sick: 50 }, other]) == []
  expect ranked_batches([other]) == []
}

test "sickness that strikes at random is seldom explained" {
  set_time_limit(120s)
  var false_alarms = 0
  for seed in 0..100 {
    var rng = random.new(seed), text = "machine,health,building,row,rack,feed,version,os\n"
    for at in 0..1000 {
      word = if rng.chance(0.03) { "sick" } else { "ok" }
      os = if rng.chance(0.95) { "linux" } else { "bsd" }
      text.add("{at},{word},{at / 500},{at / 100},{at / 10},{at / 10 % 7},{rng.below(4)},{os}\n")
    }

    if not ranked(reader.parse(text)).is_empty() { false_alarms += 1 }
  }

  expect false_alarms <= 5
}

// Each server is repeated, so that there's enough evidence to rank something.
fn crowd_of(servers: [Server]) -> List<Server> {
  servers.first_items(30).flat_map(server => List.filled(8, server))
}

test "the ranking is the same without the silent machines" (servers: List<Server>) {
  all = crowd_of(servers)
  reporting = all.filter(server => server.health != :silent)
  if not reporting.is_empty() { expect ranked(fleet_of(all)) == ranked(fleet_of(reporting)) }
}
