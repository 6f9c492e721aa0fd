import random
import ./demo
import ./fleet
import ./health { Health }
import ./plain_ranking { plain_g, plain_ranking }
import ./samples { Batch, Server, crowd_of, fleet_of, fleet_of_batches, numbered }
import ./snapshot as reader
import ./viewer { Viewer }

// Returns the names of the suspects. The other tests of the ranking use these two as well.
pub fn ranked(snapshot: Fleet) -> List<Text> {
  rank(snapshot, snapshot.machines).map(each => each.condition.describe(snapshot))
}

pub fn ranked_batches(batches: [Batch]) -> List<Text> { ranked(fleet_of_batches(batches)) }

test "the value that separates best comes first" {
  expect ranked_batches([
    Batch { values: "fine,-,-", sick: 2, healthy: 900 },
    Batch { values: "bad,-,-", sick: 15, healthy: 25 },
    Batch { values: "worse,-,-", sick: 38, healthy: 2 },
  ]) == ["x=worse", "x=bad"]
}

test "what most machines have isn't ranked, though most sick ones have it too" {
  expect ranked_batches([
    Batch { values: "common,-,-", sick: 96, healthy: 855 },
    Batch { values: "rare,-,-", sick: 4, healthy: 45 },
  ]) == []
}

test "what most machines have is ranked if the others really are spared" {
  expect ranked_batches([
    Batch { values: "new,-,-", sick: 90, healthy: 810 },
    Batch { values: "old,-,-", healthy: 100 },
  ]) == ["x=new"]
}

test "a value that spares its machines isn't a suspect" {
  unpatched = numbered("v", 19).map(name => Batch { values: name, sick: 50, healthy: 450 })
  snapshot = fleet_of_batches(unpatched + [Batch { values: "patched", healthy: 500 }], "version")
  expect ranked(snapshot) == []
  expect Viewer(snapshot).after("").entries().join(" ")
    == "Suspects Nothing separates the sick from the healthy better than luck would."
}

test "silent machines neither accuse a value nor clear it" {
  expect ranked_batches([
    Batch { values: "fine,-,-", sick: 1, healthy: 500 },
    Batch { values: "dark,-,-", silent: 300 },
    Batch { values: "dying,-,-", sick: 6, silent: 900 },
  ]) == ["x=dying"]
}

test "values that only silent machines have don't make it harder to beat luck" {
  values: List<Text> = List.filled_by(200, at => "dark{at},-,-")
  dark = List.filled_by(200, at => Batch { values: values[at], silent: 1 })
  reporting = [Batch { values: "bad,-,-", sick: 2 }, Batch { values: "fine,-,-", healthy: 20 }]
  expect ranked_batches(dark + reporting) == ["x=bad"]
}

test "nothing is ranked if no machine is sick, none is healthy or none reported" {
  other = Batch { values: "b,-,-", silent: 9 }
  expect ranked_batches([Batch { values: "a,-,-", healthy: 50 }, other]) == []
  expect ranked_batches([Batch { values: "a,-,-", sick: 50 }, other]) == []
  expect ranked_batches([other]) == []
}

test "the ranking is the same without the silent machines" (servers: List<Server>) {
  all = crowd_of(servers)
  reporting = all.filter(server => server.health != :silent)
  if not reporting.is_empty() { expect ranked(fleet_of(all)) == ranked(fleet_of(reporting)) }
}

test "a pair comes first if only the machines with both are sick" {
  suspects = ranked_batches([
    Batch { values: "a,p,-", sick: 45, healthy: 5 },
    Batch { values: "a,q,-", healthy: 200 },
    Batch { values: "b,p,-", healthy: 200 },
    Batch { values: "b,q,-", sick: 1, healthy: 800 },
  ])

  expect suspects[0] == "x=a + y=p"
}

test "a pair is found though neither half stands out" {
  expect ranked_batches([
    Batch { values: "a,p,-", sick: 50, healthy: 50 },
    Batch { values: "a,q,-", healthy: 100 },
    Batch { values: "b,p,-", healthy: 100 },
    Batch { values: "b,q,-", sick: 50, healthy: 50 },
  ]) == ["x=a + y=p", "x=b + y=q"]
}

test "a common attribute doesn't ride along with a real cause" {
  expect ranked_batches([
    Batch { values: "bad,common,-", sick: 46, healthy: 44 },
    Batch { values: "bad,rare,-", sick: 4, healthy: 6 },
    Batch { values: "fine,common,-", healthy: 810 },
    Batch { values: "fine,rare,-", healthy: 90 },
  ]) == ["x=bad"]
}

test "a common attribute isn't ranked because a real cause's machines happen to have it" {
  expect ranked_batches([
    Batch { values: "bad,common,-", sick: 200, healthy: 50 },
    Batch { values: "fine,common,-", sick: 9, healthy: 4250 },
    Batch { values: "fine,rare,-", sick: 1, healthy: 500 },
  ]) == ["x=bad"]
}

test "a common attribute isn't ranked because most machines have both it and the cause" {
  set_time_limit(120s)
  batches = [
    Batch { values: "new,linux", sick: 8000, healthy: 72_000 },
    Batch { values: "old,linux", healthy: 1500 },
    Batch { values: "old,bsd", healthy: 18_500 },
  ]

  expect ranked(fleet_of_batches(batches, "version,os")) == ["version=new"]
}

test "an attribute isn't ranked because it overlaps a cause that's inside a broader one" {
  // Apart from y=hot's machines, those with z=warm are as sick as any others with x=new.
  expect ranked_batches([
    Batch { values: "new,hot,warm", sick: 100 },
    Batch { values: "new,cool,warm", sick: 20, healthy: 80 },
    Batch { values: "new,cool,cold", sick: 400, healthy: 1600 },
    Batch { values: "old,cool,cold", healthy: 2000 },
  ]) == ["x=new", "y=hot"]
}

test "two attributes of the same machines are both listed" {
  expect ranked_batches([
    Batch { values: "a,p,-", sick: 30, healthy: 3 },
    Batch { values: "b,q,-", healthy: 300 },
  ]) == ["x=a", "y=p"]
}

test "a tie below the best shows only its first column, until it's the best itself" {
  set_time_limit(120s)
  batches = [
    Batch { values: "new,f1,s1", sick: 2000, healthy: 2000 },
    Batch { values: "old,f7,s7", sick: 400, healthy: 100 },
    Batch { values: "old,f1,s1", healthy: 50_000 },
  ]

  snapshot = fleet_of_batches(batches, "version,feed,switch")
  expect ranked(snapshot) == ["version=new", "feed=f7"]
  expect ["version=new", "feed=f7"].map(name => plain_g(snapshot, name).to_fixed(1))
    == ["9469.2", "2073.1"]
  expect Viewer(snapshot).after("1").entries()[..4]
    == ["Suspects", "1 feed=f7 400/100/0", "2 switch=s7 400/100/0", "Explained"]
}

test "a suspect that overlaps the best is listed just when its G is at most 10 below the best's" {
  // x=a has a G of 372.95. y=p has all of its machines, and some healthy ones too. With one of
  // those its G is 367.63, with two it's 362.66, and with three it's 358.01.
  (extra, expected) = each((1, "x=a y=p"), (2, "x=a"), (3, "x=a"), (9, "x=a"))
  suspects = ranked_batches([
    Batch { values: "a,p,-", sick: 60, healthy: 4 },
    Batch { values: "b,p,-", healthy: extra },
    Batch { values: "b,q,-", healthy: 600 - extra },
  ])

  expect suspects.join(" ") == expected
}

test "a G that's 9.97 below the best's is close enough, and one that's 10.03 below isn't" {
  (sick, expected) = each((55, "x=a y=p"), (56, "x=a"))
  suspects = ranked_batches([
    Batch { values: "a,p,-", sick, healthy: 4 },
    Batch { values: "b,p,-", healthy: 2 },
    Batch { values: "b,q,-", healthy: 598 },
  ])

  expect suspects.join(" ") == expected
}

test "of a dozen separate causes, the nine strongest are listed" {
  values: List<Text> = List.filled_by(12, at => "c{at},-,-")
  causes = List.filled_by(12, at => Batch { values: values[at], sick: 10 + at })
  expect ranked_batches(causes + [Batch { values: "fine,-,-", healthy: 1000 }])
    == [11, 10, 9, 8, 7, 6, 5, 4, 3].map(at => "x=c{at}")
}

test "a second cause inside a broad one is listed too" {
  suspects = ranked_batches([
    Batch { values: "new,hot,-", sick: 20 },
    Batch { values: "new,cool,-", sick: 300, healthy: 1700 },
    Batch { values: "old,cool,-", healthy: 2000 },
  ])

  expect suspects == ["x=new", "y=hot"]
}

test "a weak cause inside a broad one is still listed when a third cause divides its machines" {
  // Neither half of z=weak would beat luck alone.
  expect ranked_batches([
    Batch { values: "new,hot,weak", sick: 9, healthy: 1 },
    Batch { values: "new,cool,weak", sick: 7, healthy: 3 },
    Batch { values: "new,hot,-", sick: 500, healthy: 500 },
    Batch { values: "new,cool,-", sick: 300, healthy: 700 },
    Batch { values: "old,hot,-", sick: 200, healthy: 800 },
    Batch { values: "old,cool,-", healthy: 1000 },
  ]).has("z=weak")
}

test "a common attribute isn't listed after four causes for the places where it was unlucky" {
  set_time_limit(120s)
  var batches = List<Batch>()
  for (bad, linux, bsd) in [
    ("", (365, 34_545), (57, 6122)),
    ("a", (1149, 7554), (199, 1345)),
    ("b", (1043, 7665), (211, 1355)),
    ("c", (968, 7664), (200, 1379)),
    ("d", (1162, 8616), (39, 496)),
    ("ab", (542, 1604), (90, 305)),
    ("ac", (527, 1595), (94, 290)),
    ("ad", (565, 1842), (30, 96)),
    ("bc", (512, 1690), (94, 291)),
    ("bd", (530, 1837), (26, 81)),
    ("cd", (543, 1930), (36, 101)),
    ("abc", (181, 347), (36, 53)),
    ("abd", (203, 386), (13, 23)),
    ("acd", (210, 403), (11, 15)),
    ("bcd", (185, 373), (10, 24)),
    ("abcd", (57, 76), (4, 5)),
  ] {
    values = ["a", "b", "c", "d"].map(name => if bad.contains(name) { "bad" } else { "good" })
    batches.push(Batch { values: "linux,{values.join(",")}", sick: linux.0, healthy: linux.1 })
    batches.push(Batch { values: "bsd,{values.join(",")}", sick: bsd.0, healthy: bsd.1 })
  }

  expect ranked(fleet_of_batches(batches, "os,a,b,c,d")) == ["a=bad", "b=bad", "c=bad", "d=bad"]
}

test "a cause that doubles the rate in every version follows the bad versions" {
  set_time_limit(120s)
  var batches: List<Batch> = [
    Batch { values: "E,bad", sick: 2, healthy: 98 },
    Batch { values: "E,good", sick: 199, healthy: 19_701 },
  ]

  for version in ["A", "B", "C", "D"] {
    batches.push(Batch { values: "{version},bad", sick: 19, healthy: 81 })
    batches.push(Batch { values: "{version},good", sick: 1990, healthy: 17_910 })
  }

  expect ranked(fleet_of_batches(batches, "version,disk"))
    == ["version=A", "version=B", "version=C", "version=D", "disk=bad"]
}

test "a cause is paired with Linux if it's worse there, and not because of a weaker cause" {
  set_time_limit(120s)
  (sick_on_bsd, expected) = each(
    (1200, "version=new, firmware=new"),
    (800, "version=new, version=new + os=linux, firmware=new"),
  )

  batches = [
    Batch { values: "new,new,linux", sick: 2000, healthy: 2000 },
    Batch { values: "new,old,linux", sick: 3600, healthy: 8400 },
    Batch { values: "new,old,bsd", sick: sick_on_bsd, healthy: 4000 - sick_on_bsd },
    Batch { values: "old,new,linux", sick: 3200, healthy: 12_800 },
    Batch { values: "old,old,linux", healthy: 48_000 },
    Batch { values: "old,old,bsd", healthy: 16_000 },
  ]

  expect ranked(fleet_of_batches(batches, "version,firmware,os")).join(", ") == expected
}

test "two bad versions follow Linux, unless Linux is as sick on the good one" {
  set_time_limit(120s)
  (sick, expected) = each((0, "os=linux version=2.0 version=2.1"), (150, "os=linux"))
  batches = [
    Batch { values: "2.0,linux", sick: 4000, healthy: 36_000 },
    Batch { values: "2.1,linux", sick: 4000, healthy: 36_000 },
    Batch { values: "1.9,linux", sick, healthy: 1500 - sick },
    Batch { values: "1.9,bsd", healthy: 18_500 },
  ]

  expect ranked(fleet_of_batches(batches, "version,os")).join(" ") == expected
}

test "four bad versions all follow Linux" {
  set_time_limit(120s)
  bad = numbered("2.", 4).map(name => Batch { values: "{name},linux", sick: 2000, healthy: 18_000 })
  good = [
    Batch { values: "1.9,linux", healthy: 2000 },
    Batch { values: "1.9,bsd", healthy: 18_000 },
  ]
  expect ranked(fleet_of_batches(bad + good, "version,os")).join(" ")
    == "os=linux version=2.0 version=2.1 version=2.2 version=2.3"
}

test "a real pair isn't lost when a column that nearly agrees with its half is listed" {
  suspects = ranked(
    fleet_of_batches(
      [
        Batch { values: "failed,old,y,q", sick: 3000 },
        Batch { values: "ok,new,x,p", sick: 900, healthy: 100 },
        Batch { values: "ok,new,y,q", sick: 200, healthy: 1800 },
        Batch { values: "ok,old,x,p", sick: 600, healthy: 1400 },
        Batch { values: "ok,old,y,p", sick: 300, healthy: 200 },
        Batch { values: "ok,old,y,q", healthy: 30_000 },
      ],
      "feed,firmware,nic,driver",
    )
  )

  expect suspects[..3] == ["feed=failed", "driver=p", "firmware=new + driver=p"]
}

test "the demo's four faults are found, and nothing else" {
  set_time_limit(120s)
  expect ranked(reader.parse(demo.snapshot()))
    == ["firmware=4.2.1 + nic=cx6", "feed=east-7", "version=25.0-rc1", "rack=west/r02/k14"]
}

// Compares the whole ranking, and then those of the leftovers as the first suspects are chosen.
fn expect_plain_rankings(snapshot: Fleet) {
  var left = copy snapshot.machines
  for _ in 0..3 {
    conditions = rank(snapshot, left).map(each => each.condition)
    expect conditions == plain_ranking(snapshot, left)
    chosen = conditions.first() else return
    left.retain(machine => not chosen.matches(machine))
  }
}

test "the ranking is what a plain search finds, in a crowd with many ties" (
  first: Server,
  others: List<Server>,
) {
  set_time_limit(120s)
  expect_plain_rankings(fleet_of(crowd_of([first] + others.first_items(11))))
}

// Generated lists seldom have a suspect that's close to a limit. These fleets have up to three
// overlapping faults of any strength, and so they have many.
fn faulty_fleet(seed: u64) -> Fleet {
  var rng = random.new(seed)
  faults = List.filled_by(1 + rng.below(3), _ => {
    (List.filled_by(1 + rng.below(2), _ => (rng.below(5), rng.below(3))), 0.3 + 0.7 * rng.float())
  })

  var servers = List<Server>()
  for _ in 0..10 + rng.below(20) {
    values = List.filled_by(5, _ => samples.Few(rng.below(3)))
    var chance = 0.03
    for (causes, strength) in faults {
      if causes.all(((attribute, value)) => values[attribute] == value) {
        chance = max(chance, strength)
      }
    }

    [building, row, rack, feed, version] = values else panic("there are five")
    for _ in 0..1 + rng.below(25) {
      health: Health = if rng.chance(0.1) {
        :silent
      } else if rng.chance(chance) {
        :sick
      } else {
        :healthy
      }

      servers.push(Server { health, building, row, rack, feed, version })
    }
  }

  fleet_of(servers)
}

test "the ranking is what a plain search finds, in a fleet with overlapping faults" (seed: u64) {
  set_time_limit(120s)
  expect_plain_rankings(faulty_fleet(seed))
}
