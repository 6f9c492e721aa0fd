import random
import ./demo
import ./evidence
import ./fleet
import ./health { Health }
import ./plain_ranking { plain_g, plain_ranking, plain_weight }
import ./samples { Batch, Server, crowd_of, fleet_of, fleet_of_batches }
import ./snapshot as reader
import ./viewer { Viewer }

fn ranked(snapshot: Fleet) -> List<Text> {
  rank(snapshot, snapshot.machines).map(each => each.condition.describe(snapshot))
}

fn ranked_batches(batches: [Batch]) -> List<Text> { ranked(fleet_of_batches(batches)) }

test "the value that separates best comes first" {
  expect ranked_batches([
    Batch { values: "fine,-,-", sick: 2, healthy: 900 },
    Batch { values: "bad,-,-", sick: 15, healthy: 25 },
    Batch { values: "worse,-,-", sick: 38, healthy: 2 },
  ]) == ["x=worse", "x=bad"]
}

test "what most machines have isn't ranked, though most sick ones have it too" {
  expect ranked_batches([
    Batch { values: "common,-,-", sick: 96, healthy: 855 },
    Batch { values: "rare,-,-", sick: 4, healthy: 45 },
  ]) == []
}

test "what most machines have is ranked if the others really are spared" {
  expect ranked_batches([
    Batch { values: "new,-,-", sick: 90, healthy: 810 },
    Batch { values: "old,-,-", healthy: 100 },
  ]) == ["x=new"]
}

test "a value that spares its machines isn't a suspect" {
  unpatched = numbered("v", 19).map(name => Batch { values: name, sick: 50, healthy: 450 })
  snapshot = fleet_of_batches(unpatched + [Batch { values: "patched", healthy: 500 }], "version")
  expect ranked(snapshot) == []
  expect Viewer(snapshot).after("").entries().join(" ")
    == "Suspects Nothing separates the sick from the healthy better than luck would."
}

test "silent machines neither accuse a value nor clear it" {
  expect ranked_batches([
    Batch { values: "fine,-,-", sick: 1, healthy: 500 },
    Batch { values: "dark,-,-", silent: 300 },
    Batch { values: "dying,-,-", sick: 6, silent: 900 },
  ]) == ["x=dying"]
}

test "values that only silent machines have don't make it harder to beat luck" {
  values: List<Text> = List.filled_by(200, at => "dark{at},-,-")
  dark = List.filled_by(200, at => Batch { values: values[at], silent: 1 })
  reporting = [Batch { values: "bad,-,-", sick: 2 }, Batch { values: "fine,-,-", healthy: 20 }]
  expect ranked_batches(dark + reporting) == ["x=bad"]
}

test "nothing is ranked if no machine is sick, none is healthy or none reported" {
  other = Batch { values: "b,-,-", silent: 9 }
  expect ranked_batches([Batch { values: "a,-,-", healthy: 50 }, other]) == []
  expect ranked_batches([Batch { values: "a,-,-", sick: 50 }, other]) == []
  expect ranked_batches([other]) == []
}

test "sickness that strikes at random is seldom explained" {
  set_time_limit(120s)
  var false_alarms = 0
  for seed in 0..100 {
    var rng = random.new(seed), text = "machine,health,building,row,rack,feed,version,os\n"
    for at in 0..1000 {
      word = if rng.chance(0.03) { "sick" } else { "ok" }
      os = if rng.chance(0.95) { "linux" } else { "bsd" }
      text.add("{at},{word},{at / 500},{at / 100},{at / 10},{at / 10 % 7},{rng.below(4)},{os}\n")
    }

    if not ranked(reader.parse(text)).is_empty() { false_alarms += 1 }
  }

  expect false_alarms <= 5
}

test "the ranking is the same without the silent machines" (servers: List<Server>) {
  all = crowd_of(servers)
  reporting = all.filter(server => server.health != :silent)
  if not reporting.is_empty() { expect ranked(fleet_of(all)) == ranked(fleet_of(reporting)) }
}

test "a pair comes first if only the machines with both are sick" {
  suspects = ranked_batches([
    Batch { values: "a,p,-", sick: 45, healthy: 5 },
    Batch { values: "a,q,-", healthy: 200 },
    Batch { values: "b,p,-", healthy: 200 },
    Batch { values: "b,q,-", sick: 1, healthy: 800 },
  ])

  expect suspects[0] == "x=a + y=p"
}

test "a pair is found though neither half stands out" {
  expect ranked_batches([
    Batch { values: "a,p,-", sick: 50, healthy: 50 },
    Batch { values: "a,q,-", healthy: 100 },
    Batch { values: "b,p,-", healthy: 100 },
    Batch { values: "b,q,-", sick: 50, healthy: 50 },
  ]) == ["x=a + y=p", "x=b + y=q"]
}

test "a common attribute doesn't ride along with a real cause" {
  expect ranked_batches([
    Batch { values: "bad,common,-", sick: 46, healthy: 44 },
    Batch { values: "bad,rare,-", sick: 4, healthy: 6 },
    Batch { values: "fine,common,-", healthy: 810 },
    Batch { values: "fine,rare,-", healthy: 90 },
  ]) == ["x=bad"]
}

test "a common attribute isn't ranked because a real cause's machines happen to have it" {
  expect ranked_batches([
    Batch { values: "bad,common,-", sick: 200, healthy: 50 },
    Batch { values: "fine,common,-", sick: 9, healthy: 4250 },
    Batch { values: "fine,rare,-", sick: 1, healthy: 500 },
  ]) == ["x=bad"]
}

test "a common attribute isn't ranked because most machines have both it and the cause" {
  set_time_limit(120s)
  batches = [
    Batch { values: "new,linux", sick: 8000, healthy: 72_000 },
    Batch { values: "old,linux", healthy: 1500 },
    Batch { values: "old,bsd", healthy: 18_500 },
  ]

  expect ranked(fleet_of_batches(batches, "version,os")) == ["version=new"]
}

test "an attribute isn't ranked because it overlaps a cause that's inside a broader one" {
  // Apart from y=hot's machines, those with z=warm are as sick as any others with x=new.
  expect ranked_batches([
    Batch { values: "new,hot,warm", sick: 100 },
    Batch { values: "new,cool,warm", sick: 20, healthy: 80 },
    Batch { values: "new,cool,cold", sick: 400, healthy: 1600 },
    Batch { values: "old,cool,cold", healthy: 2000 },
  ]) == ["x=new", "y=hot"]
}

test "two attributes of the same machines are both listed" {
  expect ranked_batches([
    Batch { values: "a,p,-", sick: 30, healthy: 3 },
    Batch { values: "b,q,-", healthy: 300 },
  ]) == ["x=a", "y=p"]
}

test "a tie below the best shows only its first column, until it's the best itself" {
  set_time_limit(120s)
  batches = [
    Batch { values: "new,f1,s1", sick: 2000, healthy: 2000 },
    Batch { values: "old,f7,s7", sick: 400, healthy: 100 },
    Batch { values: "old,f1,s1", healthy: 50_000 },
  ]

  snapshot = fleet_of_batches(batches, "version,feed,switch")
  expect ranked(snapshot) == ["version=new", "feed=f7"]
  expect ["version=new", "feed=f7"].map(name => plain_g(snapshot, name).to_fixed(1))
    == ["9469.2", "2073.1"]
  expect Viewer(snapshot).after("1").entries()[..4]
    == ["Suspects", "1 feed=f7 400/100/0", "2 switch=s7 400/100/0", "Explained"]
}

test "a suspect that overlaps the best is listed just when its G is at most 10 below the best's" {
  // x=a has a G of 372.95. y=p has all of its machines, and some healthy ones too. With one of
  // those its G is 367.63, with two it's 362.66, and with three it's 358.01.
  (extra, expected) = each((1, "x=a y=p"), (2, "x=a"), (3, "x=a"), (9, "x=a"))
  suspects = ranked_batches([
    Batch { values: "a,p,-", sick: 60, healthy: 4 },
    Batch { values: "b,p,-", healthy: extra },
    Batch { values: "b,q,-", healthy: 600 - extra },
  ])

  expect suspects.join(" ") == expected
}

test "a G that's 9.97 below the best's is close enough, and one that's 10.03 below isn't" {
  (sick, expected) = each((55, "x=a y=p"), (56, "x=a"))
  suspects = ranked_batches([
    Batch { values: "a,p,-", sick, healthy: 4 },
    Batch { values: "b,p,-", healthy: 2 },
    Batch { values: "b,q,-", healthy: 598 },
  ])

  expect suspects.join(" ") == expected
}

test "of a dozen separate causes, the nine strongest are listed" {
  values: List<Text> = List.filled_by(12, at => "c{at},-,-")
  causes = List.filled_by(12, at => Batch { values: values[at], sick: 10 + at })
  expect ranked_batches(causes + [Batch { values: "fine,-,-", healthy: 1000 }])
    == [11, 10, 9, 8, 7, 6, 5, 4, 3].map(at => "x=c{at}")
}

test "a second cause inside a broad one is listed too" {
  suspects = ranked_batches([
    Batch { values: "new,hot,-", sick: 20 },
    Batch { values: "new,cool,-", sick: 300, healthy: 1700 },
    Batch { values: "old,cool,-", healthy: 2000 },
  ])

  expect suspects == ["x=new", "y=hot"]
}

test "a weak cause inside a broad one is still listed when a third cause divides its machines" {
  // Neither half of z=weak would beat luck alone.
  expect ranked_batches([
    Batch { values: "new,hot,weak", sick: 9, healthy: 1 },
    Batch { values: "new,cool,weak", sick: 7, healthy: 3 },
    Batch { values: "new,hot,-", sick: 500, healthy: 500 },
    Batch { values: "new,cool,-", sick: 300, healthy: 700 },
    Batch { values: "old,hot,-", sick: 200, healthy: 800 },
    Batch { values: "old,cool,-", healthy: 1000 },
  ]).has("z=weak")
}

test "a common attribute isn't listed after four causes for the places where it was unlucky" {
  set_time_limit(120s)
  var batches = List<Batch>()
  for (bad, linux, bsd) in [
    ("", (365, 34_545), (57, 6122)),
    ("a", (1149, 7554), (199, 1345)),
    ("b", (1043, 7665), (211, 1355)),
    ("c", (968, 7664), (200, 1379)),
    ("d", (1162, 8616), (39, 496)),
    ("ab", (542, 1604), (90, 305)),
    ("ac", (527, 1595), (94, 290)),
    ("ad", (565, 1842), (30, 96)),
    ("bc", (512, 1690), (94, 291)),
    ("bd", (530, 1837), (26, 81)),
    ("cd", (543, 1930), (36, 101)),
    ("abc", (181, 347), (36, 53)),
    ("abd", (203, 386), (13, 23)),
    ("acd", (210, 403), (11, 15)),
    ("bcd", (185, 373), (10, 24)),
    ("abcd", (57, 76), (4, 5)),
  ] {
    values = ["a", "b", "c", "d"].map(name => if bad.contains(name) { "bad" } else { "good" })
    batches.push(Batch { values: "linux,{values.join(",")}", sick: linux.0, healthy: linux.1 })
    batches.push(Batch { values: "bsd,{values.join(",")}", sick: bsd.0, healthy: bsd.1 })
  }

  expect ranked(fleet_of_batches(batches, "os,a,b,c,d")) == ["a=bad", "b=bad", "c=bad", "d=bad"]
}

test "a cause that doubles the rate in every version follows the bad versions" {
  set_time_limit(120s)
  var batches: List<Batch> = [
    Batch { values: "E,bad", sick: 2, healthy: 98 },
    Batch { values: "E,good", sick: 199, healthy: 19_701 },
  ]

  for version in ["A", "B", "C", "D"] {
    batches.push(Batch { values: "{version},bad", sick: 19, healthy: 81 })
    batches.push(Batch { values: "{version},good", sick: 1990, healthy: 17_910 })
  }

  expect ranked(fleet_of_batches(batches, "version,disk"))
    == ["version=A", "version=B", "version=C", "version=D", "disk=bad"]
}

test "a cause is paired with Linux if it's worse there, and not because of a weaker cause" {
  set_time_limit(120s)
  (sick_on_bsd, expected) = each(
    (1200, "version=new, firmware=new"),
    (800, "version=new, version=new + os=linux, firmware=new"),
  )

  batches = [
    Batch { values: "new,new,linux", sick: 2000, healthy: 2000 },
    Batch { values: "new,old,linux", sick: 3600, healthy: 8400 },
    Batch { values: "new,old,bsd", sick: sick_on_bsd, healthy: 4000 - sick_on_bsd },
    Batch { values: "old,new,linux", sick: 3200, healthy: 12_800 },
    Batch { values: "old,old,linux", healthy: 48_000 },
    Batch { values: "old,old,bsd", healthy: 16_000 },
  ]

  expect ranked(fleet_of_batches(batches, "version,firmware,os")).join(", ") == expected
}

test "two bad versions follow Linux, unless Linux is as sick on the good one" {
  set_time_limit(120s)
  (sick, expected) = each((0, "os=linux version=2.0 version=2.1"), (150, "os=linux"))
  batches = [
    Batch { values: "2.0,linux", sick: 4000, healthy: 36_000 },
    Batch { values: "2.1,linux", sick: 4000, healthy: 36_000 },
    Batch { values: "1.9,linux", sick, healthy: 1500 - sick },
    Batch { values: "1.9,bsd", healthy: 18_500 },
  ]

  expect ranked(fleet_of_batches(batches, "version,os")).join(" ") == expected
}

test "four bad versions all follow Linux" {
  set_time_limit(120s)
  bad = numbered("2.", 4).map(name => Batch { values: "{name},linux", sick: 2000, healthy: 18_000 })
  good = [
    Batch { values: "1.9,linux", healthy: 2000 },
    Batch { values: "1.9,bsd", healthy: 18_000 },
  ]
  expect ranked(fleet_of_batches(bad + good, "version,os")).join(" ")
    == "os=linux version=2.0 version=2.1 version=2.2 version=2.3"
}

test "a real pair isn't lost when a column that nearly agrees with its half is listed" {
  suspects = ranked(
    fleet_of_batches(
      [
        Batch { values: "failed,old,y,q", sick: 3000 },
        Batch { values: "ok,new,x,p", sick: 900, healthy: 100 },
        Batch { values: "ok,new,y,q", sick: 200, healthy: 1800 },
        Batch { values: "ok,old,x,p", sick: 600, healthy: 1400 },
        Batch { values: "ok,old,y,p", sick: 300, healthy: 200 },
        Batch { values: "ok,old,y,q", healthy: 30_000 },
      ],
      "feed,firmware,nic,driver",
    )
  )

  expect suspects[..3] == ["feed=failed", "driver=p", "firmware=new + driver=p"]
}

test "the demo's four faults are found, and nothing else" {
  set_time_limit(120s)
  expect ranked(reader.parse(demo.snapshot()))
    == ["firmware=4.2.1 + nic=cx6", "feed=east-7", "version=25.0-rc1", "rack=west/r02/k14"]
}

// Compares the whole ranking, and then those of the leftovers as the first suspects are chosen.
fn expect_plain_rankings(snapshot: Fleet) {
  var left = copy snapshot.machines
  for _ in 0..3 {
    conditions = rank(snapshot, left).map(each => each.condition)
    expect conditions == plain_ranking(snapshot, left)
    chosen = conditions.first() else return
    left.retain(machine => not chosen.matches(machine))
  }
}

test "the ranking is what a plain search finds, in a crowd with many ties" (
  first: Server,
  others: List<Server>,
) {
  set_time_limit(120s)
  expect_plain_rankings(fleet_of(crowd_of([first] + others.first_items(11))))
}

// Generated lists seldom have a suspect that's close to a limit. These fleets have up to three
// overlapping faults of any strength, and so they have many.
fn faulty_fleet(seed: u64) -> Fleet {
  var rng = random.new(seed)
  faults = List.filled_by(1 + rng.below(3), _ => {
    (List.filled_by(1 + rng.below(2), _ => (rng.below(5), rng.below(3))), 0.3 + 0.7 * rng.float())
  })

  var servers = List<Server>()
  for _ in 0..10 + rng.below(20) {
    values = List.filled_by(5, _ => samples.Few(rng.below(3)))
    var chance = 0.03
    for (causes, strength) in faults {
      if causes.all(((attribute, value)) => values[attribute] == value) {
        chance = max(chance, strength)
      }
    }

    [building, row, rack, feed, version] = values else panic("there are five")
    for _ in 0..1 + rng.below(25) {
      health: Health = if rng.chance(0.1) {
        :silent
      } else if rng.chance(chance) {
        :sick
      } else {
        :healthy
      }

      servers.push(Server { health, building, row, rack, feed, version })
    }
  }

  fleet_of(servers)
}

test "the ranking is what a plain search finds, in a fleet with overlapping faults" (seed: u64) {
  set_time_limit(120s)
  expect_plain_rankings(faulty_fleet(seed))
}

// Only x=bad and y=bad affect a machine's health, and either may be inside the other. Each batch
// has exactly its rate of sickness, so there's no luck in it. The values of z may overlap anything.
fn fleet_with_two_causes(edit rng: random.Rng) -> Fleet {
  (x_tenths, y_tenths, usual_tenths) = (1 + rng.below(10), 1 + rng.below(10), rng.below(2))
  var batches: List<Batch> = [
    Batch { values: "ok,ok,p", sick: usual_tenths, healthy: 10 - usual_tenths },
  ]

  kinds: List<(Str, Str, Int)> = [
    ("ok,ok,p", "ok,ok,q", usual_tenths),
    ("bad,ok,p", "bad,ok,q", x_tenths),
    ("ok,bad,p", "ok,bad,q", y_tenths),
    ("bad,bad,p", "bad,bad,q", max(x_tenths, y_tenths)),
  ]

  for (with_p, with_q, tenths) in kinds {
    for values in [with_p, with_q] {
      tens = [0, 0, 1, 3, 10, 40][rng.below(6)]
      batches.push(Batch { values, sick: tens * tenths, healthy: tens * (10 - tenths) })
    }
  }

  fleet_of_batches(batches)
}

test "once the real causes are listed, nothing follows that the snapshot tells from the best" (
  seed: u64,
) {
  set_time_limit(120s)
  var rng = random.new(seed)
  for _ in 0..10 {
    snapshot = fleet_with_two_causes(edit rng)
    suspects = rank(snapshot, snapshot.machines)
    g_statistics = suspects.map(each => {
      members = snapshot.machines.filter(machine => each.condition.matches(machine))
      2.0 * plain_weight(members, snapshot.machines)
    })

    var unlisted = snapshot.features.count(feature => feature.value == "bad")
    for place, each in suspects {
      if unlisted == 0 { expect g_statistics[0] - g_statistics[place] <= 10.0 }
      if each.condition.describe(snapshot) is "x=bad" | "y=bad" { unlisted -= 1 }
    }
  }
}

fn rounded(count: F64) -> Size {
  count.round().to_int(0, 1_000_000) else panic("it's a count")
}

fn numbered(name: Str, count: Size) -> List<Text> { List.filled_by(count, at => "{name}{at}") }

// Returns each way to answer this many questions, with all false first.
fn combinations(count: Size) -> List<List<Bool>> {
  List.filled_by(1 << count, bits => List.filled_by(count, at => (bits >> at) % 2 == 1))
}

// Each cause is on the share `reach` of the machines, and adds to their rate of sickness. The
// innocent attributes do nothing, but go with the weakest cause. Among machines with the same
// causes, those with no innocent attribute stray from the rate by up to `luck` standard deviations,
// which evens out over the fleet.
fn fleet_with_causes(
  edit rng: random.Rng,
  causes: Size,
  reach: F64,
  innocents: Size,
  luck: F64,
) -> Fleet {
  strengths = List.filled_by(causes, _ => 0.08 + 0.06 * rng.float()).sorted()
  usual_share = 0.5 + 0.35 * rng.float()
  var batches = List<Batch>(), strayed = 0.0
  for bad in combinations(causes) {
    rate = 0.02 + List.filled_by(causes, at => if bad[at] { strengths[at] } else { 0.0 }).sum()
    share = if bad[0] { 0.95 } else { usual_share }
    var owed = 0.0
    for at, others in combinations(innocents) {
      var size = 25_600.0
      for has in bad {
        size *= if has { reach } else { 1.0 - reach }
      }

      for has in others {
        size = (size * if has { share } else { 1.0 - share }).round()
      }

      variance = if at == 0 { size * rate * (1.0 - rate) * share } else { 0.0 }
      distance = min(luck * rng.float() * variance.sqrt(), variance)
      stray = if strayed > 0.0 { -distance } else { distance }
      sick = rounded(size * rate + owed + stray)
      owed += size * rate - F64(sick)
      strayed += stray
      values = (bad + others).map(has => "{has}").join(",")
      batches.push(Batch { values, sick, healthy: rounded(size) - sick })
    }
  }

  fleet_of_batches(batches, (numbered("cause", causes) + numbered("innocent", innocents)).join(","))
}

test "luck that evens out puts nothing after the real causes, however many they are" (seed: u64) {
  set_time_limit(120s)
  var rng = random.new(seed)
  causes = 2 + rng.below(5)
  suspects = ranked(fleet_with_causes(edit rng, causes, reach: 0.5, innocents: 1, luck: 2.0))
  before_last = suspects[..suspects.size - 1]
  expect not numbered("cause", causes).all(name => before_last.has("{name}=true"))
}

fn batch_at(values: Str, size: Size, rate: F64) -> Batch {
  sick = rounded(F64(size) * rate)
  Batch { values, sick, healthy: size - sick }
}

// Every version has the same share of bad disks, so none of their G comes from an overlap. They may
// do harm in only some versions, so they may be listed in a pair.
test "a clear cause that overlaps nothing is listed, however it's divided" (seed: u64) {
  set_time_limit(120s)
  var rng = random.new(seed), batches = List<Batch>()
  bad_disks = 20 + rng.below(80)
  for version in 0..2 + rng.below(7) {
    rate = if version == 0 { 0.01 } else { 0.2 + 0.01 * rng.float() }
    factor = if rng.chance(0.2) { 1.0 } else { 1.5 + 0.5 * rng.float() }
    batches.push(batch_at("{version},bad", bad_disks, rate * factor))
    batches.push(batch_at("{version},good", 5000, rate))
  }

  snapshot = fleet_of_batches(batches, "version,disk")
  if plain_g(snapshot, "disk=bad") >= 15.0 {
    expect ranked(snapshot).any(name => name.contains("disk=bad"))
  }
}

// Returns the suspects that aren't the best or its rivals.
fn after_rivals(snapshot: Fleet) -> List<Text> {
  suspects = rank(snapshot, snapshot.machines)
  g_statistics = suspects.map(each => 2.0 * evidence.weigh(each.matching, each.among))
  rivals = g_statistics.count(g => g >= g_statistics[0] - 10.0)
  suspects[rivals..].map(each => each.condition.describe(snapshot))
}

// The innocent pairs could fill the list before the weakest cause's turn.
test "all of the real causes are listed, and nothing else but the best and its rivals" (seed: u64) {
  set_time_limit(120s)
  var rng = random.new(seed)
  causes = numbered("cause", 2 + rng.below(5)).map(name => "{name}=true")
  innocents = 1 + rng.below(3)
  reach = each(0.2, 0.5)
  snapshot = fleet_with_causes(edit rng, causes.size, reach, innocents, luck: 0.0)
  suspects = ranked(snapshot)
  if reach == 0.5 and causes.size >= 5 {
    // Such broad causes are stronger in pairs, and their ten or more pairs may stand in for them.
    expect suspects.size == 9 or causes.all(cause => suspects.any(name => name.contains(cause)))
    return
  }

  expect Set.of(suspects).has_all(Set.of(causes))
  expect after_rivals(snapshot).filter(name => not causes.has(name)) == []
}

test "a pair of two listed causes is listed just if they're worse together than their sum" (
  seed: u64,
) {
  set_time_limit(120s)
  var rng = random.new(seed)
  (x_rate, y_rate) = (0.1 + 0.3 * rng.float(), 0.03 + 0.03 * rng.float())
  (extra, expected) = each((0.0, "x=bad, y=bad"), (0.4, "x=bad, x=bad + y=bad, y=bad"))
  kinds: List<(Str, Size, F64)> = [
    ("bad,bad", 2000, x_rate + y_rate + extra),
    ("bad,ok", 6000, x_rate),
    ("ok,bad", 6000, y_rate),
    ("ok,ok", 18_000, 0.0),
  ]

  snapshot = fleet_of_batches(kinds.flat_map(((values, size, rate)) => {
    [batch_at("{values},ok", size, rate), batch_at("{values},worst", size / 5, 1.0)]
  }))

  expect after_rivals(snapshot).sorted().join(", ") == expected
}

test "any number of bad values inside a broad one are listed, just if they're to blame" (
  seed: u64,
) {
  set_time_limit(120s)
  var rng = random.new(seed)
  (count, rate, is_linux_bad) = (2 + rng.below(11), 0.4 + 0.4 * rng.float(), each(false, true))
  versions = numbered("v", count)
  bad = versions.map(name => batch_at("{name},linux", 500 + rng.below(1500), rate))
  good = [
    batch_at("old,linux", 60 + rng.below(200), if is_linux_bad { rate } else { 0.0 }),
    batch_at("old,bsd", 800 * count, 0.0),
  ]

  suspects = ranked(fleet_of_batches(bad + good, "version,os"))
  expect suspects[0] == "os=linux"
    and suspects[1..].all(name => versions.has(name.trim_prefix("version=")))
  expect suspects.size == if is_linux_bad { 1 } else { min(1 + count, 9) }
}

// Luck decides which racks stand out, so those that don't are healthier than a fair sample.
test "the unluckiest racks of a failed building are seldom listed after it" {
  set_time_limit(120s)
  var false_alarms = 0
  for seed in 0..40 {
    var rng = random.new(seed)
    var batches: List<Batch> = [Batch { values: "ok,all,-", healthy: 24_000 }]
    for rack in 0..200 {
      sick = List.filled_by(40, _ => rng.chance(0.5)).count(is_sick => is_sick)
      batches.push(Batch { values: "failed,{rack},-", sick, healthy: 40 - sick })
    }

    if ranked_batches(batches) != ["x=failed"] { false_alarms += 1 }
  }

  expect false_alarms <= 1
}
