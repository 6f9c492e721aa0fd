// Ranks generated fleets whose real causes are known, and expects those and nothing innocent.
import random
import ./evidence
import ./fleet { Fleet }
import ./plain_ranking { plain_g, plain_weight }
import ./ranking { rank, ranked, ranked_batches }
import ./samples { Batch, fleet_of_batches, numbered, parsed }

fn rounded(count: F64) -> Size {
  count.round().to_int(0, 1_000_000) else panic("it's a count")
}

fn batch_at(values: Str, size: Size, rate: F64) -> Batch {
  sick = rounded(F64(size) * rate)
  Batch { values, sick, healthy: size - sick }
}

// Returns each way to answer this many questions, with all false first.
fn combinations(count: Size) -> List<List<Bool>> {
  List.filled_by(1 << count, bits => List.filled_by(count, at => (bits >> at) % 2 == 1))
}

// Each cause is on the share `reach` of the machines, and adds to their rate of sickness. The
// innocent attributes do nothing, but go with the weakest cause. Among machines with the same
// causes, those with no innocent attribute stray from the rate by up to `luck` standard deviations,
// which evens out over the fleet.
fn fleet_with_causes(
  edit rng: random.Rng,
  causes: Size,
  reach: F64,
  innocents: Size,
  luck: F64,
) -> Fleet {
  strengths = List.filled_by(causes, _ => 0.08 + 0.06 * rng.float()).sorted()
  usual_share = 0.5 + 0.35 * rng.float()
  var batches = List<Batch>(), strayed = 0.0
  for bad in combinations(causes) {
    rate = 0.02 + List.filled_by(causes, at => if bad[at] { strengths[at] } else { 0.0 }).sum()
    share = if bad[0] { 0.95 } else { usual_share }
    var owed = 0.0
    for at, others in combinations(innocents) {
      var size = 25_600.0
      for has in bad {
        size *= if has { reach } else { 1.0 - reach }
      }

      for has in others {
        size = (size * if has { share } else { 1.0 - share }).round()
      }

      variance = if at == 0 { size * rate * (1.0 - rate) * share } else { 0.0 }
      distance = min(luck * rng.float() * variance.sqrt(), variance)
      stray = if strayed > 0.0 { -distance } else { distance }
      sick = rounded(size * rate + owed + stray)
      owed += size * rate - F64(sick)
      strayed += stray
      values = (bad + others).map(has => "{has}").join(",")
      batches.push(Batch { values, sick, healthy: rounded(size) - sick })
    }
  }

  fleet_of_batches(batches, (numbered("cause", causes) + numbered("innocent", innocents)).join(","))
}

// Only x=bad and y=bad affect a machine's health, and either may be inside the other. Each batch
// has exactly its rate of sickness, so there's no luck in it. The values of z may overlap anything.
fn fleet_with_two_causes(edit rng: random.Rng) -> Fleet {
  (x_tenths, y_tenths, usual_tenths) = (1 + rng.below(10), 1 + rng.below(10), rng.below(2))
  var batches: List<Batch> = [
    Batch { values: "ok,ok,p", sick: usual_tenths, healthy: 10 - usual_tenths },
  ]

  kinds: List<(Str, Str, Int)> = [
    ("ok,ok,p", "ok,ok,q", usual_tenths),
    ("bad,ok,p", "bad,ok,q", x_tenths),
    ("ok,bad,p", "ok,bad,q", y_tenths),
    ("bad,bad,p", "bad,bad,q", max(x_tenths, y_tenths)),
  ]

  for (with_p, with_q, tenths) in kinds {
    for values in [with_p, with_q] {
      tens = [0, 0, 1, 3, 10, 40][rng.below(6)]
      batches.push(Batch { values, sick: tens * tenths, healthy: tens * (10 - tenths) })
    }
  }

  fleet_of_batches(batches)
}

// Returns the suspects that aren't the best or its rivals.
fn after_rivals(snapshot: Fleet) -> List<Text> {
  suspects = rank(snapshot, snapshot.machines)
  g_statistics = suspects.map(each => 2.0 * evidence.weigh(each.matching, each.among))
  rivals = g_statistics.count(g => g >= g_statistics[0] - 10.0)
  suspects[rivals..].map(each => each.condition.describe(snapshot))
}

test "sickness that strikes at random is seldom explained" {
  set_time_limit(120s)
  var false_alarms = 0
  for seed in 0..100 {
    var rng = random.new(seed), text = "machine,health,building,row,rack,feed,version,os\n"
    for at in 0..1000 {
      word = if rng.chance(0.03) { "sick" } else { "ok" }
      os = if rng.chance(0.95) { "linux" } else { "bsd" }
      text.add("{at},{word},{at / 500},{at / 100},{at / 10},{at / 10 % 7},{rng.below(4)},{os}\n")
    }

    if not ranked(parsed(text)).is_empty() { false_alarms += 1 }
  }

  expect false_alarms <= 5
}

// Luck decides which racks stand out, so those that don't are healthier than a fair sample.
test "the unluckiest racks of a failed building are seldom listed after it" {
  set_time_limit(120s)
  var false_alarms = 0
  for seed in 0..40 {
    var rng = random.new(seed)
    var batches: List<Batch> = [Batch { values: "ok,all,-", healthy: 24_000 }]
    for rack in 0..200 {
      sick = List.filled_by(40, _ => rng.chance(0.5)).count(is_sick => is_sick)
      batches.push(Batch { values: "failed,{rack},-", sick, healthy: 40 - sick })
    }

    if ranked_batches(batches) != ["x=failed"] { false_alarms += 1 }
  }

  expect false_alarms <= 1
}

test "luck that evens out puts nothing after the real causes, however many they are" (seed: u64) {
  set_time_limit(120s)
  var rng = random.new(seed)
  causes = 2 + rng.below(5)
  suspects = ranked(fleet_with_causes(edit rng, causes, reach: 0.5, innocents: 1, luck: 2.0))
  before_last = suspects[..suspects.size - 1]
  expect not numbered("cause", causes).all(name => before_last.has("{name}=true"))
}

test "once the real causes are listed, nothing follows that the snapshot tells from the best" (
  seed: u64,
) {
  set_time_limit(120s)
  var rng = random.new(seed)
  for _ in 0..10 {
    snapshot = fleet_with_two_causes(edit rng)
    suspects = rank(snapshot, snapshot.machines)
    g_statistics = suspects.map(each => {
      members = snapshot.machines.filter(machine => each.condition.matches(machine))
      2.0 * plain_weight(members, snapshot.machines)
    })

    var unlisted = snapshot.features.count(feature => feature.value == "bad")
    for place, each in suspects {
      if unlisted == 0 { expect g_statistics[0] - g_statistics[place] <= 10.0 }
      if each.condition.describe(snapshot) is "x=bad" | "y=bad" { unlisted -= 1 }
    }
  }
}

// The innocent pairs could fill the list before the weakest cause's turn.
test "all of the real causes are listed, and nothing else but the best and its rivals" (seed: u64) {
  set_time_limit(120s)
  var rng = random.new(seed)
  causes = numbered("cause", 2 + rng.below(5)).map(name => "{name}=true")
  innocents = 1 + rng.below(3)
  reach = each(0.2, 0.5)
  snapshot = fleet_with_causes(edit rng, causes.size, reach, innocents, luck: 0.0)
  suspects = ranked(snapshot)
  if reach == 0.5 and causes.size >= 5 {
    // Such broad causes are stronger in pairs, and their ten or more pairs may stand in for them.
    expect suspects.size == 9 or causes.all(cause => suspects.any(name => name.contains(cause)))
    return
  }

  expect Set.of(suspects).has_all(Set.of(causes))
  expect after_rivals(snapshot).filter(name => not causes.has(name)) == []
}

// Every version has the same share of bad disks, so none of their G comes from an overlap. They may
// do harm in only some versions, so they may be listed in a pair.
test "a clear cause that overlaps nothing is listed, however it's divided" (seed: u64) {
  set_time_limit(120s)
  var rng = random.new(seed), batches = List<Batch>()
  bad_disks = 20 + rng.below(80)
  for version in 0..2 + rng.below(7) {
    rate = if version == 0 { 0.01 } else { 0.2 + 0.01 * rng.float() }
    factor = if rng.chance(0.2) { 1.0 } else { 1.5 + 0.5 * rng.float() }
    batches.push(batch_at("{version},bad", bad_disks, rate * factor))
    batches.push(batch_at("{version},good", 5000, rate))
  }

  snapshot = fleet_of_batches(batches, "version,disk")
  if plain_g(snapshot, "disk=bad") >= 15.0 {
    expect ranked(snapshot).any(name => name.contains("disk=bad"))
  }
}

test "a pair of two listed causes is listed just if they're worse together than their sum" (
  seed: u64,
) {
  set_time_limit(120s)
  var rng = random.new(seed)
  (x_rate, y_rate) = (0.1 + 0.3 * rng.float(), 0.03 + 0.03 * rng.float())
  (extra, expected) = each((0.0, "x=bad, y=bad"), (0.4, "x=bad, x=bad + y=bad, y=bad"))
  kinds: List<(Str, Size, F64)> = [
    ("bad,bad", 2000, x_rate + y_rate + extra),
    ("bad,ok", 6000, x_rate),
    ("ok,bad", 6000, y_rate),
    ("ok,ok", 18_000, 0.0),
  ]

  snapshot = fleet_of_batches(kinds.flat_map(((values, size, rate)) => {
    [batch_at("{values},ok", size, rate), batch_at("{values},worst", size / 5, 1.0)]
  }))

  expect after_rivals(snapshot).sorted().join(", ") == expected
}

test "any number of bad values inside a broad one are listed, just if they're to blame" (
  seed: u64,
) {
  set_time_limit(120s)
  var rng = random.new(seed)
  (count, rate, is_linux_bad) = (2 + rng.below(11), 0.4 + 0.4 * rng.float(), each(false, true))
  versions = numbered("v", count)
  bad = versions.map(name => batch_at("{name},linux", 500 + rng.below(1500), rate))
  good = [
    batch_at("old,linux", 60 + rng.below(200), if is_linux_bad { rate } else { 0.0 }),
    batch_at("old,bsd", 800 * count, 0.0),
  ]

  suspects = ranked(fleet_of_batches(bad + good, "version,os"))
  expect suspects[0] == "os=linux"
    and suspects[1..].all(name => versions.has(name.trim_prefix("version=")))
  expect suspects.size == if is_linux_bad { 1 } else { min(1 + count, 9) }
}
