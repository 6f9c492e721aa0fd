// Times the ranking of 100,000 machines with more causes than the list has room for. Each is on
// most of the fleet, so they and their pairs could go on replacing each other for many rounds.
import random
import /src/lineup
import /src/ranking
import /src/snapshot

const machines = 100_000
const columns = 12

// This compares two times, so that it doesn't depend on how fast the computer is.
const most_slowdown = 10

// Returns the quickest of three runs, since other scripts may be running.
fn time_to_rank(causes: Size) -> Duration {
  var rng = random.new(0), text = "machine,health,building,row,rack"
  for column in 0..columns { text.add(",c{column}") }
  for at in 0..machines {
    bad = List.filled_by(columns, _ => rng.chance(0.8))
    is_sick = rng.float() < F64(bad[..causes].count(is_bad => is_bad)) / F64(columns)
    text.add("\nm{at},{if is_sick { "sick" } else { "ok" }},b,r,k")
    for is_bad in bad { text.add(",{is_bad}") }
  }

  fleet = snapshot.parse(text) catch problem { panic("{problem}") }
  var quickest = 1h
  for _ in 0..3 {
    start = Clock.monotonic()
    suspects = ranking.rank(fleet, fleet.machines)
    quickest = min(quickest, Clock.monotonic() - start)
    if suspects.size != min(causes, lineup.max_suspects) { panic("it listed {suspects.size}") }
  }

  quickest
}

fn main() {
  (one, many) = (time_to_rank(1), time_to_rank(columns))
  Console.print("{one} with one cause, and {many} with many")
  if many > one * most_slowdown { panic("the list takes too long to settle") }
}
