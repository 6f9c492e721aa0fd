// Times the ranking of a snapshot with many columns that agree, as the packages of an image do.
// Nearly every pair of them then echoes the fault, and each of those has to be ruled out.
import random
import /src/ranking
import /src/snapshot

const machines = 20_000
const packages = 80

// This compares two times, so that it doesn't depend on how fast the computer is.
const most_slowdown = 5

// Half of the machines have the new image. They're sick this often, and the others never are.
fn fleet_text(sickness: F64) -> Text {
  var rng = random.new(1), text = "machine,health,building,row,rack,image"
  for package in 0..packages { text.add(",p{package}") }
  for at in 0..machines {
    is_new = rng.chance(0.5)
    word = if is_new and rng.chance(sickness) { "sick" } else { "ok" }
    text.add("\nm{at},{word},b,r,k{at / 40},{is_new}")
    for _ in 0..packages { text.add(",{is_new == rng.chance(0.8)}") }
  }

  text
}

// Returns the quickest of three runs, since other scripts may be running.
fn time_to_rank(sickness: F64) -> Duration {
  fleet = snapshot.parse(fleet_text(sickness)) catch problem { panic("{problem}") }
  var quickest = 1h
  for _ in 0..3 {
    start = Clock.monotonic()
    suspects = ranking.rank(fleet, fleet.machines)
    quickest = min(quickest, Clock.monotonic() - start)
    if suspects[0].condition.describe(fleet) != "image=true" { panic("the image isn't first") }
  }

  quickest
}

fn main() {
  (few_echoes, many_echoes) = (time_to_rank(0.004), time_to_rank(0.5))
  Console.print("{few_echoes} with few echoes, and {many_echoes} with many")
  if many_echoes > few_echoes * most_slowdown { panic("the echoes take too long to rule out") }
}
