// Times i, o and x on 100,000 machines, where half of the fleet is in one block.
import /src/app { App }
import /src/snapshot

const machines = 100_000

// This compares two times, so that it doesn't depend on how fast the computer is. A release does a
// choice's work, so the factor is only room for noise.
const most_slowdown = 2

// The first rack has failed. Elsewhere it takes the new kernel and card x, and v2 makes it worse.
fn fleet_text() -> Text {
  var text = "machine,health,building,row,rack,kernel,nic,version\n"
  for at in 0..machines {
    (is_new, is_x, is_v2) = (at % 3 > 0, at / 3 % 4 > 0, at / 12 % 2 > 0)
    percent = if is_v2 { 60 } else { 30 }
    is_sick = at < 48 or (is_new and is_x and at / 24 * 37 % 100 < percent)
    word = if is_sick { "sick" } else { "ok" }
    text.add("m{at},{word},b,r,k{at / 48},{is_new},{is_x},{is_v2}\n")
  }

  text
}

// Does this to the app, and returns the quickest of five tries, since other scripts may be running.
fn time_of(edit state: App, action: fn(edit App)) -> Duration {
  before = copy state
  var quickest = 1h
  for _ in 0..5 {
    state = before
    start = Clock.monotonic()
    action(edit state)
    quickest = min(quickest, Clock.monotonic() - start)
  }

  if state.inquiry == before.inquiry { panic("a key did nothing") }
  quickest
}

fn main() {
  var state = App.new(snapshot.parse(fleet_text()) catch problem { panic("{problem}") })

  // A ranking's time goes by its number of machines, and this choice leaves nearly all of them.
  rack = state.inquiry.suspects.find_where(each => each.matching.total() == 48)
    else panic("the failed rack isn't a suspect")
  choice = time_of(edit state, (edit tried) => tried.explain(rack))
  state.undo()
  state.explain(0)
  while state.wall.section_at(state.position()) != :block(0) { state.select_next_sick(:forward) }
  inside = time_of(edit state, (edit tried) => tried.look_inside())
  outward = time_of(edit state, (edit tried) => tried.look_outward())
  state.look_inside()
  state.explain(0)
  release = time_of(edit state, (edit tried) => tried.release())
  Console.print("a choice takes {choice}, i {inside}, o {outward} and x {release}")
  if max(max(inside, outward), release) > choice * most_slowdown { panic("a key takes too long") }
}
