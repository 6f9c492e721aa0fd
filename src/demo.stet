// A made-up snapshot, with four faults to find among the everyday failures.
import random

const buildings: List<Text> = ["north", "east", "south", "west"]
const racks_per_row = 25
const slots_per_rack = 40
const feeds_per_building = 48

// This many rows in each building make 100,000 machines.
pub const full_size_rows = 25

type Server {
  building: Str,
  row: Int,
  rack: Int,
  slot: Int,
  feed: Text,
  version: Str,
  firmware: Str,
  nic: Str,
  disk: Str,
  os: Str,
}

// Returns the same CSV every time.
pub fn snapshot(rows_per_building: Size = full_size_rows) -> Text {
  var rng = random.new(2027), serial = 0
  var text = "machine,health,building,row,rack,slot,feed,version,firmware,nic,disk,os\n"
  for building in buildings {
    for row in 1..=rows_per_building {
      for rack in 1..=racks_per_row {
        for slot in 1..=slots_per_rack {
          server = make_server(edit rng, building, row, rack, slot)
          serial += 1
          text.add("m{serial.zero_pad(6)},{server.draw_health(edit rng)},{server.cells()}\n")
        }
      }
    }
  }

  text
}

fn make_server(edit rng: random.Rng, building: Str, row: Int, rack: Int, slot: Int) -> Server {
  // Neighboring racks are on different feeds, so a feed's fault is spread over its building.
  feed = (row * racks_per_row + rack) % feeds_per_building + 1
  Server {
    building,
    row,
    rack,
    slot,
    feed: "{building}-{feed}",
    version: pick(edit rng, [("24.8", 90), ("24.9", 304), ("24.10", 600), ("25.0-rc1", 6)]),
    firmware: pick(edit rng, [("3.9.0", 250), ("4.1.7", 680), ("4.2.1", 70)]),
    nic: pick(edit rng, [("cx5", 480), ("cx6", 100), ("e810", 420)]),
    disk: pick(edit rng, [("nvme", 600), ("sata", 300), ("hdd", 100)]),
    os: pick(edit rng, [("linux", 970), ("bsd", 30)]),
  }
}

// Each choice has its chance in a thousand.
fn pick(edit rng: random.Rng, choices: [(Str, Int)]) -> Str {
  var left = rng.below(1000)
  for (choice, chance) in choices {
    if left < chance { return choice }
    left -= chance
  }

  panic("the chances add up to 1,000")
}

fn Server.chance_of_sickness(self) -> F64 {
  if @firmware == "4.2.1" and @nic == "cx6" { return 0.85 }
  if @feed == "east-7" { return 0.7 }
  if @version == "25.0-rc1" { return 0.4 }
  if @building == "west" and @row == 2 and @rack == 14 { return 0.95 }
  0.0005
}

fn Server.draw_health(self, edit rng: random.Rng) -> Str {
  has_lost_its_network = @building == "south" and @row == 3 and @rack <= 8
  if has_lost_its_network or rng.chance(0.0004) { return "" }
  if rng.chance(@chance_of_sickness()) { "sick" } else { "healthy" }
}

fn Server.cells(self) -> Text {
  location = "{@building},r{@row.zero_pad(2)},k{@rack.zero_pad(2)},{@slot}"
  "{location},{@feed},{@version},{@firmware},{@nic},{@disk},{@os}"
}
