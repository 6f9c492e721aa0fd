import ./health { Tally }
import ./viewer { Viewer }

const header = "machine,health,building,row,rack"

fn names_in(text: Str) -> List<Text> { parse(text).machines.map(machine => machine.name) }

fn refusal(text: Str) -> Text {
  _ = parse(text) catch problem { return "{problem}" }
  "accepted"
}

test "columns can come in any order, and the extra ones are attributes" {
  parsed =
    parse("\u{feff}Feed, Rack ,health,row,machine,building\r\n\"A, west\",k1,OK,r1, m1 ,b\r\n")
  expect parsed.attributes == ["building", "row", "rack", "feed"]
  expect parsed.machines[0].name == "m1" and parsed.machines[0].health == :healthy
  expect parsed.machines[0].features.map(id => parsed.full_name(id))
    == ["b", "b/r1", "b/r1/k1", "A, west"]
}

test "a machine with no health didn't report, and is neither healthy nor sick" {
  words = ["healthy", "ok", "sick", "", "silent", "unreported", "Unhealthy"]
  var text: Text = header
  for at, word in words { text.add("\nm{at},{word},b,r,k") }
  expect fleet.tally(parse(text).machines) == Tally { healthy: 2, sick: 2, silent: 3 }
}

test "a snapshot that's cut short in its last cell opens, with that machine silent" {
  viewer = Viewer(parse("machine,building,row,rack,health\na,b,r,k,sick\nc,b,r,k,"))
  expect viewer.after("").title().starts_with("2 machines  1 sick  0 healthy  1 silent")
}

test "machines are put in order of location, with numbers by their value" {
  expect names_in("{header}\na,ok,b10,r1,k1\nb,ok,b9,r2,k1\nc,ok,b9,r1,k10\nd,ok,b9,r1,k02")
    == ["d", "c", "b", "a"]
  expect names_in("{header}\nm10,ok,b,r,k\nm9,ok,b,r,k\nm09,ok,b,r,k") == ["m09", "m9", "m10"]
  expect names_in("{header},slot\na,ok,b,r,k,10\nb,ok,b,r,k,2") == ["b", "a"]
}

test "racks that only share a name are different racks" {
  parsed = parse("{header}\na,ok,x,r,k\nb,ok,y,r,k\nc,ok,x/r,k,k\nd,ok,x,r/k,k")
  expect Set.of(parsed.machines.map(machine => machine.features[fleet.rack])).size == 4
}

test "an empty cell is a value of its own" {
  parsed = parse("{header},feed\na,ok,b,r,k,")
  expect parsed.full_name(parsed.machines[0].features[3]) == "(blank)"
}

test "a snapshot that can't be trusted is refused, with the reason" {
  expect refusal("") == "there's no column named machine"
  expect refusal("machine,health,building,row") == "there's no column named rack"
  expect refusal("{header},") == "a column has no name"
  expect refusal(header) == "it lists no machines"
  expect refusal("{header}\n ,ok,b,r,k") == "line 2: the machine has no name"
  expect refusal("{header}\na,ok,b,r,k\na,sick,b,r,j") == "line 3: a is already on line 2"
  expect refusal("{header}\na,meh,b,r,k") == "line 2: health is meh, not healthy, sick or silent"
  expect parse("{header}\na,ok,b,r") fails :bad_csv(csv.ParseError { line: 2, .. })
  expect parse("{header},Rack\na,ok,b,r,k,k") fails :bad_csv(_)
}

test "a space is ignored inside a cell's quotes, and refused outside them" {
  expect names_in("{header}\n\" a \",ok,b,r,k") == ["a"]
  expect parse("{header}\na,ok,b,r,{each(" \"k\"", "\"k\" ")}") fails :bad_csv(_)
}

test "every line becomes one machine, with its own values" (lines: List<(Health, Text, Text)>) {
  if lines.is_empty() { return }
  var writer = csv.Writer.for_programs(',')
  writer.write_row(["machine", "health", "building", "row", "rack", "feed"])
  for at, (health, rack, feed) in lines {
    writer.write_row(["{at}", health.name, "b", "r", rack, feed])
  }

  parsed = parse(writer.take_text())
  expect parsed.machines.size == lines.size
  for at, (health, rack, feed) in lines {
    machine = parsed.machines.first_where(each => each.name == "{at}") else panic("{at} is lost")
    expect machine.health == health
    expect machine.features.map(id => parsed.features[id].value)
      == ["b", "r", copy rack.trim(), copy feed.trim()]
  }
}
