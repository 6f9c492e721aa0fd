// Reads a snapshot, which is CSV with a header and then a line for each machine.
import csv
import ./fleet { AttributeId, Feature, Fleet, Machine }
import ./health { Health }

pub type Problem =
  | bad_csv(csv.ParseError)
  | unnamed_column
  | missing_column(Text)
  | unnamed_machine(line: Size)
  | repeated_machine(line: Size, name: Text, first_line: Size)
  | unknown_health(line: Size, word: Text)
  | no_machines

pub Problem is Shown {
  fn text(self) -> LogLine {
    match self {
      :bad_csv(error) => "{error}"
      :unnamed_column => "a column has no name"
      :missing_column(name) => "there's no column named {name}"
      :unnamed_machine(line) => "line {line}: the machine has no name"
      :repeated_machine(line, name, first) => "line {line}: {name} is already on line {first}"
      :unknown_health(line, word) => "line {line}: health is {word}, not healthy, sick or silent"
      :no_machines => "it lists no machines"
    }
  }
}

const location_columns: List<Text> = ["building", "row", "rack"]

// A machine as the file gives it, with a value for each attribute.
type Record { name: Text, health: Health, values: List<Text> }

pub fn parse(text: Str) -> Fleet fails Problem {
  (attributes, records) = read_records(text) catch csv.ParseError(error) {
    fail Problem.bad_csv(error)
  }

  if records.is_empty() { fail Problem.no_machines }
  var features = List<Feature>()
  var machines = records.map(record => {
    Machine { name: record.name, health: record.health, features: [] }
  })

  for attribute in 0..attributes.size {
    number_values(records, attribute, edit features, edit machines)
  }

  slot = attributes.find("slot") else fleet.rack
  machines.sort_by(machine => {
    (machine.features[fleet.rack], machine.features[slot], natural_key(machine.name))
  })

  Fleet { attributes, features, machines }
}

// Returns the attributes' names, with the location first, and the machines in the file's order.
fn read_records(text: Str) -> (List<Text>, List<Record>) {
  var reader = csv.named_reader(text, ',')
  reader.rename_columns(name => name.trim().lower_ascii())
  if reader.names.has("") { fail Problem.unnamed_column }

  name_column = find_column(reader.names, "machine")
  health_column = find_column(reader.names, "health")
  attributes = location_columns + reader.names.filter(name => {
    name != "machine" and name != "health" and not location_columns.has(name)
  })

  columns = attributes.map(name => find_column(reader.names, name))

  var records = List<Record>(), first_lines = Map<Text, Size>()
  while reader.next() {
    name = reader.row[name_column].trim()
    if name.is_empty() { fail Problem.unnamed_machine(reader.line) }
    if first_lines.get(name) is some(first) {
      fail Problem.repeated_machine(reader.line, name, first)
    }

    first_lines[name] = reader.line
    word = reader.row[health_column].trim()
    health = health_named(word.lower_ascii()) else fail Problem.unknown_health(reader.line, word)
    values: List<Text> = columns.map(column => copy reader.row[column].trim())
    records.push(Record { name, health, values })
  }

  (attributes, records)
}

fn find_column(names: [Text], name: Str) -> Size {
  names.find_where(each => each == name) else fail Problem.missing_column(name)
}

table health_named(word: Str) -> Health? {
  "healthy" or "ok"              => :healthy
  "sick" or "unhealthy"          => :sick
  "silent" or "unreported" or "" => :silent
  else                           => none
}

// Adds a feature for each value of this attribute, and gives each machine its own.
fn number_values(
  records: [Record],
  attribute: AttributeId,
  edit features: List<Feature>,
  edit machines: List<Machine>,
) {
  is_nested = attribute == fleet.row or attribute == fleet.rack
  var owners = Map<Feature, List<Size>>()
  for at, record in records {
    inside = if is_nested { machines[at].features.last() } else { none }
    feature = Feature { attribute, value: record.values[attribute], inside }
    owners.get_or_insert(feature, []).push(at)
  }

  for feature in owners.keys().sorted_by(each => (each.inside else 0, natural_key(each.value))) {
    for at in owners[feature] { machines[at].features.push(features.size) }
    features.push(feature)
  }
}

// Returns a key that sorts r9 before r10, by writing each number's length in front of it. The text
// itself settles a tie, such as r01 with r1.
fn natural_key(text: Str) -> (List<u8>, Text) {
  var key = List<u8>()
  for run in text.bytes.chunks_by(byte => byte.is_digit()) {
    if run[0].is_digit() {
      digits = run[run.skip(0, "0")..]
      key.push('0')
      key.put_be64(u64(digits.size))
      key.extend(digits)
    } else {
      key.extend(run)
    }
  }

  (key, text)
}
