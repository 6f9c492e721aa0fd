// A slow, plain version of the blocks, which is a tree and follows the rules word for word. Keep it
// apart from the code that it checks.
import ./fleet { Fleet, Machine }
import ./suspect { Condition }

// A block's number, such as [1, 2] for #1.2. The empty one stands for the leftovers.
pub type Number = List<Size>

pub data Node { condition: Condition, inner: List<Node> = [] }

pub data PlainOutline { outermost: List<Node> = [], ranked: Number = [] }

pub fn meets(machine: Machine, condition: Condition) -> Bool {
  Set.of(machine.features).has_all(Set.of([condition.first, condition.second else condition.first]))
}

pub fn label_of(number: [Size]) -> Text {
  var text = ""
  for part in number {
    text.add(if text.is_empty() { "#{part}" } else { ".{part}" })
  }

  text
}

// A machine enters the first block whose attributes it has, and stays if no inner block takes it.
fn home_among(nodes: [Node], machine: Machine) -> Number {
  for at, node in nodes {
    if meets(machine, node.condition) { return [at + 1] + home_among(node.inner, machine) }
  }

  []
}

pub fn PlainOutline.home_of(self, machine: Machine) -> Number { home_among(@outermost, machine) }

pub fn PlainOutline.look_at(edit self, machine: Machine) { @ranked = @home_of(machine) }

pub fn PlainOutline.look_outward(edit self) { _ = @ranked.pop() }

fn add_inside(edit nodes: List<Node>, number: [Size], condition: Condition) {
  if number.is_empty() {
    nodes.push(Node { condition })
  } else {
    add_inside(edit nodes[number[0] - 1].inner, number[1..], condition)
  }
}

pub fn PlainOutline.choose(edit self, condition: Condition) {
  add_inside(edit @outermost, @ranked, condition)
}

fn tiles_among(nodes: [Node], outer: Number, snapshot: Fleet) -> List<(Number, Text)> {
  var tiles = List<(Number, Text)>()
  for at, node in nodes {
    number: Number = outer + [at + 1]
    name = "{label_of(number)} {node.condition.describe(snapshot)}"
    tiles += tiles_among(node.inner, number, snapshot)
    tiles.push((number, if node.inner.is_empty() { name } else { "rest of {name}" }))
  }

  tiles
}

// Returns the number and the name of each block's tile, in order.
pub fn PlainOutline.tiles(self, snapshot: Fleet) -> List<(Number, Text)> {
  tiles_among(@outermost, [], snapshot)
}
