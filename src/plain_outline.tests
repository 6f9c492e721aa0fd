// A slow, plain version of the blocks, which is a tree and follows the rules word for word. Keep it
// apart from the code that it checks.
import ./fleet { Fleet, Machine }
import ./suspect { Condition }

// A block's number, such as [1, 2] for #1.2. The empty one stands for the leftovers.
pub type Number = List<Size>

pub data Node { condition: Condition, inner: List<Node> = [], is_released: Bool = false }

pub data PlainOutline {
  outermost: List<Node> = [],
  ranked: Number = [],
  // The first two fields, as they were before each choice or release.
  earlier: List<(List<Node>, Number)> = [],
}

pub fn meets(machine: Machine, condition: Condition) -> Bool {
  Set.of(machine.features).has_all(Set.of([condition.first, condition.second else condition.first]))
}

pub fn label_of(number: [Size]) -> Text {
  var text = ""
  for part in number {
    text.add(if text.is_empty() { "#{part}" } else { ".{part}" })
  }

  text
}

// A machine enters the first block whose attributes it has, and stays if no inner block takes it.
// But it leaves a released block, and tries the ones after that.
fn home_among(nodes: [Node], machine: Machine) -> Number {
  for at, node in nodes {
    if not meets(machine, node.condition) { continue }
    inside = home_among(node.inner, machine)
    if not inside.is_empty() or not node.is_released { return [at + 1] + inside }
  }

  []
}

pub fn PlainOutline.home_of(self, machine: Machine) -> Number { home_among(@outermost, machine) }

pub fn PlainOutline.own_machines(self, number: [Size], snapshot: Fleet) -> List<Machine> {
  snapshot.machines.filter(machine => @home_of(machine) == number)
}

pub fn PlainOutline.look_at(edit self, machine: Machine) { @ranked = @home_of(machine) }

fn node_at(nodes: [Node], number: [Size]) -> read Node {
  node = nodes[number[0] - 1]
  if number.size == 1 { node } else { node_at(node.inner, number[1..]) }
}

fn change_at(edit nodes: List<Node>, number: [Size], change: fn(edit Node)) {
  edit node = nodes[number[0] - 1]
  if number.size == 1 { change(edit node) } else { change_at(edit node.inner, number[1..], change) }
}

pub fn PlainOutline.look_outward(edit self) {
  _ = @ranked.pop()
  while not @ranked.is_empty() and node_at(@outermost, @ranked).is_released { _ = @ranked.pop() }
}

pub fn PlainOutline.choose(edit self, condition: Condition) {
  @earlier.push((@outermost, @ranked))
  if @ranked.is_empty() {
    @outermost.push(Node { condition })
  } else {
    change_at(edit @outermost, @ranked, (edit node) => node.inner.push(Node { condition }))
  }
}

pub fn PlainOutline.release(edit self) {
  if @ranked.is_empty() or node_at(@outermost, @ranked).inner.is_empty() { return }
  @earlier.push((@outermost, @ranked))
  change_at(edit @outermost, @ranked, (edit node) => { node.is_released = true })
  @look_outward()
}

pub fn PlainOutline.undo(edit self) {
  (outermost, ranked) = @earlier.pop() else return
  @outermost = outermost
  @ranked = ranked
}

fn tiles_among(nodes: [Node], outer: Number, snapshot: Fleet) -> List<(Number, Text)> {
  var tiles = List<(Number, Text)>()
  for at, node in nodes {
    number: Number = outer + [at + 1]
    name = "{label_of(number)} {node.condition.describe(snapshot)}"
    tiles += tiles_among(node.inner, number, snapshot)
    if node.is_released { continue }
    tiles.push((number, if node.inner.is_empty() { name } else { "rest of {name}" }))
  }

  tiles
}

// Returns the number and the name of each block's tile, in order.
pub fn PlainOutline.tiles(self, snapshot: Fleet) -> List<(Number, Text)> {
  tiles_among(@outermost, [], snapshot)
}
