// A block of machines, which was gathered by choosing a suspect. Blocks may be inside each other,
// but they're kept in one list, in the order of their tiles: each follows its inner blocks. A
// machine's owner is then simply the first block that accepts it.
import ./fleet { Fleet, Machine }
import ./suspect { Condition }

// A position in a list of blocks.
pub type BlockId = Size

pub data Block {
  // This is [1, 2] for #1.2.
  number: List<Size>,
  condition: Condition,
  // The conditions of the blocks around it.
  inherited: List<Condition> = [],
  // A released block keeps its inner blocks, and owns no machine.
  is_released: Bool = false,
} where number.size > 0

// Returns whether this block owns the machine, unless an earlier one does.
pub fn Block.accepts(self, machine: Machine) -> Bool {
  not @is_released and @condition.matches(machine) and @inherited.all(each => each.matches(machine))
}

// Returns the block that owns a machine, or none if it's a leftover.
pub fn owner_of(machine: Machine, blocks: [Block]) -> BlockId? {
  blocks.find_where(each => each.accepts(machine))
}

// Returns whether the other block is this one, or is inside it at any depth.
pub fn Block.includes(self, other: Block) -> Bool { other.number.starts_with(@number) }

// The outermost blocks are directly inside the empty number.
pub fn Block.is_directly_inside(self, outer: [Size]) -> Bool {
  @number.size == outer.size + 1 and @number.starts_with(outer)
}

pub fn Block.has_inner(self, blocks: [Block]) -> Bool {
  blocks.any(each => each.is_directly_inside(@number))
}

pub fn Block.label(self) -> Text { "#" + @number.map(part => "{part}").join(".") }

pub fn Block.describe(self, snapshot: Fleet) -> Text {
  "{@label()} {@condition.describe(snapshot)}"
}
