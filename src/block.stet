// A block of machines, which was gathered by choosing a suspect.
import ./fleet { Fleet, Machine }
import ./suspect { Condition }

// A position in a list of blocks.
pub type BlockId = Size

pub data Block { number: Size, condition: Condition }

// Returns whether this block owns the machine, unless an earlier one does.
pub fn Block.accepts(self, machine: Machine) -> Bool { @condition.matches(machine) }

// Returns the block that owns a machine, or none if it's a leftover.
pub fn owner_of(machine: Machine, blocks: [Block]) -> BlockId? {
  blocks.find_where(each => each.accepts(machine))
}

pub fn Block.label(self) -> Text { "#{@number}" }

pub fn Block.describe(self, snapshot: Fleet) -> Text {
  "{@label()} {@condition.describe(snapshot)}"
}
