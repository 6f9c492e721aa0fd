// The blocks that have been made so far, and which machines are being ranked.
import ./block { Block, BlockId, owner_of }
import ./fleet { Machine }
import ./suspect { Condition }

pub type Outline {
  pub readonly blocks: List<Block> = [],
  // The block whose own machines are ranked, or none for the leftovers.
  pub readonly ranked: BlockId? = none,
}
  claim if @ranked is some(id) { id < @blocks.size and not @blocks[id].is_released }

pub fn Outline.new() -> Outline { Outline {} }

pub fn Outline.ranked_block(self) -> read Block? { @blocks[try @ranked] }

// Turns the ranking to the block that owns this machine, or to the leftovers.
pub fn Outline.turned_to(self, machine: Machine) -> Outline {
  claim result.blocks == @blocks and result.ranked == owner_of(machine, @blocks)

  Outline { ..self, ranked: owner_of(machine, @blocks) }
}

// Turns the ranking to the nearest block around the ranked one that isn't released, or else to the
// leftovers.
pub fn Outline.turned_outward(self) -> Outline {
  claim result.blocks == @blocks

  inner = @ranked_block() else return self
  Outline { ..self, ranked: nearest_around(inner, @blocks) }
}

// Each block follows its inner blocks, so the first that's around this one is the nearest.
fn nearest_around(inner: Block, blocks: [Block]) -> BlockId? {
  blocks.find_where(
    each => each.number != inner.number and each.includes(inner) and not each.is_released
  )
}

// Adds a block for the ranked machines that meet the condition. It goes just before the ranked
// block, so that it's only offered the machines that no earlier block owns.
pub fn Outline.after_choice(self, condition: Condition) -> Outline {
  var blocks = copy @blocks
  blocks.insert(@ranked else @blocks.size, @next_block(condition))
  Outline { blocks, ranked: @ranked.map(id => id + 1) }
}

fn Outline.next_block(self, condition: Condition) -> Block {
  outer = @ranked_block() else return Block { number: @next_number([]), condition }
  inherited = outer.inherited + [outer.condition]
  Block { number: @next_number(outer.number), condition, inherited }
}

fn Outline.next_number(self, outer: [Size]) -> List<Size> {
  outer + [@blocks.count(each => each.is_directly_inside(outer)) + 1]
}

// Releases the ranked block, and turns the ranking outward. Returns none if the leftovers are
// ranked, or a block with no inner block.
pub fn Outline.after_release(self) -> Outline? {
  id = try @ranked
  if not @blocks[id].has_inner(@blocks) { return none }
  var blocks = copy @blocks
  blocks[id].is_released = true
  Outline { blocks, ranked: nearest_around(@blocks[id], blocks) }
}
