// The blocks that have been made so far, and which machines are being ranked.
import ./block { Block, BlockId, owner_of }
import ./fleet { Machine }
import ./suspect { Condition }

pub type Outline {
  pub readonly blocks: List<Block> = [],
  // The block whose own machines are ranked, or none for the leftovers.
  pub readonly ranked: BlockId? = none,
}
  claim if @ranked is some(id) { id < @blocks.size and not @blocks[id].is_released }
  // Each block follows its inner blocks, and no two have the same number.
  claim every later, inner in @blocks {
    every earlier in 0..later { not @blocks[earlier].includes(inner) }
  }

pub fn Outline.new() -> Outline { Outline {} }

pub fn Outline.ranked_block(self) -> read Block? { @blocks[try @ranked] }

// Says that this block is around the ranked one, and isn't released.
pub spec fn Outline.is_open_around(self, outer: BlockId) -> Bool {
  @ranked is some(id)
    and outer != id
    and outer < @blocks.size
    and @blocks[outer].includes(@blocks[id])
    and not @blocks[outer].is_released
}

// Turns the ranking to the block that owns this machine, or to the leftovers.
pub fn Outline.turned_to(self, machine: Machine) -> Outline {
  claim result.blocks == @blocks and result.ranked == owner_of(machine, @blocks)

  Outline { ..self, ranked: owner_of(machine, @blocks) }
}

// Turns the ranking to the nearest block around the ranked one that isn't released, or else to the
// leftovers.
pub fn Outline.turned_outward(self) -> Outline {
  claim result.blocks == @blocks
  claim if result.ranked is some(nearest) { @is_open_around(nearest) }
  claim every id, outer in @blocks {
    if @is_open_around(id) {
      result.ranked is some(nearest) and outer.includes(@blocks[nearest])
    }
  }

  inner = @ranked_block() else return self

  // Each block follows its inner blocks, so the first that's around this one is the nearest.
  ranked = @blocks.find_where(each => {
    each.number != inner.number and each.includes(inner) and not each.is_released
  })

  Outline { ..self, ranked }
}

// Adds a block for the ranked machines that meet the condition. It goes just before the ranked
// block, so that it's only offered the machines that no earlier block owns.
pub fn Outline.after_choice(self, condition: Condition) -> Outline {
  // It adds one block, directly inside the ranked one, and the ranking stays where it is.
  spec added = @ranked else @blocks.size
  claim result.blocks.size == @blocks.size + 1 and result.blocks.without(added) == @blocks
  claim result.blocks[added].condition == condition
  claim result.blocks[added].is_directly_inside(
    if @ranked is some(id) { @blocks[id].number } else { [] }
  )
  claim result.ranked == @ranked.map(id => id + 1)

  // The new block owns exactly the ranked machines that meet the condition.
  claim every machine: Machine {
    (owner_of(machine, result.blocks) == added)
      == (owner_of(machine, @blocks) == @ranked and condition.matches(machine))
  }

  var blocks = copy @blocks
  blocks.insert(@ranked else @blocks.size, @next_block(condition))
  Outline { blocks, ranked: @ranked.map(id => id + 1) }
}

fn Outline.next_block(self, condition: Condition) -> Block {
  outer = @ranked_block() else return Block { number: @next_number([]), condition }
  inherited = outer.inherited + [outer.condition]
  Block { number: @next_number(outer.number), condition, inherited }
}

fn Outline.next_number(self, outer: [Size]) -> List<Size> {
  claim result.size == outer.size + 1 and result.starts_with(outer)
  claim every each in @blocks { each.number != result }

  var highest = Size(0)
  for id, each in @blocks {
    invariant every earlier in @blocks[..id] {
      if earlier.is_directly_inside(outer) { earlier.number[outer.size] <= highest }
    }

    if each.is_directly_inside(outer) { highest = max(highest, each.number[outer.size]) }
  }

  outer + [highest + 1]
}

// Releases the ranked block, and turns the ranking outward. Returns none if the leftovers are
// ranked, or a block with no inner block.
pub fn Outline.after_release(self) -> Outline? {
  claim (result is not none) == (@ranked is some(id) and @blocks[id].has_inner(@blocks))
  claim if result is some(after) and @ranked is some(id) {
    after.blocks == @blocks.with_item_at(id, Block { ..@blocks[id], is_released: true })
      and after.ranked == @turned_outward().ranked
  }

  id = try @ranked
  if not @blocks[id].has_inner(@blocks) { return none }
  var blocks = copy @blocks
  blocks[id].is_released = true
  Outline { blocks, ranked: @turned_outward().ranked }
}

// Returns the number of the block that owns a machine, or none if it's a leftover.
pub spec fn Outline.home_of(self, machine: Machine) -> [Size]? {
  if owner_of(machine, @blocks) is some(id) { @blocks[id].number } else { none }
}

// A choice moves no machine but the ranked ones that have the suspect.
pub proof fn a_choice_leaves_the_others_alone(
  before: Outline,
  chosen: Condition,
  machine: Machine,
) {
  require owner_of(machine, before.blocks) != before.ranked or not chosen.matches(machine)
  claim if before.after_choice(chosen) returns after {
    after.home_of(machine) == before.home_of(machine)
  }
}

// A release moves the ranked machines, and no others.
pub proof fn a_release_moves_just_the_ranked(before: Outline, machine: Machine) {
  claim if before.after_release() is some(after) {
    (after.home_of(machine) != before.home_of(machine))
      == (owner_of(machine, before.blocks) == before.ranked)
  }
}
