// The blocks that have been made so far.
import ./block { Block }
import ./suspect { Condition }

pub type Outline { pub readonly blocks: List<Block> = [] }

pub fn Outline.new() -> Outline { Outline {} }

// Returns this outline with a new block, for the leftovers that meet the condition.
pub fn Outline.after_choice(self, condition: Condition) -> Outline {
  claim result.blocks == @blocks + [Block { number: @blocks.size + 1, condition }]

  Outline { blocks: @blocks + [Block { number: @blocks.size + 1, condition }] }
}
