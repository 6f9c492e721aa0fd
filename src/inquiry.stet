// An outline with its machines counted, and the suspects for what its blocks leave over.
import ./block { Block, BlockId, owner_of }
import ./fleet { Fleet, Machine }
import ./health { Tally }
import ./outline { Outline }
import ./ranking
import ./suspect { Suspect }

pub type Inquiry {
  pub readonly outline: Outline,
  // The tally of each block's own machines.
  pub readonly owned: List<Tally>,
  pub readonly leftovers: Tally,
  pub readonly suspects: List<Suspect>,
}

// A block's own machines, or the leftovers if `owner` is none.
pub spec fn owned_by(owner: BlockId?, machines: [Machine], blocks: [Block]) -> [Machine] {
  machines.filter(machine => owner_of(machine, blocks) == owner)
}

// Says that each count is of the machines of this fleet that are there now, and that the ranking is
// of all the leftovers, and nothing else.
pub spec fn Inquiry.is_about(self, snapshot: Fleet) -> Bool {
  blocks = @outline.blocks
  left = owned_by(none, snapshot.machines, blocks)
  @owned.size == blocks.size
    and (every id, own in @owned { fleet.is_tally(own, owned_by(id, snapshot.machines, blocks)) })
    and fleet.is_tally(@leftovers, left)
    and @suspects == ranking.rank(snapshot, left)
    and every each in @suspects { each.is_counted_among(left) }
}

pub fn Inquiry.new(snapshot: Fleet, take outline: Outline = Outline.new()) -> Inquiry {
  claim result.outline == old outline and result.is_about(snapshot)

  var owned = List.filled(outline.blocks.size, Tally {}), left = List<Machine>()
  for machine in snapshot.machines {
    owner = owner_of(machine, outline.blocks)
    if owner is some(id) { owned[id].add(machine.health) } else { left.push(machine) }
  }

  Inquiry { outline, owned, leftovers: fleet.tally(left), suspects: ranking.rank(snapshot, left) }
}
