// An outline with its machines counted, and the suspects for the ones that it ranks.
import ./block { Block, BlockId, owner_of }
import ./fleet { Fleet, Machine }
import ./health { Tally }
import ./outline { Outline }
import ./ranking
import ./suspect { Suspect }

pub type Inquiry {
  pub readonly outline: Outline,
  // For each block, the tally of its own machines, and of those with its inner blocks' too.
  pub readonly owned: List<Tally>,
  pub readonly included: List<Tally>,
  pub readonly leftovers: Tally,
  pub readonly suspects: List<Suspect>,
}

// A block's own machines, or the leftovers if `owner` is none.
pub spec fn owned_by(owner: BlockId?, machines: [Machine], blocks: [Block]) -> [Machine] {
  machines.filter(machine => owner_of(machine, blocks) == owner)
}

// The machines of a block and of its inner blocks.
pub spec fn included_in(outer: Block, machines: [Machine], blocks: [Block]) -> [Machine] {
  machines.filter(machine => owner_of(machine, blocks) is some(id) and outer.includes(blocks[id]))
}

// Says that each count is of the machines of this fleet that are there now, and that the ranking is
// of all the machines that the outline ranks, and nothing else.
pub spec fn Inquiry.is_about(self, snapshot: Fleet) -> Bool {
  (machines, blocks) = (snapshot.machines, @outline.blocks)
  ranked = owned_by(@outline.ranked, machines, blocks)
  @owned.size == blocks.size
    and @included.size == blocks.size
    and (every id, own in @owned { fleet.is_tally(own, owned_by(id, machines, blocks)) })
    and (every id, all in @included {
      fleet.is_tally(all, included_in(blocks[id], machines, blocks))
    })
    and fleet.is_tally(@leftovers, owned_by(none, machines, blocks))
    and @suspects == ranking.rank(snapshot, ranked)
    and every each in @suspects { each.is_counted_among(ranked) }
}

pub fn Inquiry.new(snapshot: Fleet, take outline: Outline = Outline.new()) -> Inquiry {
  claim result.outline == old outline and result.is_about(snapshot)

  var owned = List.filled(outline.blocks.size, Tally {}), leftovers = Tally {}
  var ranked = List<Machine>()
  for machine in snapshot.machines {
    owner = owner_of(machine, outline.blocks)
    if owner is some(id) { owned[id].add(machine.health) } else { leftovers.add(machine.health) }
    if owner == outline.ranked { ranked.push(machine) }
  }

  included = outline.blocks.map(outer => tally_within(outer, outline.blocks, owned))
  Inquiry { outline, owned, included, leftovers, suspects: ranking.rank(snapshot, ranked) }
}

fn tally_within(outer: Block, blocks: [Block], owned: [Tally]) -> Tally {
  var counted = Tally {}
  for id, each in blocks {
    if outer.includes(each) { counted = counted.plus(owned[id]) }
  }

  counted
}

// Returns the tally of the machines that the suspects were looked for among.
pub fn Inquiry.ranked_tally(self) -> Tally {
  if @outline.ranked is some(id) { @owned[id] } else { @leftovers }
}
