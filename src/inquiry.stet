// An outline with its machines counted, and the suspects for the ones that it ranks.
import ./block { Block, BlockId, owner_of }
import ./fleet { Fleet, Machine }
import ./health { Health, Tally }
import ./outline { Outline }
import ./ranking
import ./suspect { Suspect }

pub type Inquiry {
  pub readonly outline: Outline,
  // For each block, the tally of its own machines, and of those with its inner blocks' too.
  pub readonly owned: List<Tally>,
  pub readonly included: List<Tally>,
  pub readonly leftovers: Tally,
  pub readonly suspects: List<Suspect>,
}

// A block's own machines, or the leftovers if `owner` is none.
pub spec fn owned_by(owner: BlockId?, machines: [Machine], blocks: [Block]) -> [Machine] {
  machines.filter(machine => owner_of(machine, blocks) == owner)
}

spec fn count_own(health: Health, owner: BlockId?, machines: [Machine], blocks: [Block]) -> Int {
  machines.count(machine => owner_of(machine, blocks) == owner and machine.health == health)
}

// Counts the machines of a block and of its inner blocks, whose owners are before `end`.
spec fn count_included(
  health: Health,
  outer: Block,
  end: Int,
  machines: [Machine],
  blocks: [Block],
) -> Int {
  machines.count(machine => {
    owner_of(machine, blocks) is some(id)
      and id < end
      and outer.includes(blocks[id])
      and machine.health == health
  })
}

spec fn is_own_tally(
  counted: Tally,
  owner: BlockId?,
  machines: [Machine],
  blocks: [Block],
) -> Bool {
  every health: Health {
    counted.count(health) == count_own(health, owner, machines, blocks)
  }
}

spec fn are_own_tallies(owned: [Tally], machines: [Machine], blocks: [Block]) -> Bool {
  owned.size == blocks.size and every id, own in owned { is_own_tally(own, id, machines, blocks) }
}

spec fn is_included_tally(
  counted: Tally,
  outer: Block,
  machines: [Machine],
  blocks: [Block],
) -> Bool {
  every health: Health {
    counted.count(health) == count_included(health, outer, blocks.size, machines, blocks)
  }
}

// Says that each count is of the machines of this fleet that are there now, and that the ranking is
// of all the machines that the outline ranks, and nothing else.
pub spec fn Inquiry.is_about(self, snapshot: Fleet) -> Bool {
  (machines, blocks) = (snapshot.machines, @outline.blocks)
  ranked = owned_by(@outline.ranked, machines, blocks)
  are_own_tallies(@owned, machines, blocks)
    and @included.size == blocks.size
    and (every id, all in @included { is_included_tally(all, blocks[id], machines, blocks) })
    and is_own_tally(@leftovers, none, machines, blocks)
    and @suspects == ranking.rank(snapshot, ranked)
    and every each in @suspects { each.is_counted_among(ranked) }
}

pub fn Inquiry.new(snapshot: Fleet, take outline: Outline = Outline.new()) -> Inquiry {
  claim result.outline == old outline and result.is_about(snapshot)

  (owned, leftovers, ranked) = sort_out(snapshot.machines, outline)
  machines: ProofOnly<List<Machine>> = proof_only(snapshot.machines)
  included = outline.blocks.map(outer => tally_within(outer, outline.blocks, owned, machines))
  Inquiry { outline, owned, included, leftovers, suspects: ranking.rank(snapshot, ranked) }
}

// Returns the tallies of each block's own machines and of the leftovers, and the machines to rank.
fn sort_out(machines: [Machine], outline: Outline) -> (List<Tally>, Tally, List<Machine>) {
  claim are_own_tallies(result.0, machines, outline.blocks)
  claim is_own_tally(result.1, none, machines, outline.blocks)
  claim result.2 == owned_by(outline.ranked, machines, outline.blocks)

  var owned = List.filled(outline.blocks.size, Tally {}), leftovers = Tally {}
  var ranked = List<Machine>()
  for at, machine in machines {
    invariant are_own_tallies(owned, machines[..at], outline.blocks)
    invariant is_own_tally(leftovers, none, machines[..at], outline.blocks)

    owner = owner_of(machine, outline.blocks)
    if owner is some(id) { owned[id].add(machine.health) } else { leftovers.add(machine.health) }
    if owner == outline.ranked { ranked.push(machine) }
  }

  (owned, leftovers, ranked)
}

// Adds up the own tallies of a block and of its inner blocks.
fn tally_within(
  outer: Block,
  blocks: [Block],
  owned: [Tally],
  machines: ProofOnly<List<Machine>>,
) -> Tally {
  proved require are_own_tallies(owned, machines, blocks)
  claim is_included_tally(result, outer, machines, blocks)

  var counted = Tally {}
  for id, each in blocks {
    invariant every health: Health {
      counted.count(health) == count_included(health, outer, id, machines, blocks)
    }

    if outer.includes(each) { counted = counted.plus(owned[id]) }
  }

  counted
}

// Returns the tally of the machines that the suspects were looked for among.
pub fn Inquiry.ranked_tally(self) -> Tally {
  if @outline.ranked is some(id) { @owned[id] } else { @leftovers }
}
