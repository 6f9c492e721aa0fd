import ./fleet { Fleet }
import ./plain_outline { Number, PlainOutline }
import ./samples
import ./tile_names
import ./wall { Wall }

// It has a machine for each mix of five attributes, so that any of them divides most blocks.
fn every_mix() -> Fleet {
  var text = "machine,health,building,row,rack,a,b,c,d,e\n"
  for mix in 0..32 {
    text.add("m{mix},ok,b,r,k,{mix.to_radix(2, 5).char_list().map(bit => "{bit}").join(",")}\n")
  }

  samples.parsed(text)
}

fn number_of(outline: Outline, owner: BlockId?) -> Number {
  outline.blocks[owner else return []].number
}

fn homes_in(outline: Outline, snapshot: Fleet) -> List<Number> {
  snapshot.machines.map(machine => number_of(outline, owner_of(machine, outline.blocks)))
}

// Any condition can be chosen here, so a block may have no machine, and then it has no tile.
fn expect_same_wall(outline: Outline, plain: PlainOutline, snapshot: Fleet) {
  homes = snapshot.machines.map(machine => plain.home_of(machine))
  expect homes_in(outline, snapshot) == homes
  expect number_of(outline, outline.ranked) == plain.ranked

  arranged = Wall.arrange(snapshot, fleet.building, outline.blocks)
  leftovers: Text = if plain.outermost.is_empty() { "b" } else { "rest of b" }
  tiles = (plain.tiles(snapshot) + [([], leftovers)]).filter(((number, _)) => homes.has(number))
  expect arranged.sections.size == tiles.size
  for group, (number, name) in tiles {
    span = arranged.groups(:section).span(group)
    expect tile_names.name_at(snapshot, arranged, :section, span.start) == name
    expect arranged.order[span.start..span.end].all(id => homes[id] == number)
  }
}

// Each action comes with a byte, which picks one of the 32 machines and one of its 8 features.
type Action = look_at | look_outward | choose | go_deeper | release

test "the blocks are those of a plain tree, and a step only moves the ranked machines" (
  actions: List<(Action, u8)>,
) {
  snapshot = every_mix()
  var outline = Outline.new(), plain = PlainOutline {}
  for (action, pick) in actions.first_items(40) {
    (before, ranked) = (homes_in(outline, snapshot), plain.ranked)
    machine = snapshot.machines[Int(pick) % snapshot.machines.size]
    condition = Condition { first: machine.features[Int(pick) / snapshot.machines.size] }
    match action {
      :look_at => {
        outline = outline.turned_to(machine)
        plain.look_at(machine)
      }
      :look_outward => {
        outline = outline.turned_outward()
        plain.look_outward()
      }
      :choose => {
        outline = outline.after_choice(condition)
        plain.choose(condition)
      }
      :release => {
        outline = outline.after_release() else outline
        plain.release()
      }
      :go_deeper => {
        outline = outline.after_choice(condition).turned_to(machine)
        plain.choose(condition)
        plain.look_at(machine)
      }
    }

    expect_same_wall(outline, plain, snapshot)
    for id, home in homes_in(outline, snapshot) {
      expect home == before[id] or before[id] == ranked
    }
  }
}
