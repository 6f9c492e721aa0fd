// Divides machines by several suspects, so that each suspect can be judged among machines that are
// alike in the others. Bit n of a layer's number says whether its machines have the suspect at
// place n.
import ./evidence { Comparison }
import ./fleet { Machine }
import ./health { Tally }

// A suspect's `members` are the positions of its machines.
pub type Layers { layer_of: List<Size>, pub readonly census: Census }

// A tally for each layer.
pub type Census { tallies: List<Tally> }

pub fn Layers.new(whole: Tally) -> Layers {
  Layers { layer_of: List.filled(whole.total(), 0), census: Census { tallies: [whole] } }
}

// Divides every layer in two, by one more suspect.
pub fn Layers.split(edit self, machines: [Machine], members: [Size]) {
  bit = @census.tallies.size
  @census = @census.split(@count(machines, members))
  for at in members { @layer_of[at] += bit }
}

pub fn Layers.count(self, machines: [Machine], members: [Size]) -> Census {
  var tallies = List.filled(@census.tallies.size, Tally {})
  for at in members { tallies[@layer_of[at]].add(machines[at].health) }
  Census { tallies }
}

// Returns this census divided by one more suspect, whose machines `moved` counts.
pub fn Census.split(self, moved: Census) -> Census {
  left = List.filled_by(@tallies.size, layer => @tallies[layer].without(moved.tallies[layer]))
  Census { tallies: left + moved.tallies }
}

// Returns the layers of the suspect at this place in which some machine reported.
fn Census.layers_of(self, place: Size) -> List<Size> {
  var found = List<Size>()
  for layer, counted in @tallies {
    if layer & (1 << place) != 0 and counted.reported() > 0 { found.push(layer) }
  }

  found
}

// Compares each of a suspect's layers with the layer of `others` that only differs in not having
// it.
pub fn Census.compare(self, place: Size, others: Census) -> List<Comparison> {
  @layers_of(place).map(layer => {
    Comparison { part: @tallies[layer], rest: others.tallies[layer - (1 << place)] }
  })
}

// Compares each of a pair's layers with the machines that have only its sicker half, as they would
// be with the milder half's rate added. It leaves out a layer where either half is never alone.
pub fn Census.compare_with_sum(self, pair: Size, one: Size, other: Size) -> List<Comparison> {
  @layers_of(pair).filter_map(layer => {
    var milder = @tallies[layer - (1 << pair) - (1 << one)]
    var sicker = @tallies[layer - (1 << pair) - (1 << other)]
    if try milder.sick_share() > try sicker.sick_share() { swap(edit milder, edit sicker) }
    added = min((sicker.reported() * milder.sick).ceil_div(milder.reported()), sicker.healthy)
    rest = Tally { sick: sicker.sick + added, healthy: sicker.healthy - added }
    Comparison { part: @tallies[layer], rest }
  })
}
