// A slow, plain version of where a machine is on the wall. Keep it apart from the code that it
// checks.
import ./app { App }
import ./fleet { Machine }
import ./plain_outline { meets }

// Returns a machine's section, building, row, rack and name, without asking the wall.
pub fn address(state: App, machine: Machine) -> List<Text> {
  block = state.inquiry.outline.blocks.find_where(chosen => {
    not chosen.is_released
      and (chosen.inherited + [chosen.condition]).all(each => meets(machine, each))
  })

  section = if block is some(number) { "#{number}" } else { "{machine.features[state.grouping]}" }
  [section] + machine.features[..3].map(feature => "{feature}") + [machine.name]
}
