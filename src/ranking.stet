// Ranks the features, and pairs of features, that best separate sick machines from healthy ones. It
// finds the candidates, settles which of them are listed, and then recounts those.
import ./candidates { Search }
import ./fleet { Fleet, Machine }
import ./lineup
import ./suspect { Suspect }

// Returns the best suspects among these machines of the fleet, with the strongest first.
pub fn rank(snapshot: Fleet, machines: [Machine]) -> List<Suspect> {
  claim every each in result { each.is_counted_among(machines) }

  search = Search.new(snapshot, machines)
  lineup.settle(search, search.strongest_first()).map(condition => {
    suspect.assess(condition, machines)
      else panic("a candidate's machines are sicker than the rest")
  })
}
