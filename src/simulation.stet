// Plays a scenario's script, one action at a time.
import idmap { Id }
import ./mesh { Link }
import ./scenario { Action, Call, Scenario }
import ./signaling
import ./trace { Event }
import ./trunks { Holding, Hop, Trunks }

// A script can't know which calls will be refused, so releasing one of those isn't a mistake.
pub type Outcome = connected(List<Hop>) | refused | released | nothing_to_release

// All that one line of the script caused.
pub data Episode { call: Id<Call>, events: List<Event>, outcome: Outcome }

pub type Simulation {
  pub readonly trunks: Trunks,
  pub readonly calls_up: Map<Id<Call>, Id<Holding>> = Map(),
}
  // No holding is left behind, so all links are idle once no call is up.
  claim @trunks.holdings.size() == @calls_up.size
  claim every link: Id<Link> {
    if @calls_up.is_empty() { @trunks.seized(link) == 0 }
  }

pub fn Simulation.new(scenario: Scenario) -> Simulation {
  claim identical(result.trunks.links, scenario.mesh.links) and result.calls_up.is_empty()

  Simulation { trunks: Trunks.new(scenario.mesh.links) }
}

pub fn Simulation.play(edit self, scenario: Scenario, action: Action) -> Episode {
  proved require identical(@trunks.links, scenario.mesh.links)

  match action {
    :attempt(call) => @attempt(scenario, call)
    :release(call) => @release(call)
  }
}

fn Simulation.attempt(edit self, scenario: Scenario, call: Id<Call>) -> Episode {
  require not @calls_up.has(call)
  proved require identical(@trunks.links, scenario.mesh.links)

  Call { origin, destination, .. } = scenario.calls.at(call)
  attempt = signaling.set_up(scenario.mesh, edit @trunks, origin, destination)
  holding = attempt.holding
    else return Episode { call, events: attempt.trace.events, outcome: :refused }
  @calls_up[call] = holding
  Episode { call, events: attempt.trace.events, outcome: :connected(@trunks.path(holding)) }
}

fn Simulation.release(edit self, call: Id<Call>) -> Episode {
  holding = @calls_up.swap_remove(call)
    else return Episode { call, events: [], outcome: :nothing_to_release }

  Episode { call, events: signaling.release(edit @trunks, holding), outcome: :released }
}
