// Attempts calls, releases them and resizes links, one at a time. Typed and random calls go through
// the same code.
import idmap { Id }
import ./counting { is_balanced, is_within_sizes }
import ./mesh { Link, Mesh, Route, listed_routes }
import ./paths { end_of, has_no_link_twice, is_linked, is_simple_path }
import ./scenario { Action, Call, CallId, Resize, Scenario }
import ./signaling { is_release }
import ./trace { Event, Setting, connected_path, fits, keeps_rules, path_after, was_refused }
import ./trunks { Holding, Hop, Trunks, has_starting_sizes, is_resize, keeps_sizes, size_of, uses }

// A script can't know which calls will be refused, so releasing one of those isn't a mistake.
pub type Outcome = connected(List<Hop>) | refused | released | nothing_to_release

// All that one attempt or release caused.
pub data Episode { call: CallId, events: List<Event>, outcome: Outcome }

pub type Simulation {
  pub readonly trunks: Trunks,
  pub readonly calls_up: Map<CallId, Id<Holding>> = Map(),
}
  // No holding is left behind, so all links are idle once no call is up.
  claim @trunks.holdings.size() == @calls_up.size
  claim every link: Id<Link> {
    if @calls_up.is_empty() { @trunks.seized(link) == 0 }
  }
  // Each call that's up has a holding, which is no other call's.
  claim every _, held in @calls_up {
    @trunks.holdings.get(held) is some(holding) and has_no_link_twice(holding.path)
  }
  claim every call, held in @calls_up {
    every other, other_held in @calls_up { call == other or held != other_held }
  }

// The path that the call holds, which is empty unless it's up.
pub spec fn path_of(simulation: Simulation, call: CallId) -> [Hop] {
  held = simulation.calls_up.get(call) else return []
  if simulation.trunks.holdings.has(held) { simulation.trunks.path(held) } else { [] }
}

// Every other call is as it was, and only the circuits of this one were seized or freed.
pub spec fn changes_only(call: CallId, before: Simulation, after: Simulation) -> Bool {
  (every other: CallId {
    if other != call {
      after.calls_up.has(other) == before.calls_up.has(other)
        and path_of(after, other) == path_of(before, other)
    }
  })
    and every link: Id<Link> {
      after.trunks.seized(link) - uses(path_of(after, call), link)
        == before.trunks.seized(link) - uses(path_of(before, call), link)
    }
}

// The events keep the rules of a setup, and the outcome is the one that they lead to.
pub spec fn is_attempt(setting: Setting, episode: Episode) -> Bool {
  Setting { mesh, origin, destination, .. } = setting
  path = path_after(episode.events)
  keeps_rules(setting, episode.events)
    and connected_path(episode.events) == path
    and match episode.outcome {
      :connected(shown) => {
        shown == path
          and is_simple_path(origin, path)
          and is_linked(mesh.links, path)
          and end_of(origin, path) == destination
      }
      :refused => {
        path.is_empty()
          and episode.events.last() == :out_of_routes(origin)
          and every route in listed_routes(mesh, origin, destination) {
            was_refused(episode.events, route.link)
          }
      }
      :released | :nothing_to_release => false
    }
}

// A caller is never turned away while one of its switch's routes has a free circuit straight to the
// destination.
pub proof fn direct_circuit_connects(setting: Setting, episode: Episode, route: Route) {
  require is_attempt(setting, episode)
  require listed_routes(setting.mesh, setting.origin, setting.destination).has(route)
  require route.next == setting.destination
  require setting.trunks.seized(route.link) < size_of(setting.trunks, route.link)
  claim episode.outcome is :connected(_)

  trace.last_link_never_refuses(setting, episode.events, route.link)
}

pub spec fn setting_of(mesh: Mesh, trunks: Trunks, call: Call) -> Setting {
  Setting { mesh, trunks, origin: call.origin, destination: call.destination }
}

pub fn Simulation.new(scenario: Scenario) -> Simulation {
  claim has_starting_sizes(result.trunks, scenario.mesh.links) and result.calls_up.is_empty()

  Simulation { trunks: Trunks.new(scenario.mesh.links) }
}

pub fn Simulation.play(edit self, scenario: Scenario, action: Action) -> Episode {
  claim action is :attempt(call) | :release(call) and result.call == call
  claim changes_only(result.call, old self, self)
  claim keeps_sizes(old @trunks, @trunks)
  claim is_balanced(result.events) and is_within_sizes(@trunks, result.events)
  claim fits(@trunks, result.events)

  // A call is routed between its own two switches, and holds the path that its events show.
  claim if action is :attempt(call) {
    is_attempt(setting_of(scenario.mesh, old @trunks, scenario.call(call)), result)
      and @calls_up.has(call) == (result.outcome is :connected(_))
      and path_of(self, call) == path_after(result.events)
  }

  // A release ends the call that it names, and its messages follow that call's path.
  claim if action is :release(call) {
    not @calls_up.has(call)
      and result.outcome
        == (if (old @calls_up).has(call) { :released } else { :nothing_to_release })
      and is_release(path_of(old self, call), old @trunks, @trunks, result.events)
  }

  match action {
    :attempt(call) => @attempt(scenario, call)
    :release(call) => @release(call)
  }
}

pub fn Simulation.resize(edit self, resize: Resize) {
  claim is_resize(resize.link, resize.size, old @trunks, @trunks)

  // No call is released, or moved to another path.
  claim every call: CallId {
    @calls_up.has(call) == (old @calls_up).has(call)
      and path_of(self, call) == path_of(old self, call)
  }

  @trunks.resize(resize.link, resize.size)
}

fn Simulation.attempt(edit self, scenario: Scenario, call: CallId) -> Episode {
  require not @calls_up.has(call)

  Call { origin, destination, .. } = scenario.call(call)
  attempt = signaling.set_up(scenario.mesh, edit @trunks, origin, destination)
  proof counting.setup_is_balanced_and_within_sizes(attempt.trace.setting, attempt.trace.events)
  holding = attempt.holding
    else return Episode { call, events: attempt.trace.events, outcome: :refused }
  @calls_up[call] = holding
  Episode { call, events: attempt.trace.events, outcome: :connected(@trunks.path(holding)) }
}

fn Simulation.release(edit self, call: CallId) -> Episode {
  holding = @calls_up.swap_remove(call)
    else return Episode { call, events: [], outcome: :nothing_to_release }

  Episode { call, events: signaling.release(edit @trunks, holding), outcome: :released }
}
