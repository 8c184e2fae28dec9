// Decides when random calls are attempted and released, by picking one share at a time.
import idmap { Id }
import ./counting { is_balanced, is_within_sizes }
import ./lineup { Lineup, calls_in }
import ./scenario { Call, RandomCall, Scenario, Seed }
import ./signaling { is_release }
import ./simulation { Episode, Simulation, changes_only, is_attempt, path_of, setting_of }
import ./trace { fits, path_after }
import ./traffic { Traffic, has_share, shares_of }
import ./trunks { keeps_sizes }

const multiplier = 48_271
const modulus = 2_147_483_647
const shares_per_call = 100

// This lasts for the whole script, so each run goes on from where the last one stopped.
pub type RandomCalls {
  pub readonly seed: Seed,
  pub readonly attempts: Int = 0,
  pub readonly up: Lineup = Lineup.new(),
}
  // The calls are numbered as they're attempted, so this says that the oldest is first.
  claim every later, call in calls_in(@up) {
    call.number <= @attempts
      and every earlier in 0..later { calls_in(@up)[earlier].number < call.number }
  }

// The lineup has just the random calls that hold circuits.
pub spec fn is_in_step(random: RandomCalls, simulation: Simulation) -> Bool {
  every call: RandomCall {
    simulation.calls_up.has(:random(call)) == calls_in(random.up).has(call)
  }
}

pub spec fn keeps_typed_calls(before: Simulation, after: Simulation) -> Bool {
  every id: Id<Call> {
    after.calls_up.has(:typed(id)) == before.calls_up.has(:typed(id))
      and path_of(after, :typed(id)) == path_of(before, :typed(id))
  }
}

spec fn picked_share(seed: Int, traffic: Traffic, calls_up: Int) -> Int {
  seed * (shares_of(traffic.demands) + 100 * calls_up) / 2_147_483_647
}

// Each case holds a position, among the traffic lines or among the random calls that are up.
type Owner = demand(Size) | call(Size)

pub fn RandomCalls.new(scenario: Scenario) -> RandomCalls {
  claim result.seed == (scenario.seed else 1)
    and result.attempts == 0
    and calls_in(result.up).is_empty()

  RandomCalls { seed: scenario.seed else 1 }
}

// Picks a share, and plays the attempt or the release that it stands for.
pub fn RandomCalls.step(edit self, scenario: Scenario, edit simulation: Simulation) -> Episode {
  proved require is_in_step(self, simulation)
  claim keeps_sizes((old simulation).trunks, simulation.trunks)
  claim is_in_step(self, simulation)
  claim keeps_typed_calls(old simulation, simulation)
  claim changes_only(result.call, old simulation, simulation)
  claim is_balanced(result.events) and is_within_sizes(simulation.trunks, result.events)
  claim fits(simulation.trunks, result.events)
  claim @seed == old @seed * 48_271 % 2_147_483_647

  spec share =
    picked_share(old @seed * 48_271 % 2_147_483_647, scenario.traffic, calls_in(old @up).size)
  spec line_shares = shares_of(scenario.traffic.demands)

  // A traffic line's share attempts a new call, by the rules of any other.
  claim if share < line_shares {
    result.call is :random(call)
      and has_share(scenario.traffic.demands, call.demand, share)
      and call.number == @attempts == old @attempts + 1
      and not (old simulation).calls_up.has(result.call)
      and is_attempt(
        setting_of(scenario.mesh, (old simulation).trunks, scenario.call(result.call)),
        result,
      )
      and simulation.calls_up.has(result.call) == (result.outcome is :connected(_))
      and path_of(simulation, result.call) == path_after(result.events)
  }

  // A call's share releases that call.
  claim if share >= line_shares {
    result.call is :random(call)
      and calls_in(old @up).get((share - line_shares) / 100) == call
      and @attempts == old @attempts
      and result.outcome == :released
      and not simulation.calls_up.has(result.call)
      and is_release(
        path_of(old simulation, result.call),
        (old simulation).trunks,
        simulation.trunks,
        result.events,
      )
  }

  @seed = @seed * multiplier % modulus
  match pick_owner(@seed, scenario.traffic, @up.size) {
    :demand(demand) => {
      @attempts += 1
      call = RandomCall { number: @attempts, demand }
      episode = simulation.play(scenario, :attempt(:random(call)))
      if episode.outcome is :connected(_) { @up.push(call) }
      episode
    }
    :call(position) => simulation.play(scenario, :release(:random(@up.remove(position))))
  }
}

// Releases every random call, and returns how many there were. After each, it passes `on_release`
// the number of its events, and stops if that fails.
pub fn RandomCalls.clear<E>(
  edit self,
  scenario: Scenario,
  edit simulation: Simulation,
  on_release: fn(Size) fails E,
) -> Size {
  proved require is_in_step(self, simulation)
  claim keeps_sizes((old simulation).trunks, simulation.trunks)
  claim if succeeds { is_in_step(self, simulation) }
  claim if succeeds {
    every call: RandomCall { not simulation.calls_up.has(:random(call)) }
  }

  claim keeps_typed_calls(old simulation, simulation)
  claim if succeeds { result == calls_in(old @up).size }
  claim @seed == old @seed and @attempts == old @attempts

  cleared = replace(edit @up, Lineup.new()).list()
  for at, call in cleared {
    invariant every other: RandomCall {
      if simulation.calls_up.has(:random(other)) { cleared[at..].has(other) }
    }

    on_release(simulation.play(scenario, :release(:random(call))).events.size)
  }

  cleared.size
}

// Returns the owner of the share that the seed picks.
fn pick_owner(seed: Seed, traffic: Traffic, calls_up: Size) -> Owner {
  spec picked = picked_share(seed, traffic, calls_up)
  claim match result {
    :demand(at) => picked < shares_of(traffic.demands) and has_share(traffic.demands, at, picked)
    :call(position) => {
      picked >= shares_of(traffic.demands)
        and position == (picked - shares_of(traffic.demands)) / 100
    }
  }

  all_shares = traffic.shares() + shares_per_call * calls_up
  share = all_shares.mul_div(seed, modulus, :floor) else panic("a part of an Int fits in one")
  if share < traffic.shares() {
    :demand(traffic.owner_of(share))
  } else {
    :call((share - traffic.shares()) / shares_per_call)
  }
}
