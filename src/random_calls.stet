// The draw, which decides when random calls are attempted and released.
import ./lineup { Lineup }
import ./scenario { RandomCall, Scenario, Seed }
import ./simulation { Episode, Simulation }
import ./traffic { Traffic }

const multiplier = 48_271
const modulus = 2_147_483_647
const shares_per_call = 100

// This lasts for the whole script, so each run goes on from where the last one stopped.
pub type RandomCalls {
  pub readonly seed: Seed,
  pub readonly attempts: Int = 0,
  pub readonly up: Lineup = Lineup.new(),
}

// Each case holds a position, among the traffic lines or among the random calls that are up.
type Owner = demand(Size) | call(Size)

pub fn RandomCalls.new(scenario: Scenario) -> RandomCalls {
  RandomCalls { seed: scenario.seed else 1 }
}

// Draws once, and plays the attempt or the release that was drawn.
pub fn RandomCalls.step(edit self, scenario: Scenario, edit simulation: Simulation) -> Episode {
  @seed = @seed * multiplier % modulus
  match draw(@seed, scenario.traffic, @up.size) {
    :demand(demand) => {
      @attempts += 1
      call = RandomCall { number: @attempts, demand }
      episode = simulation.play(scenario, :attempt(:random(call)))
      if episode.outcome is :connected(_) { @up.push(call) }
      episode
    }
    :call(position) => simulation.play(scenario, :release(:random(@up.remove(position))))
  }
}

// Releases every random call, and returns how many there were.
pub fn RandomCalls.clear(edit self, scenario: Scenario, edit simulation: Simulation) -> Size {
  cleared = replace(edit @up, Lineup.new()).list()
  for call in cleared { _ = simulation.play(scenario, :release(:random(call))) }
  cleared.size
}

// Returns the owner of the share that the seed picks.
fn draw(seed: Seed, traffic: Traffic, calls_up: Size) -> Owner {
  all_shares = traffic.shares() + shares_per_call * calls_up
  share = all_shares.mul_div(seed, modulus, :floor) else panic("a part of an Int fits in one")
  if share < traffic.shares() {
    :demand(traffic.owner_of(share))
  } else {
    :call((share - traffic.shares()) / shares_per_call)
  }
}
