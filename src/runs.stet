// What a run does to the calls, and why splitting it changes nothing. Nothing here runs.
import ./random_calls { RandomCalls, is_in_step }
import ./scenario { Scenario }
import ./simulation { Simulation }

// All that the next pick, and what becomes of its call, can depend on.
pub type State = (RandomCalls, Simulation)

// The state just after the attempt of random call number `last`, or none if a step panics first.
pub spec fn until(scenario: Scenario, state: State, last: Int) -> State? {
  decreases (max(last - state.0.attempts, 0), state.0.up.size)

  if state.0.attempts >= last { return state }
  until(scenario, try next_state(scenario, state), last)
}

// A run that pauses at any attempt and then goes on ends just as one that doesn't.
pub proof fn splitting_changes_nothing(scenario: Scenario, state: State, pause: Int, last: Int) {
  require pause <= last
  require not scenario.traffic.demands.is_empty()  // A file with a run has some.
  decreases (max(last - state.0.attempts, 0), state.0.up.size)
  claim if until(scenario, state, pause) is some(paused) {
    identical(until(scenario, paused, last), until(scenario, state, last))
  }

  if state.0.attempts < pause and next_state(scenario, state) is some(next) {
    splitting_changes_nothing(scenario, next, pause, last)
  }
}

// Each step attempts a call or releases one, which is why `until` ends.
pub spec fn next_state(scenario: Scenario, state: State) -> State? {
  if not is_in_step(state.0, state.1) { return none }
  next = try stepped(scenario, state)
  has_attempted = next.0.attempts > state.0.attempts
  has_released = next.0.attempts == state.0.attempts and next.0.up.size < state.0.up.size
  if has_attempted or has_released { next } else { none }
}

// To a proof, the result is none if the step panics.
fn stepped(scenario: Scenario, state: State) -> State? {
  proved require is_in_step(state.0, state.1)

  var (random, simulation) = copy state
  _ = random.step(scenario, edit simulation)
  (random, simulation)
}
