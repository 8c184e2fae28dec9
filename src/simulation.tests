import ./meshes { one_link }

const both_ways = one_link(1) + "route B to A via A\n"

// Plays a script of calls and releases. `visit` gets each episode, and the simulation after it.
pub fn play_typed_calls(parsed: Scenario, visit: fn(Episode, Simulation)) -> Simulation {
  var simulation = Simulation.new(parsed)
  for step in parsed.script {
    :action(action) = step else panic("these scripts only have calls and releases")
    episode = simulation.play(parsed, action)
    visit(episode, simulation)
  }

  simulation
}

// Plays a script on one link with one circuit. Returns each outcome, and the circuits then seized.
fn outcomes(script: [Str]) -> List<Text> {
  parsed = scenario.parse(both_ways + script.join("\n"))
  var lines = List<Text>()
  _ = play_typed_calls(parsed, (episode, simulation) => {
    outcome = match episode.outcome {
      :connected(_) => "connected"
      :refused => "refused"
      :released => "released"
      :nothing_to_release => "nothing"
    }

    lines.push("{outcome} {simulation.trunks.seized(parsed.mesh.links.id_at(0))}")
  })

  lines
}

test "a released circuit can carry the next call" {
  expect outcomes(["call x from A to B", "release x", "call x from B to A", "release x"])
    == ["connected 1", "released 0", "connected 1", "released 0"]
}

test "releasing a refused call doesn't free another call's circuit" {
  expect outcomes(["call x from A to B", "call y from B to A", "release y", "release x"])
    == ["connected 1", "refused 1", "nothing 1", "released 0"]
}

test "a random call competes for the same circuits as a typed one" {
  parsed = scenario.parse(both_ways + "traffic B to A 1\ncall x from A to B")
  typed = CallId.typed(parsed.calls.id_at(0))
  random = CallId.random(scenario.RandomCall { number: 1000, demand: 0 })
  expect parsed.call(random).name == "#1000"

  var simulation = Simulation.new(parsed)
  expect simulation.play(parsed, :attempt(random)).outcome is :connected([hop])
    and hop.from == parsed.mesh.find_switch("B")
  expect simulation.play(parsed, :attempt(typed)).outcome == :refused
  expect simulation.play(parsed, :release(random)).outcome == :released
  expect simulation.trunks.seized(parsed.mesh.links.id_at(0)) == 0
}
