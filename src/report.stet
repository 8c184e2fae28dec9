// The whole text that students scroll through.
import ./blocking { Blocking }
import ./ladder { Ladder }
import ./random_calls { RandomCalls, is_in_step }
import ./runs { next_state, until }
import ./scenario { Resize, Run, Scenario }
import ./simulation { Episode, Simulation }
import ./trace { fits }
import ./trunks { keeps_sizes }
import ./usage { Usage, covers }

// `played` has the number of events of an attempt or a release, in a run or a `clear`. Those can go
// on for long without a line, and this gives the caller its turn meanwhile.
pub type Progress = line(Str) | played(events: Size)

// Plays the script as it prints, so that a long diagram is never held in memory. It stops if `tell`
// fails.
pub fn play<E>(scenario: Scenario, tell: fn(Progress) fails E) {
  diagram = Ladder.new(scenario.mesh)
  var simulation = Simulation.new(scenario), usage = Usage.new(scenario.mesh)
  var random = RandomCalls.new(scenario)
  tell(:line(ladder.key))
  for step in scenario.script {
    invariant is_in_step(random, simulation) and covers(usage, simulation.trunks)

    match step {
      :action(action) => {
        episode = simulation.play(scenario, action)
        draw(diagram, scenario, simulation, episode, tell)
        usage.add(episode)
      }
      :run(run) => play_run(scenario, run, edit random, edit simulation, edit usage, diagram, tell)
      :clear => {
        cleared = random.clear(scenario, edit simulation, events => tell(:played(events)))
        tell(:line("Cleared {cleared.with_noun("random call")}.\n"))
      }
      :resize(resize) => {
        simulation.resize(resize)
        usage.add_resize(resize)
        tell(:line(describe_resize(scenario, simulation, resize)))
      }
    }
  }

  tell(:line("Link usage"))
  tell(:line(usage.table(simulation)))
  tell(:line(usage.totals()))
  tell(:line(calls_left_up(scenario, simulation)))
}

fn play_run<E>(
  scenario: Scenario,
  run: Run,
  edit random: RandomCalls,
  edit simulation: Simulation,
  edit usage: Usage,
  diagram: Ladder,
  tell: fn(Progress) fails E,
) {
  proved require is_in_step(random, simulation)
  proved require covers(usage, simulation.trunks)
  claim if succeeds {
    is_in_step(random, simulation) and covers(usage, simulation.trunks)
  }

  // A run resizes nothing.
  claim if succeeds {
    keeps_sizes((old simulation).trunks, simulation.trunks)
      and identical(usage.mesh, (old usage).mesh)
  }

  // It stops at its last attempt, in a state that doesn't depend on whether it's watched.
  claim if succeeds {
    random.attempts == (old random).attempts + run.attempts
      and identical(
        until(scenario, (old random, old simulation), random.attempts),
        some((random, simulation)),
      )
  }

  var blocking = Blocking.new(scenario)
  last = random.attempts + run.attempts
  while random.attempts < last {
    invariant is_in_step(random, simulation) and random.attempts <= last
    invariant covers(usage, simulation.trunks)
    invariant identical(
      until(scenario, (random, simulation), last),
      until(scenario, (old random, old simulation), last),
    )

    spec before = (random, simulation)
    episode = random.step(scenario, edit simulation)
    prove identical(next_state(scenario, before), some((random, simulation)))
    if run.is_watched { draw(diagram, scenario, simulation, episode, tell) }
    usage.add(episode)
    blocking.add(episode)
    tell(:played(episode.events.size))
  }

  tell(:line(blocking.report(simulation)))
}

fn draw<E>(
  diagram: Ladder,
  scenario: Scenario,
  simulation: Simulation,
  episode: Episode,
  tell: fn(Progress) fails E,
) {
  proved require fits(simulation.trunks, episode.events)

  diagram.draw(scenario.call(episode.call), episode, simulation.trunks, line => tell(:line(line)))
  tell(:line(""))
}

fn describe_resize(scenario: Scenario, simulation: Simulation, resize: Resize) -> Text {
  Resize { link, size } = resize
  resized = "Resized {scenario.mesh.link_name(link)} to {size.with_noun("circuit")}.\n"
  busy = simulation.trunks.seized(link)
  if busy <= size { return resized }
  "{resized}It still has {busy.with_noun("busy circuit")}, and shrinks as calls are released.\n"
}

fn calls_left_up(scenario: Scenario, simulation: Simulation) -> Text {
  if simulation.calls_up.is_empty() { return "No call is still up, and all links are idle." }
  typed = simulation.calls_up.filter_map((call, _) => if call is :typed(id) { id } else { none })
  var names =
    typed.sorted_by(id => scenario.calls.position_of(id)).map(id => scenario.calls.at(id).name)
  random_count = simulation.calls_up.size - typed.size
  if random_count > 0 { names.push(random_count.with_noun("random call")) }
  "Still up: {names.join(", ")}"
}
