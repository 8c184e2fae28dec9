// Plays the script, a line at a time, and has the transcript show what happens.
import ./blocking { Blocking }
import ./progress { Progress }
import ./random_calls { RandomCalls, is_in_step }
import ./runs { next_state, until }
import ./scenario { Run, Scenario, Step }
import ./simulation { Simulation }
import ./transcript { Transcript }
import ./trunks { keeps_sizes }
import ./usage { Usage, covers }

// All that lasts from one line of the script to the next.
type Player {
  scenario: read Scenario,
  transcript: Transcript,
  simulation: Simulation,
  random: RandomCalls,
  usage: Usage,
}

// The random calls and the usage have kept up with the simulation. This isn't a claim on the type,
// since a `clear` that's stopped partway leaves it false.
spec fn is_consistent(player: Player) -> Bool {
  is_in_step(player.random, player.simulation) and covers(player.usage, player.simulation.trunks)
}

// Tells the transcript as it comes, so that a long diagram is never held in memory. It
// stops if `tell` fails.
pub fn play<E>(scenario: Scenario, tell: fn(Progress) fails E) {
  var player = Player.new(scenario)
  player.transcript.show_key(tell)
  for step in scenario.script {
    invariant is_consistent(player)

    player.play_step(step, tell)
  }

  player.transcript.show_usage(player.usage, player.simulation, tell)
}

fn Player.new(scenario: Scenario) -> Player {
  Player {
    scenario,
    transcript: Transcript.new(scenario),
    simulation: Simulation.new(scenario),
    random: RandomCalls.new(scenario),
    usage: Usage.new(scenario.mesh),
  }
}

fn Player.play_step<E>(edit self, step: Step, tell: fn(Progress) fails E) {
  proved require is_consistent(self)
  proved require if step is :action(:attempt(call) | :release(call)) { call is :typed(_) }
  claim if succeeds { is_consistent(self) }

  match step {
    :action(action) => {
      episode = @simulation.play(@scenario, action)
      @transcript.show_episode(episode, @simulation.trunks, tell)
      @usage.add(episode)
    }
    :run(run) => @play_run(run, tell)
    :clear => {
      cleared = @random.clear(@scenario, edit @simulation, events => tell(:played(events)))
      @transcript.show_clear(cleared, tell)
    }
    :resize(resize) => {
      @simulation.resize(resize)
      @usage.add_resize(resize)
      @transcript.show_resize(resize, @simulation.trunks, tell)
    }
  }
}

fn Player.play_run<E>(edit self, run: Run, tell: fn(Progress) fails E) {
  proved require is_consistent(self)
  claim if succeeds { is_consistent(self) }

  // A run resizes nothing, and leaves the file's mesh and traffic as they were.
  claim if succeeds {
    keeps_sizes((old @simulation).trunks, @simulation.trunks)
      and identical(@usage.mesh, (old @usage).mesh)
      and identical(@scenario, old @scenario)
  }

  // It stops at its last attempt, in a state that doesn't depend on whether it's watched.
  claim if succeeds {
    @random.attempts == (old @random).attempts + run.attempts
      and identical(
        until(@scenario, (old @random, old @simulation), @random.attempts),
        some((@random, @simulation)),
      )
  }

  var blocking = Blocking.new(@scenario)
  last = @random.attempts + run.attempts
  while @random.attempts < last {
    invariant is_consistent(self) and @random.attempts <= last
    invariant identical(
      until(@scenario, (@random, @simulation), last),
      until(@scenario, (old @random, old @simulation), last),
    )

    spec before = (@random, @simulation)
    episode = @random.step(@scenario, edit @simulation)
    prove identical(next_state(@scenario, before), some((@random, @simulation)))
    if run.is_watched { @transcript.show_episode(episode, @simulation.trunks, tell) }
    @usage.add(episode)
    blocking.add(episode)
    tell(:played(episode.events.size))
  }

  @transcript.show_report(blocking, @simulation.trunks, tell)
}
