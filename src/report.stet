// The whole text that students scroll through.
import ./ladder { Ladder }
import ./scenario { Scenario }
import ./simulation { Simulation }

// Plays the script as it prints, so that a long diagram is never held in memory.
pub fn print_lines<E>(scenario: Scenario, print: fn(Str) fails E) {
  diagram = Ladder.new(scenario.mesh)
  var simulation = Simulation.new(scenario)
  print(ladder.key)
  for action in scenario.script {
    episode = simulation.play(scenario, action)
    diagram.draw(scenario.calls.at(episode.call), episode, print)
    print("")
  }
}
