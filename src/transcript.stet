// The transcript is the whole text that students scroll through: the key, a block for each thing
// that they're shown of the script, and the link usage. A blank line ends each block but the last.
import ./blocking { Blocking }
import ./ladder { Ladder }
import ./progress { Progress }
import ./scenario { Resize, Scenario }
import ./simulation { Episode, Simulation }
import ./trace { fits }
import ./trunks { Trunks }
import ./usage { Usage }

// It keeps none of the text. It all goes straight to `tell`.
pub type Transcript { scenario: read Scenario, ladder: Ladder }

pub fn Transcript.new(scenario: Scenario) -> Transcript {
  Transcript { scenario, ladder: Ladder.new(scenario.mesh) }
}

pub fn Transcript.show_key<E>(self, tell: fn(Progress) fails E) {
  for line in ladder.key.lines() { tell(:line(line)) }
  end_block(tell)
}

// `trunks` is as the episode left it.
pub fn Transcript.show_episode<E>(
  self,
  episode: Episode,
  trunks: Trunks,
  tell: fn(Progress) fails E,
) {
  proved require fits(trunks, episode.events)

  @ladder.draw(@scenario.call(episode.call), episode, trunks, line => tell(:line(line)))
  end_block(tell)
}

pub fn Transcript.show_report<E>(
  self,
  blocking: Blocking,
  trunks: Trunks,
  tell: fn(Progress) fails E,
) {
  full = trunks.full_links().map(link => @scenario.mesh.link_name(link))
  tell(:line("Run of {blocking.attempts().with_noun("call")}"))
  tell(:table(blocking.table()))
  tell(:line("Full links: {if full.is_empty() { "none" } else { full.join(", ") }}"))
  end_block(tell)
}

pub fn Transcript.show_clear<E>(self, cleared: Size, tell: fn(Progress) fails E) {
  tell(:line("Cleared {cleared.with_noun("random call")}."))
  end_block(tell)
}

pub fn Transcript.show_resize<E>(self, resize: Resize, trunks: Trunks, tell: fn(Progress) fails E) {
  Resize { link, size } = resize
  tell(:line("Resized {@scenario.mesh.link_name(link)} to {size.with_noun("circuit")}."))
  if trunks.seized(link) > size {
    busy = trunks.seized(link).with_noun("busy circuit")
    tell(:line("It still has {busy}, and shrinks as calls are released."))
  }

  end_block(tell)
}

pub fn Transcript.show_usage<E>(
  self,
  usage: Usage,
  simulation: Simulation,
  tell: fn(Progress) fails E,
) {
  tell(:line("Link usage"))
  tell(:table(usage.table(simulation)))
  end_block(tell)
  tell(:line(usage.totals()))
  tell(:line(@calls_left_up(simulation)))
}

fn Transcript.calls_left_up(self, simulation: Simulation) -> Text {
  if simulation.calls_up.is_empty() { return "No call is still up, and all links are idle." }
  calls = @scenario.calls
  typed = simulation.calls_up.filter_map((call, _) => if call is :typed(id) { id } else { none })
  var names = typed.sorted_by(id => calls.position_of(id)).map(id => calls.at(id).name)
  random_count = simulation.calls_up.size - typed.size
  if random_count > 0 { names.push(random_count.with_noun("random call")) }
  "Still up: {names.join(", ")}"
}

fn end_block<E>(tell: fn(Progress) fails E) { tell(:line("")) }
