// Counts what each link was offered and what became of it, for the table after the diagram.
import idmap { Id }
import unicode
import ./mesh { Link }
import ./scenario { Scenario }
import ./simulation { Episode, Simulation }

// A call that's offered to a link finds it full, is cranked back over it, or is carried by it.
data LinkUsage {
  offered: Int = 0,
  full: Int = 0,
  cranked_back: Int = 0,
  carried: Int = 0,
  peak: Int = 0,  // counts circuits that a setup seized and then gave back
}

pub type Usage { links: Map<Id<Link>, LinkUsage>, connected: Int = 0, refused: Int = 0 }

pub fn Usage.new(scenario: Scenario) -> Usage {
  Usage { links: Map.of(scenario.mesh.links.ids(), link => (link, LinkUsage {})) }
}

pub fn Usage.add(edit self, episode: Episode) {
  match episode.outcome {
    :connected(_) => @connected += 1
    :refused => @refused += 1
    :released | :nothing_to_release => {}
  }

  for event in episode.events {
    match event {
      :setup(hop, seized) => {
        edit link = @links[hop.link]
        link.offered += 1
        link.peak = max(link.peak, seized)
      }
      :link_full(hop) => {
        edit link = @links[hop.link]
        link.offered += 1
        link.full += 1
      }
      :crankback(hop, _) => @links[hop.link].cranked_back += 1
      :connect(hop) => @links[hop.link].carried += 1
      :release(_, _) | :skipped_refused_link(_) | :skipped_loop(_) | :out_of_routes(_) => {}
    }
  }
}

pub fn Usage.table(self, scenario: Scenario, simulation: Simulation) -> Text {
  var rows: List<List<Text>> = [
    ["Link", "Capacity", "Offered", "Full", "Cranked back", "Carried", "Peak", "Busy at end"],
  ]

  for link, usage in @links {
    numbers: [Int; 7] = [
      scenario.mesh.links.at(link).capacity,
      usage.offered,
      usage.full,
      usage.cranked_back,
      usage.carried,
      usage.peak,
      simulation.trunks.seized(link),
    ]

    rows.push([scenario.mesh.link_name(link)] + numbers.map(number => "{number}"))
  }

  unicode.format_table(rows, [:left, :right, :right, :right, :right, :right, :right, :right])
}

pub fn Usage.totals(self) -> Text {
  "{(@connected + @refused).with_noun("call", "calls")}: {@connected.with_commas()} connected, "
    + "{@refused.with_commas()} refused."
}
