// Counts what each link was offered and what became of it, for the table after the diagram.
import idmap { Id }
import unicode
import ./counting { connects, crankbacks, is_balanced, setups, times_full }
import ./mesh { Link, Mesh }
import ./scenario { Resize }
import ./simulation { Episode, Simulation }
import ./trace { Event }
import ./trunks { Trunks, size_of }

data LinkUsage {
  largest_size: Int,  // which the table heads Capacity
  offered: Int = 0,
  full: Int = 0,
  cranked_back: Int = 0,
  carried: Int = 0,
  peak: Int = 0,  // counts circuits that a setup seized and then gave back
}

pub type Usage {
  pub readonly mesh: read Mesh,
  links: Map<Id<Link>, LinkUsage>,
  connected: Int = 0,
  refused: Int = 0,
}
  // A call that's offered to a link finds it full, is cranked back over it, or is carried by it.
  claim every _, usage in @links {
    usage.offered == usage.full + usage.cranked_back + usage.carried
  }
  claim every _, usage in @links { 0 <= usage.peak <= usage.largest_size }

// The link's cell in the Capacity column.
pub spec fn largest_size(usage: Usage, link: Id<Link>) -> Int {
  usage.links.get(link)?.largest_size else 0
}

// The Capacity column has kept up with these links' sizes.
pub spec fn covers(usage: Usage, trunks: Trunks) -> Bool {
  every link: Id<Link> { size_of(trunks, link) <= largest_size(usage, link) }
}

// Each of the link's counts has gone up by its own events. The peak is the highest that they show,
// if that's higher than it was.
spec fn has_counted(events: [Event], link: Id<Link>, before: LinkUsage, after: LinkUsage) -> Bool {
  after.offered == before.offered + setups(events, link) + times_full(events, link)
    and after.full == before.full + times_full(events, link)
    and after.cranked_back == before.cranked_back + crankbacks(events, link)
    and after.carried == before.carried + connects(events, link)
    and after.peak == highest(events, link, before.peak)
    and after.largest_size == before.largest_size
}

spec fn highest(events: [Event], link: Id<Link>, at_first: Int) -> Int {
  last = events.last() else return at_first
  so_far = highest(events[..events.size - 1], link, at_first)
  if last is :setup(hop, seized) and hop.link == link { max(so_far, seized) } else { so_far }
}

pub fn Usage.new(mesh: Mesh) -> Usage {
  claim every link: Id<Link> {
    result.links.get(link)
      == if mesh.links.has(link) {
        some(LinkUsage { largest_size: mesh.links.at(link).starting_size })
      } else {
        none
      }
  }

  links = Map.of(
    mesh.links.ids(),
    link => (link, LinkUsage { largest_size: mesh.links.at(link).starting_size }),
  )
  Usage { mesh, links }
}

pub fn Usage.add_resize(edit self, resize: Resize) {
  // The Capacity column rises to the new size if that's larger, and no other cell changes.
  claim every link, before in old @links {
    largest = if link == resize.link {
      max(before.largest_size, resize.size)
    } else {
      before.largest_size
    }

    @links.get(link) == LinkUsage { ..before, largest_size: largest }
  }

  edit usage = @links[resize.link]
  usage.largest_size = max(usage.largest_size, resize.size)
}

pub fn Usage.add(edit self, episode: Episode) {
  proved require is_balanced(episode.events)
  proved require every event in episode.events {
    if event is :setup(hop, seized) { seized <= largest_size(self, hop.link) }
  }

  claim every link, before in old @links {
    @links.get(link) is some(after) and has_counted(episode.events, link, before, after)
  }

  match episode.outcome {
    :connected(_) => @connected += 1
    :refused => @refused += 1
    :released | :nothing_to_release => {}
  }

  for at, event in episode.events {
    invariant every link: Id<Link> { @links.has(link) == (old @links).has(link) }
    invariant every link, usage in @links {
      has_counted(episode.events[..at], link, (old @links)[link], usage)
        and 0 <= usage.peak <= usage.largest_size
    }

    match event {
      :setup(hop, seized) => {
        edit link = @links[hop.link]
        link.offered += 1
        link.peak = max(link.peak, seized)
      }
      :link_full(hop) => {
        edit link = @links[hop.link]
        link.offered += 1
        link.full += 1
      }
      :crankback(hop, _) => @links[hop.link].cranked_back += 1
      :connect(hop) => @links[hop.link].carried += 1
      :release(_, _) | :skipped_refused_link(_) | :skipped_loop(_) | :out_of_routes(_) => {}
    }
  }
}

pub fn Usage.table(self, simulation: Simulation) -> Text {
  var rows: List<List<Text>> = [
    ["Link", "Capacity", "Offered", "Full", "Cranked back", "Carried", "Peak", "Busy at end"],
  ]

  for link, usage in @links {
    rows.push([
      @mesh.link_name(link),
      "{usage.largest_size}",
      "{usage.offered}",
      "{usage.full}",
      "{usage.cranked_back}",
      "{usage.carried}",
      "{usage.peak}",
      "{simulation.trunks.seized(link)}",
    ])
  }

  unicode.format_table(rows, [:left, :right, :right, :right, :right, :right, :right, :right])
}

pub fn Usage.totals(self) -> Text {
  "{(@connected + @refused).with_noun("call", "calls")}: {@connected.with_commas()} connected, "
    + "{@refused.with_commas()} refused."
}
