// Routes a call's setup from switch to switch, with crankback, and releases it.
import idmap { Id }
import ./mesh { Link, Mesh, Switch }
import ./trunks { Holding, Hop, Trunks }

// A message's hop is in the direction that the message goes. `seized` is how many of the link's
// circuits are seized once it has arrived.
pub type Event =
  | setup(Hop, seized: Int)
  | crankback(Hop, seized: Int)
  | connect(Hop)
  | release(Hop, seized: Int)
  | link_full(Hop)
  | skipped_refused_link(Hop)
  | skipped_loop(Hop)
  | out_of_routes(Id<Switch>)

// `holding` is none if the call was refused.
pub data Attempt { events: List<Event>, holding: Id<Holding>? }

pub fn set_up(
  mesh: Mesh,
  edit trunks: Trunks,
  origin: Id<Switch>,
  destination: Id<Switch>,
) -> Attempt {
  holding = trunks.open()
  var events = List<Event>(), refused = Set<Id<Link>>(), at = origin

  // How many of its routes each switch has been through since the setup last came forward to it.
  var tried = Map<Id<Switch>, Size>()
  while at != destination {
    choice = tried.get(at) else 0
    if mesh.routes(at, destination).get(choice) is some(route) {
      tried[at] = choice + 1
      hop = Hop { from: at, to: route.next, link: route.link }
      if refused.has(hop.link) {
        events.push(:skipped_refused_link(hop))
        continue
      }

      if hop.to == origin or trunks.path(holding).any(earlier => earlier.to == hop.to) {
        events.push(:skipped_loop(hop))
        continue
      }

      if trunks.seize(holding, hop) {
        events.push(:setup(hop, trunks.seized(hop.link)))
        at = hop.to
        tried[at] = 0
        continue
      }

      refused.add(hop.link)
      events.push(:link_full(hop))

      // The originating switch has nowhere to crank back to, so it tries its next choice.
      if at == origin { continue }
    } else {
      events.push(:out_of_routes(at))
    }

    last = trunks.free_last(holding) else {
      _ = trunks.release(holding)
      return Attempt { events, holding: none }
    }

    refused.add(last.link)
    events.push(:crankback(last.reversed(), trunks.seized(last.link)))
    at = last.from
  }

  for hop in reverse trunks.path(holding) { events.push(:connect(hop.reversed())) }
  Attempt { events, holding }
}

// The release goes from the originating switch to the destination.
pub fn release(edit trunks: Trunks, holding: Id<Holding>) -> List<Event> {
  path = trunks.release(holding)
  path.map(hop => Event.release(hop, trunks.seized(hop.link)))
}
