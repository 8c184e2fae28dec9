// Routes a call's setup from switch to switch, with crankback, and releases it.
import idmap { Id }
import ./mesh { Link, Mesh, Switch, listed_routes }
import ./paths { end_of, has_no_link_twice, is_linked, is_simple_path, visits }
import ./trace {
  Event, Setting, Trace, connected_path, is_blocked_in_transit, path_after, was_refused,
}
import ./trunks { Holding, Hop, Trunks, keeps_calls, keeps_sizes, uses }

// `holding` is none if the call was refused.
pub data Attempt { trace: Trace, holding: Id<Holding>? }

pub fn set_up(
  mesh: Mesh,
  edit trunks: Trunks,
  origin: Id<Switch>,
  destination: Id<Switch>,
) -> Attempt {
  spec setting = Setting { mesh, trunks: old trunks, origin, destination }
  claim identical(result.trace.setting, setting)
  claim keeps_sizes(old trunks, trunks)
  claim terminates

  // A connected call holds the path that its trace shows, which leads to its destination.
  claim if result.holding is some(held) {
    trunks.holdings.has(held)
      and trunks.path(held) == path_after(result.trace.events)
      and is_simple_path(origin, trunks.path(held))
      and is_linked(mesh.links, trunks.path(held))
      and has_no_link_twice(trunks.path(held))
      and end_of(origin, trunks.path(held)) == destination
  }

  // A call is refused only when every route of its originating switch has refused it.
  claim if result.holding is none {
    path_after(result.trace.events).is_empty()
      and result.trace.events.last() == :out_of_routes(origin)
      and every route in listed_routes(mesh, origin, destination) {
        was_refused(result.trace.events, route.link)
      }
  }

  // A connect comes back over each hop of the path, from the destination to the origin.
  claim connected_path(result.trace.events) == path_after(result.trace.events)

  // The call keeps a circuit for each hop of its path, and no other circuit changes.
  claim every link: Id<Link> {
    trunks.seized(link) == (old trunks).seized(link) + uses(path_after(result.trace.events), link)
  }

  // The calls that were up keep what they held, and this one joins them if it's connected.
  claim keeps_calls(old trunks, trunks, except: none)
  claim if result.holding is some(held) { not (old trunks).holdings.has(held) }
  claim trunks.holdings.size() == (old trunks).holdings.size() + Int(result.holding is not none)

  holding = trunks.open()
  var trace = Trace.new(proof_only(setting)), at = origin

  // How many of its routes each switch has been through since the setup last came forward to it.
  var tried = Map<Id<Switch>, Size>()
  spec var untried = mesh.links.ids()[..]
  while at != destination {
    // Each turn offers the call a new link, or cranks back, or skips a route.
    decreases (
      untried.size,
      trunks.path(holding).size,
      max(listed_routes(mesh, at, destination).size - (tried.get(at) else 0), 0),
    )

    invariant every link: Id<Link> {
      if mesh.links.has(link) {
        untried.has(link)
          or trace.refused.has(link)
          or any hop in trunks.path(holding) { hop.link == link }
      }
    }

    invariant identical(trace.setting, setting)
    invariant trunks.holdings.has(holding) and trunks.path(holding) == path_after(trace.events)
    invariant is_simple_path(origin, trunks.path(holding))
    invariant is_linked(mesh.links, trunks.path(holding))
    invariant at == end_of(origin, trunks.path(holding))
    invariant every link: Id<Link> {
      trunks.seized(link) == (old trunks).seized(link) + uses(trunks.path(holding), link)
    }

    invariant keeps_calls(old trunks, trunks, except: none)
      and not (old trunks).holdings.has(holding)
    invariant trunks.holdings.size() == (old trunks).holdings.size() + 1
    invariant not is_blocked_in_transit(trace.events) and connected_path(trace.events).is_empty()

    invariant passed_only_closed(setting, trace.refused, tried, trunks.path(holding), at, none)
    invariant every k, sent in trunks.path(holding) {
      passed_only_closed(
        setting,
        trace.refused,
        tried,
        trunks.path(holding)[..k],
        sent.from,
        sent.link,
      )
    }

    choice = tried.get(at) else 0
    if mesh.routes(at, destination).get(choice) is some(route) {
      tried[at] = choice + 1
      hop = Hop { from: at, to: route.next, link: route.link }
      if trace.refused.has(hop.link) {
        trace.record(:skipped_refused_link(hop))
        continue
      }

      if hop.to == origin or trunks.path(holding).any(earlier => earlier.to == hop.to) {
        trace.record(:skipped_loop(hop))
        continue
      }

      proof paths.link_is_unused(mesh.links, origin, trunks.path(holding), hop)
      prove untried.has(hop.link)
      spec untried = all_but(untried, hop.link)
      if trunks.seize(holding, hop) {
        trace.record(:setup(hop, trunks.seized(hop.link)))
        at = hop.to
        tried[at] = 0
        continue
      }

      trace.record(:link_full(hop))

      // The originating switch has nowhere to crank back to, so it tries its next choice.
      if at == origin { continue }
    } else {
      trace.record(:out_of_routes(at))
    }

    last = trunks.free_last(holding) else {
      _ = trunks.release(holding)
      return Attempt { trace, holding: none }
    }

    proof paths.link_is_unused(mesh.links, origin, trunks.path(holding), last)
    trace.record(:crankback(last.reversed(), trunks.seized(last.link)))
    at = last.from
  }

  for i, hop in reverse trunks.path(holding) {
    invariant identical(trace.setting, setting) and path_after(trace.events) == trunks.path(holding)
    invariant not is_blocked_in_transit(trace.events)
    invariant connected_path(trace.events) == trunks.path(holding)[i..]

    trace.record(:connect(hop.reversed()))
  }

  proof paths.links_differ(mesh.links, origin, trunks.path(holding))
  Attempt { trace, holding }
}

// Each route that the switch `at` has been through is closed, or is the one that it's waiting on.
// `path` is the part that leads to that switch.
spec fn passed_only_closed(
  setting: Setting,
  refused: Set<Id<Link>>,
  tried: Map<Id<Switch>, Size>,
  path: [Hop],
  at: Id<Switch>,
  waiting_on: Id<Link>?,
) -> Bool {
  every i, route in listed_routes(setting.mesh, at, setting.destination) {
    if i < (tried.get(at) else 0) {
      waiting_on == route.link
        or refused.has(route.link)
        or visits(setting.origin, path, route.next)
    }
  }
}

spec fn all_but(links: [Id<Link>], link: Id<Link>) -> [Id<Link>] {
  claim if links.has(link) { result.size < links.size }
  claim every other in links { other == link or result.has(other) }

  links.filter(other => other != link)
}

// There's a release message for each hop of the path, in order. It frees one circuit, and shows how
// many are left.
pub spec fn is_release(path: [Hop], before: Trunks, after: Trunks, events: [Event]) -> Bool {
  events.size == path.size and every i, event in events {
    event is :release(hop, seized)
      and hop == path[i]
      and seized == before.seized(hop.link) - 1
      and seized == after.seized(hop.link)
  }
}

// The release goes from the originating switch to the destination.
pub fn release(edit trunks: Trunks, holding: Id<Holding>) -> List<Event> {
  // The counts are read once the whole path is free, which only suits such a path.
  proved require trunks.holdings.has(holding) and has_no_link_twice(trunks.path(holding))
  claim is_release((old trunks).path(holding), old trunks, trunks, result)

  path = trunks.release(holding)
  path.map(hop => Event.release(hop, trunks.seized(hop.link)))
}
