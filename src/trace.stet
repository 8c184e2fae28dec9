// The record of one call's setup. The diagram is drawn from its events, so the rules of a setup are
// stated here, of those events.
import idmap { Id }
import ./mesh { Link, Mesh, Route, Switch, joins, listed_routes }
import ./paths { end_of, visits }
import ./trunks { Hop, Trunks, capacity_of, size_of }

// A message's hop is in the direction that the message goes. `seized` is how many of the link's
// circuits are seized once it has arrived.
pub type Event =
  | setup(Hop, seized: Int)
  | crankback(Hop, seized: Int)
  | connect(Hop)
  | release(Hop, seized: Int)
  | link_full(Hop)
  | skipped_refused_link(Hop)
  | skipped_loop(Hop)
  | out_of_routes(Id<Switch>)

// What a setup begins with. Its events are judged against this.
pub spec data Setting { mesh: Mesh, trunks: Trunks, origin: Id<Switch>, destination: Id<Switch> }

pub type Trace {
  pub readonly setting: ProofOnly<Setting>,
  pub readonly events: List<Event> = [],
  pub readonly refused: Set<Id<Link>> = Set(),
}
  claim keeps_rules(@setting, @events)
  claim every link: Id<Link> { @refused.has(link) == was_refused(@events, link) }

pub spec fn keeps_rules(setting: Setting, events: [Event]) -> Bool {
  every i, event in events {
    may_follow(setting.origin, events[..i], event)
      and is_routed(setting, events[..i], event)
      and is_justified(setting, events[..i], event)
      and shows_real_load(setting, event)
  }
}

pub spec fn may_follow(origin: Id<Switch>, earlier: [Event], event: Event) -> Bool {
  path = path_after(earlier)
  match event {
    // A link that refused the call is never offered it again, and no switch is in the path twice.
    :setup(hop, _) => {
      hop.from == end_of(origin, path)
        and not was_refused(earlier, hop.link)
        and not visits(origin, path, hop.to)
    }
    :link_full(hop) => hop.from == end_of(origin, path) and not was_refused(earlier, hop.link)

    // A crankback returns to the switch that sent the setup, over the same link.
    :crankback(hop, _) => {
      path.last() is some(sent)
        and hop.from == sent.to
        and hop.to == sent.from
        and hop.link == sent.link
    }
    else => true
  }
}

// A switch only tries or skips its own routes to the destination, over a link that joins the two.
// Connects begin when the setup reaches the destination, and nothing else happens after that.
pub spec fn is_routed(setting: Setting, earlier: [Event], event: Event) -> Bool {
  at = end_of(setting.origin, path_after(earlier))
  routes = listed_routes(setting.mesh, at, setting.destination)
  (event is :connect(_)) == (at == setting.destination) and match event {
    :setup(hop, _) | :link_full(hop) | :skipped_refused_link(hop) | :skipped_loop(hop) => {
      hop.from == at
        and routes.has(Route { next: hop.to, link: hop.link })
        and joins(setting.mesh.links, hop.link, hop.from, hop.to)
    }
    :crankback(_, _) | :connect(_) | :release(_, _) | :out_of_routes(_) => true
  }
}

// A switch offers the call to its first route that's open, and only skips or gives up on routes
// that aren't. It cranks back when it meets a full link or runs out of routes, and only then.
pub spec fn is_justified(setting: Setting, earlier: [Event], event: Event) -> Bool {
  path = path_after(earlier)
  at = end_of(setting.origin, path)
  routes = listed_routes(setting.mesh, at, setting.destination)
  (event is :crankback(_, _)) == is_blocked_in_transit(earlier) and match event {
    :setup(hop, _) | :link_full(hop) => any i, route in routes {
      route == Route { next: hop.to, link: hop.link }
        and every j in 0..i { is_closed(setting.origin, earlier, routes[j]) }
    }
    :skipped_refused_link(hop) => was_refused(earlier, hop.link)
    :skipped_loop(hop) => visits(setting.origin, path, hop.to)
    :out_of_routes(switch) => {
      switch == at and every route in routes { is_closed(setting.origin, earlier, route) }
    }
    :crankback(_, _) | :connect(_) | :release(_, _) => true
  }
}

pub spec fn is_closed(origin: Id<Switch>, earlier: [Event], route: Route) -> Bool {
  was_refused(earlier, route.link) or visits(origin, path_after(earlier), route.next)
}

pub spec fn is_blocked_in_transit(events: [Event]) -> Bool {
  events.last() is some(:link_full(_) | :out_of_routes(_)) and not path_after(events).is_empty()
}

// A link is shown as full only if other calls hold all of its circuits. The number shown as busy is
// theirs, and one more while this call has one.
pub spec fn shows_real_load(setting: Setting, event: Event) -> Bool {
  match event {
    :setup(hop, seized) => {
      seized == setting.trunks.seized(hop.link) + 1 and seized <= size_of(setting.trunks, hop.link)
    }
    :crankback(hop, seized) => seized == setting.trunks.seized(hop.link)
    :link_full(hop) => setting.trunks.seized(hop.link) == capacity_of(setting.trunks, hop.link)
    :connect(_) | :skipped_refused_link(_) | :skipped_loop(_) | :out_of_routes(_) => true
    :release(_, _) => false  // A setup sends none.
  }
}

// No message shows more circuits busy than its link has.
pub spec fn fits(trunks: Trunks, events: [Event]) -> Bool {
  every event in events {
    if event is :setup(hop, seized) | :crankback(hop, seized) | :release(hop, seized) {
      seized <= capacity_of(trunks, hop.link)
    }
  }
}

// The hops that the setup has come forward over, less those that it was cranked back over.
pub spec fn path_after(events: [Event]) -> [Hop] {
  last = events.last() else return []
  path = path_after(events[..events.size - 1])
  match last {
    :setup(hop, _) => path + [hop]
    :crankback(_, _) => path[..max(path.size - 1, 0)]
    else => path
  }
}

// The hops that a connect has come back over, as the setup went over them.
pub spec fn connected_path(events: [Event]) -> [Hop] {
  last = events.last() else return []
  path = connected_path(events[..events.size - 1])
  if last is :connect(hop) {
    [Hop { from: hop.to, to: hop.from, link: hop.link }] + path
  } else {
    path
  }
}

pub spec fn was_refused(events: [Event], link: Id<Link>) -> Bool {
  any event in events {
    event is :link_full(hop) | :crankback(hop, _) and hop.link == link
  }
}

// A setup that crosses a link to the destination has arrived, so it's never cranked back over it.
pub proof fn last_link_never_refuses(setting: Setting, events: [Event], link: Id<Link>) {
  require keeps_rules(setting, events)
  require joins(setting.mesh.links, link, setting.origin, setting.destination)
  require setting.trunks.seized(link) < size_of(setting.trunks, link)
  claim not was_refused(events, link)
  claim every hop in path_after(events) { hop.link != link or hop.to == setting.destination }

  if not events.is_empty() {
    last_link_never_refuses(setting, events[..events.size - 1], link)
  }
}

pub fn Trace.new(setting: ProofOnly<Setting>) -> Trace { Trace { setting } }

pub fn Trace.record(edit self, event: Event) {
  proved require may_follow(@setting.origin, @events, event)
  proved require is_routed(@setting, @events, event)
  proved require is_justified(@setting, @events, event)
  proved require shows_real_load(@setting, event)
  claim @events == old @events + [event]

  if event is :link_full(hop) | :crankback(hop, _) { @refused.add(hop.link) }
  @events.push(event)
}
