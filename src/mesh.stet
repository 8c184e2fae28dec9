// The switches, the trunk links between them, and each switch's routes. None of it changes once the
// script has begun.
import idmap { Id, IdMap, ManyToMany, NamedIdMap }

// The number of circuits that a `link` line or a resize gives a link.
pub type LinkSize = Int where it >= 0

// Calls in both directions share a link's circuits.
pub data Link { ends: (Id<Switch>, Id<Switch>), starting_size: LinkSize }

// One of a switch's choices for a destination: the neighbor to try, and the link to it.
pub data Route { next: Id<Switch>, link: Id<Link> }

// The routes are keyed by destination, with the first choice first.
pub type Switch { routes: Map<Id<Switch>, List<Route>> = Map() }

pub type Mesh {
  pub readonly switches: NamedIdMap<Text, Switch> = NamedIdMap.new(),
  pub readonly links: IdMap<Link> = IdMap.new(),
  neighbors: ManyToMany<Switch, Switch, Id<Link>> = ManyToMany.new(),  // keyed by `in_order`
}
  claim every a: Id<Switch> {
    every b: Id<Switch> {
      if @neighbors.get(a, b) is some(link) { joins(@links, link, a, b) }
    }
  }
  // A route's link joins its switch to the neighbor that it names.
  claim every at: Id<Switch> {
    if @switches.has(at) {
      every _, routes in @switches.at(at).routes {
        every route in routes { joins(@links, route.link, at, route.next) }
      }
    }
  }

// The link runs between these two different switches, in either direction.
pub spec fn joins(links: IdMap<Link>, link: Id<Link>, a: Id<Switch>, b: Id<Switch>) -> Bool {
  a != b and links.has(link) and (links.at(link).ends == (a, b) or links.at(link).ends == (b, a))
}

// Each case holds the names of the switches that it's about.
pub type MeshError =
  | unknown_switch(Text)
  | repeated_switch(Text)
  | link_to_itself(Text)
  | repeated_link(Text, Text)
  | no_link(Text, Text)
  | route_to_itself(Text)
  | repeated_routes(Text, Text)
  | repeated_choice(Text)

pub fn MeshError.message(self) -> Text {
  match self {
    :unknown_switch(name) => "no switch named {name} is listed above this line"
    :repeated_switch(name) => "switch {name} is already listed"
    :link_to_itself(name) => "a link can't join {name} to itself"
    :repeated_link(a, b) => "{a} and {b} already have a link"
    :no_link(a, b) => "no link between {a} and {b} is listed above this line"
    :route_to_itself(name) => "{name} needs no route to itself"
    :repeated_routes(at, destination) => "the routes from {at} to {destination} are already listed"
    :repeated_choice(name) => "{name} is listed twice among these routes"
  }
}

pub fn Mesh.new() -> Mesh { Mesh {} }

pub fn Mesh.find_switch(self, name: Str) -> Id<Switch> {
  @switches.find(name) else fail MeshError.unknown_switch(name)
}

// The switches may come in either order.
pub fn Mesh.find_link(self, first: Str, second: Str) -> Id<Link> {
  claim if succeeds {
    @switches.find(first) is some(a)
      and @switches.find(second) is some(b)
      and joins(@links, result, a, b)
  }

  @link_between(@find_switch(first), @find_switch(second))
    else fail MeshError.no_link(first, second)
}

fn Mesh.link_between(self, a: Id<Switch>, b: Id<Switch>) -> Id<Link>? {
  (low, high) = in_order(a, b)
  @neighbors.get(low, high)
}

// The same pair whichever way round it's given, so that a link is only filed once.
fn in_order(a: Id<Switch>, b: Id<Switch>) -> (Id<Switch>, Id<Switch>) {
  if a.number() < b.number() { (a, b) } else { (b, a) }
}

pub fn Mesh.add_switch(edit self, name: Str) {
  _ = @switches.add(name, Switch {}) else fail MeshError.repeated_switch(name)
}

pub fn Mesh.add_link(edit self, first: Str, second: Str, starting_size: LinkSize) {
  a = @find_switch(first)
  b = @find_switch(second)
  if a == b { fail MeshError.link_to_itself(first) }
  if @link_between(a, b) is not none { fail MeshError.repeated_link(first, second) }

  link = @links.add(Link { ends: (a, b), starting_size })
  (low, high) = in_order(a, b)
  _ = @neighbors.add(low, high, link)
}

// Lists the neighbors that the switch `from` tries, in order, for a call to the switch `to`.
pub fn Mesh.add_routes(edit self, from: Str, to: Str, choices: [Str]) {
  at = @find_switch(from)
  destination = @find_switch(to)
  if at == destination { fail MeshError.route_to_itself(from) }
  if @switches.at(at).routes.has(destination) { fail MeshError.repeated_routes(from, to) }

  var routes = List<Route>(), listed = Set<Id<Switch>>()
  for choice in choices {
    next = @find_switch(choice)
    link = @link_between(at, next) else fail MeshError.no_link(from, choice)
    if not listed.add(next) { fail MeshError.repeated_choice(choice) }
    routes.push(Route { next, link })
  }

  @switches.at(at).routes[destination] = routes
}

pub spec fn listed_routes(mesh: Mesh, at: Id<Switch>, destination: Id<Switch>) -> [Route] {
  claim every route in result { joins(mesh.links, route.link, at, route.next) }

  if mesh.switches.has(at) { mesh.switches.at(at).routes.get(destination) else [] } else { [] }
}

// A switch whose routes to the destination were never listed has none.
pub fn Mesh.routes(self, at: Id<Switch>, destination: Id<Switch>) -> [Route] {
  claim result == listed_routes(self, at, destination)

  @switches.at(at).routes.get(destination) else []
}

pub fn Mesh.switch_name(self, switch: Id<Switch>) -> Str { @switches.name_of(switch) }

// A switch's name can have a hyphen but not a space, so spaces show which hyphen is the link's.
pub fn Mesh.link_name(self, link: Id<Link>) -> Text {
  (a, b) = @links.at(link).ends
  (first, second) = (@switch_name(a), @switch_name(b))
  if first.has('-') or second.has('-') { "{first} - {second}" } else { "{first}-{second}" }
}
