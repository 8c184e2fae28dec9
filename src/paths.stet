// Terms and lemmas about a call's path, for claims to use. Nothing here runs.
import idmap { Id, IdMap }
import ./mesh { Link, Switch, joins }
import ./trunks { Hop, uses }

pub spec fn end_of(origin: Id<Switch>, path: [Hop]) -> Id<Switch> {
  if path.last() is some(hop) { hop.to } else { origin }
}

pub spec fn visits(origin: Id<Switch>, path: [Hop], switch: Id<Switch>) -> Bool {
  switch == origin or any hop in path { hop.to == switch }
}

// Each hop starts where the last one ended, and goes to a switch that isn't yet in the path.
pub spec fn is_simple_path(origin: Id<Switch>, path: [Hop]) -> Bool {
  every i, hop in path {
    hop.from == (if i == 0 { origin } else { path[i - 1].to })
      and hop.to != origin
      and every j in 0..i { path[j].to != hop.to }
  }
}

pub spec fn is_linked(links: IdMap<Link>, path: [Hop]) -> Bool {
  every hop in path { joins(links, hop.link, hop.from, hop.to) }
}

pub spec fn has_no_link_twice(path: [Hop]) -> Bool {
  every hop in path { uses(path, hop.link) == 1 }
}

// A path hasn't used a link if it hasn't been to one of the link's ends.
pub proof fn link_is_unused(links: IdMap<Link>, origin: Id<Switch>, path: [Hop], hop: Hop) {
  require is_simple_path(origin, path), is_linked(links, path)
  require joins(links, hop.link, hop.from, hop.to), not visits(origin, path, hop.to)
  claim uses(path, hop.link) == 0
}

pub proof fn links_differ(links: IdMap<Link>, origin: Id<Switch>, path: [Hop]) {
  require is_simple_path(origin, path), is_linked(links, path)
  claim has_no_link_twice(path)

  if path.last() is some(last) {
    links_differ(links, origin, path[..path.size - 1])
    link_is_unused(links, origin, path[..path.size - 1], last)
  }
}
