// How many circuits each link has now, which are seized, and by which call.
//
// A link's size is the number of circuits that it was last given. Its capacity is the number that
// it has now, which is larger while it keeps circuits that were busy at a resize.
import idmap { Id, IdMap }
import ./mesh { Link, LinkSize, Switch }

// A link, as something crosses it in one direction.
pub data Hop { from: Id<Switch>, to: Id<Switch>, link: Id<Link> }

pub fn Hop.reversed(self) -> Hop { Hop { from: @to, to: @from, link: @link } }

// What one call holds: a circuit for each hop, in order from its originating switch.
pub data Holding { path: List<Hop> = [] }

data Circuits { size: LinkSize, seized: Int = 0 }

pub type Trunks {
  pub readonly holdings: IdMap<Holding> = IdMap.new(),
  circuits: Map<Id<Link>, Circuits>,
}
  // The seized circuits are exactly those that calls hold.
  claim every link: Id<Link> {
    count_in(@circuits, link) == @holdings.values.sum(holding => uses(holding.path, link))
  }

// How many circuits of the link a path takes.
pub spec fn uses(path: [Hop], link: Id<Link>) -> Int { path.count(hop => hop.link == link) }

spec fn count_in(circuits: Map<Id<Link>, Circuits>, link: Id<Link>) -> Int {
  circuits.get(link)?.seized else 0
}

pub spec fn size_of(trunks: Trunks, link: Id<Link>) -> Int {
  trunks.circuits.get(link)?.size else 0
}

pub spec fn capacity_of(trunks: Trunks, link: Id<Link>) -> Int {
  max(size_of(trunks, link), count_in(trunks.circuits, link))
}

pub spec fn has_starting_sizes(trunks: Trunks, links: IdMap<Link>) -> Bool {
  every link: Id<Link> {
    trunks.circuits.get(link)?.size == links.get(link)?.starting_size
  }
}

// There are the same links, and each has the size that it had.
pub spec fn keeps_sizes(before: Trunks, after: Trunks) -> Bool {
  every link: Id<Link> {
    after.circuits.get(link)?.size == before.circuits.get(link)?.size
  }
}

// Every call that was up, apart from `except`, still holds what it held.
pub spec fn keeps_calls(before: Trunks, after: Trunks, except: Id<Holding>?) -> Bool {
  every other: Id<Holding> {
    if except != other and before.holdings.has(other) {
      after.holdings.has(other) and after.path(other) == before.path(other)
    }
  }
}

pub fn Trunks.new(links: IdMap<Link>) -> Trunks {
  claim has_starting_sizes(result, links)

  circuits = Map.of(links.ids(), link => (link, Circuits { size: links.at(link).starting_size }))
  Trunks { circuits }
}

pub fn Trunks.capacity(self, link: Id<Link>) -> Int {
  claim result == capacity_of(self, link)

  Circuits { size, seized } = @circuits[link]
  max(size, seized)
}

// Lists the links that have no free circuit, in the order of their `link` lines.
pub fn Trunks.full_links(self) -> List<Id<Link>> {
  @circuits.filter_map((link, circuits) => if circuits.is_full() { link } else { none })
}

fn Circuits.is_full(self) -> Bool { @seized >= @size }

pub fn Trunks.seized(self, link: Id<Link>) -> Int {
  claim 0 <= result <= capacity_of(self, link)

  // Once every call is released, all links are idle.
  claim if @holdings.size() == 0 { result == 0 }

  @circuits.get(link)?.seized else 0
}

// Other claims count a link's circuits with `seized`, so it has to be the number that calls hold.
// This isn't among that function's own claims, where it would slow the proof of `set_up`.
pub proof fn seized_is_what_calls_hold(trunks: Trunks, link: Id<Link>) {
  claim trunks.seized(link) == trunks.holdings.values.sum(holding => uses(holding.path, link))
}

pub fn Trunks.path(self, holding: Id<Holding>) -> [Hop] { @holdings.at(holding).path }

// Begins a call that holds nothing yet.
pub fn Trunks.open(edit self) -> Id<Holding> { @holdings.add(Holding {}) }

// Extends the call's path by a circuit. Returns false, and changes nothing, if the link is full.
pub fn Trunks.seize(edit self, holding: Id<Holding>, hop: Hop) -> Bool {
  require @holdings.has(holding)
  claim result == ((old self).seized(hop.link) < size_of(old self, hop.link))
  claim @path(holding) == (old self).path(holding) + if result { [hop] } else { [] }
  claim every link: Id<Link> {
    @seized(link) == (old self).seized(link) + Int(result and hop.link == link)
  }

  // A link never gains a circuit to make room for a call.
  claim every link: Id<Link> { capacity_of(self, link) == capacity_of(old self, link) }
  claim keeps_calls(old self, self, except: holding) and keeps_sizes(old self, self)

  edit circuits = @circuits[hop.link]
  if circuits.is_full() { return false }
  circuits.seized += 1
  @holdings.at(holding).path.push(hop)
  true
}

// Frees the circuit that the call seized last, and returns its hop, or none if it holds nothing.
pub fn Trunks.free_last(edit self, holding: Id<Holding>) -> Hop? {
  claim result == (old self).path(holding).last()
  claim @path(holding) + (if result is some(hop) { [hop] } else { [] }) == (old self).path(holding)
  claim every link: Id<Link> {
    @seized(link) == (old self).seized(link) - Int(result is some(hop) and hop.link == link)
  }

  claim keeps_calls(old self, self, except: holding) and keeps_sizes(old self, self)

  hop = try @holdings.at(holding).path.pop()
  @circuits[hop.link].seized -= 1
  hop
}

// Ends the call, frees its circuits, and returns the path that it had.
pub fn Trunks.release(edit self, holding: Id<Holding>) -> List<Hop> {
  claim result == (old self).path(holding)

  // It frees exactly the circuits that the call held.
  claim every link: Id<Link> {
    @seized(link) == (old self).seized(link) - uses(result, link)
  }

  claim not @holdings.has(holding) and @holdings.size() == (old self).holdings.size() - 1
  claim keeps_calls(old self, self, except: holding) and keeps_sizes(old self, self)

  released = @holdings.remove(holding) else panic("a call is released once")
  for at, hop in released.path {
    invariant every link: Id<Link> {
      count_in(@circuits, link) == count_in(old @circuits, link) - uses(released.path[..at], link)
    }

    @circuits[hop.link].seized -= 1
  }

  released.path
}

// The link has the new size, no other link has changed, and every call holds what it held.
pub spec fn is_resize(link: Id<Link>, size: Int, before: Trunks, after: Trunks) -> Bool {
  size_of(after, link) == size
    and identical(after.holdings, before.holdings)
    and every other: Id<Link> {
      after.seized(other) == before.seized(other)
        and if other != link {
          size_of(after, other) == size_of(before, other)
            and capacity_of(after, other) == capacity_of(before, other)
        }
    }
}

// Gives the link a new size. If more circuits than that are busy, it keeps them for now.
pub fn Trunks.resize(edit self, link: Id<Link>, size: LinkSize) {
  claim is_resize(link, size, old self, self)

  @circuits[link].size = size
}
