// How many circuits each link has now, which are seized, and by which call.
import idmap { Id, IdMap }
import ./mesh { Capacity, Link, Switch }

// A link, as something crosses it in one direction.
pub data Hop { from: Id<Switch>, to: Id<Switch>, link: Id<Link> }

pub fn Hop.reversed(self) -> Hop { Hop { from: @to, to: @from, link: @link } }

// What one call holds: a circuit for each hop, in order from its originating switch.
pub data Holding { path: List<Hop> = [] }

pub type Trunks {
  pub readonly links: IdMap<Link>,  // each with the number of circuits that it was last given
  pub readonly holdings: IdMap<Holding> = IdMap.new(),
  counts: Map<Id<Link>, Int> = Map(),  // A link that has never been seized isn't here.
}
  // The seized circuits are exactly those that calls hold.
  claim every link: Id<Link> {
    count_in(@counts, link) == @holdings.values.sum(holding => uses(holding.path, link))
  }

// How many circuits of the link a path takes.
pub spec fn uses(path: [Hop], link: Id<Link>) -> Int { path.count(hop => hop.link == link) }

spec fn count_in(counts: Map<Id<Link>, Int>, link: Id<Link>) -> Int { counts.get(link) else 0 }

// The number of circuits that the link was last given.
pub spec fn size_in(links: IdMap<Link>, link: Id<Link>) -> Int {
  if links.has(link) { links.at(link).capacity } else { 0 }
}

// How many circuits the link has now. That's its size, unless more than that are still busy.
pub spec fn capacity_of(trunks: Trunks, link: Id<Link>) -> Int {
  max(size_in(trunks.links, link), count_in(trunks.counts, link))
}

// Every call that was up, apart from `except`, still holds what it held.
pub spec fn keeps_calls(before: Trunks, after: Trunks, except: Id<Holding>?) -> Bool {
  every other: Id<Holding> {
    if except != other and before.holdings.has(other) {
      after.holdings.has(other) and after.path(other) == before.path(other)
    }
  }
}

pub fn Trunks.new(take links: IdMap<Link>) -> Trunks { Trunks { links } }

pub fn Trunks.capacity(self, link: Id<Link>) -> Int {
  claim result == capacity_of(self, link)

  max(@links.at(link).capacity, @seized(link))
}

pub fn Trunks.seized(self, link: Id<Link>) -> Int {
  claim if @links.has(link) { 0 <= result <= capacity_of(self, link) }

  // Once every call is released, all links are idle.
  claim if @holdings.size() == 0 { result == 0 }

  @counts.get(link) else 0
}

// Other claims count a link's circuits with `seized`, so it has to be the number that calls hold.
// This isn't among that function's own claims, where it would slow the proof of `set_up`.
pub proof fn seized_is_what_calls_hold(trunks: Trunks, link: Id<Link>) {
  claim trunks.seized(link) == trunks.holdings.values.sum(holding => uses(holding.path, link))
}

pub fn Trunks.path(self, holding: Id<Holding>) -> [Hop] { @holdings.at(holding).path }

// Begins a call that holds nothing yet.
pub fn Trunks.open(edit self) -> Id<Holding> { @holdings.add(Holding {}) }

// Extends the call's path by a circuit. Returns false, and changes nothing, if the link is full.
pub fn Trunks.seize(edit self, holding: Id<Holding>, hop: Hop) -> Bool {
  require @holdings.has(holding)
  claim result == ((old self).seized(hop.link) < @links.at(hop.link).capacity)
  claim @path(holding) == (old self).path(holding) + if result { [hop] } else { [] }
  claim every link: Id<Link> {
    @seized(link) == (old self).seized(link) + Int(result and hop.link == link)
  }

  // A link never gains a circuit to make room for a call.
  claim every link: Id<Link> { capacity_of(self, link) == capacity_of(old self, link) }
  claim keeps_calls(old self, self, except: holding)

  seized = @seized(hop.link)
  if seized >= @links.at(hop.link).capacity { return false }
  @counts[hop.link] = seized + 1
  @holdings.at(holding).path.push(hop)
  true
}

// Frees the circuit that the call seized last, and returns its hop, or none if it holds nothing.
pub fn Trunks.free_last(edit self, holding: Id<Holding>) -> Hop? {
  claim result == (old self).path(holding).last()
  claim @path(holding) + (if result is some(hop) { [hop] } else { [] }) == (old self).path(holding)
  claim every link: Id<Link> {
    @seized(link) == (old self).seized(link) - Int(result is some(hop) and hop.link == link)
  }

  claim keeps_calls(old self, self, except: holding)

  hop = try @holdings.at(holding).path.pop()
  @counts[hop.link] -= 1
  hop
}

// Ends the call, frees its circuits, and returns the path that it had.
pub fn Trunks.release(edit self, holding: Id<Holding>) -> List<Hop> {
  claim result == (old self).path(holding)

  // It frees exactly the circuits that the call held.
  claim every link: Id<Link> {
    @seized(link) == (old self).seized(link) - uses(result, link)
  }

  claim not @holdings.has(holding) and @holdings.size() == (old self).holdings.size() - 1
  claim keeps_calls(old self, self, except: holding)

  released = @holdings.remove(holding) else panic("a call is released once")
  for at, hop in released.path {
    invariant every link: Id<Link> {
      count_in(@counts, link) == count_in(old @counts, link) - uses(released.path[..at], link)
    }

    @counts[hop.link] -= 1
  }

  released.path
}

// The link has the new number, no other link has changed, and every call holds what it held.
pub spec fn is_resize(link: Id<Link>, circuits: Int, before: Trunks, after: Trunks) -> Bool {
  size_in(after.links, link) == circuits
    and identical(after.holdings, before.holdings)
    and every other: Id<Link> {
      after.seized(other) == before.seized(other)
        and if other != link {
          size_in(after.links, other) == size_in(before.links, other)
            and capacity_of(after, other) == capacity_of(before, other)
        }
    }
}

// Gives the link a new number of circuits. If more than that are busy, it keeps them for now.
pub fn Trunks.resize(edit self, link: Id<Link>, circuits: Capacity) {
  claim is_resize(link, circuits, old self, self)

  @links.at(link).capacity = circuits
}
