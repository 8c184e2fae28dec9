// The random traffic that's offered to the mesh. None of it changes once the script has begun.
import idmap { Id }
import ./mesh { Switch }

pub const max_erlangs = 100_000

pub type Erlangs = Decimal(2)
pub type Amount = Erlangs where 0 < it <= 100_000

// One traffic line.
pub data Demand { origin: Id<Switch>, destination: Id<Switch>, amount: Amount }

pub type Traffic {
  pub readonly demands: List<Demand> = [],
  pub readonly total: Erlangs = 0,
  share_ends: List<Int> = [],  // how many shares each line and those above it have
  directions: Set<(Id<Switch>, Id<Switch>)> = Set(),
}
  claim @total.units == shares_of(@demands) and @total <= 100_000
  claim @share_ends.size == @demands.size
  claim every at, end in @share_ends { end == shares_of(@demands[..at + 1]) }
  claim every later, end in @share_ends {
    end <= @total.units and every earlier in 0..later { @share_ends[earlier] <= end }
  }

pub spec fn shares_of(demands: [Demand]) -> Int { demands.sum(demand => demand.amount.units) }

// The share is one of this line's, when all the lines' shares are lined up in order.
pub spec fn has_share(demands: [Demand], at: Int, share: Int) -> Bool {
  0 <= at < demands.size and shares_of(demands[..at]) <= share < shares_of(demands[..at + 1])
}

pub type TrafficError = to_itself | repeated | too_much

pub fn TrafficError.message(self) -> Text {
  match self {
    :to_itself => "traffic can't go from a switch to itself"
    :repeated => "the traffic in this direction is already listed"
    :too_much => "the traffic adds up to more than {max_erlangs.with_commas()} erlangs"
  }
}

pub fn Traffic.new() -> Traffic { Traffic {} }

pub fn Traffic.add(edit self, demand: Demand) {
  if demand.origin == demand.destination { fail TrafficError.to_itself }
  if @directions.has((demand.origin, demand.destination)) { fail TrafficError.repeated }
  if Amount.of(@total + demand.amount) is none { fail TrafficError.too_much }

  @directions.add((demand.origin, demand.destination))
  @demands.push(demand)
  @total += demand.amount
  @share_ends.push(@total.units)
}

// Each hundredth of an erlang has a share.
pub fn Traffic.shares(self) -> Int { @total.units }

// Returns the position of the line that has this share, counting both from 0.
pub fn Traffic.owner_of(self, share: Int) -> Size {
  claim if 0 <= share < shares_of(@demands) { has_share(@demands, result, share) }

  @share_ends.partition_point(end => end <= share)
}
