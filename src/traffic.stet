// The random traffic that's offered to the mesh. None of it changes once the script has begun.
import idmap { Id }
import ./mesh { Switch }

pub const max_erlangs = 100_000

pub type Erlangs = Decimal(2)
pub type Amount = Erlangs where 0 < it <= 100_000

// One traffic line.
pub data Demand { origin: Id<Switch>, destination: Id<Switch>, amount: Amount }

pub type Traffic {
  pub readonly demands: List<Demand> = [],
  pub readonly total: Erlangs = 0,
  share_ends: List<Int> = [],  // how many shares each line and those above it have
  directions: Set<(Id<Switch>, Id<Switch>)> = Set(),
}

pub type TrafficError = to_itself | repeated | too_much

pub fn TrafficError.message(self) -> Text {
  match self {
    :to_itself => "traffic can't go from a switch to itself"
    :repeated => "the traffic in this direction is already listed"
    :too_much => "the traffic adds up to more than {max_erlangs.with_commas()} erlangs"
  }
}

pub fn Traffic.new() -> Traffic { Traffic {} }

pub fn Traffic.add(edit self, demand: Demand) {
  if demand.origin == demand.destination { fail TrafficError.to_itself }
  if @directions.has((demand.origin, demand.destination)) { fail TrafficError.repeated }
  if Amount.of(@total + demand.amount) is none { fail TrafficError.too_much }

  @directions.add((demand.origin, demand.destination))
  @demands.push(demand)
  @total += demand.amount
  @share_ends.push(@shares())
}

// The draw gives a share to each hundredth of an erlang.
pub fn Traffic.shares(self) -> Int { @total.units }

// Returns the position of the line that has this share, counting both from 0.
pub fn Traffic.owner_of(self, share: Int) -> Size {
  @share_ends.partition_point(end => end <= share)
}
