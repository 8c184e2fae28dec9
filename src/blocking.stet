// Counts what became of one run's attempts, for the report at the end of the run.
import unicode
import ./scenario { Scenario }
import ./simulation { Episode }
import ./traffic { Erlangs }

type Figure = Decimal(2)

data Tally {
  attempts: Int = 0,
  refused: Int = 0,
  crankbacks: Int = 0,
  hops: Int = 0,  // of the calls that connected
}

// There's a tally for each traffic line.
pub type Blocking { scenario: read Scenario, tallies: List<Tally> }
  // So no line shows more than 100% blocking.
  claim every tally in @tallies { 0 <= tally.refused <= tally.attempts }

spec fn has_counted(attempt: Episode, before: Tally, after: Tally) -> Bool {
  after.attempts == before.attempts + 1
    and after.refused == before.refused + Int(attempt.outcome == :refused)
    and after.crankbacks
      == before.crankbacks + attempt.events.count(event => event is :crankback(_, _))
    and after.hops == before.hops + if attempt.outcome is :connected(path) { path.size } else { 0 }
}

pub fn Blocking.new(scenario: Scenario) -> Blocking {
  Blocking { scenario, tallies: List.filled(scenario.traffic.demands.size, Tally {}) }
}

pub fn Blocking.add(edit self, episode: Episode) {
  // An attempt is counted once, on its own line, and a release isn't counted.
  claim @tallies.size == (old @tallies).size
  claim every at, before in old @tallies {
    if episode.call is :random(call)
        and call.demand == at
        and episode.outcome is :connected(_) | :refused {
      has_counted(episode, before, @tallies[at])
    } else {
      @tallies[at] == before
    }
  }

  :random(call) = episode.call else panic("a run only has random calls")
  edit tally = @tallies[call.demand]
  match episode.outcome {
    :connected(path) => tally.hops += path.size
    :refused => tally.refused += 1
    :released | :nothing_to_release => return
  }

  tally.attempts += 1
  tally.crankbacks += episode.events.count(event => event is :crankback(_, _))
}

pub fn Blocking.attempts(self) -> Int { @tallies.sum(tally => tally.attempts) }

pub fn Blocking.table(self) -> Text {
  var rows: List<List<Text>> = [
    ["From", "To", "Erlangs", "Attempts", "Refused", "Blocking", "Crankbacks", "Mean hops"],
  ]

  for at, demand in @scenario.traffic.demands {
    from = @scenario.mesh.switch_name(demand.origin)
    to = @scenario.mesh.switch_name(demand.destination)
    rows.push(@tallies[at].row(from, to, demand.amount))
  }

  rows.push(@total().row("All", "", @scenario.traffic.total))
  unicode.format_table(rows, [:left, :left, :right, :right, :right, :right, :right, :right])
}

fn Blocking.total(self) -> Tally {
  Tally {
    attempts: @attempts(),
    refused: @tallies.sum(tally => tally.refused),
    crankbacks: @tallies.sum(tally => tally.crankbacks),
    hops: @tallies.sum(tally => tally.hops),
  }
}

fn Tally.row(self, from: Str, to: Str, offered: Erlangs) -> List<Text> {
  [
    from,
    to,
    offered.text(),
    "{@attempts}",
    "{@refused}",
    ratio(100 * @refused, @attempts, "%"),
    "{@crankbacks}",
    ratio(@hops, @attempts - @refused, ""),
  ]
}

fn ratio(dividend: Int, divisor: Int, unit: Str) -> Text {
  if divisor == 0 { return "-" }
  figure =
    Figure.from_ratio(dividend, divisor, :half_up) else panic("a percentage or a path's length")
  "{figure}{unit}"
}
