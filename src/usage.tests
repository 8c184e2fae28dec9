import ./scenario
import ./simulation { play_typed_calls }

fn usage_after(lines: [Str]) -> Text {
  parsed = scenario.parse(lines.join("\n"))
  var usage = Usage.new(parsed.mesh)
  simulation = play_typed_calls(parsed, (episode, _) => usage.add(episode))
  usage.table(simulation) + usage.totals()
}

test "each offer is counted by what became of it, and an unused link has a row too" {
  expect usage_after([
    "switch A B C D",
    "link A B 5\nlink B C 1\nlink A C 1\nlink C D 30",
    "route A to C via B C\nroute B to C via C",
    "call x from A to C\ncall y from A to C\ncall z from A to C\nrelease x",
  ]) == """
    Link  Capacity  Offered  Full  Cranked back  Carried  Peak  Busy at end
    A-B          5        3     0             2        1     2            0
    B-C          1        3     2             0        1     1            0
    A-C          1        2     1             0        1     1            1
    C-D         30        0     0             0        0     0            0
    3 calls: 2 connected, 1 refused.
    """
}

test "hyphens in the switches' names don't give two links one name" {
  expect usage_after([
    "switch North North-East East-Hub Hub",
    "link North East-Hub 1\nlink North-East Hub 2\nlink North Hub 3",
  ]) == """
    Link              Capacity  Offered  Full  Cranked back  Carried  Peak  Busy at end
    North - East-Hub         1        0     0             0        0     0            0
    North-East - Hub         2        0     0             0        0     0            0
    North-Hub                3        0     0             0        0     0            0
    0 calls: 0 connected, 0 refused.
    """
}
