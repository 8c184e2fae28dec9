import ./scenario

fn describe(mesh: Mesh, events: [Event]) -> Text {
  events
    .map(event => match event {
      :setup(hop, _) => "setup {ends(mesh, hop)}"
      :crankback(hop, _) => "crankback {ends(mesh, hop)}"
      :connect(hop) => "connect {ends(mesh, hop)}"
      :release(hop, _) => "release {ends(mesh, hop)}"
      :link_full(hop) => "full {ends(mesh, hop)}"
      :skipped_refused_link(hop) => "refused {ends(mesh, hop)}"
      :skipped_loop(hop) => "loop {ends(mesh, hop)}"
      :out_of_routes(at) => "stuck {mesh.switch_name(at)}"
    })
    .join(", ")
}

fn ends(mesh: Mesh, hop: Hop) -> Text { "{mesh.switch_name(hop.from)}{mesh.switch_name(hop.to)}" }

// Each link is written as in "A B 1", and each list of routes to D as in "A via B C".
fn mesh_of(links: [Str], routes: [Str]) -> Mesh {
  lines = links.map(link => "link {link}")
    + routes.map(route => "route {route.replace("via", "to D via")}")
  scenario.parse("switch A B C D E\n" + lines.join("\n")).mesh
}

// Describes a call from A to D on an idle mesh.
fn first_call(links: [Str], routes: [Str]) -> Text {
  mesh = mesh_of(links, routes)
  var trunks = Trunks.new(mesh.links)
  attempt = set_up(mesh, edit trunks, mesh.find_switch("A"), mesh.find_switch("D"))
  describe(mesh, attempt.trace.events)
}

test "a call seizes its path until it's released, and a refused one holds nothing" {
  mesh = mesh_of(["A B 2", "B D 1"], ["A via B", "B via D"])
  (a, d) = (mesh.find_switch("A"), mesh.find_switch("D"))
  var trunks = Trunks.new(mesh.links)

  first = set_up(mesh, edit trunks, a, d)
  expect describe(mesh, first.trace.events) == "setup AB, setup BD, connect DB, connect BA"

  second = set_up(mesh, edit trunks, a, d)
  expect describe(mesh, second.trace.events) == "setup AB, full BD, crankback BA, stuck A"
  expect second.holding is none
  expect mesh.links.ids().map(link => trunks.seized(link)) == [1, 1]

  events = release(edit trunks, first.holding else panic("it connected"))
  expect describe(mesh, events) == "release AB, release BD"
  expect mesh.links.ids().map(link => trunks.seized(link)) == [0, 0]
}

test "the originating switch goes on to its next choice when its own link is full" {
  expect first_call(["A D 0", "A B 1", "B D 1"], ["A via D B", "B via D"])
    == "full AD, setup AB, setup BD, connect DB, connect BA"
}

test "a crankback goes one switch back, and that switch tries its next choice" {
  expect first_call(
    ["A B 1", "B C 1", "C D 0", "B D 1", "A D 1"],
    ["A via B D", "B via C D", "C via D"],
  ) == "setup AB, setup BC, full CD, crankback CB, setup BD, connect DB, connect BA"
}

test "a transit switch cranks back at a full link, even if it has another choice" {
  expect first_call(["A B 1", "B D 0", "B C 1", "C D 1"], ["A via B", "B via D C", "C via D"])
    == "setup AB, full BD, crankback BA, stuck A"
}

test "a switch that's reached again skips the link that refused the call" {
  expect first_call(
    ["A B 1", "A C 1", "C B 1", "B D 0", "B E 1", "E D 1"],
    ["A via B C", "B via D A E", "C via B", "E via D"],
  )
    == "setup AB, full BD, crankback BA, setup AC, setup CB, refused BD, refused BA, setup BE, "
      + "setup ED, connect DE, connect EB, connect BC, connect CA"
}

test "routes that go round in a circle don't take the call with them" {
  expect first_call(["A B 9", "B C 9", "C A 9"], ["A via B", "B via C", "C via A B"])
    == "setup AB, setup BC, loop CA, loop CB, stuck C, crankback CB, stuck B, crankback BA, stuck A"
}

test "a switch with no routes listed has none" {
  expect first_call(["A D 1"], []) == "stuck A"
  expect first_call(["A B 1", "B D 1"], ["A via B"]) == "setup AB, stuck B, crankback BA, stuck A"
}
