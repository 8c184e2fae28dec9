const pair = "switch A B\nlink A B 2\n"

fn Scenario.describe_script(self) -> List<Text> {
  @script.map(step => match step {
    :action(:attempt(id)) => {
      call = @call(id)
      "{call.name} {@mesh.switch_name(call.origin)}>{@mesh.switch_name(call.destination)}"
    }
    :action(:release(:typed(id))) => "end of call {@calls.position_of(id)}"
    :action(:release(:random(_))) => panic("a script only names typed calls")
    :run(run) => "{run.attempts} {if run.is_watched { "drawn" } else { "not drawn" }}"
    :clear => "clear"
    :resize(resize) => "{@mesh.link_name(resize.link)} gets {resize.size}"
  })
}

// Returns what's wrong with the last of these lines, when they follow `pair`.
fn mistake_in(lines: Str) -> Text {
  _ = parse(pair + lines) catch e {
    expect e.number == 2 + lines.lines().size
    return e.message
  }

  "nothing"
}

test "a file has a mesh and a script, with comments and blank lines" {
  scenario = parse(
    "\u{feff}# A mesh\r\nswitch A\tB\r\n\r\n  switch C # more\nlink A B 2\nlink B C 0\n"
      + "route A to C via B\ncall x from A to C\nrelease x"
  )

  expect scenario.mesh.switches.by_id.size() == 3
  expect scenario.mesh.links.values.map(link => Int(link.starting_size)) == [2, 0]
  routes = scenario.mesh.routes(scenario.mesh.find_switch("A"), scenario.mesh.find_switch("C"))
  expect routes.map(route => route.next) == [scenario.mesh.find_switch("B")]
  expect scenario.describe_script() == ["x A>C", "end of call 0"]
}

// All that Unicode counts as the end of a line.
table Ending          | text: Str {
  lf                  | "\n"
  cr_lf               | "\r\n"
  cr                  | "\r"
  vertical_tab        | "\u{b}"
  form_feed           | "\u{c}"
  next_line           | "\u{85}"
  line_separator      | "\u{2028}"
  paragraph_separator | "\u{2029}"
}

data WrittenLine { has_comment: Bool, ending: Ending }

test "each line that an editor shows is read, or else it's reported" (lines: List<WrittenLine>) {
  var file = ""
  for at, line in lines {
    file.add("switch S{at}{if line.has_comment { " # a comment" } else { "" }}{line.ending.text}")
  }

  file.add("switch S{lines.size}")
  if lines.find_where(line => line.ending is not :lf | :cr_lf) is some(at) {
    expect parse(file) fails InvalidLine { number, .. } and number == at + 1
  } else {
    mesh = parse(file).mesh
    expect mesh.switches.by_id.ids().map(switch => "{mesh.switch_name(switch)}")
      == List.filled_by(lines.size + 1, at => "S{at}")
  }
}

test "a CR or a form feed at either end of a line hides nothing, so it's allowed" {
  scenario = parse("switch A # a comment\r\r\n\u{c}\n\rswitch B\r")
  expect scenario.mesh.switches.by_id.size() == 2
}

test "a name that's used again after its release means the new call" {
  scenario = parse(pair + "call x from A to B\nrelease x\ncall x from B to A\nrelease x")
  expect scenario.describe_script() == ["x A>B", "end of call 0", "x B>A", "end of call 1"]
}

test "a line of the wrong shape is shown the right one" {
  expect mistake_in("trunk A B")
    == "expected switch, link, route, traffic, seed, call, release, run, watch, clear or resize, but found trunk"
  expect mistake_in("switch") == "expected switch NAME..."
  expect mistake_in("link A B") == "expected link SWITCH SWITCH CIRCUITS"
  expect mistake_in("route A to B via") == "expected route SWITCH to SWITCH via NEIGHBOR..."
  expect mistake_in("traffic A B 1") == "expected traffic SWITCH to SWITCH ERLANGS"
  expect mistake_in("seed") == "expected seed NUMBER"
  expect mistake_in("call x A B") == "expected call NAME from SWITCH to SWITCH"
  expect mistake_in("release x y") == "expected release NAME"
  expect mistake_in("run") == "expected run CALLS"
  expect mistake_in("watch 5 calls") == "expected watch CALLS"
  expect mistake_in("clear all") == "expected clear"
  expect mistake_in("resize A B") == "expected resize SWITCH SWITCH CIRCUITS"
  expect mistake_in("switch \u{1b}[2J") == "this line has a control character"
}

test "a link's size is a whole number that isn't negative" {
  word = each("-1", "1.5", "many", "9223372036854775808")
  expect mistake_in("switch C\nlink A C {word}")
    == "expected from 0 to 9223372036854775807 circuits, but found {word}"
}

test "the mesh's own mistakes get a line number" {
  expect mistake_in("switch A") == "switch A is already listed"
  expect mistake_in("link A A 1") == "a link can't join A to itself"
  expect mistake_in("link B A 1") == "B and A already have a link"
  expect mistake_in("route A to A via B") == "A needs no route to itself"
  expect mistake_in("route A to B via A") == "no link between A and A is listed above this line"
  expect mistake_in("route A to B via B B") == "B is listed twice among these routes"
  expect mistake_in("route A to B via B\nroute A to B via B")
    == "the routes from A to B are already listed"
}

test "a script's calls and releases have to pair up" {
  call = "call x from A to B\n"
  expect mistake_in("call x from A to Z") == "no switch named Z is listed above this line"
  expect mistake_in("call x from A to A") == "a call can't go from A to itself"
  expect mistake_in(call + call) == "call x has to be released before its name is used again"
  expect mistake_in("release x") == "call x hasn't been attempted, or is already released"
  expect mistake_in(call + "release x\nrelease x")
    == "call x hasn't been attempted, or is already released"
  expect mistake_in(call + "switch C") == "switches, links and routes go before the first call"
}

test "a link or a route can't come after the first call either" {
  late = each("link A C 1", "route A to B via B")
  expect mistake_in("switch C\ncall x from A to B\n{late}")
    == "switches, links and routes go before the first call"
}

test "names that differ only in case are different names" {
  expect mistake_in("switch a\ncall x from a to A\ncall X from A to a") == "nothing"
  expect mistake_in("call x from A to B\nrelease X")
    == "call X hasn't been attempted, or is already released"
}

test "an amount is read exactly" {
  (word, hundredths) = each(
    ("3", 300),
    ("2.5", 250),
    ("2.05", 205),
    ("0.01", 1),
    ("000000000000000000000007.10", 710),
    ("100000.00", 10_000_000),
  )

  expect parse(pair + "traffic A to B {word}").traffic.total.units == hundredths
}

test "an amount is digits with at most two places, and is above zero" {
  word = each(
    "0",
    "0.00",
    ".5",
    "5.",
    ".",
    "1.234",
    "1.230",
    "1..",
    "1.2.3",
    "+1",
    "-1",
    "1.-5",
    "1e2",
    "1,5",
    "1_0",
    "1.é",
    "٣",
    "100000.01",
    "92233720368547758.08",
  )
  expect mistake_in("traffic A to B {word}")
    == "expected from 0.01 to 100000 erlangs, as in 3 or 2.75, but found {word}"
}

test "traffic goes between two listed switches, once in each direction" {
  expect mistake_in("traffic A to B 1\ntraffic B to A 1") == "nothing"
  expect mistake_in("traffic A to Z 1") == "no switch named Z is listed above this line"
  expect mistake_in("traffic A to A 1") == "traffic can't go from a switch to itself"
  expect mistake_in("traffic A to B 1\ntraffic A to B 2")
    == "the traffic in this direction is already listed"
}

test "all the lines together may offer 100,000 erlangs" {
  expect mistake_in("traffic A to B 99999.99\ntraffic B to A 0.01") == "nothing"
  expect mistake_in("traffic A to B 99999.99\ntraffic B to A 0.02")
    == "the traffic adds up to more than 100,000 erlangs"
}

test "a seed is digits alone, from 1 to 2147483646, and is given once" {
  expect parse("seed 01").seed == 1 and parse("seed 2147483646").seed == 2_147_483_646
  expect mistake_in("seed 1\nseed 1") == "the seed is already given"

  word = each("0", "2147483647", "+7", "-7", "7.0", "1,000", "9223372036854775808")
  expect mistake_in("seed {word}") == "expected a seed from 1 to 2147483646, but found {word}"
}

test "traffic and the seed belong to the mesh" {
  late = each("traffic A to B 1", "seed 7")
  expect mistake_in("call x from A to B\n{late}") == "traffic and the seed go before the first call"
}

test "a run's length is digits alone, from 1 to 1000000" {
  expect parse(pair + "traffic A to B 1\nrun 1000000\nwatch 01").describe_script()
    == ["1000000 not drawn", "1 drawn"]

  word = each("0", "1000001", "+5", "-5", "5.0", "1,000", "9223372036854775808")
  expect mistake_in("traffic A to B 1\n{each("run", "watch")} {word}")
    == "expected from 1 to 1000000 calls, but found {word}"
}

test "a run needs a traffic line, and begins the script" {
  keyword = each("run", "watch")
  expect mistake_in("seed 5\n{keyword} 1")
    == "random calls need a traffic line, and none is listed above this line"
  expect mistake_in("traffic A to B 1\n{keyword} 1\nseed 5")
    == "traffic and the seed go before the first {keyword}"
  expect mistake_in("traffic A to B 1\n{keyword} 1\nswitch C")
    == "switches, links and routes go before the first {keyword}"
}

test "clear needs no traffic line, and begins the script too" {
  expect parse("clear").describe_script() == ["clear"]
  expect mistake_in("clear\ntraffic A to B 1") == "traffic and the seed go before the first clear"
}

test "a resize names its link from either end, and leaves the mesh as it began" {
  scenario = parse(pair + "switch C\nlink C A 1\nresize A C 0\nresize A B 24\nresize B A 24")
  expect scenario.describe_script() == ["C-A gets 0", "A-B gets 24", "A-B gets 24"]
  expect scenario.mesh.links.values.map(link => Int(link.starting_size)) == [2, 1]
}

test "a resize's number is read as on a link line" {
  word = each("007", "+7", "-0", "9223372036854775807")
  size = parse("switch A B\nlink A B {word}").mesh.links.values[0].starting_size
  expect parse(pair + "resize A B {word}").describe_script() == ["A-B gets {size}"]

  bad = each("-1", "1.5", "1,000", "many", "9223372036854775808")
  expect mistake_in("resize A B {bad}")
    == "expected from 0 to 9223372036854775807 circuits, but found {bad}"
}

test "a resize needs two listed switches with a link, and begins the script" {
  expect mistake_in("resize Z B 1") == "no switch named Z is listed above this line"
  expect mistake_in("resize A Z 1") == "no switch named Z is listed above this line"
  expect mistake_in("resize A A 1") == "no link between A and A is listed above this line"
  expect mistake_in("switch C\nresize A C 1") == "no link between A and C is listed above this line"
  expect mistake_in("resize A B 1\nswitch C")
    == "switches, links and routes go before the first resize"
  expect mistake_in("resize A B 1\nseed 5") == "traffic and the seed go before the first resize"
}
