// Compares all that students see with a slow model, which shares no code with the program. The
// model's switches are numbers, and a link is its two ends in rising order.
import random

type Pair = (Int, Int)

fn link_of(a: Int, b: Int) -> Pair { (min(a, b), max(a, b)) }

data ModelLink {
  name: Text,
  capacity: Int,
  offered: Int = 0,
  full: Int = 0,
  cranked_back: Int = 0,
  carried: Int = 0,
  peak: Int = 0,
}

// The path has just the origin if the call was refused.
data ModelCall { number: Int, destination: Int, path: List<Int> }

data Model {
  names: List<Text> = [],
  links: Map<Pair, ModelLink> = Map(),
  routes: Map<Pair, List<Int>> = Map(),
  calls: List<ModelCall> = [],  // those not yet released, with the one that's being set up last
  refused: Set<Pair> = Set(),
  outcomes: List<Bool> = [],  // whether each call was connected
  diagram: List<Text> = [],
}

fn Model.busy(self, link: Pair) -> Int {
  var busy = 0
  for call in @calls {
    for i in 1..call.path.size {
      if link_of(call.path[i - 1], call.path[i]) == link { busy += 1 }
    }
  }

  busy
}

fn Model.column(self, at: Int) -> Int { 11 + @names[..at].sum(name => max(name.size + 2, 7)) }

// Adds a row, a character at a time. `mark` gives those that are drawn over the switches' lines.
fn Model.draw(edit self, label: Str, note: Str, mark: fn(Int) -> Char?) {
  columns = List.filled_by(@names.size, at => @column(at))
  var row = label.pad_end(11)
  for x in 11..=columns[columns.size - 1] {
    row.push_char(mark(x) else (if columns.has(x) { '|' } else { ' ' }))
  }

  @diagram.push("{row}  {note}".trim_end())
}

fn Model.send(edit self, label: Str, from: Int, to: Int) {
  link = @links[link_of(from, to)]
  load = "{link.name}, {@busy(link_of(from, to))} of {link.capacity} busy"
  note = if label == "CONNECT" {
    ""
  } else if label == "SETUP" {
    "seizes {load}"
  } else {
    "frees {load}"
  }

  (tail, head) = (@column(from), @column(to))
  @draw(label, note, x => {
    if x == tail and label == "CRANKBACK" { return 'X' }
    if not min(tail, head) < x < max(tail, head) { return none }
    if x == head - 1 { return '>' }
    if x == head + 1 { return '<' }
    if label == "CONNECT" { '=' } else if label == "RELEASE" { '~' } else { '-' }
  })
}

fn Model.obstacle(edit self, at: Int, note: Str) {
  column = @column(at)
  @draw("", note, x => if x == column { '!' } else { none })
}

fn Model.skip(edit self, at: Int, next: Int, reason: Str) {
  @draw("", "{@names[at]} skips {@names[next]}: {reason}", _ => none)
}

fn Model.draw_names(edit self) {
  var row = ""
  for at, name in @names { row = row.pad_end(@column(at)) + name }
  @diagram.push(row)
}

// Returns true if the setup got from this switch to the destination.
fn Model.forward(edit self, at: Int, destination: Int) -> Bool {
  if at == destination { return true }
  call = @calls.size - 1
  choices = copy @routes[(at, destination)]
  for next in choices {
    link = link_of(at, next)
    if @refused.has(link) {
      @skip(at, next, "{@links[link].name} has refused")
      continue
    }

    if @calls[call].path.has(next) {
      @skip(at, next, "already in the path")
      continue
    }

    @links[link].offered += 1
    if @busy(link) == @links[link].capacity {
      @links[link].full += 1
      @refused.add(link)
      @obstacle(at, "{@links[link].name} is full")
      if @calls[call].path.size == 1 { continue }
      return false
    }

    @calls[call].path.push(next)
    @links[link].peak = max(@links[link].peak, @busy(link))
    @send("SETUP", at, next)
    if @forward(next, destination) {
      @links[link].carried += 1
      @send("CONNECT", next, at)
      return true
    }

    _ = @calls[call].path.pop()
    @links[link].cranked_back += 1
    @refused.add(link)
    @send("CRANKBACK", next, at)
  }

  @obstacle(at, "{@names[at]} has no route left")
  false
}

fn Model.attempt(edit self, number: Int, origin: Int, destination: Int) {
  @diagram.push("Call c{number} from {@names[origin]} to {@names[destination]}")
  @draw_names()
  @refused = Set()
  @calls.push(ModelCall { number, destination, path: [origin] })
  is_connected = @forward(origin, destination)
  @outcomes.push(is_connected)
  path = @calls[@calls.size - 1].path.map(at => @names[at]).join(" > ")
  @diagram.push(
    if is_connected { "Connected: {path}" } else { "Refused: {path} has run out of routes." }
  )
  @diagram.push("")
}

// Each message frees one circuit as it goes.
fn Model.release(edit self, call: Int) {
  ModelCall { number, destination, path } = copy @calls[call]
  @diagram.push("Release c{number} from {@names[path[0]]} to {@names[destination]}")
  if path.size > 1 { @draw_names() }
  for i in 1..path.size {
    @calls[call].path.remove(0)
    @send("RELEASE", path[i - 1], path[i])
  }

  @calls.remove(call)
  @diagram.push(
    if path.size > 1 { "Released." } else { "Nothing to release: the call was refused." }
  )
  @diagram.push("")
}

// The lines that follow the diagram, with one space between the table's cells.
fn Model.summary(self) -> List<Text> {
  var lines: List<Text> = [
    "Link usage",
    "Link Capacity Offered Full Cranked back Carried Peak Busy at end",
  ]
  for pair, link in @links {
    lines.push(
      "{link.name} {link.capacity} {link.offered} {link.full} {link.cranked_back} {link.carried} "
        + "{link.peak} {@busy(pair)}"
    )
  }

  (connected, refused) = (@outcomes.count(is_up => is_up), @outcomes.count(is_up => not is_up))
  still_up = @calls.filter(call => call.path.size > 1).map(call => "c{call.number}").join(", ")
  lines + [
    "",
    "{@outcomes.size} calls: {connected} connected, {refused} refused.",
    if still_up == "" {
      "No call is still up, and all links are idle."
    } else {
      "Still up: {still_up}"
    },
  ]
}

// Returns a random file, and the model after it has played that file's script.
fn random_scenario(seed: u32) -> (Text, Model) {
  var rng = random.new(seed), model = Model {}, file = ""
  size = 2 + rng.below(6)
  names = List.filled_by(size, at => "S{at}" + "x".repeat(rng.below(7)))
  model.names = names
  for a in 0..size {
    file.add("switch {names[a]}\n")
    for b in 0..a {
      if rng.below(4) == 0 { continue }
      (first, second) = if rng.below(2) == 0 { (a, b) } else { (b, a) }
      capacity = rng.below(4)
      model.links[link_of(a, b)] = ModelLink { name: "{names[first]}-{names[second]}", capacity }
      file.add("link {names[first]} {names[second]} {capacity}\n")
    }
  }

  for at in 0..size {
    for destination in 0..size {
      var choices = List.filled_by(size, next => Int(next))
      choices.retain(next => model.links.has(link_of(at, next)) and rng.below(5) > 0)
      rng.shuffle(edit choices)
      model.routes[(at, destination)] = choices
      if at == destination or choices.is_empty() { continue }
      neighbors = choices.map(next => names[next]).join(" ")
      file.add("route {names[at]} to {names[destination]} via {neighbors}\n")
    }
  }

  for _ in 0..40 {
    number = rng.below(10)
    if model.calls.find_where(call => call.number == number) is some(call) {
      file.add("release c{number}\n")
      model.release(call)
    } else {
      origin = rng.below(size)
      destination = (origin + 1 + rng.below(size - 1)) % size
      file.add("call c{number} from {names[origin]} to {names[destination]}\n")
      model.attempt(number, origin, destination)
    }
  }

  (file, model)
}

fn report_lines(parsed: Scenario) -> List<Text> {
  var output = ""
  print_lines(parsed, line => output.add("{line}\n"))
  output.lines().map(line => "{line}")
}

test "every row of the diagram and every cell of the table match a simple model" (seed: u32) {
  (file, model) = random_scenario(seed)
  lines = report_lines(scenario.parse(file))
  key_end = ladder.key.lines().size + 1
  diagram_end = lines.find("Link usage") else panic("a report has a table")
  expect lines[key_end..diagram_end] == model.diagram
  expect lines[diagram_end..].map(line => line.words().list().join(" ")) == model.summary()
}

// Otherwise a change to the generator could leave a kind of row out of that comparison.
test "a few random files are enough to draw every kind of row" {
  rows = List.filled_by(8, seed => random_scenario(u32(seed)).1.diagram.join("\n")).join("\n")
  for kind in [
    "SETUP",
    "CRANKBACK",
    "CONNECT",
    "RELEASE",
    "is full",
    "has no route left",
    "has refused",
    "already in the path",
    "Connected:",
    "Refused:",
    "Released.",
    "Nothing to release",
  ] {
    expect rows.contains(kind)
  }
}

const example: [u8] = embed "../examples/five-cities.txt"

test "the example does what its comments say" {
  lines = report_lines(scenario.parse(example.utf8_lossy()))
  expect lines.filter(line => line.starts_with("Connected") or line.starts_with("Refused")) == [
    "Connected: Bath > Derby > York > Hull",
    "Connected: Bath > Derby > Leeds > Hull",
    "Connected: Bath > Leeds > Hull",
    "Refused: Derby has run out of routes.",
    "Connected: Hull > York > Derby > Bath",
  ]
}

// Changes one byte of the example, or cuts it off there.
test "a damaged file is refused or played to its end" (position: u16, new_byte: u8?) {
  var file = copy example
  index = Int(position) % file.size
  if new_byte is some(byte) { file[index] = byte } else { file.truncate(index) }
  parsed = scenario.parse(file.utf8_lossy()) catch _ { return }
  expect report_lines(parsed).has("Link usage")
}

const triangle = "switch A B C\nlink A B 2\nlink B C 1\nlink A C 1\nroute A to C via B C\n"
  + "route B to C via C\ntraffic A to C 2.5\ntraffic B to C 0.5\nseed 7\n"

fn headings(script: Str) -> List<Text> {
  report_lines(scenario.parse(triangle + script))
    .filter(line => ["Call", "Release ", "Still up"].any(start => line.starts_with(start)))
    .map(line => line.trim_suffix(" from A to C"))
}

test "a watch draws each attempt and release, and a run draws none" {
  expect headings("watch 5") == [
    "Call #1",
    "Call #2",
    "Call #3",
    "Call #4",
    "Release #1",
    "Call #5",
    "Still up: 2 random calls",
  ]
  expect headings("run 4\nwatch 1") == ["Release #1", "Call #5", "Still up: 2 random calls"]
  expect headings("run 1\ncall x from A to C") == ["Call x", "Still up: x, 1 random call"]
}
