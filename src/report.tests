// Compares what students see with a slow model, which shares no code with the program. The model's
// switches are numbers, and a link is its two ends in rising order.
import random

type Pair = (Int, Int)

fn link_of(a: Int, b: Int) -> Pair { (min(a, b), max(a, b)) }

data Model {
  capacities: Map<Pair, Int> = Map(),
  routes: Map<Pair, List<Int>> = Map(),
  paths: Map<Int, List<Int>> = Map(),  // by call, including the one that's being set up
  refused: Set<Pair> = Set(),
  messages: List<Text> = [],
}

fn Model.busy(self, link: Pair) -> Int {
  var busy = 0
  for _, path in @paths {
    for i in 1..path.size {
      if link_of(path[i - 1], path[i]) == link { busy += 1 }
    }
  }

  busy
}

fn Model.send(edit self, label: Str, from: Int, to: Int) {
  link = link_of(from, to)
  load = if label == "CONNECT" { "" } else { " {@busy(link)} of {@capacities[link]}" }
  @messages.push("{label} {from}>{to}{load}")
}

// Returns true if the setup got from this switch to the destination.
fn Model.forward(edit self, call: Int, at: Int, destination: Int) -> Bool {
  if at == destination { return true }
  choices = copy @routes[(at, destination)]
  for next in choices {
    link = link_of(at, next)
    if @refused.has(link) or @paths[call].has(next) { continue }
    if @busy(link) == @capacities[link] {
      @refused.add(link)
      if @paths[call].size == 1 { continue }
      return false
    }

    @paths[call].push(next)
    @send("SETUP", at, next)
    if @forward(call, next, destination) {
      @send("CONNECT", next, at)
      return true
    }

    _ = @paths[call].pop()
    @refused.add(link)
    @send("CRANKBACK", next, at)
  }

  false
}

fn Model.attempt(edit self, call: Int, origin: Int, destination: Int) {
  @refused = Set()
  @paths[call] = [origin]
  is_connected = @forward(call, origin, destination)
  path = @paths[call].map(at => "S{at}").join(" > ")
  @messages.push(if is_connected { "Connected: {path}" } else { "Refused" })
}

fn Model.release(edit self, call: Int) {
  path = @paths.swap_remove(call) else panic("it was attempted")
  for i in 1..path.size { @send("RELEASE", path[i - 1], path[i]) }
}

// Returns a random file, and the model after it has played that file's script.
fn random_scenario(seed: u32) -> (Text, Model) {
  var rng = random.new(seed), model = Model {}, file = ""
  size = 2 + rng.below(6)
  for a in 0..size {
    file.add("switch S{a}\n")
    for b in 0..a {
      if rng.below(4) == 0 { continue }
      model.capacities[link_of(a, b)] = rng.below(4)
      file.add("link S{a} S{b} {model.capacities[link_of(a, b)]}\n")
    }
  }

  for at in 0..size {
    for destination in 0..size {
      var choices = List.filled_by(size, next => Int(next))
      choices.retain(next => model.capacities.has(link_of(at, next)) and rng.below(5) > 0)
      rng.shuffle(edit choices)
      model.routes[(at, destination)] = choices
      if at == destination or choices.is_empty() { continue }
      file.add("route S{at} to S{destination} via {choices.map(next => "S{next}").join(" ")}\n")
    }
  }

  for _ in 0..40 {
    call = rng.below(10)
    if model.paths.has(call) {
      file.add("release c{call}\n")
      model.release(call)
    } else {
      origin = rng.below(size)
      destination = (origin + 1 + rng.below(size - 1)) % size
      file.add("call c{call} from S{origin} to S{destination}\n")
      model.attempt(call, origin, destination)
    }
  }

  (file, model)
}

// Reads a message off the diagram as a student would, by the columns that its arrow runs between.
fn message_in(line: Str) -> Text? {
  if line.starts_with("Connected: ") { return line }
  if line.starts_with("Refused: ") { return "Refused" }
  label = try line.words().first()
  if not label is "SETUP" | "CRANKBACK" | "CONNECT" | "RELEASE" { return none }

  (drawing, _) = line[11..].cut('S')
  start = try drawing.bytes.find_where(c => c is '-' | '=' | '~' | '<')
  end = try drawing.bytes.find_last_where(c => c is '-' | '=' | '~' | '>')
  (from, to) = if drawing.has('>') { (start - 1, end + 1) } else { (end + 1, start - 1) }
  expect from % 7 == 0 and to % 7 == 0
  expect (drawing[from] == 'X') == (label == "CRANKBACK")
  load = (line.cut(',').1 else "").trim_suffix(" busy")
  "{label} {from / 7}>{to / 7}{load}"
}

fn report_lines(parsed: Scenario) -> List<Text> {
  var output = ""
  print_lines(parsed, line => output.add("{line}\n"))
  output.lines().map(line => "{line}")
}

test "the diagram's messages and the circuits left busy match a simple model" (seed: u32) {
  (file, model) = random_scenario(seed)
  lines = report_lines(scenario.parse(file))
  expect lines.filter_map(line => message_in(line)) == model.messages
  for (a, b), _ in model.capacities {
    row = lines.first_where(line => line.starts_with("S{b}-S{a} ")) else panic("a link has a row")
    expect row.words().last() == "{model.busy((a, b))}"
  }
}

const example: [u8] = embed "../examples/five-cities.txt"

test "the example does what its comments say" {
  lines = report_lines(scenario.parse(example.utf8_lossy()))
  expect lines.filter(line => line.starts_with("Connected") or line.starts_with("Refused")) == [
    "Connected: Bath > Derby > York > Hull",
    "Connected: Bath > Derby > Leeds > Hull",
    "Connected: Bath > Leeds > Hull",
    "Refused: Derby has run out of routes.",
    "Connected: Hull > York > Derby > Bath",
  ]
}

// Changes one byte of the example, or cuts it off there.
test "a damaged file is refused or played to its end" (position: u16, new_byte: u8?) {
  var file = copy example
  index = Int(position) % file.size
  if new_byte is some(byte) { file[index] = byte } else { file.truncate(index) }
  parsed = scenario.parse(file.utf8_lossy()) catch _ { return }
  expect report_lines(parsed).has("Link usage")
}
