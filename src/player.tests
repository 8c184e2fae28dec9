// Compares all that students see with a slow model, which shares no code with the program. The
// model's switches are numbers, and a link is its two ends in rising order.
import random
import ./ladder

type Pair = (Int, Int)

fn link_of(a: Int, b: Int) -> Pair { (min(a, b), max(a, b)) }

data ModelLink {
  name: Text,
  sizes: List<Int>,  // each number of circuits that it has been given, in order
  offered: Int = 0,
  full: Int = 0,
  cranked_back: Int = 0,
  carried: Int = 0,
  peak: Int = 0,
}

// The path has just the origin if the call was refused.
data ModelCall { name: Text, destination: Int, path: List<Int> }

data ModelTraffic { origin: Int, destination: Int, hundredths: Int }

// `line` is the attempt's traffic line. `hops` is 0 if it was refused.
data ModelAttempt { line: Int, crankbacks: Int, hops: Int }

data Model {
  names: List<Text> = [],
  links: Map<Pair, ModelLink> = Map(),
  routes: Map<Pair, List<Int>> = Map(),
  calls: List<ModelCall> = [],  // those not yet released, with the one that's being set up last
  refused: Set<Pair> = Set(),
  outcomes: List<Bool> = [],  // whether each call was connected
  diagram: List<Text> = [],
  traffic: List<ModelTraffic> = [],
  seed: Int = 1,
  random_attempts: Int = 0,
}

fn Model.busy(self, link: Pair) -> Int {
  var busy = 0
  for call in @calls {
    for i in 1..call.path.size {
      if link_of(call.path[i - 1], call.path[i]) == link { busy += 1 }
    }
  }

  busy
}

// A link keeps any busy circuits beyond its latest number.
fn Model.capacity(self, link: Pair) -> Int {
  sizes = @links[link].sizes
  max(sizes[sizes.size - 1], @busy(link))
}

fn Model.column(self, at: Int) -> Int { 11 + @names[..at].sum(name => max(name.size + 2, 7)) }

// Adds a row, a character at a time. `mark` gives those that are drawn over the switches' lines.
fn Model.draw(edit self, label: Str, note: Str, mark: fn(Int) -> Char?) {
  columns = List.filled_by(@names.size, at => @column(at))
  var row = label.pad_end(11)
  for x in 11..=columns[columns.size - 1] {
    row.push_char(mark(x) else (if columns.has(x) { '|' } else { ' ' }))
  }

  @diagram.push("{row}  {note}".trim_end())
}

fn Model.send(edit self, label: Str, from: Int, to: Int) {
  link = @links[link_of(from, to)]
  load = "{link.name}, {@busy(link_of(from, to))} of {@capacity(link_of(from, to))} busy"
  note = if label == "CONNECT" {
    ""
  } else if label == "SETUP" {
    "seizes {load}"
  } else {
    "frees {load}"
  }

  (tail, head) = (@column(from), @column(to))
  @draw(label, note, x => {
    if x == tail and label == "CRANKBACK" { return 'X' }
    if not min(tail, head) < x < max(tail, head) { return none }
    if x == head - 1 { return '>' }
    if x == head + 1 { return '<' }
    if label == "CONNECT" { '=' } else if label == "RELEASE" { '~' } else { '-' }
  })
}

fn Model.obstacle(edit self, at: Int, note: Str) {
  column = @column(at)
  @draw("", note, x => if x == column { '!' } else { none })
}

fn Model.skip(edit self, at: Int, next: Int, reason: Str) {
  @draw("", "{@names[at]} skips {@names[next]}: {reason}", _ => none)
}

fn Model.draw_names(edit self) {
  var row = ""
  for at, name in @names { row = row.pad_end(@column(at)) + name }
  @diagram.push(row)
}

// Returns true if the setup got from this switch to the destination.
fn Model.forward(edit self, at: Int, destination: Int) -> Bool {
  if at == destination { return true }
  call = @calls.size - 1
  choices = copy @routes[(at, destination)]
  for next in choices {
    link = link_of(at, next)
    if @refused.has(link) {
      @skip(at, next, "{@links[link].name} has refused")
      continue
    }

    if @calls[call].path.has(next) {
      @skip(at, next, "already in the path")
      continue
    }

    @links[link].offered += 1
    if @busy(link) == @capacity(link) {
      @links[link].full += 1
      @refused.add(link)
      @obstacle(at, "{@links[link].name} is full")
      if @calls[call].path.size == 1 { continue }
      return false
    }

    @calls[call].path.push(next)
    @links[link].peak = max(@links[link].peak, @busy(link))
    @send("SETUP", at, next)
    if @forward(next, destination) {
      @links[link].carried += 1
      @send("CONNECT", next, at)
      return true
    }

    _ = @calls[call].path.pop()
    @links[link].cranked_back += 1
    @refused.add(link)
    @send("CRANKBACK", next, at)
  }

  @obstacle(at, "{@names[at]} has no route left")
  false
}

fn Model.attempt(edit self, name: Str, origin: Int, destination: Int) {
  @diagram.push("Call {name} from {@names[origin]} to {@names[destination]}")
  @draw_names()
  @refused = Set()
  @calls.push(ModelCall { name, destination, path: [origin] })
  is_connected = @forward(origin, destination)
  @outcomes.push(is_connected)
  path = @calls[@calls.size - 1].path.map(at => @names[at]).join(" > ")
  @diagram.push(
    if is_connected { "Connected: {path}" } else { "Refused: {path} has run out of routes." }
  )
  @diagram.push("")
}

// Each message frees one circuit as it goes.
fn Model.release(edit self, call: Int) {
  ModelCall { name, destination, path } = copy @calls[call]
  @diagram.push("Release {name} from {@names[path[0]]} to {@names[destination]}")
  if path.size > 1 { @draw_names() }
  for i in 1..path.size {
    @calls[call].path.remove(0)
    @send("RELEASE", path[i - 1], path[i])
  }

  @calls.remove(call)
  @diagram.push(
    if path.size > 1 { "Released." } else { "Nothing to release: the call was refused." }
  )
  @diagram.push("")
}

// Returns the positions in `calls` of the random ones, oldest first.
fn Model.random_calls(self) -> List<Int> {
  List.filled_by(@calls.size, call => Int(call)).filter(call => @calls[call].name.starts_with("#"))
}

type ModelShare = line(Int) | call(Int)

fn Model.next_share(edit self) -> ModelShare {
  @seed = @seed * 48271 % 2147483647
  var shares = List<ModelShare>()
  for line, offered in @traffic { shares.grow_by(offered.hundredths, :line(line)) }
  for call in @random_calls() { shares.grow_by(100, :call(call)) }
  shares[@seed * shares.size / 2147483647]
}

fn Model.attempt_random(edit self, line: Int) -> ModelAttempt {
  @random_attempts += 1
  first_row = @diagram.size
  ModelTraffic { origin, destination, .. } = @traffic[line]
  @attempt("#{@random_attempts}", origin, destination)
  hops = @calls[@calls.size - 1].path.size - 1
  if hops == 0 { _ = @calls.pop() }
  crankbacks = @diagram[first_row..].count(row => row.starts_with("CRANKBACK"))
  ModelAttempt { line, crankbacks, hops }
}

fn counted(count: Int, noun: Str) -> Text { "{count} {noun}{if count == 1 { "" } else { "s" }}" }

fn two_places(dividend: Int, divisor: Int) -> Text {
  hundredths = (200 * dividend + divisor) / (2 * divisor)
  "{hundredths / 100}.{(hundredths % 100).zero_pad(2)}"
}

fn figures(hundredths: Int, attempts: [ModelAttempt]) -> Text {
  refused = attempts.count(attempt => attempt.hops == 0)
  connected = attempts.count(attempt => attempt.hops > 0)
  blocking = if attempts.is_empty() { "-" } else { "{two_places(100 * refused, attempts.size)}%" }
  hops = if connected == 0 { "-" } else { two_places(attempts.sum(each => each.hops), connected) }
  "{two_places(hundredths, 100)} {attempts.size} {refused} {blocking} "
    + "{attempts.sum(attempt => attempt.crankbacks)} {hops}"
}

// The report has one space between its cells.
fn Model.run(edit self, count: Int, is_watched: Bool) {
  first_row = @diagram.size
  var attempts = List<ModelAttempt>()
  while attempts.size < count {
    match @next_share() {
      :line(line) => attempts.push(@attempt_random(line))
      :call(call) => @release(call)
    }
  }

  if not is_watched { @diagram.truncate(first_row) }
  @diagram.push("Run of {counted(count, "call")}")
  @diagram.push("From To Erlangs Attempts Refused Blocking Crankbacks Mean hops")
  for line, offered in @traffic {
    own = attempts.filter(attempt => attempt.line == line)
    ends = "{@names[offered.origin]} {@names[offered.destination]}"
    @diagram.push("{ends} {figures(offered.hundredths, own)}")
  }

  @diagram.push("All {figures(@traffic.sum(offered => offered.hundredths), attempts)}")
  full = @links.filter((pair, _) => @busy(pair) == @capacity(pair)).map((_, link) => link.name)
  @diagram.push("Full links: {if full.is_empty() { "none" } else { full.join(", ") }}")
  @diagram.push("")
}

fn Model.clear(edit self) {
  cleared = @random_calls()
  for call in reverse cleared { @calls.remove(call) }
  @diagram.push("Cleared {counted(cleared.size, "random call")}.")
  @diagram.push("")
}

fn Model.resize(edit self, link: Pair, circuits: Int) {
  @links[link].sizes.push(circuits)
  @diagram.push("Resized {@links[link].name} to {counted(circuits, "circuit")}.")
  if @busy(link) > circuits {
    busy = counted(@busy(link), "busy circuit")
    @diagram.push("It still has {busy}, and shrinks as calls are released.")
  }

  @diagram.push("")
}

// The lines that follow the diagram, with one space between the table's cells.
fn Model.summary(self) -> List<Text> {
  var lines: List<Text> = [
    "Link usage",
    "Link Capacity Offered Full Cranked back Carried Peak Busy at end",
  ]
  for pair, link in @links {
    largest = link.sizes.max() else panic("a link line gives a number")
    lines.push(
      "{link.name} {largest} {link.offered} {link.full} {link.cranked_back} {link.carried} "
        + "{link.peak} {@busy(pair)}"
    )
  }

  (connected, refused) = (@outcomes.count(is_up => is_up), @outcomes.count(is_up => not is_up))
  var up =
    @calls.filter(call => call.path.size > 1 and call.name.starts_with("c")).map(call => call.name)
  if not @random_calls().is_empty() { up.push(counted(@random_calls().size, "random call")) }
  still_up = up.join(", ")
  lines + [
    "",
    "{counted(@outcomes.size, "call")}: {connected} connected, {refused} refused.",
    if still_up == "" {
      "No call is still up, and all links are idle."
    } else {
      "Still up: {still_up}"
    },
  ]
}

// Returns the lines of a random mesh, and its model.
fn random_mesh(edit rng: random.Rng) -> (Text, Model) {
  var model = Model {}, file = ""
  size = 2 + rng.below(6)
  names = List.filled_by(size, at => "S{at}" + "x".repeat(rng.below(7)))
  model.names = names
  for a in 0..size {
    file.add("switch {names[a]}\n")
    for b in 0..a {
      if rng.below(4) == 0 { continue }
      (first, second) = if rng.below(2) == 0 { (a, b) } else { (b, a) }
      capacity = rng.below(4)
      model.links[link_of(a, b)] = ModelLink {
        name: "{names[first]}-{names[second]}",
        sizes: [capacity],
      }

      file.add("link {names[first]} {names[second]} {capacity}\n")
    }
  }

  for at in 0..size {
    for destination in 0..size {
      var choices = List.filled_by(size, next => Int(next))
      choices.retain(next => model.links.has(link_of(at, next)) and rng.below(5) > 0)
      rng.shuffle(edit choices)
      model.routes[(at, destination)] = choices
      if at == destination or choices.is_empty() { continue }
      neighbors = choices.map(next => names[next]).join(" ")
      file.add("route {names[at]} to {names[destination]} via {neighbors}\n")
    }
  }

  (file, model)
}

fn Model.random_ends(self, edit rng: random.Rng) -> Pair {
  origin = rng.below(@names.size)
  (origin, (origin + 1 + rng.below(@names.size - 1)) % @names.size)
}

// Plays a call or a release, and returns its line.
fn Model.random_action(edit self, edit rng: random.Rng) -> Text {
  name = "c{rng.below(10)}"
  if @calls.find_where(call => call.name == name) is some(call) {
    @release(call)
    return "release {name}\n"
  }

  (origin, destination) = @random_ends(edit rng)
  @attempt(name, origin, destination)
  "call {name} from {@names[origin]} to {@names[destination]}\n"
}

// Offers some traffic, perhaps with a seed, and returns those lines.
fn Model.random_traffic(edit self, edit rng: random.Rng) -> Text {
  var lines = ""
  for _ in 0..=rng.below(5) {
    (origin, destination) = @random_ends(edit rng)
    if @traffic.any(line => line.origin == origin and line.destination == destination) { continue }
    hundredths = 1 + rng.below(if rng.below(3) == 0 { 3 } else { 400 })
    @traffic.push(ModelTraffic { origin, destination, hundredths })
    lines.add("traffic {@names[origin]} to {@names[destination]} {two_places(hundredths, 100)}\n")
  }

  if rng.below(4) > 0 {
    @seed = 1 + rng.below(2147483646)
    lines.add("seed {@seed}\n")
  }

  lines
}

// Resizes a link, if the mesh has any, and returns that line. Half of the time it's the busiest,
// since few others have more busy circuits than their new number.
fn Model.random_resize(edit self, edit rng: random.Rng) -> Text {
  links = @links.keys()
  busiest = links.find_max_by(pair => @busy(pair)) else return ""
  link = links[if rng.below(2) == 0 { busiest } else { rng.below(links.size) }]
  circuits = rng.below(5)
  @resize(link, circuits)
  (first, second) = if rng.below(2) == 0 { link } else { (link.1, link.0) }
  "resize {@names[first]} {@names[second]} {circuits}\n"
}

// Plays a run, a watch, a clear, a call or a release, and returns its line.
fn Model.random_step(edit self, edit rng: random.Rng) -> Text {
  match rng.below(8) {
    0 => {
      @clear()
      "clear\n"
    }
    1..=3 => {
      (count, is_watched) = (1 + rng.below(12), rng.below(2) == 0)
      @run(count, is_watched)
      "{if is_watched { "watch" } else { "run" }} {count}\n"
    }
    else => @random_action(edit rng)
  }
}

// Returns a random file, and the model after it has played that file's script.
fn random_scenario(seed: u32) -> (Text, Model) {
  var rng = random.new(seed)
  var (file, model) = random_mesh(edit rng)
  for _ in 0..40 { file.add(model.random_action(edit rng)) }
  (file, model)
}

// The same, with runs, watches and clears among the typed calls.
fn random_scenario_with_traffic(seed: u32) -> (Text, Model) {
  var rng = random.new(seed)
  var (file, model) = random_mesh(edit rng)
  file.add(model.random_traffic(edit rng))
  for _ in 0..20 { file.add(model.random_step(edit rng)) }
  (file, model)
}

// The same, with resizes too.
fn random_scenario_with_resizes(seed: u32) -> (Text, Model) {
  var rng = random.new(seed)
  var (file, model) = random_mesh(edit rng)
  file.add(model.random_traffic(edit rng))
  for _ in 0..30 {
    file.add(
      if rng.below(3) == 0 { model.random_resize(edit rng) } else { model.random_step(edit rng) }
    )
  }

  (file, model)
}

fn transcript_lines(parsed: Scenario) -> List<Text> {
  var output = ""
  play(parsed, progress => match progress {
    :line(line) => output.add("{line}\n")
    :table(rows) => output.add(rows)
    :played(_) => {}
  })

  output.lines().map(line => "{line}")
}

fn expect_as_modeled(file: Str, model: Model) {
  var lines = transcript_lines(scenario.parse(file)), is_in_table = false
  for edit line in lines {
    if line.starts_with("Run of") or line == "Link usage" { is_in_table = true }
    if line == "" { is_in_table = false }
    if is_in_table { line = line.words().list().join(" ") }
  }

  key_end = ladder.key.lines().size + 1
  diagram_end = lines.find("Link usage") else panic("a transcript has a table")
  expect lines[key_end..diagram_end] == model.diagram
  expect lines[diagram_end..] == model.summary()
}

test "every row of the diagram and every cell of the table match a simple model" (seed: u32) {
  (file, model) = random_scenario(seed)
  expect_as_modeled(file, model)
}

test "random calls and their reports match the model too" (seed: u32) {
  (file, model) = random_scenario_with_traffic(seed)
  expect_as_modeled(file, model)
}

test "resizes match the model too, and no row has more circuits busy than its link has" (
  seed: u32,
) {
  (file, model) = random_scenario_with_resizes(seed)
  expect_as_modeled(file, model)
  for row in model.diagram {
    if row.words().list().last_items(4) is [busy, "of", capacity, "busy"] {
      expect busy.to_int() is some(seized) and capacity.to_int() is some(most) and seized <= most
    }
  }
}

// Returns all that's drawn or counted of the calls, without the reports of the runs.
fn without_reports(file: Str) -> List<Text> {
  transcript_lines(scenario.parse(file))
    .split_where(line => line == "")
    .map(paragraph => paragraph.join("\n"))
    .filter(paragraph => not paragraph.starts_with("Run of"))
}

data Piece { attempts: PieceLength, is_watched: Bool }
type PieceLength = Int where 1 <= it <= 8
type Pieces = List<Piece> where 1 <= it.size <= 6

test "splitting or watching a run changes nothing for any call" (seed: u32, pieces: Pieces) {
  var rng = random.new(seed)
  var (start, model) = random_mesh(edit rng)
  start.add(model.random_traffic(edit rng))
  for _ in 0..3 { start.add(model.random_action(edit rng)) }
  total = pieces.sum(piece => piece.attempts)

  // Watched in pieces, each call is drawn just as it is in one watch.
  watched = pieces.map(piece => "watch {piece.attempts}\n").join("")
  expect without_reports(start + watched) == without_reports(start + "watch {total}\n")

  // Whatever was watched, the same calls are left on the same paths, with the same picks to come.
  mixed = pieces.map(piece => "{if piece.is_watched { "watch" } else { "run" }} {piece.attempts}\n")
  after_one_run = without_reports(start + "run {total}\nwatch 10")
  after_pieces = without_reports(start + mixed.join("") + "watch 10")
  key_and_typed_calls = 4
  ending = after_one_run[key_and_typed_calls..]
  expect after_pieces.last_items(ending.size) == ending
}

// Otherwise a change to the generator could leave a kind of row out of that comparison.
test "a few random files are enough to draw every kind of row" {
  rows = List.filled_by(8, seed => random_scenario(u32(seed)).1.diagram.join("\n")).join("\n")
  for kind in [
    "SETUP",
    "CRANKBACK",
    "CONNECT",
    "RELEASE",
    "is full",
    "has no route left",
    "has refused",
    "already in the path",
    "Connected:",
    "Refused:",
    "Released.",
    "Nothing to release",
  ] {
    expect rows.contains(kind)
  }
}

test "a few random files with traffic are enough to show every part of a run" {
  rows = List
    .filled_by(8, seed => random_scenario_with_traffic(u32(seed)).1)
    .map(model => (model.diagram + model.summary()).join("\n"))
    .join("\n")
  for part in [
    "Call #",
    "Release #",
    "Run of 1 call\n",
    " 0 0 - 0 -",
    "100.00%",
    "Full links: S",
    "Cleared 0 random calls",
    "Cleared 1 random call.",
    "Cleared 2",
    ", 1 random call",
  ] {
    expect rows.contains(part)
  }
}

test "a few random files with resizes are enough to shrink busy links" {
  rows = List
    .filled_by(8, seed => random_scenario_with_resizes(u32(seed)).1.diagram.join("\n"))
    .join("\n")
  for part in [
    "to 0 circuits.\n\n",
    "to 4 circuits.\n\n",
    "to 0 circuits.\nIt still has 1 busy circuit,",
    "to 1 circuit.\nIt still has",
    "0 of 0 busy",
  ] {
    expect rows.contains(part)
  }
}

const example: [u8] = embed "../examples/five-cities.txt"

test "the example does what its comments say" {
  lines = transcript_lines(scenario.parse(example.utf8_lossy()))
  expect lines.filter(line => line.starts_with("Connected") or line.starts_with("Refused")) == [
    "Connected: Bath > Derby > York > Hull",
    "Connected: Bath > Derby > Leeds > Hull",
    "Connected: Bath > Leeds > Hull",
    "Refused: Derby has run out of routes.",
    "Connected: Hull > York > Derby > Bath",
  ]
}

const alternate_routing: [u8] = embed "../examples/alternate-routing.txt"

test "the example of alternate routing has the blocking that its comments give" {
  rows = transcript_lines(scenario.parse(alternate_routing.utf8_lossy()))
    .filter(line => line.contains("%"))
    .last_items(13)

  // Each triangle has three rows, and the All row is last.
  percents = rows[..12].chunks(3).map(three => {
    three.sum(row => row.words().get(5)?.trim_suffix("%").to_float() else panic("a number")) / 3.0
  })

  expect percents[..2].map(percent => percent.to_fixed(1)) == ["1.3", "0.7"]
  expect percents[2..].map(percent => percent.to_fixed(0)) == ["27", "34"]
}

// Changes one byte of the example, or cuts it off there.
test "a damaged file is refused or played to its end" (position: u16, new_byte: u8?) {
  var file = copy example
  index = Int(position) % file.size
  if new_byte is some(byte) { file[index] = byte } else { file.truncate(index) }
  parsed = scenario.parse(file.utf8_lossy()) catch _ { return }
  expect transcript_lines(parsed).has("Link usage")
}

const triangle = "switch A B C\nlink A B 2\nlink B C 1\nlink A C 1\nroute A to C via B C\n"
  + "route B to C via C\ntraffic A to C 2.5\ntraffic B to C 0.5\nseed 7\n"

fn headings(script: Str) -> List<Text> {
  transcript_lines(scenario.parse(triangle + script))
    .filter(line => ["Call", "Release ", "Still up"].any(start => line.starts_with(start)))
    .map(line => line.trim_suffix(" from A to C"))
}

test "a watch draws each attempt and release, and a run draws none" {
  expect headings("watch 5") == [
    "Call #1",
    "Call #2",
    "Call #3",
    "Call #4",
    "Release #1",
    "Call #5",
    "Still up: 2 random calls",
  ]
  expect headings("run 4\nwatch 1") == ["Release #1", "Call #5", "Still up: 2 random calls"]
  expect headings("run 1\ncall x from A to C") == ["Call x", "Still up: x, 1 random call"]
}

test "a run and a clear tell of each call as they go, though they draw none" {
  var played = List<Int>()
  play(scenario.parse(triangle + "run 5\nclear"), progress => {
    if progress is :played(events) { played.push(events) }
  })

  // These are the rows of `watch 5`, and then the hops of the two calls that it leaves up.
  expect played == [4, 5, 5, 5, 2, 4, 1, 2]
}

test "a damaged file with traffic is refused or played to its end" (position: u16, new_byte: u8?) {
  var file = concat([triangle, "call x from A to C\nrun 9\nwatch 5\nclear\nrelease x\n"])
  index = Int(position) % file.size
  if new_byte is some(byte) { file[index] = byte } else { file.truncate(index) }
  parsed = scenario.parse(file.utf8_lossy()) catch _ { return }
  expect transcript_lines(parsed).has("Link usage")
}

const readme: [u8] = embed "../README.md"
const examples = embed "../examples/"

// At the start, and after a clear or a resize, the first run is long enough to settle the links,
// and there's another whose report can be trusted.
fn expect_links_settle(parsed: Scenario) {
  for runs in parsed.script.split_where(step => step is :clear | :resize(_)) {
    lengths = runs.filter_map(step => if step is :run(run) { run.attempts } else { none })
    if lengths.first() is some(first) {
      expect 100 * first >= 10 * parsed.traffic.total.units and lengths.size > 1
    }
  }
}

test "every example lets its links settle before the run that counts" {
  for (_, file) in examples { expect_links_settle(scenario.parse(file.utf8_lossy())) }
}

test "README.md's script for trying several sizes lets the link settle at each" {
  paragraphs = readme.utf8_lossy().split_text("\n\n").map(paragraph => "{paragraph}")
  [script] = paragraphs.filter(text => text.contains("    resize") and text.contains("    run"))
    else panic("one block has both resizes and runs")
  expect_links_settle(scenario.parse(triangle + script))
}

test "a line is never more than one, and a table is whole lines with no blank one" {
  script = "call x from A to C\nwatch 5\nresize A C 0\nrun 1\nclear\nrelease x"
  play(scenario.parse(triangle + script), progress => match progress {
    :line(line) => expect not line.has('\n')
    :table(rows) => expect rows.ends_with("\n") and not rows.contains("\n\n")
    :played(_) => {}
  })
}
