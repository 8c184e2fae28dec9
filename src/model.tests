// A slow model of all that students see, which transcript.tests compares with the program. They
// share no code. The model's switches are numbers, and a link is its two ends in rising order.

pub type Pair = (Int, Int)

pub fn link_of(a: Int, b: Int) -> Pair { (min(a, b), max(a, b)) }

pub data ModelLink {
  name: Text,
  sizes: List<Int>,  // each size that it has been given, in order
  offered: Int = 0,
  full: Int = 0,
  cranked_back: Int = 0,
  carried: Int = 0,
  peak: Int = 0,
}

// The path has just the origin if the call was refused.
pub data ModelCall { name: Text, destination: Int, path: List<Int> }

pub data ModelTraffic { origin: Int, destination: Int, hundredths: Int }

// `line` is the attempt's traffic line. `hops` is 0 if it was refused.
data ModelAttempt { line: Int, crankbacks: Int, hops: Int }

pub data Model {
  names: List<Text> = [],
  links: Map<Pair, ModelLink> = Map(),
  routes: Map<Pair, List<Int>> = Map(),
  calls: List<ModelCall> = [],  // those not yet released, with the one that's being set up last
  refused: Set<Pair> = Set(),
  outcomes: List<Bool> = [],  // whether each call was connected
  diagram: List<Text> = [],
  traffic: List<ModelTraffic> = [],
  seed: Int = 1,
  random_attempts: Int = 0,
}

pub fn Model.busy(self, link: Pair) -> Int {
  var busy = 0
  for call in @calls {
    for i in 1..call.path.size {
      if link_of(call.path[i - 1], call.path[i]) == link { busy += 1 }
    }
  }

  busy
}

// A link keeps any busy circuits beyond its latest size.
fn Model.capacity(self, link: Pair) -> Int {
  sizes = @links[link].sizes
  max(sizes[sizes.size - 1], @busy(link))
}

fn Model.column(self, at: Int) -> Int { 11 + @names[..at].sum(name => max(name.size + 2, 7)) }

// Adds a row, a character at a time. `mark` gives those that are drawn over the switches' lines.
fn Model.draw(edit self, label: Str, note: Str, mark: fn(Int) -> Char?) {
  columns = List.filled_by(@names.size, at => @column(at))
  var row = label.pad_end(11)
  for x in 11..=columns[columns.size - 1] {
    row.push_char(mark(x) else (if columns.has(x) { '|' } else { ' ' }))
  }

  @diagram.push("{row}  {note}".trim_end())
}

fn Model.send(edit self, label: Str, from: Int, to: Int) {
  link = @links[link_of(from, to)]
  load = "{link.name}, {@busy(link_of(from, to))} of {@capacity(link_of(from, to))} busy"
  note = if label == "CONNECT" {
    ""
  } else if label == "SETUP" {
    "seizes {load}"
  } else {
    "frees {load}"
  }

  (tail, head) = (@column(from), @column(to))
  @draw(label, note, x => {
    if x == tail and label == "CRANKBACK" { return 'X' }
    if not min(tail, head) < x < max(tail, head) { return none }
    if x == head - 1 { return '>' }
    if x == head + 1 { return '<' }
    if label == "CONNECT" { '=' } else if label == "RELEASE" { '~' } else { '-' }
  })
}

fn Model.obstacle(edit self, at: Int, note: Str) {
  column = @column(at)
  @draw("", note, x => if x == column { '!' } else { none })
}

fn Model.skip(edit self, at: Int, next: Int, reason: Str) {
  @draw("", "{@names[at]} skips {@names[next]}: {reason}", _ => none)
}

fn Model.draw_names(edit self) {
  var row = ""
  for at, name in @names { row = row.pad_end(@column(at)) + name }
  @diagram.push(row)
}

// Returns true if the setup got from this switch to the destination.
fn Model.forward(edit self, at: Int, destination: Int) -> Bool {
  if at == destination { return true }
  call = @calls.size - 1
  choices = copy @routes[(at, destination)]
  for next in choices {
    link = link_of(at, next)
    if @refused.has(link) {
      @skip(at, next, "{@links[link].name} has refused")
      continue
    }

    if @calls[call].path.has(next) {
      @skip(at, next, "already in the path")
      continue
    }

    @links[link].offered += 1
    if @busy(link) == @capacity(link) {
      @links[link].full += 1
      @refused.add(link)
      @obstacle(at, "{@links[link].name} is full")
      if @calls[call].path.size == 1 { continue }
      return false
    }

    @calls[call].path.push(next)
    @links[link].peak = max(@links[link].peak, @busy(link))
    @send("SETUP", at, next)
    if @forward(next, destination) {
      @links[link].carried += 1
      @send("CONNECT", next, at)
      return true
    }

    _ = @calls[call].path.pop()
    @links[link].cranked_back += 1
    @refused.add(link)
    @send("CRANKBACK", next, at)
  }

  @obstacle(at, "{@names[at]} has no route left")
  false
}

pub fn Model.attempt(edit self, name: Str, origin: Int, destination: Int) {
  @diagram.push("Call {name} from {@names[origin]} to {@names[destination]}")
  @draw_names()
  @refused = Set()
  @calls.push(ModelCall { name, destination, path: [origin] })
  is_connected = @forward(origin, destination)
  @outcomes.push(is_connected)
  path = @calls[@calls.size - 1].path.map(at => @names[at]).join(" > ")
  @diagram.push(
    if is_connected { "Connected: {path}" } else { "Refused: {path} has run out of routes." }
  )
  @diagram.push("")
}

// Each message frees one circuit as it goes.
pub fn Model.release(edit self, call: Int) {
  ModelCall { name, destination, path } = copy @calls[call]
  @diagram.push("Release {name} from {@names[path[0]]} to {@names[destination]}")
  if path.size > 1 { @draw_names() }
  for i in 1..path.size {
    @calls[call].path.remove(0)
    @send("RELEASE", path[i - 1], path[i])
  }

  @calls.remove(call)
  @diagram.push(
    if path.size > 1 { "Released." } else { "Nothing to release: the call was refused." }
  )
  @diagram.push("")
}

// Returns the positions in `calls` of the random ones, oldest first.
fn Model.random_calls(self) -> List<Int> {
  List.filled_by(@calls.size, call => Int(call)).filter(call => @calls[call].name.starts_with("#"))
}

type ModelShare = line(Int) | call(Int)

fn Model.next_share(edit self) -> ModelShare {
  @seed = @seed * 48271 % 2147483647
  var shares = List<ModelShare>()
  for line, offered in @traffic { shares.grow_by(offered.hundredths, :line(line)) }
  for call in @random_calls() { shares.grow_by(100, :call(call)) }
  shares[@seed * shares.size / 2147483647]
}

fn Model.attempt_random(edit self, line: Int) -> ModelAttempt {
  @random_attempts += 1
  first_row = @diagram.size
  ModelTraffic { origin, destination, .. } = @traffic[line]
  @attempt("#{@random_attempts}", origin, destination)
  hops = @calls[@calls.size - 1].path.size - 1
  if hops == 0 { _ = @calls.pop() }
  crankbacks = @diagram[first_row..].count(row => row.starts_with("CRANKBACK"))
  ModelAttempt { line, crankbacks, hops }
}

fn counted(count: Int, noun: Str) -> Text { "{count} {noun}{if count == 1 { "" } else { "s" }}" }

pub fn two_places(dividend: Int, divisor: Int) -> Text {
  hundredths = (200 * dividend + divisor) / (2 * divisor)
  "{hundredths / 100}.{(hundredths % 100).zero_pad(2)}"
}

fn figures(hundredths: Int, attempts: [ModelAttempt]) -> Text {
  refused = attempts.count(attempt => attempt.hops == 0)
  connected = attempts.count(attempt => attempt.hops > 0)
  blocking = if attempts.is_empty() { "-" } else { "{two_places(100 * refused, attempts.size)}%" }
  hops = if connected == 0 { "-" } else { two_places(attempts.sum(each => each.hops), connected) }
  "{two_places(hundredths, 100)} {attempts.size} {refused} {blocking} "
    + "{attempts.sum(attempt => attempt.crankbacks)} {hops}"
}

// The report has one space between its cells.
pub fn Model.run(edit self, count: Int, is_watched: Bool) {
  first_row = @diagram.size
  var attempts = List<ModelAttempt>()
  while attempts.size < count {
    match @next_share() {
      :line(line) => attempts.push(@attempt_random(line))
      :call(call) => @release(call)
    }
  }

  if not is_watched { @diagram.truncate(first_row) }
  @diagram.push("Run of {counted(count, "call")}")
  @diagram.push("From To Erlangs Attempts Refused Blocking Crankbacks Mean hops")
  for line, offered in @traffic {
    own = attempts.filter(attempt => attempt.line == line)
    ends = "{@names[offered.origin]} {@names[offered.destination]}"
    @diagram.push("{ends} {figures(offered.hundredths, own)}")
  }

  @diagram.push("All {figures(@traffic.sum(offered => offered.hundredths), attempts)}")
  full = @links.filter((pair, _) => @busy(pair) == @capacity(pair)).map((_, link) => link.name)
  @diagram.push("Full links: {if full.is_empty() { "none" } else { full.join(", ") }}")
  @diagram.push("")
}

pub fn Model.clear(edit self) {
  cleared = @random_calls()
  for call in reverse cleared { @calls.remove(call) }
  @diagram.push("Cleared {counted(cleared.size, "random call")}.")
  @diagram.push("")
}

pub fn Model.resize(edit self, link: Pair, size: Int) {
  @links[link].sizes.push(size)
  @diagram.push("Resized {@links[link].name} to {counted(size, "circuit")}.")
  if @busy(link) > size {
    busy = counted(@busy(link), "busy circuit")
    @diagram.push("It still has {busy}, and shrinks as calls are released.")
  }

  @diagram.push("")
}

// The lines that follow the diagram, with one space between the table's cells.
pub fn Model.summary(self) -> List<Text> {
  var lines: List<Text> = [
    "Link usage",
    "Link Capacity Offered Full Cranked back Carried Peak Busy at end",
  ]
  for pair, link in @links {
    largest = link.sizes.max() else panic("a link line gives a number")
    lines.push(
      "{link.name} {largest} {link.offered} {link.full} {link.cranked_back} {link.carried} "
        + "{link.peak} {@busy(pair)}"
    )
  }

  (connected, refused) = (@outcomes.count(is_up => is_up), @outcomes.count(is_up => not is_up))
  var up =
    @calls.filter(call => call.path.size > 1 and call.name.starts_with("c")).map(call => call.name)
  if not @random_calls().is_empty() { up.push(counted(@random_calls().size, "random call")) }
  still_up = up.join(", ")
  lines + [
    "",
    "{counted(@outcomes.size, "call")}: {connected} connected, {refused} refused.",
    if still_up == "" {
      "No call is still up, and all links are idle."
    } else {
      "Still up: {still_up}"
    },
  ]
}
