// Makes up files for tests, and has the slow model play each line as it's written.
import random
import ./model { Model, ModelLink, ModelTraffic, Pair, link_of, two_places }

// Each kind of script has the lines of the one before it, and more.
pub table ScriptKind | lines: Int {
  typed_calls        | 40
  with_traffic       | 20
  with_resizes       | 30
}

pub type Generator { pub readonly file: Text = "", pub readonly model: Model, rng: random.Rng }

// Returns a whole file, and the model after it has played that file's script.
pub fn generate(kind: ScriptKind, seed: u32) -> (Text, Model) {
  var generator = Generator.new(seed)
  if kind != :typed_calls { generator.add_traffic() }
  for _ in 0..kind.lines { generator.add_script_line(kind) }
  (generator.file, generator.model)
}

// The file begins with its switches, links and routes.
pub fn Generator.new(seed: u32) -> Generator {
  var generator = Generator { model: Model {}, rng: random.new(seed) }
  generator.add_switches_and_links()
  generator.add_routes()
  generator
}

fn Generator.add_switches_and_links(edit self) {
  count = 2 + @rng.below(6)
  names = List.filled_by(count, at => "S{at}" + "x".repeat(@rng.below(7)))
  @model.names = names
  for a in 0..count {
    @file.add("switch {names[a]}\n")
    for b in 0..a {
      if @rng.below(4) == 0 { continue }
      (first, second) = if @rng.below(2) == 0 { (a, b) } else { (b, a) }
      size = @rng.below(4)
      name = "{names[first]}-{names[second]}"
      @model.links[link_of(a, b)] = ModelLink { name, sizes: [size] }
      @file.add("link {names[first]} {names[second]} {size}\n")
    }
  }
}

fn Generator.add_routes(edit self) {
  count = @model.names.size
  for at in 0..count {
    for destination in 0..count {
      var choices = List.filled_by(count, next => Int(next))
      choices.retain(next => @model.links.has(link_of(at, next)) and @rng.below(5) > 0)
      @rng.shuffle(edit choices)
      @model.routes[(at, destination)] = choices
      if at == destination or choices.is_empty() { continue }
      neighbors = choices.map(next => @model.names[next]).join(" ")
      @file.add("route {@describe((at, destination))} via {neighbors}\n")
    }
  }
}

// Offers some traffic, perhaps with a seed.
pub fn Generator.add_traffic(edit self) {
  for _ in 0..=@rng.below(5) {
    (origin, destination) = @pick_ends()
    if @model.traffic.any(line => line.origin == origin and line.destination == destination) {
      continue
    }

    most = if @rng.below(3) == 0 { 3 } else { 400 }
    hundredths = 1 + @rng.below(most)
    @model.traffic.push(ModelTraffic { origin, destination, hundredths })
    @file.add("traffic {@describe((origin, destination))} {two_places(hundredths, 100)}\n")
  }

  if @rng.below(4) > 0 {
    @model.seed = 1 + @rng.below(2147483646)
    @file.add("seed {@model.seed}\n")
  }
}

fn Generator.add_script_line(edit self, kind: ScriptKind) {
  if kind == :typed_calls { return @add_call_or_release() }
  if kind == :with_resizes and @rng.below(3) == 0 { return @add_resize() }
  match @rng.below(8) {
    0 => @add_clear()
    1..=3 => @add_run()
    else => @add_call_or_release()
  }
}

pub fn Generator.add_call_or_release(edit self) {
  name = "c{@rng.below(10)}"
  if @model.calls.find_where(call => call.name == name) is some(call) {
    @model.release(call)
    @file.add("release {name}\n")
  } else {
    (origin, destination) = @pick_ends()
    @model.attempt(name, origin, destination)
    @file.add("call {name} from {@describe((origin, destination))}\n")
  }
}

fn Generator.add_run(edit self) {
  (count, is_watched) = (1 + @rng.below(12), @rng.below(2) == 0)
  @model.run(count, is_watched)
  @file.add("{if is_watched { "watch" } else { "run" }} {count}\n")
}

fn Generator.add_clear(edit self) {
  @model.clear()
  @file.add("clear\n")
}

// Resizes a link, if the mesh has any. Half of the time it's the busiest, since few others have
// more busy circuits than their new size.
fn Generator.add_resize(edit self) {
  links = @model.links.keys()
  busiest = links.find_max_by(pair => @model.busy(pair)) else return
  link = links[if @rng.below(2) == 0 { busiest } else { @rng.below(links.size) }]
  size = @rng.below(5)
  @model.resize(link, size)
  (first, second) = if @rng.below(2) == 0 { link } else { (link.1, link.0) }
  @file.add("resize {@model.names[first]} {@model.names[second]} {size}\n")
}

// Returns two different switches.
fn Generator.pick_ends(edit self) -> Pair {
  count = @model.names.size
  origin = @rng.below(count)
  (origin, (origin + 1 + @rng.below(count - 1)) % count)
}

fn Generator.describe(self, ends: Pair) -> Text {
  "{@model.names[ends.0]} to {@model.names[ends.1]}"
}

fn must_show(kind: ScriptKind) -> List<Text> {
  match kind {
    :typed_calls => [
      "SETUP",
      "CRANKBACK",
      "CONNECT",
      "RELEASE",
      "is full",
      "has no route left",
      "has refused",
      "already in the path",
      "Connected:",
      "Refused:",
      "Released.",
      "Nothing to release",
    ]
    :with_traffic => [
      "Call #",
      "Release #",
      "Run of 1 call\n",
      " 0 0 - 0 -",
      "100.00%",
      "Full links: S",
      "Cleared 0 random calls",
      "Cleared 1 random call.",
      "Cleared 2",
      ", 1 random call",
    ]
    :with_resizes => [
      "to 0 circuits.\n\n",
      "to 4 circuits.\n\n",
      "to 0 circuits.\nIt still has 1 busy circuit,",
      "to 1 circuit.\nIt still has",
      "0 of 0 busy",
    ]
  }
}

// Otherwise a change here could leave something out of the comparison with the model.
test "a few files of each kind are enough to show every kind of row, report and resize" {
  kind = each(ScriptKind.all)
  models = List.filled_by(8, seed => generate(kind, u32(seed)).1)
  shown = models.map(model => (model.diagram + model.summary()).join("\n")).join("\n")
  for part in must_show(kind) { expect shown.contains(part) }
}
