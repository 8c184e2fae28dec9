// Reads the teacher's file: a mesh, and then a script of calls, releases, runs and resizes.
import idmap { Id, IdMap }
import ./mesh { Link, LinkSize, Mesh, MeshError, Switch }
import ./traffic { Amount, Demand, Erlangs, Traffic, TrafficError, max_erlangs }

pub const max_seed = 2_147_483_646
const max_run = 1_000_000

pub type Seed = Int where 1 <= it <= max_seed
pub type RunLength = Int where 1 <= it <= max_run
pub data Call { name: Text, origin: Id<Switch>, destination: Id<Switch> }

// `demand` is the position of the traffic line that the call came from.
pub data RandomCall { number: Int, demand: Size }

pub type CallId = typed(Id<Call>) | random(RandomCall)
pub type Action = attempt(CallId) | release(CallId)

pub data Run { attempts: RunLength, is_watched: Bool }
pub data Resize { link: Id<Link>, size: LinkSize }

// One line of the script.
pub type Step = action(Action) | run(Run) | clear | resize(Resize)

// Each typed call is attempted once, and released at most once after that.
pub type Scenario {
  pub readonly mesh: Mesh = Mesh.new(),
  pub readonly traffic: Traffic = Traffic.new(),
  pub readonly seed: Seed? = none,
  pub readonly calls: IdMap<Call> = IdMap.new(),
  pub readonly script: List<Step> = [],
  unreleased: Map<Text, Id<Call>> = Map(),
}
  claim every name, id in @unreleased { @calls.get(id) is some(call) and call.name == name }
  // Only runs and `clear` touch random calls.
  claim every step in @script {
    if step is :action(:attempt(call) | :release(call)) { call is :typed(_) }
  }

pub data InvalidLine { number: Int, message: Text }
data Mistake { message: Text }

table Keyword | form: Str                                | describes_mesh: Bool {
  switch      | "switch NAME..."                         | true
  link        | "link SWITCH SWITCH CIRCUITS"            | true
  route       | "route SWITCH to SWITCH via NEIGHBOR..." | true
  traffic     | "traffic SWITCH to SWITCH ERLANGS"       | true
  seed        | "seed NUMBER"                            | true
  call        | "call NAME from SWITCH to SWITCH"        | false
  release     | "release NAME"                           | false
  run         | "run CALLS"                              | false
  watch       | "watch CALLS"                            | false
  clear       | "clear"                                  | false
  resize      | "resize SWITCH SWITCH CIRCUITS"          | false
}

pub fn parse(text: Str) -> Scenario {
  var scenario = Scenario {}
  for index, line in text.trim_prefix("\u{feff}").lines() {
    scenario.add_line(words_of(line)) catch e {
      message = match e {
        Mistake(mistake) => mistake.message
        MeshError(problem) => problem.message()
        TrafficError(problem) => problem.message()
      }

      fail InvalidLine { number: index + 1, message }
    }
  }

  scenario
}

pub fn Scenario.call(self, call: CallId) -> Call {
  claim match call {
    :typed(id) => @calls.get(id) is some(typed) and result == typed
    :random(random) => {
      @traffic.demands.get(random.demand) is some(demand)
        and result.origin == demand.origin
        and result.destination == demand.destination
    }
  }

  match call {
    :typed(id) => @calls.at(id)
    :random(random) => {
      Demand { origin, destination, .. } = @traffic.demands[random.demand]
      Call { name: "#{random.number}", origin, destination }
    }
  }
}

// Leaves out the line's comment.
fn words_of(line: Str) -> List<Str> {
  // An editor may show this as several lines, and a comment on the first would swallow the rest.
  if line.trim().chars.any(c => is_line_break(c)) {
    fail Mistake { message: "this line has a line break that isn't LF or CR LF" }
  }

  (content, _comment) = line.cut('#')
  content.words().list()
}

fn is_line_break(c: Char) -> Bool {
  c is '\n' | '\r' | '\u{b}' | '\u{c}' | '\u{85}' | '\u{2028}' | '\u{2029}'
}

fn Scenario.add_line(edit self, words: [Str]) {
  first = words.first() else return

  // Names are drawn on a terminal, which would act on a control character.
  if words.any(word => word.chars.any(c => c.is_unsafe_to_print())) {
    fail Mistake { message: "this line has a control character" }
  }

  keyword = Keyword.from_name(first) else fail Mistake {
    message: "expected switch, link, route, traffic, seed, call, release, run, watch, clear or "
      + "resize, but found {first}",
  }

  // Otherwise a link would seem to appear partway through the script, but be there all along.
  if keyword.describes_mesh and @script.first() is some(step) {
    late = if keyword is :traffic | :seed {
      "traffic and the seed"
    } else {
      "switches, links and routes"
    }

    fail Mistake { message: "{late} go before the first {step.keyword().name}" }
  }

  match (keyword, words[1..]) {
    (:switch, [_, ..]) => for name in words[1..] { @mesh.add_switch(name) }
    (:link, [a, b, size]) => @mesh.add_link(a, b, parse_size(size))
    (:route, [from, "to", to, "via", _, ..]) => @mesh.add_routes(from, to, words[5..])
    (:traffic, [from, "to", to, amount]) => @traffic.add(Demand {
      origin: @mesh.find_switch(from),
      destination: @mesh.find_switch(to),
      amount: parse_amount(amount),
    })
    (:seed, [number]) => @set_seed(number)
    (:call, [name, "from", from, "to", to]) => @add_call(name, from, to)
    (:release, [name]) => @add_release(name)
    (:run | :watch, [count]) => @add_run(count, is_watched: keyword == :watch)
    (:clear, []) => @script.push(:clear)
    (:resize, [a, b, size]) => {
      @script.push(:resize(Resize { link: @mesh.find_link(a, b), size: parse_size(size) }))
    }
    else => fail Mistake { message: "expected {keyword.form}" }
  }
}

fn Step.keyword(self) -> Keyword {
  match self {
    :action(:attempt(_)) => :call
    :action(:release(_)) => :release
    :run(run) => if run.is_watched { :watch } else { :run }
    :clear => :clear
    :resize(_) => :resize
  }
}

fn parse_size(word: Str) -> LinkSize {
  if word.to_int() is some(number) and LinkSize.of(number) is some(size) { return size }
  fail Mistake { message: "expected from 0 to {Int.max_value()} circuits, but found {word}" }
}

fn parse_amount(word: Str) -> Amount {
  (whole, after_point) = word.cut('.')
  places = after_point else "00"
  if not whole.is_empty()
      and 1 <= places.size <= 2
      and "{whole}{places.pad_end(2, '0')}".parse_digits(10) is some(hundredths)
      and Amount.of(Erlangs.units(hundredths)) is some(amount) {
    return amount
  }

  fail Mistake {
    message: "expected from 0.01 to {max_erlangs} erlangs, as in 3 or 2.75, but found {word}",
  }
}

fn parse_run_length(word: Str) -> RunLength {
  if word.parse_digits(10) is some(number) and RunLength.of(number) is some(length) {
    return length
  }

  fail Mistake { message: "expected from 1 to {max_run} calls, but found {word}" }
}

fn Scenario.set_seed(edit self, word: Str) {
  if @seed is not none { fail Mistake { message: "the seed is already given" } }
  if word.parse_digits(10) is some(number) and Seed.of(number) is some(seed) {
    @seed = seed
  } else {
    fail Mistake { message: "expected a seed from 1 to {max_seed}, but found {word}" }
  }
}

fn Scenario.add_call(edit self, name: Str, from: Str, to: Str) {
  // From here on, the name means this new call.
  claim if succeeds {
    @unreleased.get(name) is some(id)
      and not (old @calls).has(id)
      and @script == old @script + [Step.action(:attempt(:typed(id)))]
  }

  origin = @mesh.find_switch(from)
  destination = @mesh.find_switch(to)
  if origin == destination {
    fail Mistake { message: "a call can't go from {from} to itself" }
  }

  if @unreleased.has(name) {
    fail Mistake { message: "call {name} has to be released before its name is used again" }
  }

  call = @calls.add(Call { name, origin, destination })
  @unreleased[name] = call
  @script.push(:action(:attempt(:typed(call))))
}

fn Scenario.add_release(edit self, name: Str) {
  // The line releases the call that has this name, which can't then be released again.
  claim succeeds == (old @unreleased).has(name)
  claim if (old @unreleased).get(name) is some(id) {
    @script == old @script + [Step.action(:release(:typed(id)))] and not @unreleased.has(name)
  }

  call = @unreleased.swap_remove(name)
    else fail Mistake { message: "call {name} hasn't been attempted, or is already released" }

  @script.push(:action(:release(:typed(call))))
}

fn Scenario.add_run(edit self, count: Str, is_watched: Bool) {
  attempts = parse_run_length(count)
  if @traffic.demands.is_empty() {
    fail Mistake { message: "random calls need a traffic line, and none is listed above this line" }
  }

  @script.push(:run(Run { attempts, is_watched }))
}
