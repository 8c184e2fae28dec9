// Draws the ladder diagram: a column for each switch, and a row for each event. It draws in ASCII,
// which every pager can show.
import idmap { Id }
import unicode
import ./mesh { Link, Mesh, Switch }
import ./scenario { Call }
import ./simulation { Episode }
import ./trace { Event, fits }
import ./trunks { Hop, Trunks, capacity_of }

const label_width = 11
const min_column_width = 7

pub const key = """
  Time runs down the page.
    ---> setup or crankback   ===> connect   ~~~> release
    X a switch cranks back    ! a switch meets a full link or runs out of routes
  If rows wrap in less, type -S and Enter, and scroll sideways with the arrows.
  If you're back at the prompt, run it again with PAGER='less -S' in front.

  """

// `tail` is drawn on the column of the switch that sends the message.
table Message | label: Str  | tail: Str | shaft: Str {
  setup       | "SETUP"     | "|"       | "-"
  crankback   | "CRANKBACK" | "X"       | "-"
  connect     | "CONNECT"   | "|"       | "="
  release     | "RELEASE"   | "|"       | "~"
}

pub type Ladder {
  mesh: read Mesh,
  names: Text,         // the row of switch names
  rails: Text,         // a row with nothing but each switch's line
  columns: List<Int>,  // where each switch's line is in `rails`
}

pub fn Ladder.new(mesh: Mesh) -> Ladder {
  var names = "", rails = "", columns = List<Int>()
  for switch in mesh.switches.by_id.ids() {
    name = mesh.switch_name(switch)
    name_width = unicode.display_width(name)
    width = max(name_width + 2, min_column_width)
    columns.push(rails.size)
    names.add(name + " ".repeat(width - name_width))
    rails.add("|".pad_end(width))
  }

  Ladder { mesh, names: names.trim_end(), rails: rails.trim_end(), columns }
}

// Passes the episode's lines to `print` one at a time. Each episode repeats the switches' names, so
// that they're never far away in a long diagram. `trunks` is as the episode left it.
pub fn Ladder.draw<E>(self, call: Call, episode: Episode, trunks: Trunks, print: fn(Str) fails E) {
  proved require fits(trunks, episode.events)

  ends = "from {@mesh.switch_name(call.origin)} to {@mesh.switch_name(call.destination)}"
  print(match episode.outcome {
    :connected(_) | :refused => "Call {call.name} {ends}"
    :released | :nothing_to_release => "Release {call.name} {ends}"
  })

  if not episode.events.is_empty() { print(row("", @names, "")) }
  for event in episode.events { print(@event_row(event, trunks)) }

  origin = @mesh.switch_name(call.origin)
  print(match episode.outcome {
    :connected(path) => {
      "Connected: {origin} > {path.map(hop => @mesh.switch_name(hop.to)).join(" > ")}"
    }
    :refused => "Refused: {origin} has run out of routes."
    :released => "Released."
    :nothing_to_release => "Nothing to release: the call was refused."
  })
}

fn Ladder.event_row(self, event: Event, trunks: Trunks) -> Text {
  // The numbers that students read are the event's count and its own link's capacity.
  claim if event is :setup(hop, seized) | :crankback(hop, seized) | :release(hop, seized) {
    result.ends_with(", {seized} of {capacity_of(trunks, hop.link)} busy")
  }

  match event {
    :setup(hop, seized) => @arrow(:setup, hop, "seizes {@load(hop.link, seized, trunks)}")
    :crankback(hop, seized) => @arrow(:crankback, hop, "frees {@load(hop.link, seized, trunks)}")
    :connect(hop) => @arrow(:connect, hop, "")
    :release(hop, seized) => @arrow(:release, hop, "frees {@load(hop.link, seized, trunks)}")
    :link_full(hop) => @obstacle(hop.from, "{@mesh.link_name(hop.link)} is full")
    :out_of_routes(at) => @obstacle(at, "{@mesh.switch_name(at)} has no route left")
    :skipped_refused_link(hop) => @skip(hop, "{@mesh.link_name(hop.link)} has refused")
    :skipped_loop(hop) => @skip(hop, "already in the path")
  }
}

fn Ladder.arrow(self, message: Message, hop: Hop, note: Str) -> Text {
  (from, to) = (@column(hop.from), @column(hop.to))
  shaft = message.shaft.repeat((to - from).abs() - 2)
  arrow = if from < to { "{message.tail}{shaft}>|" } else { "|<{shaft}{message.tail}" }
  row(message.label, @over_rails(min(from, to), arrow), note)
}

fn Ladder.obstacle(self, at: Id<Switch>, note: Str) -> Text {
  row("", @over_rails(@column(at), "!"), note)
}

fn Ladder.skip(self, hop: Hop, reason: Str) -> Text {
  row("", @rails, "{@mesh.switch_name(hop.from)} skips {@mesh.switch_name(hop.to)}: {reason}")
}

fn Ladder.load(self, link: Id<Link>, seized: Int, trunks: Trunks) -> Text {
  "{@mesh.link_name(link)}, {seized} of {trunks.capacity(link)} busy"
}

fn Ladder.column(self, switch: Id<Switch>) -> Int {
  @columns[@mesh.switches.by_id.position_of(switch)]
}

fn Ladder.over_rails(self, start: Int, drawing: Str) -> Text {
  "{@rails[..start]}{drawing}{@rails[start + drawing.size..]}"
}

fn row(label: Str, drawing: Str, note: Str) -> Text {
  "{label.pad_end(label_width)}{drawing}{if note.is_empty() { "" } else { "  " }}{note}"
}
