// Checks what examples/ and README.md tell students against what the program does.
import ./player { transcript_lines }
import ./scenario { Scenario }

const five_cities: [u8] = embed "../examples/five-cities.txt"
const alternate_routing: [u8] = embed "../examples/alternate-routing.txt"
const first_call: [u8] = embed "../examples/first-call.txt"
const traffic: [u8] = embed "../examples/traffic.txt"
const examples = embed "../examples/"
const readme: [u8] = embed "../README.md"

test "the example of five cities does what its comments say" {
  lines = transcript_lines(scenario.parse(five_cities.utf8_lossy()))
  expect lines.filter(line => line.starts_with("Connected") or line.starts_with("Refused")) == [
    "Connected: Bath > Derby > York > Hull",
    "Connected: Bath > Derby > Leeds > Hull",
    "Connected: Bath > Leeds > Hull",
    "Refused: Derby has run out of routes.",
    "Connected: Hull > York > Derby > Bath",
  ]
}

test "the example of alternate routing has the blocking that its comments give" {
  rows = transcript_lines(scenario.parse(alternate_routing.utf8_lossy()))
    .filter(line => line.contains("%"))
    .last_items(13)

  // Each triangle has three rows, and the All row is last.
  percents = rows[..12].chunks(3).map(three => {
    three.sum(row => row.words().get(5)?.trim_suffix("%").to_float() else panic("a number")) / 3.0
  })

  expect percents[..2].map(percent => percent.to_fixed(1)) == ["1.3", "0.7"]
  expect percents[2..].map(percent => percent.to_fixed(0)) == ["27", "34"]
}

// At the start, and after a clear or a resize, the first run is long enough to settle the links,
// and there's another whose report can be trusted.
fn expect_links_settle(parsed: Scenario) {
  for runs in parsed.script.split_where(step => step is :clear | :resize(_)) {
    lengths = runs.filter_map(step => if step is :run(run) { run.attempts } else { none })
    if lengths.first() is some(first) {
      expect 100 * first >= 10 * parsed.traffic.total.units and lengths.size > 1
    }
  }
}

test "every example lets its links settle before the run that counts" {
  for (_, file) in examples { expect_links_settle(scenario.parse(file.utf8_lossy())) }
}

test "README.md's script for trying several sizes lets the link settle at each" {
  paragraphs = readme.utf8_lossy().split_text("\n\n").map(paragraph => "{paragraph}")
  [script] = paragraphs.filter(text => text.contains("    resize") and text.contains("    run"))
    else panic("one block has both resizes and runs")
  mesh = traffic.utf8_lossy()
  expect_links_settle(scenario.parse(mesh.cut_text("\nrun ").0 + "\n" + script))
}

// The lines as an indented block of README.md, with the blank lines around it.
fn as_block(lines: [Text]) -> Text {
  "\n\n{lines.map(line => if line.is_empty() { "" } else { "    {line}" }).join("\n")}\n\n"
}

test "README.md shows two complete files, each with the whole of its output" {
  file = each(first_call, traffic).utf8_lossy()
  page = readme.utf8_lossy()
  expect page.contains(as_block(file.lines().map(line => "{line}")))
  expect page.contains(as_block(transcript_lines(scenario.parse(file))))
}
