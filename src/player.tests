import ./generator { Generator }
import ./meshes { triangle_with_traffic }

pub fn transcript_lines(parsed: Scenario) -> List<Text> {
  var output = ""
  play(parsed, progress => match progress {
    :line(line) => output.add("{line}\n")
    :table(rows) => output.add(rows)
    :played(_) => {}
  })

  output.lines().map(line => "{line}")
}

fn headings(script: Str) -> List<Text> {
  transcript_lines(scenario.parse(triangle_with_traffic + script))
    .filter(line => ["Call", "Release ", "Still up"].any(start => line.starts_with(start)))
    .map(line => line.trim_suffix(" from A to C"))
}

test "a watch draws each attempt and release, and a run draws none" {
  expect headings("watch 5") == [
    "Call #1",
    "Call #2",
    "Call #3",
    "Call #4",
    "Release #1",
    "Call #5",
    "Still up: 2 random calls",
  ]
  expect headings("run 4\nwatch 1") == ["Release #1", "Call #5", "Still up: 2 random calls"]
  expect headings("run 1\ncall x from A to C") == ["Call x", "Still up: x, 1 random call"]
}

test "a run and a clear tell of each call as they go, though they draw none" {
  var played = List<Int>()
  play(scenario.parse(triangle_with_traffic + "run 5\nclear"), progress => {
    if progress is :played(events) { played.push(events) }
  })

  // These are the rows of `watch 5`, and then the hops of the two calls that it leaves up.
  expect played == [4, 5, 5, 5, 2, 4, 1, 2]
}

// Returns all that's drawn or counted of the calls, without the reports of the runs.
fn without_reports(file: Str) -> List<Text> {
  transcript_lines(scenario.parse(file))
    .split_where(line => line == "")
    .map(paragraph => paragraph.join("\n"))
    .filter(paragraph => not paragraph.starts_with("Run of"))
}

data Piece { attempts: PieceLength, is_watched: Bool }
type PieceLength = Int where 1 <= it <= 8
type Pieces = List<Piece> where 1 <= it.size <= 6

test "splitting or watching a run changes nothing for any call" (seed: u32, pieces: Pieces) {
  var generator = Generator.new(seed)
  generator.add_traffic()
  for _ in 0..3 { generator.add_call_or_release() }
  start = generator.file
  total = pieces.sum(piece => piece.attempts)

  // Watched in pieces, each call is drawn just as it is in one watch.
  watched = pieces.map(piece => "watch {piece.attempts}\n").join("")
  expect without_reports(start + watched) == without_reports(start + "watch {total}\n")

  // Whatever was watched, the same calls are left on the same paths, with the same picks to come.
  mixed = pieces.map(piece => "{if piece.is_watched { "watch" } else { "run" }} {piece.attempts}\n")
  after_one_run = without_reports(start + "run {total}\nwatch 10")
  after_pieces = without_reports(start + mixed.join("") + "watch 10")
  key_and_typed_calls = 4
  ending = after_one_run[key_and_typed_calls..]
  expect after_pieces.last_items(ending.size) == ending
}

const five_cities: [u8] = embed "../examples/five-cities.txt"
const with_runs = triangle_with_traffic + "call x from A to C\nrun 9\nwatch 5\nclear\nrelease x\n"

// Changes one byte of each file, or cuts it off there.
test "a damaged file is refused or played to its end" (position: u16, new_byte: u8?) {
  for sound in [five_cities, with_runs.bytes] {
    var file = copy sound
    index = Int(position) % file.size
    if new_byte is some(byte) { file[index] = byte } else { file.truncate(index) }
    parsed = scenario.parse(file.utf8_lossy()) catch _ { continue }
    expect transcript_lines(parsed).has("Link usage")
  }
}
