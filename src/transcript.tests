import ./generator { ScriptKind, generate }
import ./meshes { triangle_with_traffic }
import ./model { Model }
import ./player { transcript_lines }

fn expect_as_modeled(file: Str, model: Model) {
  var lines = transcript_lines(scenario.parse(file)), is_in_table = false
  for edit line in lines {
    if line.starts_with("Run of") or line == "Link usage" { is_in_table = true }
    if line == "" { is_in_table = false }
    if is_in_table { line = line.words().list().join(" ") }
  }

  key_end = ladder.key.lines().size + 1
  diagram_end = lines.find("Link usage") else panic("a transcript has a table")
  expect lines[key_end..diagram_end] == model.diagram
  expect lines[diagram_end..] == model.summary()
}

fn expect_busy_within_capacity(rows: [Text]) {
  for row in rows {
    if row.words().list().last_items(4) is [busy, "of", capacity, "busy"] {
      expect busy.to_int() is some(seized) and capacity.to_int() is some(most) and seized <= most
    }
  }
}

test "every row and cell matches the model, and no row has more circuits busy than its link has" (
  seed: u32,
) {
  for kind in ScriptKind.all {
    (file, model) = generate(kind, seed)
    expect_as_modeled(file, model)
    expect_busy_within_capacity(model.diagram)
  }
}

test "a line is never more than one, and a table is whole lines with no blank one" {
  script = "call x from A to C\nwatch 5\nresize A C 0\nrun 1\nclear\nrelease x"
  player.play(scenario.parse(triangle_with_traffic + script), progress => match progress {
    :line(line) => expect not line.has('\n')
    :table(rows) => expect rows.ends_with("\n") and not rows.contains("\n\n")
    :played(_) => {}
  })
}
