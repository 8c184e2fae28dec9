import system { FakeStdout }

with Stdout = FakeStdout.new()

// Returns each piece that's sent, when `pause` passes after a line and then `events` are played.
fn pieces_sent(pause: Duration, events: [Size]) -> List<Text> {
  var outbox = Outbox.new(), pieces = List<Text>()
  outbox.add(:line("ready"), piece => pieces.push(piece.utf8_lossy()))
  _ = tasks.sleep(pause)
  for count in events {
    outbox.add(:played(count), piece => pieces.push(piece.utf8_lossy()))
  }

  pieces
}

test "a line that has waited is sent once, after one slow call or many quick ones" {
  expect pieces_sent(500ms, [100_000]) == ["ready\n"]
  expect pieces_sent(500ms, List.filled(1000, Size(1))) == ["ready\n"]
}

test "a line that has only just come waits for others, since a write for each would be slow" {
  expect pieces_sent(1ms, [100_000]).is_empty()
}
