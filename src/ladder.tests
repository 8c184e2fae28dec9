import ./simulation { play_typed_calls }

fn drawn(lines: [Str]) -> Text {
  parsed = scenario.parse(lines.join("\n"))
  ladder = Ladder.new(parsed.mesh)
  var output = List<Text>()
  _ = play_typed_calls(parsed, (episode, simulation) => {
    ladder.draw(parsed.call(episode.call), episode, simulation.trunks, line => output.push(line))
  })

  output.join("\n")
}

test "each message is an arrow, and each crankback has a mark" {
  expect drawn([
    "switch A B C",
    "link A B 2\nlink B C 0\nlink A C 1",
    "route A to C via B C\nroute B to C via C",
    "call x from A to C\nrelease x",
  ]) == """
    Call x from A to C
               A      B      C
    SETUP      |----->|      |  seizes A-B, 1 of 2 busy
               |      !      |  B-C is full
    CRANKBACK  |<-----X      |  frees A-B, 0 of 2 busy
    SETUP      |------------>|  seizes A-C, 1 of 1 busy
    CONNECT    |<============|
    Connected: A > C
    Release x from A to C
               A      B      C
    RELEASE    |~~~~~~~~~~~~>|  frees A-C, 0 of 1 busy
    Released.
    """
}

test "a refused call shows each route that was skipped, and why" {
  expect drawn([
    "switch A B C D",
    "link C A 1\nlink C B 1\nlink A B 1",
    "route C to D via A B\nroute B to D via A\nroute A to D via C",
    "call x from C to D\nrelease x",
  ]) == """
    Call x from C to D
               A      B      C      D
    SETUP      |<------------|      |  seizes C-A, 1 of 1 busy
               |      |      |      |  A skips C: already in the path
               !      |      |      |  A has no route left
    CRANKBACK  X------------>|      |  frees C-A, 0 of 1 busy
    SETUP      |      |<-----|      |  seizes C-B, 1 of 1 busy
    SETUP      |<-----|      |      |  seizes A-B, 1 of 1 busy
               |      |      |      |  A skips C: C-A has refused
               !      |      |      |  A has no route left
    CRANKBACK  X----->|      |      |  frees A-B, 0 of 1 busy
               |      !      |      |  B has no route left
    CRANKBACK  |      X----->|      |  frees C-B, 0 of 1 busy
               |      |      !      |  C has no route left
    Refused: C has run out of routes.
    Release x from C to D
    Nothing to release: the call was refused.
    """
}

test "columns line up under long names, accents and wide characters" {
  expect drawn(["switch Saint-Étienne 東京都庁 Z", "call x from Z to 東京都庁"]) == """
    Call x from Z to 東京都庁
               Saint-Étienne  東京都庁  Z
               |              |         !  Z has no route left
    Refused: Z has run out of routes.
    """
}
