// Whole transcripts of typed calls: how they're routed and released, and what's left at the end.
import server/scenarios { run_command }
import ../main { expect_transcript, with_file }
import ../meshes { one_link }

test "a transit switch cranks back at once from a link with no circuits" with scenarios {
  file = """
    switch A B C D
    link A B 1
    link B C 1
    link C D 1
    link B D 1
    route A to D via B
    route B to D via D C
    route C to D via D
    resize B D 0
    call ann from A to D
    call bob from B to D
    """

  expected = """
    Resized B-D to 0 circuits.

    Call ann from A to D
               A      B      C      D
    SETUP      |----->|      |      |  seizes A-B, 1 of 1 busy
               |      !      |      |  B-D is full
    CRANKBACK  |<-----X      |      |  frees A-B, 0 of 1 busy
               !      |      |      |  A has no route left
    Refused: A has run out of routes.

    Call bob from B to D
               A      B      C      D
               |      !      |      |  B-D is full
    SETUP      |      |----->|      |  seizes B-C, 1 of 1 busy
    SETUP      |      |      |----->|  seizes C-D, 1 of 1 busy
    CONNECT    |      |      |<=====|
    CONNECT    |      |<=====|      |
    Connected: B > C > D

    Link usage
    Link  Capacity  Offered  Full  Cranked back  Carried  Peak  Busy at end
    A-B          1        1     0             1        0     1            0
    B-C          1        1     0             0        1     1            1
    C-D          1        1     0             0        1     1            1
    B-D          1        2     2             0        0     0            0

    2 calls: 1 connected, 1 refused.
    Still up: bob

    """

  expect_transcript(file, expected)
}

test "the last line names the calls that are still up, in the script's order" with scenarios {
  script = "call x from A to B\ncall y from A to B\ncall z from A to B\nrelease x\n"
  with_file(one_link(3) + script, () => {
    expect run_command("in").stdout.ends_with("\nStill up: y, z\n")
  })
}

test "links are idle once every call is released, or if there were none" with scenarios {
  with_file(each(one_link(1) + "call x from A to B\nrelease x", "switch A", ""), () => {
    expect run_command("in").stdout.ends_with("\nNo call is still up, and all links are idle.\n")
  })
}

test "the largest size can be used and shown" with scenarios {
  with_file(one_link(9223372036854775807) + "call x from A to B\n", () => {
    expect run_command("in").stdout.contains("seizes A-B, 1 of 9223372036854775807 busy\n")
  })
}
