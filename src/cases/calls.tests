// Whole transcripts of typed calls: how they're routed and released, and what's left at the end.
import server/scenarios { run_command }
import ../main { expect_transcript, with_file }
import ../meshes { one_link }

test "a transit switch cranks back at once from a link with no circuits" with scenarios {
  file = """
    switch A B C D
    link A B 1
    link B C 1
    link C D 1
    link B D 1
    route A to D via B
    route B to D via D C
    route C to D via D
    resize B D 0
    call ann from A to D
    call bob from B to D
    """

  expected = """
    Resized B-D to 0 circuits.

    Call ann from A to D
               A      B      C      D
    SETUP      |----->|      |      |  seizes A-B, 1 of 1 busy
               |      !      |      |  B-D is full
    CRANKBACK  |<-----X      |      |  frees A-B, 0 of 1 busy
               !      |      |      |  A has no route left
    Refused: A has run out of routes.

    Call bob from B to D
               A      B      C      D
               |      !      |      |  B-D is full
    SETUP      |      |----->|      |  seizes B-C, 1 of 1 busy
    SETUP      |      |      |----->|  seizes C-D, 1 of 1 busy
    CONNECT    |      |      |<=====|
    CONNECT    |      |<=====|      |
    Connected: B > C > D

    Link usage
    Link  Capacity  Offered  Full  Cranked back  Carried  Peak  Busy at end
    A-B          1        1     0             1        0     1            0
    B-C          1        1     0             0        1     1            1
    C-D          1        1     0             0        1     1            1
    B-D          1        2     2             0        0     0            0

    2 calls: 1 connected, 1 refused.
    Still up: bob

    """

  expect_transcript(file, expected)
}

test "a switch that's reached again skips refused links and loops, and finds a way on"
    with scenarios {
  file = """
    switch A B C D E
    link A B 1
    link A C 1
    link C B 1
    link B D 0
    link B E 1
    link E D 1
    route A to D via B C
    route B to D via D C E
    route C to D via A B
    route E to D via D
    call ann from A to D
    release ann
    """

  expected = """
    Call ann from A to D
               A      B      C      D      E
    SETUP      |----->|      |      |      |  seizes A-B, 1 of 1 busy
               |      !      |      |      |  B-D is full
    CRANKBACK  |<-----X      |      |      |  frees A-B, 0 of 1 busy
    SETUP      |------------>|      |      |  seizes A-C, 1 of 1 busy
               |      |      |      |      |  C skips A: already in the path
    SETUP      |      |<-----|      |      |  seizes C-B, 1 of 1 busy
               |      |      |      |      |  B skips D: B-D has refused
               |      |      |      |      |  B skips C: already in the path
    SETUP      |      |------------------->|  seizes B-E, 1 of 1 busy
    SETUP      |      |      |      |<-----|  seizes E-D, 1 of 1 busy
    CONNECT    |      |      |      |=====>|
    CONNECT    |      |<===================|
    CONNECT    |      |=====>|      |      |
    CONNECT    |<============|      |      |
    Connected: A > C > B > E > D

    Release ann from A to D
               A      B      C      D      E
    RELEASE    |~~~~~~~~~~~~>|      |      |  frees A-C, 0 of 1 busy
    RELEASE    |      |<~~~~~|      |      |  frees C-B, 0 of 1 busy
    RELEASE    |      |~~~~~~~~~~~~~~~~~~~>|  frees B-E, 0 of 1 busy
    RELEASE    |      |      |      |<~~~~~|  frees E-D, 0 of 1 busy
    Released.

    Link usage
    Link  Capacity  Offered  Full  Cranked back  Carried  Peak  Busy at end
    A-B          1        1     0             1        0     1            0
    A-C          1        1     0             0        1     1            0
    C-B          1        1     0             0        1     1            0
    B-D          0        1     1             0        0     0            0
    B-E          1        1     0             0        1     1            0
    E-D          1        1     0             0        1     1            0

    1 call: 1 connected, 0 refused.
    No call is still up, and all links are idle.

    """

  expect_transcript(file, expected)
}

test "both directions share a link, and a released name can be used again" with scenarios {
  script = """
    route B to A via A
    call ann from A to B
    call bob from B to A
    call cat from A to B
    release cat
    release ann
    call cat from B to A
    call ann from A to B
    """

  expected = """
    Call ann from A to B
               A      B
    SETUP      |----->|  seizes A-B, 1 of 2 busy
    CONNECT    |<=====|
    Connected: A > B

    Call bob from B to A
               A      B
    SETUP      |<-----|  seizes A-B, 2 of 2 busy
    CONNECT    |=====>|
    Connected: B > A

    Call cat from A to B
               A      B
               !      |  A-B is full
               !      |  A has no route left
    Refused: A has run out of routes.

    Release cat from A to B
    Nothing to release: the call was refused.

    Release ann from A to B
               A      B
    RELEASE    |~~~~~>|  frees A-B, 1 of 2 busy
    Released.

    Call cat from B to A
               A      B
    SETUP      |<-----|  seizes A-B, 2 of 2 busy
    CONNECT    |=====>|
    Connected: B > A

    Call ann from A to B
               A      B
               !      |  A-B is full
               !      |  A has no route left
    Refused: A has run out of routes.

    Link usage
    Link  Capacity  Offered  Full  Cranked back  Carried  Peak  Busy at end
    A-B          2        5     2             0        3     2            2

    5 calls: 3 connected, 2 refused.
    Still up: bob, cat

    """

  expect_transcript(one_link(2) + script, expected)
}

test "a file with no script has just the key and an idle table" with scenarios {
  file = """
    switch A B C
    link A B 3
    link C B 0
    traffic A to B 2
    """

  expected = """
    Link usage
    Link  Capacity  Offered  Full  Cranked back  Carried  Peak  Busy at end
    A-B          3        0     0             0        0     0            0
    C-B          0        0     0             0        0     0            0

    0 calls: 0 connected, 0 refused.
    No call is still up, and all links are idle.

    """

  expect_transcript(file, expected)
}

test "the last line names the calls that are still up, in the script's order" with scenarios {
  script = "call x from A to B\ncall y from A to B\ncall z from A to B\nrelease x\n"
  with_file(one_link(3) + script, () => {
    expect run_command("in").stdout.ends_with("\nStill up: y, z\n")
  })
}

test "links are idle once every call is released, or if there were none" with scenarios {
  with_file(each(one_link(1) + "call x from A to B\nrelease x", "switch A", ""), () => {
    expect run_command("in").stdout.ends_with("\nNo call is still up, and all links are idle.\n")
  })
}

test "the largest size can be used and shown" with scenarios {
  with_file(one_link(9223372036854775807) + "call x from A to B\n", () => {
    expect run_command("in").stdout.contains("seizes A-B, 1 of 9223372036854775807 busy\n")
  })
}
