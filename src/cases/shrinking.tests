// Whole transcripts of a link that's resized below its busy count.
import server/scenarios
import ../main { expect_transcript }
import ../meshes { one_link }

test "a link that's resized below its busy count keeps its calls, and shrinks as they end"
    with scenarios {
  script = """
    call ann from A to B
    call bob from A to B
    resize A B 1
    call cat from A to B
    release ann
    call dan from A to B
    resize A B 0
    release bob
    """

  expected = """
    Call ann from A to B
               A      B
    SETUP      |----->|  seizes A-B, 1 of 3 busy
    CONNECT    |<=====|
    Connected: A > B

    Call bob from A to B
               A      B
    SETUP      |----->|  seizes A-B, 2 of 3 busy
    CONNECT    |<=====|
    Connected: A > B

    Resized A-B to 1 circuit.
    It still has 2 busy circuits, and shrinks as calls are released.

    Call cat from A to B
               A      B
               !      |  A-B is full
               !      |  A has no route left
    Refused: A has run out of routes.

    Release ann from A to B
               A      B
    RELEASE    |~~~~~>|  frees A-B, 1 of 1 busy
    Released.

    Call dan from A to B
               A      B
               !      |  A-B is full
               !      |  A has no route left
    Refused: A has run out of routes.

    Resized A-B to 0 circuits.
    It still has 1 busy circuit, and shrinks as calls are released.

    Release bob from A to B
               A      B
    RELEASE    |~~~~~>|  frees A-B, 0 of 0 busy
    Released.

    Link usage
    Link  Capacity  Offered  Full  Cranked back  Carried  Peak  Busy at end
    A-B          3        4     2             0        2     2            0

    4 calls: 2 connected, 2 refused.
    No call is still up, and all links are idle.

    """

  expect_transcript(one_link(3) + script, expected)
}

test "a shrinking link takes a call again once it has a circuit to spare" with scenarios {
  script = """
    call ann from A to B
    call bob from A to B
    call cat from A to B
    resize A B 1
    release ann
    call dan from A to B
    release bob
    release cat
    call eve from A to B
    """

  expected = """
    Call ann from A to B
               A      B
    SETUP      |----->|  seizes A-B, 1 of 3 busy
    CONNECT    |<=====|
    Connected: A > B

    Call bob from A to B
               A      B
    SETUP      |----->|  seizes A-B, 2 of 3 busy
    CONNECT    |<=====|
    Connected: A > B

    Call cat from A to B
               A      B
    SETUP      |----->|  seizes A-B, 3 of 3 busy
    CONNECT    |<=====|
    Connected: A > B

    Resized A-B to 1 circuit.
    It still has 3 busy circuits, and shrinks as calls are released.

    Release ann from A to B
               A      B
    RELEASE    |~~~~~>|  frees A-B, 2 of 2 busy
    Released.

    Call dan from A to B
               A      B
               !      |  A-B is full
               !      |  A has no route left
    Refused: A has run out of routes.

    Release bob from A to B
               A      B
    RELEASE    |~~~~~>|  frees A-B, 1 of 1 busy
    Released.

    Release cat from A to B
               A      B
    RELEASE    |~~~~~>|  frees A-B, 0 of 1 busy
    Released.

    Call eve from A to B
               A      B
    SETUP      |----->|  seizes A-B, 1 of 1 busy
    CONNECT    |<=====|
    Connected: A > B

    Link usage
    Link  Capacity  Offered  Full  Cranked back  Carried  Peak  Busy at end
    A-B          3        5     1             0        4     3            1

    5 calls: 4 connected, 1 refused.
    Still up: eve

    """

  expect_transcript(one_link(3) + script, expected)
}

test "a shrinking link is full to a run, and another resize replaces its size" with scenarios {
  script = """
    traffic A to B 900
    call ann from A to B
    call bob from A to B
    run 4
    resize A B 1
    run 3
    resize A B 3
    release ann
    clear
    call cat from A to B
    run 1
    """

  expected = """
    Call ann from A to B
               A      B
    SETUP      |----->|  seizes A-B, 1 of 6 busy
    CONNECT    |<=====|
    Connected: A > B

    Call bob from A to B
               A      B
    SETUP      |----->|  seizes A-B, 2 of 6 busy
    CONNECT    |<=====|
    Connected: A > B

    Run of 4 calls
    From  To  Erlangs  Attempts  Refused  Blocking  Crankbacks  Mean hops
    A     B    900.00         4        0     0.00%           0       1.00
    All        900.00         4        0     0.00%           0       1.00
    Full links: A-B

    Resized A-B to 1 circuit.
    It still has 6 busy circuits, and shrinks as calls are released.

    Run of 3 calls
    From  To  Erlangs  Attempts  Refused  Blocking  Crankbacks  Mean hops
    A     B    900.00         3        3   100.00%           0          -
    All        900.00         3        3   100.00%           0          -
    Full links: A-B

    Resized A-B to 3 circuits.
    It still has 6 busy circuits, and shrinks as calls are released.

    Release ann from A to B
               A      B
    RELEASE    |~~~~~>|  frees A-B, 5 of 5 busy
    Released.

    Cleared 4 random calls.

    Call cat from A to B
               A      B
    SETUP      |----->|  seizes A-B, 2 of 3 busy
    CONNECT    |<=====|
    Connected: A > B

    Run of 1 call
    From  To  Erlangs  Attempts  Refused  Blocking  Crankbacks  Mean hops
    A     B    900.00         1        0     0.00%           0       1.00
    All        900.00         1        0     0.00%           0       1.00
    Full links: A-B

    Link usage
    Link  Capacity  Offered  Full  Cranked back  Carried  Peak  Busy at end
    A-B          6       11     3             0        8     6            3

    11 calls: 8 connected, 3 refused.
    Still up: bob, cat, 1 random call

    """

  expect_transcript(one_link(6) + script, expected)
}
