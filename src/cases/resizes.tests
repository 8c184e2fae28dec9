// Whole transcripts of resizes that leave a link at least as many circuits as are busy.
import server/scenarios
import ../main { expect_transcript }
import ../meshes { one_link, triangle }

test "a link that's made larger takes the next call" with scenarios {
  script = """
    call ann from A to B
    call bob from A to B
    resize B A 3
    call cat from A to B
    release ann
    """

  expected = """
    Call ann from A to B
               A      B
    SETUP      |----->|  seizes A-B, 1 of 1 busy
    CONNECT    |<=====|
    Connected: A > B

    Call bob from A to B
               A      B
               !      |  A-B is full
               !      |  A has no route left
    Refused: A has run out of routes.

    Resized A-B to 3 circuits.

    Call cat from A to B
               A      B
    SETUP      |----->|  seizes A-B, 2 of 3 busy
    CONNECT    |<=====|
    Connected: A > B

    Release ann from A to B
               A      B
    RELEASE    |~~~~~>|  frees A-B, 1 of 3 busy
    Released.

    Link usage
    Link  Capacity  Offered  Full  Cranked back  Carried  Peak  Busy at end
    A-B          3        3     1             0        2     2            1

    3 calls: 2 connected, 1 refused.
    Still up: cat

    """

  expect_transcript(one_link(1) + script, expected)
}

test "a link that's made smaller fills sooner, and the table has its largest number"
    with scenarios {
  script = """
    call ann from A to B
    resize A B 2
    call bob from A to B
    call cat from A to B
    release ann
    """

  expected = """
    Call ann from A to B
               A      B
    SETUP      |----->|  seizes A-B, 1 of 4 busy
    CONNECT    |<=====|
    Connected: A > B

    Resized A-B to 2 circuits.

    Call bob from A to B
               A      B
    SETUP      |----->|  seizes A-B, 2 of 2 busy
    CONNECT    |<=====|
    Connected: A > B

    Call cat from A to B
               A      B
               !      |  A-B is full
               !      |  A has no route left
    Refused: A has run out of routes.

    Release ann from A to B
               A      B
    RELEASE    |~~~~~>|  frees A-B, 1 of 2 busy
    Released.

    Link usage
    Link  Capacity  Offered  Full  Cranked back  Carried  Peak  Busy at end
    A-B          4        3     1             0        2     2            1

    3 calls: 2 connected, 1 refused.
    Still up: bob

    """

  expect_transcript(one_link(4) + script, expected)
}

test "calls go around a link that's out of service, until it's back" with scenarios {
  script = """
    resize B C 0
    call ann from A to C
    resize B C 1
    call bob from A to C
    release ann
    release bob
    """

  expected = """
    Resized B-C to 0 circuits.

    Call ann from A to C
               A      B      C
    SETUP      |----->|      |  seizes A-B, 1 of 2 busy
               |      !      |  B-C is full
    CRANKBACK  |<-----X      |  frees A-B, 0 of 2 busy
    SETUP      |------------>|  seizes A-C, 1 of 1 busy
    CONNECT    |<============|
    Connected: A > C

    Resized B-C to 1 circuit.

    Call bob from A to C
               A      B      C
    SETUP      |----->|      |  seizes A-B, 1 of 2 busy
    SETUP      |      |----->|  seizes B-C, 1 of 1 busy
    CONNECT    |      |<=====|
    CONNECT    |<=====|      |
    Connected: A > B > C

    Release ann from A to C
               A      B      C
    RELEASE    |~~~~~~~~~~~~>|  frees A-C, 0 of 1 busy
    Released.

    Release bob from A to C
               A      B      C
    RELEASE    |~~~~~>|      |  frees A-B, 0 of 2 busy
    RELEASE    |      |~~~~~>|  frees B-C, 0 of 1 busy
    Released.

    Link usage
    Link  Capacity  Offered  Full  Cranked back  Carried  Peak  Busy at end
    A-B          2        2     0             1        1     1            0
    B-C          1        2     1             0        1     1            0
    A-C          1        1     0             0        1     1            0

    2 calls: 2 connected, 0 refused.
    No call is still up, and all links are idle.

    """

  expect_transcript(triangle + script, expected)
}

test "runs go on from each other across resizes" with scenarios {
  script = """
    traffic A to B 16.6
    run 20000
    resize A B 24
    run 20000
    clear
    resize A B 22
    run 20000
    """

  expected = """
    Run of 20,000 calls
    From  To  Erlangs  Attempts  Refused  Blocking  Crankbacks  Mean hops
    A     B     16.60     20000     1397     6.99%           0       1.00
    All         16.60     20000     1397     6.99%           0       1.00
    Full links: none

    Resized A-B to 24 circuits.

    Run of 20,000 calls
    From  To  Erlangs  Attempts  Refused  Blocking  Crankbacks  Mean hops
    A     B     16.60     20000      429     2.15%           0       1.00
    All         16.60     20000      429     2.15%           0       1.00
    Full links: none

    Cleared 23 random calls.

    Resized A-B to 22 circuits.

    Run of 20,000 calls
    From  To  Erlangs  Attempts  Refused  Blocking  Crankbacks  Mean hops
    A     B     16.60     20000      817     4.09%           0       1.00
    All         16.60     20000      817     4.09%           0       1.00
    Full links: none

    Link usage
    Link  Capacity  Offered  Full  Cranked back  Carried  Peak  Busy at end
    A-B         24    60000  2643             0    57357    24           20

    60,000 calls: 57,357 connected, 2,643 refused.
    Still up: 20 random calls

    """

  expect_transcript(one_link(20) + script, expected)
}

test "a resize names its link and counts its circuits as other sentences do" with scenarios {
  file = """
    switch Bath Stoke-on-Trent
    link Bath Stoke-on-Trent 0
    route Bath to Stoke-on-Trent via Stoke-on-Trent
    traffic Bath to Stoke-on-Trent 9
    seed 7
    run 2
    resize Stoke-on-Trent Bath 1000
    watch 1
    clear
    resize Bath Stoke-on-Trent 1
    resize Bath Stoke-on-Trent 1
    watch 1
    """

  expected = """
    Run of 2 calls
    From  To              Erlangs  Attempts  Refused  Blocking  Crankbacks  Mean hops
    Bath  Stoke-on-Trent     9.00         2        2   100.00%           0          -
    All                      9.00         2        2   100.00%           0          -
    Full links: Bath - Stoke-on-Trent

    Resized Bath - Stoke-on-Trent to 1,000 circuits.

    Call #3 from Bath to Stoke-on-Trent
               Bath   Stoke-on-Trent
    SETUP      |----->|  seizes Bath - Stoke-on-Trent, 1 of 1000 busy
    CONNECT    |<=====|
    Connected: Bath > Stoke-on-Trent

    Run of 1 call
    From  To              Erlangs  Attempts  Refused  Blocking  Crankbacks  Mean hops
    Bath  Stoke-on-Trent     9.00         1        0     0.00%           0       1.00
    All                      9.00         1        0     0.00%           0       1.00
    Full links: none

    Cleared 1 random call.

    Resized Bath - Stoke-on-Trent to 1 circuit.

    Resized Bath - Stoke-on-Trent to 1 circuit.

    Call #4 from Bath to Stoke-on-Trent
               Bath   Stoke-on-Trent
    SETUP      |----->|  seizes Bath - Stoke-on-Trent, 1 of 1 busy
    CONNECT    |<=====|
    Connected: Bath > Stoke-on-Trent

    Run of 1 call
    From  To              Erlangs  Attempts  Refused  Blocking  Crankbacks  Mean hops
    Bath  Stoke-on-Trent     9.00         1        0     0.00%           0       1.00
    All                      9.00         1        0     0.00%           0       1.00
    Full links: Bath - Stoke-on-Trent

    Link usage
    Link                   Capacity  Offered  Full  Cranked back  Carried  Peak  Busy at end
    Bath - Stoke-on-Trent      1000        4     2             0        2     1            1

    4 calls: 2 connected, 2 refused.
    Still up: 1 random call

    """

  expect_transcript(file, expected)
}
