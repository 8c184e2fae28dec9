// Whole transcripts of random traffic: watches, runs, their reports and `clear`.
import server/scenarios
import ../main { expect_transcript }
import ../meshes { one_link, triangle, triangle_with_traffic }

test "a watch draws its calls, and ends with its report" with scenarios {
  expected = """
    Call #1 from A to C
               A      B      C
    SETUP      |----->|      |  seizes A-B, 1 of 2 busy
    SETUP      |      |----->|  seizes B-C, 1 of 1 busy
    CONNECT    |      |<=====|
    CONNECT    |<=====|      |
    Connected: A > B > C

    Call #2 from A to C
               A      B      C
    SETUP      |----->|      |  seizes A-B, 2 of 2 busy
               |      !      |  B-C is full
    CRANKBACK  |<-----X      |  frees A-B, 1 of 2 busy
    SETUP      |------------>|  seizes A-C, 1 of 1 busy
    CONNECT    |<============|
    Connected: A > C

    Call #3 from A to C
               A      B      C
    SETUP      |----->|      |  seizes A-B, 2 of 2 busy
               |      !      |  B-C is full
    CRANKBACK  |<-----X      |  frees A-B, 1 of 2 busy
               !      |      |  A-C is full
               !      |      |  A has no route left
    Refused: A has run out of routes.

    Call #4 from A to C
               A      B      C
    SETUP      |----->|      |  seizes A-B, 2 of 2 busy
               |      !      |  B-C is full
    CRANKBACK  |<-----X      |  frees A-B, 1 of 2 busy
               !      |      |  A-C is full
               !      |      |  A has no route left
    Refused: A has run out of routes.

    Release #1 from A to C
               A      B      C
    RELEASE    |~~~~~>|      |  frees A-B, 0 of 2 busy
    RELEASE    |      |~~~~~>|  frees B-C, 0 of 1 busy
    Released.

    Call #5 from A to C
               A      B      C
    SETUP      |----->|      |  seizes A-B, 1 of 2 busy
    SETUP      |      |----->|  seizes B-C, 1 of 1 busy
    CONNECT    |      |<=====|
    CONNECT    |<=====|      |
    Connected: A > B > C

    Run of 5 calls
    From  To  Erlangs  Attempts  Refused  Blocking  Crankbacks  Mean hops
    A     C      2.50         5        2    40.00%           3       1.67
    B     C      0.50         0        0         -           0          -
    All          3.00         5        2    40.00%           3       1.67
    Full links: B-C, A-C

    Link usage
    Link  Capacity  Offered  Full  Cranked back  Carried  Peak  Busy at end
    A-B          2        5     0             3        2     2            1
    B-C          1        5     3             0        2     1            1
    A-C          1        3     2             0        1     1            1

    5 calls: 3 connected, 2 refused.
    Still up: 2 random calls

    """

  expect_transcript(triangle_with_traffic + "watch 5", expected)
}

test "each run reports its own attempts, and goes on from the last" with scenarios {
  expected = """
    Run of 2 calls
    From  To  Erlangs  Attempts  Refused  Blocking  Crankbacks  Mean hops
    A     C      2.50         2        0     0.00%           1       1.50
    B     C      0.50         0        0         -           0          -
    All          3.00         2        0     0.00%           1       1.50
    Full links: B-C, A-C

    Run of 2 calls
    From  To  Erlangs  Attempts  Refused  Blocking  Crankbacks  Mean hops
    A     C      2.50         2        2   100.00%           2          -
    B     C      0.50         0        0         -           0          -
    All          3.00         2        2   100.00%           2          -
    Full links: B-C, A-C

    Release #1 from A to C
               A      B      C
    RELEASE    |~~~~~>|      |  frees A-B, 0 of 2 busy
    RELEASE    |      |~~~~~>|  frees B-C, 0 of 1 busy
    Released.

    Call #5 from A to C
               A      B      C
    SETUP      |----->|      |  seizes A-B, 1 of 2 busy
    SETUP      |      |----->|  seizes B-C, 1 of 1 busy
    CONNECT    |      |<=====|
    CONNECT    |<=====|      |
    Connected: A > B > C

    Run of 1 call
    From  To  Erlangs  Attempts  Refused  Blocking  Crankbacks  Mean hops
    A     C      2.50         1        0     0.00%           0       2.00
    B     C      0.50         0        0         -           0          -
    All          3.00         1        0     0.00%           0       2.00
    Full links: B-C, A-C

    Link usage
    Link  Capacity  Offered  Full  Cranked back  Carried  Peak  Busy at end
    A-B          2        5     0             3        2     2            1
    B-C          1        5     3             0        2     1            1
    A-C          1        3     2             0        1     1            1

    5 calls: 3 connected, 2 refused.
    Still up: 2 random calls

    """

  expect_transcript(triangle_with_traffic + "run 2\nrun 2\nwatch 1", expected)
}

test "each traffic line has a row, even with no route, and the largest seed works" with scenarios {
  file = """
    switch Bath Derby York Hull
    link Bath Derby 4
    link Derby York 2
    link Bath York 1
    link York Hull 0
    route Bath to York via Derby York
    route Derby to York via York
    route York to Bath via Bath Derby
    route Derby to Bath via Bath
    seed 2147483646
    traffic York to Bath 1.25
    traffic Bath to York 4
    traffic Hull to Bath 0.5
    traffic Derby to York 0.01
    run 160
    """

  expected = """
    Run of 160 calls
    From   To    Erlangs  Attempts  Refused  Blocking  Crankbacks  Mean hops
    York   Bath     1.25        38       21    55.26%           0       1.47
    Bath   York     4.00       110       54    49.09%          68       1.75
    Hull   Bath     0.50        11       11   100.00%           0          -
    Derby  York     0.01         1        0     0.00%           0       1.00
    All             5.76       160       86    53.75%          68       1.68
    Full links: Derby-York, Bath-York, York-Hull

    Link usage
    Link        Capacity  Offered  Full  Cranked back  Carried  Peak  Busy at end
    Bath-Derby         4      118     0            68       50     3            2
    Derby-York         2      140    89             0       51     2            2
    Bath-York          1      106    83             0       23     1            1
    York-Hull          0        0     0             0        0     0            0

    160 calls: 74 connected, 86 refused.
    Still up: 3 random calls

    """

  expect_transcript(file, expected)
}

test "long runs have commas in their sentences, and clear leaves the links idle" with scenarios {
  script = """
    traffic A to B 3
    run 1000
    run 20000
    clear
    """

  expected = """
    Run of 1,000 calls
    From  To  Erlangs  Attempts  Refused  Blocking  Crankbacks  Mean hops
    A     B      3.00      1000      111    11.10%           0       1.00
    All          3.00      1000      111    11.10%           0       1.00
    Full links: none

    Run of 20,000 calls
    From  To  Erlangs  Attempts  Refused  Blocking  Crankbacks  Mean hops
    A     B      3.00     20000     2030    10.15%           0       1.00
    All          3.00     20000     2030    10.15%           0       1.00
    Full links: none

    Cleared 1 random call.

    Link usage
    Link  Capacity  Offered  Full  Cranked back  Carried  Peak  Busy at end
    A-B          5    21000  2141             0    18859     5            0

    21,000 calls: 18,859 connected, 2,141 refused.
    No call is still up, and all links are idle.

    """

  expect_transcript(one_link(5) + script, expected)
}

test "typed calls meet a loaded network, and outlast runs and clear" with scenarios {
  script = """
    traffic A to C 20
    call ann from A to C
    run 32
    call bob from A to C
    clear
    clear
    call cat from A to C
    release bob
    release cat
    watch 1
    """

  expected = """
    Call ann from A to C
               A      B      C
    SETUP      |----->|      |  seizes A-B, 1 of 2 busy
    SETUP      |      |----->|  seizes B-C, 1 of 1 busy
    CONNECT    |      |<=====|
    CONNECT    |<=====|      |
    Connected: A > B > C

    Run of 32 calls
    From  To  Erlangs  Attempts  Refused  Blocking  Crankbacks  Mean hops
    A     C     20.00        32       27    84.38%          32       1.00
    All         20.00        32       27    84.38%          32       1.00
    Full links: B-C, A-C

    Call bob from A to C
               A      B      C
    SETUP      |----->|      |  seizes A-B, 2 of 2 busy
               |      !      |  B-C is full
    CRANKBACK  |<-----X      |  frees A-B, 1 of 2 busy
               !      |      |  A-C is full
               !      |      |  A has no route left
    Refused: A has run out of routes.

    Cleared 1 random call.

    Cleared 0 random calls.

    Call cat from A to C
               A      B      C
    SETUP      |----->|      |  seizes A-B, 2 of 2 busy
               |      !      |  B-C is full
    CRANKBACK  |<-----X      |  frees A-B, 1 of 2 busy
    SETUP      |------------>|  seizes A-C, 1 of 1 busy
    CONNECT    |<============|
    Connected: A > C

    Release bob from A to C
    Nothing to release: the call was refused.

    Release cat from A to C
               A      B      C
    RELEASE    |~~~~~~~~~~~~>|  frees A-C, 0 of 1 busy
    Released.

    Call #33 from A to C
               A      B      C
    SETUP      |----->|      |  seizes A-B, 2 of 2 busy
               |      !      |  B-C is full
    CRANKBACK  |<-----X      |  frees A-B, 1 of 2 busy
    SETUP      |------------>|  seizes A-C, 1 of 1 busy
    CONNECT    |<============|
    Connected: A > C

    Run of 1 call
    From  To  Erlangs  Attempts  Refused  Blocking  Crankbacks  Mean hops
    A     C     20.00         1        0     0.00%           1       1.00
    All         20.00         1        0     0.00%           1       1.00
    Full links: B-C, A-C

    Link usage
    Link  Capacity  Offered  Full  Cranked back  Carried  Peak  Busy at end
    A-B          2       36     0            35        1     2            1
    B-C          1       36    35             0        1     1            1
    A-C          1       35    28             0        7     1            1

    36 calls: 8 connected, 28 refused.
    Still up: ann, 1 random call

    """

  expect_transcript(triangle + script, expected)
}
