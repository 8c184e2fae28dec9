// These tests run the real main on a simulated machine.
import server/scenarios { CommandResult, run_command, start_command, write_file }
import ./ladder

const one_call = "switch A B\nlink A B 1\nroute A to B via B\ncall x from A to B\n"

fn with_file(text: Str, scene: fn()) {
  scenarios.run(main, autostart: false, () => {
    write_file("in", text)
    scene()
  })
}

test "without a terminal, the diagram goes to standard output" with scenarios {
  expected = """
    Time runs down the page.
      ---> setup or crankback   ===> connect   ~~~> release
      X a switch cranks back    ! a switch meets a full link or runs out of routes
    If rows wrap in less, type -S and Enter, and scroll sideways with the arrows.
    If you're back at the prompt, run it again with PAGER='less -S' in front.

    Call x from A to B
               A      B
    SETUP      |----->|  seizes A-B, 1 of 1 busy
    CONNECT    |<=====|
    Connected: A > B

    Link usage
    Link  Capacity  Offered  Full  Cranked back  Carried  Peak  Busy at end
    A-B          1        1     0             0        1     1            1

    1 call: 1 connected, 0 refused.
    Still up: x

    """

  with_file(one_call, () => {
    expect run_command("in") == CommandResult { stdout: expected }
  })
}

test "the last line names the calls that are still up, in the script's order" with scenarios {
  script = "call x from A to B\ncall y from A to B\ncall z from A to B\nrelease x\n"
  with_file("switch A B\nlink A B 3\nroute A to B via B\n" + script, () => {
    expect run_command("in").stdout.ends_with("\nStill up: y, z\n")
  })
}

test "links are idle once every call is released, or if there were none" with scenarios {
  with_file(each(one_call + "release x", "switch A", ""), () => {
    expect run_command("in").stdout.ends_with("\nNo call is still up, and all links are idle.\n")
  })
}

test "a mistake anywhere in the file is reported before anything is drawn" with scenarios {
  with_file(one_call + "call y from A to Q\n", () => {
    expect run_command("in") == CommandResult {
      exit_code: 1,
      stderr: "crankback: line 5: no switch named Q is listed above this line\n",
    }
  })
}

test "a file whose lines end with CR alone isn't taken for one long comment" with scenarios {
  with_file("# A mesh\n{one_call}".replace("\n", "\r"), () => {
    expect run_command("in") == CommandResult {
      exit_code: 1,
      stderr: "crankback: line 1: this line has a line break that isn't LF or CR LF\n",
    }
  })
}

test "a missing file or a wrong command line exits with 2" with scenarios {
  with_file("", () => {
    expect run_command("x")
      == CommandResult { exit_code: 2, stderr: "crankback: \"x\": no such file or folder\n" }
    expect run_command("").exit_code == 2
    expect run_command("--help").stdout.contains("route A to C via B C")
  })
}

test "the help shows each kind of line for random traffic" with scenarios {
  with_file("", () => {
    help = run_command("--help").stdout
    for line in ["traffic A to C 2.5", "seed 7", "run 1000", "watch 5", "clear"] {
      expect help.contains("\n{line}  ")
    }
  })
}

test "the help shows the resize line" with scenarios {
  with_file("", () => {
    expect run_command("--help").stdout.contains("\nresize A B 24  ")
  })
}

test "a file that isn't UTF-8 exits with 2, and nothing is drawn" with scenarios {
  with_file("", () => {
    write_file("in", concat(["switch Saint-", [0xc9], "tienne"]))
    expect run_command("in")
      == CommandResult { exit_code: 2, stderr: "crankback: \"in\": it isn't UTF-8 text\n" }
  })
}

test "the largest size can be used and shown" with scenarios {
  with_file(one_call.replace("A B 1", "A B 9223372036854775807"), () => {
    expect run_command("in").stdout.contains("seizes A-B, 1 of 9223372036854775807 busy\n")
  })
}

test "a reader that goes away ends the tool with 141" with scenarios {
  with_file(one_call, () => {
    process = start_command("in")
    process.close_output()
    expect process.wait_for_exit(1m) == 141
  })
}

// `expected` is all that follows the key.
fn expect_transcript(file: Str, expected: Str) {
  with_file(file, () => {
    expect run_command("in") == CommandResult { stdout: "{ladder.key}\n{expected}" }
  })
}

const triangle = """
  switch A B C
  link A B 2
  link B C 1
  link A C 1
  route A to C via B C
  route B to C via C
  traffic A to C 2.5
  traffic B to C 0.5
  seed 7

  """

test "a watch draws its calls, and ends with its report" with scenarios {
  expected = """
    Call #1 from A to C
               A      B      C
    SETUP      |----->|      |  seizes A-B, 1 of 2 busy
    SETUP      |      |----->|  seizes B-C, 1 of 1 busy
    CONNECT    |      |<=====|
    CONNECT    |<=====|      |
    Connected: A > B > C

    Call #2 from A to C
               A      B      C
    SETUP      |----->|      |  seizes A-B, 2 of 2 busy
               |      !      |  B-C is full
    CRANKBACK  |<-----X      |  frees A-B, 1 of 2 busy
    SETUP      |------------>|  seizes A-C, 1 of 1 busy
    CONNECT    |<============|
    Connected: A > C

    Call #3 from A to C
               A      B      C
    SETUP      |----->|      |  seizes A-B, 2 of 2 busy
               |      !      |  B-C is full
    CRANKBACK  |<-----X      |  frees A-B, 1 of 2 busy
               !      |      |  A-C is full
               !      |      |  A has no route left
    Refused: A has run out of routes.

    Call #4 from A to C
               A      B      C
    SETUP      |----->|      |  seizes A-B, 2 of 2 busy
               |      !      |  B-C is full
    CRANKBACK  |<-----X      |  frees A-B, 1 of 2 busy
               !      |      |  A-C is full
               !      |      |  A has no route left
    Refused: A has run out of routes.

    Release #1 from A to C
               A      B      C
    RELEASE    |~~~~~>|      |  frees A-B, 0 of 2 busy
    RELEASE    |      |~~~~~>|  frees B-C, 0 of 1 busy
    Released.

    Call #5 from A to C
               A      B      C
    SETUP      |----->|      |  seizes A-B, 1 of 2 busy
    SETUP      |      |----->|  seizes B-C, 1 of 1 busy
    CONNECT    |      |<=====|
    CONNECT    |<=====|      |
    Connected: A > B > C

    Run of 5 calls
    From  To  Erlangs  Attempts  Refused  Blocking  Crankbacks  Mean hops
    A     C      2.50         5        2    40.00%           3       1.67
    B     C      0.50         0        0         -           0          -
    All          3.00         5        2    40.00%           3       1.67
    Full links: B-C, A-C

    Link usage
    Link  Capacity  Offered  Full  Cranked back  Carried  Peak  Busy at end
    A-B          2        5     0             3        2     2            1
    B-C          1        5     3             0        2     1            1
    A-C          1        3     2             0        1     1            1

    5 calls: 3 connected, 2 refused.
    Still up: 2 random calls

    """

  expect_transcript(triangle + "watch 5", expected)
}

test "each run reports its own attempts, and goes on from the last" with scenarios {
  expected = """
    Run of 2 calls
    From  To  Erlangs  Attempts  Refused  Blocking  Crankbacks  Mean hops
    A     C      2.50         2        0     0.00%           1       1.50
    B     C      0.50         0        0         -           0          -
    All          3.00         2        0     0.00%           1       1.50
    Full links: B-C, A-C

    Run of 2 calls
    From  To  Erlangs  Attempts  Refused  Blocking  Crankbacks  Mean hops
    A     C      2.50         2        2   100.00%           2          -
    B     C      0.50         0        0         -           0          -
    All          3.00         2        2   100.00%           2          -
    Full links: B-C, A-C

    Release #1 from A to C
               A      B      C
    RELEASE    |~~~~~>|      |  frees A-B, 0 of 2 busy
    RELEASE    |      |~~~~~>|  frees B-C, 0 of 1 busy
    Released.

    Call #5 from A to C
               A      B      C
    SETUP      |----->|      |  seizes A-B, 1 of 2 busy
    SETUP      |      |----->|  seizes B-C, 1 of 1 busy
    CONNECT    |      |<=====|
    CONNECT    |<=====|      |
    Connected: A > B > C

    Run of 1 call
    From  To  Erlangs  Attempts  Refused  Blocking  Crankbacks  Mean hops
    A     C      2.50         1        0     0.00%           0       2.00
    B     C      0.50         0        0         -           0          -
    All          3.00         1        0     0.00%           0       2.00
    Full links: B-C, A-C

    Link usage
    Link  Capacity  Offered  Full  Cranked back  Carried  Peak  Busy at end
    A-B          2        5     0             3        2     2            1
    B-C          1        5     3             0        2     1            1
    A-C          1        3     2             0        1     1            1

    5 calls: 3 connected, 2 refused.
    Still up: 2 random calls

    """

  expect_transcript(triangle + "run 2\nrun 2\nwatch 1", expected)
}

test "each traffic line has a row, even with no route, and the largest seed works" with scenarios {
  file = """
    switch Bath Derby York Hull
    link Bath Derby 4
    link Derby York 2
    link Bath York 1
    link York Hull 0
    route Bath to York via Derby York
    route Derby to York via York
    route York to Bath via Bath Derby
    route Derby to Bath via Bath
    seed 2147483646
    traffic York to Bath 1.25
    traffic Bath to York 4
    traffic Hull to Bath 0.5
    traffic Derby to York 0.01
    run 160
    """

  expected = """
    Run of 160 calls
    From   To    Erlangs  Attempts  Refused  Blocking  Crankbacks  Mean hops
    York   Bath     1.25        38       21    55.26%           0       1.47
    Bath   York     4.00       110       54    49.09%          68       1.75
    Hull   Bath     0.50        11       11   100.00%           0          -
    Derby  York     0.01         1        0     0.00%           0       1.00
    All             5.76       160       86    53.75%          68       1.68
    Full links: Derby-York, Bath-York, York-Hull

    Link usage
    Link        Capacity  Offered  Full  Cranked back  Carried  Peak  Busy at end
    Bath-Derby         4      118     0            68       50     3            2
    Derby-York         2      140    89             0       51     2            2
    Bath-York          1      106    83             0       23     1            1
    York-Hull          0        0     0             0        0     0            0

    160 calls: 74 connected, 86 refused.
    Still up: 3 random calls

    """

  expect_transcript(file, expected)
}

test "a mistake in the traffic is reported by its line" with scenarios {
  (lines, number) = each(
    ("traffic A to B 3\ntraffic B to A 1.234\nrun 10\n", 5),
    ("traffic A to B 99999.99\ntraffic B to A 0.02\nrun 10\n", 5),
    ("seed 5\ncall ann from A to B\nclear\nrun 10\n", 7),
  )

  with_file("switch A B\nlink A B 5\nroute A to B via B\n" + lines, () => {
    ran = run_command("in")
    expect ran.exit_code == 1 and ran.stdout == "" and ran.stderr.contains("line {number}:")
  })
}

test "long runs have commas in their sentences, and clear leaves the links idle" with scenarios {
  file = """
    switch A B
    link A B 5
    route A to B via B
    traffic A to B 3
    run 1000
    run 20000
    clear
    """

  expected = """
    Run of 1,000 calls
    From  To  Erlangs  Attempts  Refused  Blocking  Crankbacks  Mean hops
    A     B      3.00      1000      111    11.10%           0       1.00
    All          3.00      1000      111    11.10%           0       1.00
    Full links: none

    Run of 20,000 calls
    From  To  Erlangs  Attempts  Refused  Blocking  Crankbacks  Mean hops
    A     B      3.00     20000     2030    10.15%           0       1.00
    All          3.00     20000     2030    10.15%           0       1.00
    Full links: none

    Cleared 1 random call.

    Link usage
    Link  Capacity  Offered  Full  Cranked back  Carried  Peak  Busy at end
    A-B          5    21000  2141             0    18859     5            0

    21,000 calls: 18,859 connected, 2,141 refused.
    No call is still up, and all links are idle.

    """

  expect_transcript(file, expected)
}

test "typed calls meet a loaded network, and outlast runs and clear" with scenarios {
  file = """
    switch A B C
    link A B 2
    link B C 1
    link A C 1
    route A to C via B C
    route B to C via C
    traffic A to C 20
    call ann from A to C
    run 32
    call bob from A to C
    clear
    clear
    call cat from A to C
    release bob
    release cat
    watch 1
    """

  expected = """
    Call ann from A to C
               A      B      C
    SETUP      |----->|      |  seizes A-B, 1 of 2 busy
    SETUP      |      |----->|  seizes B-C, 1 of 1 busy
    CONNECT    |      |<=====|
    CONNECT    |<=====|      |
    Connected: A > B > C

    Run of 32 calls
    From  To  Erlangs  Attempts  Refused  Blocking  Crankbacks  Mean hops
    A     C     20.00        32       27    84.38%          32       1.00
    All         20.00        32       27    84.38%          32       1.00
    Full links: B-C, A-C

    Call bob from A to C
               A      B      C
    SETUP      |----->|      |  seizes A-B, 2 of 2 busy
               |      !      |  B-C is full
    CRANKBACK  |<-----X      |  frees A-B, 1 of 2 busy
               !      |      |  A-C is full
               !      |      |  A has no route left
    Refused: A has run out of routes.

    Cleared 1 random call.

    Cleared 0 random calls.

    Call cat from A to C
               A      B      C
    SETUP      |----->|      |  seizes A-B, 2 of 2 busy
               |      !      |  B-C is full
    CRANKBACK  |<-----X      |  frees A-B, 1 of 2 busy
    SETUP      |------------>|  seizes A-C, 1 of 1 busy
    CONNECT    |<============|
    Connected: A > C

    Release bob from A to C
    Nothing to release: the call was refused.

    Release cat from A to C
               A      B      C
    RELEASE    |~~~~~~~~~~~~>|  frees A-C, 0 of 1 busy
    Released.

    Call #33 from A to C
               A      B      C
    SETUP      |----->|      |  seizes A-B, 2 of 2 busy
               |      !      |  B-C is full
    CRANKBACK  |<-----X      |  frees A-B, 1 of 2 busy
    SETUP      |------------>|  seizes A-C, 1 of 1 busy
    CONNECT    |<============|
    Connected: A > C

    Run of 1 call
    From  To  Erlangs  Attempts  Refused  Blocking  Crankbacks  Mean hops
    A     C     20.00         1        0     0.00%           1       1.00
    All         20.00         1        0     0.00%           1       1.00
    Full links: B-C, A-C

    Link usage
    Link  Capacity  Offered  Full  Cranked back  Carried  Peak  Busy at end
    A-B          2       36     0            35        1     2            1
    B-C          1       36    35             0        1     1            1
    A-C          1       35    28             0        7     1            1

    36 calls: 8 connected, 28 refused.
    Still up: ann, 1 random call

    """

  expect_transcript(file, expected)
}

test "a link that's made larger takes the next call" with scenarios {
  file = """
    switch A B
    link A B 1
    route A to B via B
    call ann from A to B
    call bob from A to B
    resize B A 3
    call cat from A to B
    release ann
    """

  expected = """
    Call ann from A to B
               A      B
    SETUP      |----->|  seizes A-B, 1 of 1 busy
    CONNECT    |<=====|
    Connected: A > B

    Call bob from A to B
               A      B
               !      |  A-B is full
               !      |  A has no route left
    Refused: A has run out of routes.

    Resized A-B to 3 circuits.

    Call cat from A to B
               A      B
    SETUP      |----->|  seizes A-B, 2 of 3 busy
    CONNECT    |<=====|
    Connected: A > B

    Release ann from A to B
               A      B
    RELEASE    |~~~~~>|  frees A-B, 1 of 3 busy
    Released.

    Link usage
    Link  Capacity  Offered  Full  Cranked back  Carried  Peak  Busy at end
    A-B          3        3     1             0        2     2            1

    3 calls: 2 connected, 1 refused.
    Still up: cat

    """

  expect_transcript(file, expected)
}

test "calls go around a link that's out of service, until it's back" with scenarios {
  file = """
    switch A B C
    link A B 2
    link B C 1
    link A C 1
    route A to C via B C
    route B to C via C
    resize B C 0
    call ann from A to C
    resize B C 1
    call bob from A to C
    release ann
    release bob
    """

  expected = """
    Resized B-C to 0 circuits.

    Call ann from A to C
               A      B      C
    SETUP      |----->|      |  seizes A-B, 1 of 2 busy
               |      !      |  B-C is full
    CRANKBACK  |<-----X      |  frees A-B, 0 of 2 busy
    SETUP      |------------>|  seizes A-C, 1 of 1 busy
    CONNECT    |<============|
    Connected: A > C

    Resized B-C to 1 circuit.

    Call bob from A to C
               A      B      C
    SETUP      |----->|      |  seizes A-B, 1 of 2 busy
    SETUP      |      |----->|  seizes B-C, 1 of 1 busy
    CONNECT    |      |<=====|
    CONNECT    |<=====|      |
    Connected: A > B > C

    Release ann from A to C
               A      B      C
    RELEASE    |~~~~~~~~~~~~>|  frees A-C, 0 of 1 busy
    Released.

    Release bob from A to C
               A      B      C
    RELEASE    |~~~~~>|      |  frees A-B, 0 of 2 busy
    RELEASE    |      |~~~~~>|  frees B-C, 0 of 1 busy
    Released.

    Link usage
    Link  Capacity  Offered  Full  Cranked back  Carried  Peak  Busy at end
    A-B          2        2     0             1        1     1            0
    B-C          1        2     1             0        1     1            0
    A-C          1        1     0             0        1     1            0

    2 calls: 2 connected, 0 refused.
    No call is still up, and all links are idle.

    """

  expect_transcript(file, expected)
}

test "a link that's made smaller fills sooner, and the table has its largest number"
    with scenarios {
  file = """
    switch A B
    link A B 4
    route A to B via B
    call ann from A to B
    resize A B 2
    call bob from A to B
    call cat from A to B
    release ann
    """

  expected = """
    Call ann from A to B
               A      B
    SETUP      |----->|  seizes A-B, 1 of 4 busy
    CONNECT    |<=====|
    Connected: A > B

    Resized A-B to 2 circuits.

    Call bob from A to B
               A      B
    SETUP      |----->|  seizes A-B, 2 of 2 busy
    CONNECT    |<=====|
    Connected: A > B

    Call cat from A to B
               A      B
               !      |  A-B is full
               !      |  A has no route left
    Refused: A has run out of routes.

    Release ann from A to B
               A      B
    RELEASE    |~~~~~>|  frees A-B, 1 of 2 busy
    Released.

    Link usage
    Link  Capacity  Offered  Full  Cranked back  Carried  Peak  Busy at end
    A-B          4        3     1             0        2     2            1

    3 calls: 2 connected, 1 refused.
    Still up: bob

    """

  expect_transcript(file, expected)
}

test "runs go on from each other across resizes" with scenarios {
  file = """
    switch A B
    link A B 20
    route A to B via B
    traffic A to B 16.6
    run 20000
    resize A B 24
    run 20000
    clear
    resize A B 22
    run 20000
    """

  expected = """
    Run of 20,000 calls
    From  To  Erlangs  Attempts  Refused  Blocking  Crankbacks  Mean hops
    A     B     16.60     20000     1397     6.99%           0       1.00
    All         16.60     20000     1397     6.99%           0       1.00
    Full links: none

    Resized A-B to 24 circuits.

    Run of 20,000 calls
    From  To  Erlangs  Attempts  Refused  Blocking  Crankbacks  Mean hops
    A     B     16.60     20000      429     2.15%           0       1.00
    All         16.60     20000      429     2.15%           0       1.00
    Full links: none

    Cleared 23 random calls.

    Resized A-B to 22 circuits.

    Run of 20,000 calls
    From  To  Erlangs  Attempts  Refused  Blocking  Crankbacks  Mean hops
    A     B     16.60     20000      817     4.09%           0       1.00
    All         16.60     20000      817     4.09%           0       1.00
    Full links: none

    Link usage
    Link  Capacity  Offered  Full  Cranked back  Carried  Peak  Busy at end
    A-B         24    60000  2643             0    57357    24           20

    60,000 calls: 57,357 connected, 2,643 refused.
    Still up: 20 random calls

    """

  expect_transcript(file, expected)
}

test "a resize names its link and counts its circuits as other sentences do" with scenarios {
  file = """
    switch Bath Stoke-on-Trent
    link Bath Stoke-on-Trent 0
    route Bath to Stoke-on-Trent via Stoke-on-Trent
    traffic Bath to Stoke-on-Trent 9
    seed 7
    run 2
    resize Stoke-on-Trent Bath 1000
    watch 1
    clear
    resize Bath Stoke-on-Trent 1
    resize Bath Stoke-on-Trent 1
    watch 1
    """

  expected = """
    Run of 2 calls
    From  To              Erlangs  Attempts  Refused  Blocking  Crankbacks  Mean hops
    Bath  Stoke-on-Trent     9.00         2        2   100.00%           0          -
    All                      9.00         2        2   100.00%           0          -
    Full links: Bath - Stoke-on-Trent

    Resized Bath - Stoke-on-Trent to 1,000 circuits.

    Call #3 from Bath to Stoke-on-Trent
               Bath   Stoke-on-Trent
    SETUP      |----->|  seizes Bath - Stoke-on-Trent, 1 of 1000 busy
    CONNECT    |<=====|
    Connected: Bath > Stoke-on-Trent

    Run of 1 call
    From  To              Erlangs  Attempts  Refused  Blocking  Crankbacks  Mean hops
    Bath  Stoke-on-Trent     9.00         1        0     0.00%           0       1.00
    All                      9.00         1        0     0.00%           0       1.00
    Full links: none

    Cleared 1 random call.

    Resized Bath - Stoke-on-Trent to 1 circuit.

    Resized Bath - Stoke-on-Trent to 1 circuit.

    Call #4 from Bath to Stoke-on-Trent
               Bath   Stoke-on-Trent
    SETUP      |----->|  seizes Bath - Stoke-on-Trent, 1 of 1 busy
    CONNECT    |<=====|
    Connected: Bath > Stoke-on-Trent

    Run of 1 call
    From  To              Erlangs  Attempts  Refused  Blocking  Crankbacks  Mean hops
    Bath  Stoke-on-Trent     9.00         1        0     0.00%           0       1.00
    All                      9.00         1        0     0.00%           0       1.00
    Full links: Bath - Stoke-on-Trent

    Link usage
    Link                   Capacity  Offered  Full  Cranked back  Carried  Peak  Busy at end
    Bath - Stoke-on-Trent      1000        4     2             0        2     1            1

    4 calls: 2 connected, 2 refused.
    Still up: 1 random call

    """

  expect_transcript(file, expected)
}

test "a mistake in a resize, or a mesh line after one, is reported by its line" with scenarios {
  (file, number) = each(
    ("switch A B C\nlink A B 1\nroute A to B via B\ncall ann from A to B\nresize A C 2\n", 5),
    ("switch A B\nlink A B 1\nroute A to B via B\nresize A B -1\n", 4),
    ("switch A B\nlink A B 1\nroute A to B via B\nresize A B 2\nroute B to A via A\n", 5),
  )

  with_file(file, () => {
    ran = run_command("in")
    expect ran.exit_code == 1 and ran.stdout == "" and ran.stderr.contains("line {number}:")
  })
}

test "a link that's resized below its busy count keeps its calls, and shrinks as they end"
    with scenarios {
  file = """
    switch A B
    link A B 3
    route A to B via B
    call ann from A to B
    call bob from A to B
    resize A B 1
    call cat from A to B
    release ann
    call dan from A to B
    resize A B 0
    release bob
    """

  expected = """
    Call ann from A to B
               A      B
    SETUP      |----->|  seizes A-B, 1 of 3 busy
    CONNECT    |<=====|
    Connected: A > B

    Call bob from A to B
               A      B
    SETUP      |----->|  seizes A-B, 2 of 3 busy
    CONNECT    |<=====|
    Connected: A > B

    Resized A-B to 1 circuit.
    It still has 2 busy circuits, and shrinks as calls are released.

    Call cat from A to B
               A      B
               !      |  A-B is full
               !      |  A has no route left
    Refused: A has run out of routes.

    Release ann from A to B
               A      B
    RELEASE    |~~~~~>|  frees A-B, 1 of 1 busy
    Released.

    Call dan from A to B
               A      B
               !      |  A-B is full
               !      |  A has no route left
    Refused: A has run out of routes.

    Resized A-B to 0 circuits.
    It still has 1 busy circuit, and shrinks as calls are released.

    Release bob from A to B
               A      B
    RELEASE    |~~~~~>|  frees A-B, 0 of 0 busy
    Released.

    Link usage
    Link  Capacity  Offered  Full  Cranked back  Carried  Peak  Busy at end
    A-B          3        4     2             0        2     2            0

    4 calls: 2 connected, 2 refused.
    No call is still up, and all links are idle.

    """

  expect_transcript(file, expected)
}

test "the key says how to unwrap a wide diagram that less prints and leaves" with scenarios {
  file = """
    switch Aberdeen Birmingham Cambridge Doncaster Edinburgh Folkestone Glasgow
    link Aberdeen Glasgow 1
    route Aberdeen to Glasgow via Glasgow
    call a from Aberdeen to Glasgow
    """

  expected = """
    Time runs down the page.
      ---> setup or crankback   ===> connect   ~~~> release
      X a switch cranks back    ! a switch meets a full link or runs out of routes
    If rows wrap in less, type -S and Enter, and scroll sideways with the arrows.
    If you're back at the prompt, run it again with PAGER='less -S' in front.

    Call a from Aberdeen to Glasgow
               Aberdeen  Birmingham  Cambridge  Doncaster  Edinburgh  Folkestone  Glasgow
    SETUP      |----------------------------------------------------------------->|  seizes Aberdeen-Glasgow, 1 of 1 busy
    CONNECT    |<=================================================================|
    Connected: Aberdeen > Glasgow

    Link usage
    Link              Capacity  Offered  Full  Cranked back  Carried  Peak  Busy at end
    Aberdeen-Glasgow         1        1     0             0        1     1            1

    1 call: 1 connected, 0 refused.
    Still up: a

    """

  with_file(file, () => {
    expect run_command("in") == CommandResult { stdout: expected }
  })
}

test "a shrinking link takes a call again once it has a circuit to spare" with scenarios {
  file = """
    switch A B
    link A B 3
    route A to B via B
    call ann from A to B
    call bob from A to B
    call cat from A to B
    resize A B 1
    release ann
    call dan from A to B
    release bob
    release cat
    call eve from A to B
    """

  expected = """
    Call ann from A to B
               A      B
    SETUP      |----->|  seizes A-B, 1 of 3 busy
    CONNECT    |<=====|
    Connected: A > B

    Call bob from A to B
               A      B
    SETUP      |----->|  seizes A-B, 2 of 3 busy
    CONNECT    |<=====|
    Connected: A > B

    Call cat from A to B
               A      B
    SETUP      |----->|  seizes A-B, 3 of 3 busy
    CONNECT    |<=====|
    Connected: A > B

    Resized A-B to 1 circuit.
    It still has 3 busy circuits, and shrinks as calls are released.

    Release ann from A to B
               A      B
    RELEASE    |~~~~~>|  frees A-B, 2 of 2 busy
    Released.

    Call dan from A to B
               A      B
               !      |  A-B is full
               !      |  A has no route left
    Refused: A has run out of routes.

    Release bob from A to B
               A      B
    RELEASE    |~~~~~>|  frees A-B, 1 of 1 busy
    Released.

    Release cat from A to B
               A      B
    RELEASE    |~~~~~>|  frees A-B, 0 of 1 busy
    Released.

    Call eve from A to B
               A      B
    SETUP      |----->|  seizes A-B, 1 of 1 busy
    CONNECT    |<=====|
    Connected: A > B

    Link usage
    Link  Capacity  Offered  Full  Cranked back  Carried  Peak  Busy at end
    A-B          3        5     1             0        4     3            1

    5 calls: 4 connected, 1 refused.
    Still up: eve

    """

  expect_transcript(file, expected)
}

test "a transit switch cranks back at once from a link with no circuits" with scenarios {
  file = """
    switch A B C D
    link A B 1
    link B C 1
    link C D 1
    link B D 1
    route A to D via B
    route B to D via D C
    route C to D via D
    resize B D 0
    call ann from A to D
    call bob from B to D
    """

  expected = """
    Resized B-D to 0 circuits.

    Call ann from A to D
               A      B      C      D
    SETUP      |----->|      |      |  seizes A-B, 1 of 1 busy
               |      !      |      |  B-D is full
    CRANKBACK  |<-----X      |      |  frees A-B, 0 of 1 busy
               !      |      |      |  A has no route left
    Refused: A has run out of routes.

    Call bob from B to D
               A      B      C      D
               |      !      |      |  B-D is full
    SETUP      |      |----->|      |  seizes B-C, 1 of 1 busy
    SETUP      |      |      |----->|  seizes C-D, 1 of 1 busy
    CONNECT    |      |      |<=====|
    CONNECT    |      |<=====|      |
    Connected: B > C > D

    Link usage
    Link  Capacity  Offered  Full  Cranked back  Carried  Peak  Busy at end
    A-B          1        1     0             1        0     1            0
    B-C          1        1     0             0        1     1            1
    C-D          1        1     0             0        1     1            1
    B-D          1        2     2             0        0     0            0

    2 calls: 1 connected, 1 refused.
    Still up: bob

    """

  expect_transcript(file, expected)
}

test "the help warns that an early run misleads, and gives the rule of thumb" with scenarios {
  with_file("", () => {
    help = run_command("--help").stdout.words().list().join(" ")
    expect help.contains("Links need time to settle at the start, after clear and after a resize")
    expect help.contains("first run ten calls for each erlang offered in all, and disregard that")
  })
}

test "after ten calls for each erlang, links that began idle give the settled blocking"
    with scenarios {
  file = """
    switch A B
    link A B 450
    route A to B via B
    traffic A to B 500
    run 1000
    run 4000
    run 100000
    """

  expected = """
    Run of 1,000 calls
    From  To  Erlangs  Attempts  Refused  Blocking  Crankbacks  Mean hops
    A     B    500.00      1000        0     0.00%           0       1.00
    All        500.00      1000        0     0.00%           0       1.00
    Full links: none

    Run of 4,000 calls
    From  To  Erlangs  Attempts  Refused  Blocking  Crankbacks  Mean hops
    A     B    500.00      4000      382     9.55%           0       1.00
    All        500.00      4000      382     9.55%           0       1.00
    Full links: none

    Run of 100,000 calls
    From  To  Erlangs  Attempts  Refused  Blocking  Crankbacks  Mean hops
    A     B    500.00    100000    11264    11.26%           0       1.00
    All        500.00    100000    11264    11.26%           0       1.00
    Full links: none

    Link usage
    Link  Capacity  Offered   Full  Cranked back  Carried  Peak  Busy at end
    A-B        450   105000  11646             0    93354   450          436

    105,000 calls: 93,354 connected, 11,646 refused.
    Still up: 436 random calls

    """

  expect_transcript(file, expected)
}

test "after ten calls for each erlang, so does a link that was cut to a tenth" with scenarios {
  file = """
    switch A B
    link A B 1000
    route A to B via B
    traffic A to B 500
    run 10000
    resize A B 100
    run 1000
    run 4000
    run 100000
    """

  expected = """
    Run of 10,000 calls
    From  To  Erlangs  Attempts  Refused  Blocking  Crankbacks  Mean hops
    A     B    500.00     10000        0     0.00%           0       1.00
    All        500.00     10000        0     0.00%           0       1.00
    Full links: none

    Resized A-B to 100 circuits.
    It still has 521 busy circuits, and shrinks as calls are released.

    Run of 1,000 calls
    From  To  Erlangs  Attempts  Refused  Blocking  Crankbacks  Mean hops
    A     B    500.00      1000      956    95.60%           0       1.00
    All        500.00      1000      956    95.60%           0       1.00
    Full links: A-B

    Run of 4,000 calls
    From  To  Erlangs  Attempts  Refused  Blocking  Crankbacks  Mean hops
    A     B    500.00      4000     3171    79.28%           0       1.00
    All        500.00      4000     3171    79.28%           0       1.00
    Full links: A-B

    Run of 100,000 calls
    From  To  Erlangs  Attempts  Refused  Blocking  Crankbacks  Mean hops
    A     B    500.00    100000    80251    80.25%           0       1.00
    All        500.00    100000    80251    80.25%           0       1.00
    Full links: A-B

    Link usage
    Link  Capacity  Offered   Full  Cranked back  Carried  Peak  Busy at end
    A-B       1000   115000  84378             0    30622   558          100

    115,000 calls: 30,622 connected, 84,378 refused.
    Still up: 100 random calls

    """

  expect_transcript(file, expected)
}
