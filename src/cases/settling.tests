// Whole transcripts that bear out the rule of thumb for letting links settle.
import server/scenarios
import ../main { expect_transcript }
import ../meshes { one_link }

test "after ten calls for each erlang, links that began idle give the settled blocking"
    with scenarios {
  script = """
    traffic A to B 500
    run 1000
    run 4000
    run 100000
    """

  expected = """
    Run of 1,000 calls
    From  To  Erlangs  Attempts  Refused  Blocking  Crankbacks  Mean hops
    A     B    500.00      1000        0     0.00%           0       1.00
    All        500.00      1000        0     0.00%           0       1.00
    Full links: none

    Run of 4,000 calls
    From  To  Erlangs  Attempts  Refused  Blocking  Crankbacks  Mean hops
    A     B    500.00      4000      382     9.55%           0       1.00
    All        500.00      4000      382     9.55%           0       1.00
    Full links: none

    Run of 100,000 calls
    From  To  Erlangs  Attempts  Refused  Blocking  Crankbacks  Mean hops
    A     B    500.00    100000    11264    11.26%           0       1.00
    All        500.00    100000    11264    11.26%           0       1.00
    Full links: none

    Link usage
    Link  Capacity  Offered   Full  Cranked back  Carried  Peak  Busy at end
    A-B        450   105000  11646             0    93354   450          436

    105,000 calls: 93,354 connected, 11,646 refused.
    Still up: 436 random calls

    """

  expect_transcript(one_link(450) + script, expected)
}

test "after ten calls for each erlang, so does a link that was cut to a tenth" with scenarios {
  script = """
    traffic A to B 500
    run 10000
    resize A B 100
    run 1000
    run 4000
    run 100000
    """

  expected = """
    Run of 10,000 calls
    From  To  Erlangs  Attempts  Refused  Blocking  Crankbacks  Mean hops
    A     B    500.00     10000        0     0.00%           0       1.00
    All        500.00     10000        0     0.00%           0       1.00
    Full links: none

    Resized A-B to 100 circuits.
    It still has 521 busy circuits, and shrinks as calls are released.

    Run of 1,000 calls
    From  To  Erlangs  Attempts  Refused  Blocking  Crankbacks  Mean hops
    A     B    500.00      1000      956    95.60%           0       1.00
    All        500.00      1000      956    95.60%           0       1.00
    Full links: A-B

    Run of 4,000 calls
    From  To  Erlangs  Attempts  Refused  Blocking  Crankbacks  Mean hops
    A     B    500.00      4000     3171    79.28%           0       1.00
    All        500.00      4000     3171    79.28%           0       1.00
    Full links: A-B

    Run of 100,000 calls
    From  To  Erlangs  Attempts  Refused  Blocking  Crankbacks  Mean hops
    A     B    500.00    100000    80251    80.25%           0       1.00
    All        500.00    100000    80251    80.25%           0       1.00
    Full links: A-B

    Link usage
    Link  Capacity  Offered   Full  Cranked back  Carried  Peak  Busy at end
    A-B       1000   115000  84378             0    30622   558          100

    115,000 calls: 30,622 connected, 84,378 refused.
    Still up: 100 random calls

    """

  expect_transcript(one_link(1000) + script, expected)
}
