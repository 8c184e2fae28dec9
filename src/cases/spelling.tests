// A whole transcript of a file that's written in every unusual way that's allowed.
import server/scenarios
import ../main { expect_transcript }

test "a byte order mark, CR LF, tabs, wide names and leading zeros are all read" with scenarios {
  file = "\u{feff}# Two cities\r\n"
    + "switch\tSaint-Étienne  東京都庁 # columns\r\n\r\n"
    + "link 東京都庁 Saint-Étienne 002\r\n"
    + "route Saint-Étienne to 東京都庁 via 東京都庁\r\n"
    + "traffic Saint-Étienne to 東京都庁 01.5\r\n"
    + "seed 007\r\n"
    + "watch 02#two\r\n"

  expected = """
    Call #1 from Saint-Étienne to 東京都庁
               Saint-Étienne  東京都庁
    SETUP      |------------->|  seizes 東京都庁 - Saint-Étienne, 1 of 2 busy
    CONNECT    |<=============|
    Connected: Saint-Étienne > 東京都庁

    Call #2 from Saint-Étienne to 東京都庁
               Saint-Étienne  東京都庁
    SETUP      |------------->|  seizes 東京都庁 - Saint-Étienne, 2 of 2 busy
    CONNECT    |<=============|
    Connected: Saint-Étienne > 東京都庁

    Run of 2 calls
    From           To        Erlangs  Attempts  Refused  Blocking  Crankbacks  Mean hops
    Saint-Étienne  東京都庁     1.50         2        0     0.00%           0       1.00
    All                         1.50         2        0     0.00%           0       1.00
    Full links: 東京都庁 - Saint-Étienne

    Link usage
    Link                      Capacity  Offered  Full  Cranked back  Carried  Peak  Busy at end
    東京都庁 - Saint-Étienne         2        2     0             0        2     2            2

    2 calls: 2 connected, 0 refused.
    Still up: 2 random calls

    """

  expect_transcript(file, expected)
}
