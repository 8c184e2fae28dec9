// The key, word for word. Other cases take it as given, and test/wrapping.py follows its advice.
import server/scenarios { CommandResult, run_command }
import ../main { with_file }

test "the key says how to unwrap a wide diagram that less prints and leaves" with scenarios {
  file = """
    switch Aberdeen Birmingham Cambridge Doncaster Edinburgh Folkestone Glasgow
    link Aberdeen Glasgow 1
    route Aberdeen to Glasgow via Glasgow
    call a from Aberdeen to Glasgow
    """

  expected = """
    Time runs down the page.
      ---> setup or crankback   ===> connect   ~~~> release
      X a switch cranks back    ! a switch meets a full link or runs out of routes
    If rows wrap in less, type -S and Enter, and scroll sideways with the arrows.
    If you're back at the prompt, run it again with PAGER='less -S' in front.

    Call a from Aberdeen to Glasgow
               Aberdeen  Birmingham  Cambridge  Doncaster  Edinburgh  Folkestone  Glasgow
    SETUP      |----------------------------------------------------------------->|  seizes Aberdeen-Glasgow, 1 of 1 busy
    CONNECT    |<=================================================================|
    Connected: Aberdeen > Glasgow

    Link usage
    Link              Capacity  Offered  Full  Cranked back  Carried  Peak  Busy at end
    Aberdeen-Glasgow         1        1     0             0        1     1            1

    1 call: 1 connected, 0 refused.
    Still up: a

    """

  with_file(file, () => {
    expect run_command("in") == CommandResult { stdout: expected }
  })
}
