// These tests run the real main on a simulated machine.
import server/scenarios { CommandResult, run_command, start_command, write_file }

const one_call = "switch A B\nlink A B 1\nroute A to B via B\ncall x from A to B\n"

fn with_file(text: Str, scene: fn()) {
  scenarios.run(main, autostart: false, () => {
    write_file("in", text)
    scene()
  })
}

test "without a terminal, the diagram goes to standard output" with scenarios {
  expected = """
    Time runs down the page.
      ---> setup or crankback   ===> connect   ~~~> release
      X a switch cranks back    ! a switch meets a full link or runs out of routes

    Call x from A to B
               A      B
    SETUP      |----->|  seizes A-B, 1 of 1 busy
    CONNECT    |<=====|
    Connected: A > B


    """

  with_file(one_call, () => {
    expect run_command("in") == CommandResult { stdout: expected }
  })
}

test "a mistake anywhere in the file is reported before anything is drawn" with scenarios {
  with_file(one_call + "call y from A to Q\n", () => {
    expect run_command("in") == CommandResult {
      exit_code: 1,
      stderr: "crankback: line 5: no switch named Q is listed above this line\n",
    }
  })
}

test "a missing file or a wrong command line exits with 2" with scenarios {
  with_file("", () => {
    expect run_command("x")
      == CommandResult { exit_code: 2, stderr: "crankback: \"x\": no such file or folder\n" }
    expect run_command("").exit_code == 2
    expect run_command("--help").stdout.contains("route A to C via B C")
  })
}

test "a reader that goes away ends the tool with 141" with scenarios {
  with_file(one_call, () => {
    process = start_command("in")
    process.close_output()
    expect process.wait_for_exit(1m) == 141
  })
}
