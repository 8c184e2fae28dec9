// These tests run the real main on a simulated machine.
import server/scenarios { CommandResult, run_command, start_command, write_file }

const one_call = "switch A B\nlink A B 1\nroute A to B via B\ncall x from A to B\n"

fn with_file(text: Str, scene: fn()) {
  scenarios.run(main, autostart: false, () => {
    write_file("in", text)
    scene()
  })
}

test "without a terminal, the diagram goes to standard output" with scenarios {
  expected = """
    Time runs down the page.
      ---> setup or crankback   ===> connect   ~~~> release
      X a switch cranks back    ! a switch meets a full link or runs out of routes
    If rows wrap in less, type -S and Enter, and scroll sideways with the arrows.

    Call x from A to B
               A      B
    SETUP      |----->|  seizes A-B, 1 of 1 busy
    CONNECT    |<=====|
    Connected: A > B

    Link usage
    Link  Capacity  Offered  Full  Cranked back  Carried  Peak  Busy at end
    A-B          1        1     0             0        1     1            1

    1 call: 1 connected, 0 refused.
    Still up: x

    """

  with_file(one_call, () => {
    expect run_command("in") == CommandResult { stdout: expected }
  })
}

test "the last line names the calls that are still up, in the script's order" with scenarios {
  script = "call x from A to B\ncall y from A to B\ncall z from A to B\nrelease x\n"
  with_file("switch A B\nlink A B 3\nroute A to B via B\n" + script, () => {
    expect run_command("in").stdout.ends_with("\nStill up: y, z\n")
  })
}

test "links are idle once every call is released, or if there were none" with scenarios {
  with_file(each(one_call + "release x", "switch A", ""), () => {
    expect run_command("in").stdout.ends_with("\nNo call is still up, and all links are idle.\n")
  })
}

test "a mistake anywhere in the file is reported before anything is drawn" with scenarios {
  with_file(one_call + "call y from A to Q\n", () => {
    expect run_command("in") == CommandResult {
      exit_code: 1,
      stderr: "crankback: line 5: no switch named Q is listed above this line\n",
    }
  })
}

test "a file whose lines end with CR alone isn't taken for one long comment" with scenarios {
  with_file("# A mesh\n{one_call}".replace("\n", "\r"), () => {
    expect run_command("in") == CommandResult {
      exit_code: 1,
      stderr: "crankback: line 1: this line has a line break that isn't LF or CR LF\n",
    }
  })
}

test "a missing file or a wrong command line exits with 2" with scenarios {
  with_file("", () => {
    expect run_command("x")
      == CommandResult { exit_code: 2, stderr: "crankback: \"x\": no such file or folder\n" }
    expect run_command("").exit_code == 2
    expect run_command("--help").stdout.contains("route A to C via B C")
  })
}

test "a file that isn't UTF-8 exits with 2, and nothing is drawn" with scenarios {
  with_file("", () => {
    write_file("in", concat(["switch Saint-", [0xc9], "tienne"]))
    expect run_command("in")
      == CommandResult { exit_code: 2, stderr: "crankback: \"in\": it isn't UTF-8 text\n" }
  })
}

test "the largest capacity can be used and shown" with scenarios {
  with_file(one_call.replace("A B 1", "A B 9223372036854775807"), () => {
    expect run_command("in").stdout.contains("seizes A-B, 1 of 9223372036854775807 busy\n")
  })
}

test "a reader that goes away ends the tool with 141" with scenarios {
  with_file(one_call, () => {
    process = start_command("in")
    process.close_output()
    expect process.wait_for_exit(1m) == 141
  })
}
