// Tests of the command itself: where its output goes, its exit codes and its help. They run the
// real main on a simulated machine, as do the whole transcripts in cases/.
import server/scenarios { CommandResult, run_command, start_command, write_file }
import ./ladder
import ./meshes { one_link }

const one_call = one_link(1) + "call x from A to B\n"

// Runs the scene on a machine whose file `in` holds the text.
pub fn with_file(text: Str, scene: fn()) {
  scenarios.run(main, autostart: false, () => {
    write_file("in", text)
    scene()
  })
}

// `expected` is all that follows the key.
pub fn expect_transcript(file: Str, expected: Str) {
  with_file(file, () => {
    expect run_command("in") == CommandResult { stdout: "{ladder.key}\n{expected}" }
  })
}

fn expect_mistake(file: Str, message: Str) {
  with_file(file, () => {
    expect run_command("in") == CommandResult { exit_code: 1, stderr: "crankback: {message}\n" }
  })
}

test "without a terminal, the diagram goes to standard output" with scenarios {
  expected = """
    Time runs down the page.
      ---> setup or crankback   ===> connect   ~~~> release
      X a switch cranks back    ! a switch meets a full link or runs out of routes
    If rows wrap in less, type -S and Enter, and scroll sideways with the arrows.
    If you're back at the prompt, run it again with PAGER='less -S' in front.

    Call x from A to B
               A      B
    SETUP      |----->|  seizes A-B, 1 of 1 busy
    CONNECT    |<=====|
    Connected: A > B

    Link usage
    Link  Capacity  Offered  Full  Cranked back  Carried  Peak  Busy at end
    A-B          1        1     0             0        1     1            1

    1 call: 1 connected, 0 refused.
    Still up: x

    """

  with_file(one_call, () => {
    expect run_command("in") == CommandResult { stdout: expected }
  })
}

test "a reader that goes away ends the tool with 141" with scenarios {
  with_file(one_call, () => {
    process = start_command("in")
    process.close_output()
    expect process.wait_for_exit(1m) == 141
  })
}

test "a mistake anywhere in the file is reported by its line, and nothing is drawn" with scenarios {
  (file, message) = each(
    (one_call + "call y from A to Q\n", "line 5: no switch named Q is listed above this line"),
    (
      one_link(1) + "call ann from A to B\nrelease ann\n\n# again\nrelease ann\n",
      "line 8: call ann hasn't been attempted, or is already released",
    ),
    (
      one_link(5) + "traffic A to B 3\ntraffic B to A 1.234\nrun 10\n",
      "line 5: expected from 0.01 to 100000 erlangs, as in 3 or 2.75, but found 1.234",
    ),
    (
      one_link(5) + "traffic A to B 99999.99\ntraffic B to A 0.02\nrun 10\n",
      "line 5: the traffic adds up to more than 100,000 erlangs",
    ),
    (
      one_link(5) + "seed 5\ncall ann from A to B\nclear\nrun 10\n",
      "line 7: random calls need a traffic line, and none is listed above this line",
    ),
    (
      "switch A B C\nlink A B 1\nroute A to B via B\ncall ann from A to B\nresize A C 2\n",
      "line 5: no link between A and C is listed above this line",
    ),
    (
      one_link(1) + "resize A B -1\n",
      "line 4: expected from 0 to 9223372036854775807 circuits, but found -1",
    ),
    (
      one_link(1) + "resize A B 2\nroute B to A via A\n",
      "line 5: switches, links and routes go before the first resize",
    ),
  )

  expect_mistake(file, message)
}

test "a file whose lines end with CR alone isn't taken for one long comment" with scenarios {
  file = "# A mesh\n{one_call}".replace("\n", "\r")
  expect_mistake(file, "line 1: this line has a line break that isn't LF or CR LF")
}

test "a missing file or a wrong command line exits with 2" with scenarios {
  with_file("", () => {
    expect run_command("missing.txt") == CommandResult {
      exit_code: 2,
      stderr: "crankback: \"missing.txt\": no such file or folder\n",
    }

    expect run_command("").exit_code == 2
  })
}

test "a file that isn't UTF-8 exits with 2, and nothing is drawn" with scenarios {
  with_file("", () => {
    write_file("in", concat(["switch Saint-", [0xc9], "tienne"]))
    expect run_command("in")
      == CommandResult { exit_code: 2, stderr: "crankback: \"in\": it isn't UTF-8 text\n" }
  })
}

test "the help shows the file's lines, and how to let the links settle" with scenarios {
  with_file("", () => {
    help = run_command("--help").stdout
    expect help.contains("route A to C via B C")
    for line in ["traffic A to C 2.5", "seed 7", "run 1000", "watch 5", "clear", "resize A B 24"] {
      expect help.contains("\n{line}  ")
    }

    prose = help.words().list().join(" ")
    expect prose.contains("Links need time to settle at the start, after clear and after a resize")
    expect prose.contains("first run ten calls for each erlang offered in all, and disregard that")
  })
}
