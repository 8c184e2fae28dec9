// crankback FILE
//
// Exits with 1 for a mistake in the file, with 2 for a wrong command line or a file that can't be
// read, and with 3 if the diagram couldn't be shown. If its output goes to a pipe whose reader
// stops early, the runtime ends it with 141 and no message.
import cli
import io
import system
import user
import ./outbox { Outbox }
import ./player
import ./scenario { Scenario }

// Routes a script of calls across a mesh of switches, and pages the ladder diagram.
//
// FILE begins with the mesh, in lines like these:
//   switch A B C
//   link A B 2
//   route A to C via B C
//   traffic A to C 2.5    offers that many erlangs of random calls, up to 100000 in all
//   seed 7                picks the random calls, from 1 (the default) to 2147483646
//
// Then comes the script:
//   call ann from A to C
//   release ann
//   run 1000              attempts 1 to 1000000 random calls, and reports the blocking
//   watch 5               does the same, but first draws each attempt and release
//   clear                 releases every random call, since a run leaves them up
//   resize A B 24         gives that link 24 circuits from here on, and 0 takes it out of service
//
// A resize releases no call. If more circuits are busy than its number, the link takes no
// new call, and shrinks to that number as its calls are released.
//
// Links need time to settle at the start, after clear and after a resize, and until then a
// run's blocking can mislead. As a rule of thumb, first run ten calls for each erlang offered
// in all, and disregard that report.
//
// examples/alternate-routing.txt shows alternate routing helping under light load, and
// hurting in overload.
data Options { file: cli.File }

Options is cli.Cli { file as "FILE" }

fn page(scenario: Scenario) {
  user.any_pager(add => {
    var outbox = Outbox.new()
    player.play(scenario, progress => outbox.add(progress, add))
    outbox.flush(add)
  })
}

fn main() -> u8 {
  options = cli.read<Options>("crankback") catch e { return cli.report(e) }
  text = io.read_text(options.file.path()) catch e { return io.report(2, "crankback: {e}") }
  parsed = scenario.parse(text) catch e {
    return io.report(1, "crankback: line {e.number}: {system.unquoted_line(e.message)}")
  }

  page(parsed) catch e {
    return io.report(3, "crankback: couldn't show the diagram: {e}")
  }

  0
}
