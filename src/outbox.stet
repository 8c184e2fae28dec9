// Sends the transcript to its reader in pieces, each when it's large or has waited long enough, and
// notices when the pager has been quit.
import error
import io
import system
import tasks
import ./progress { Progress }

// Each piece that's sent costs a system call.
const piece_bytes = 65_536
const max_wait = 100ms

// A check after every call would slow a run by a fifth. A line, a table or an event is one unit.
const work_between_checks = 100

pub type Outbox { piece: Text = "", flushed_at: MonotonicTime, unchecked_work: Int = 0 }

pub fn Outbox.new() -> Outbox { Outbox { flushed_at: Clock.monotonic() } }

// Fails once the pager has been quit, which stops the script. It's inline because a run calls it
// for every call.
pub inline fn Outbox.add(edit self, progress: Progress, send: fn([u8]) fails error.Error) {
  match progress {
    :line(line) => {
      @piece.add(line)
      @piece.push('\n')
      if @piece.size >= piece_bytes { @flush(send) }
      @unchecked_work += 1
    }
    :table(rows) => {
      @piece.add(rows)
      if @piece.size >= piece_bytes { @flush(send) }
      @unchecked_work += 1
    }
    :played(events) => @unchecked_work += events
  }

  if @unchecked_work < work_between_checks { return }
  @unchecked_work = 0
  if Clock.monotonic() - @flushed_at >= max_wait { @flush(send) }

  // When the pager is quit, `user.any_pager` cancels this task, and nothing else cancels it or
  // gives it a deadline. Yielding lets the pager's exit be noticed, and returns false after a
  // cancel.
  if not tasks.yield_now() { fail error.other("the pager was quit") }
}

pub fn Outbox.flush(edit self, send: fn([u8]) fails error.Error) {
  send(@piece)
  @piece.clear()

  // Without a pager, `send` has a buffer of its own. `busy` only means that the reader is slow.
  if Stdout.flush() is :failed(reason) and reason is not :busy {
    fail io.Error { path: "standard output", reason }.error()
  }

  @flushed_at = Clock.monotonic()
}
