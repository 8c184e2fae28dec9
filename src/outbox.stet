// Gathers the report's lines into pieces for its reader, and notices when that reader has gone.
import error
import tasks
import ./report { Progress }

// Each piece that's sent costs a system call.
const piece_bytes = 65_536

// A check after every call would slow a run by a fifth. A line or an event is one unit of work.
const work_between_checks = 100

pub type Outbox { piece: Text = "", unchecked_work: Int = 0 }

pub fn Outbox.new() -> Outbox { Outbox {} }

// Fails once the pager has been quit, which stops the script.
pub fn Outbox.add(edit self, progress: Progress, send: fn([u8]) fails error.Error) {
  match progress {
    :line(line) => {
      @piece.add(line)
      @piece.push('\n')
      if @piece.size >= piece_bytes { @flush(send) }
      @unchecked_work += 1
    }
    :played(events) => @unchecked_work += events
  }

  if @unchecked_work < work_between_checks { return }
  @unchecked_work = 0
  if not tasks.yield_now() { fail error.other("the pager was quit") }
}

pub fn Outbox.flush(edit self, send: fn([u8]) fails error.Error) {
  send(@piece)
  @piece.clear()
}
