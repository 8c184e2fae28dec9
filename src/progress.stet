// What the player tells its caller as the script goes on.

pub type Progress =
  // One line of the transcript, without its newline.
  | line(Str)
  // A table's rows, each with its newline. Cutting them into lines would slow a script of short
  // runs.
  | table(Str)
  // The number of events of an attempt or a release, in a run or a `clear`. Those can go on for
  // long without a line, and this gives the caller its turn meanwhile.
  | played(events: Size)
