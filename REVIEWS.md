# Reviews

## 2027-01-07, of 76876f5
One bug, in paging long runs. No wrong diagram, wrong count or panic was found.

### Bug: quitting the pager doesn't stop the runs, and neither does Ctrl-C
This file sizes a link by trying each number of circuits in turn. Run it on a terminal, with `less`
as the pager:

    { printf 'switch A B\nlink A B 20\nroute A to B via B\ntraffic A to B 16.6\nwatch 300\n'
      for n in $(seq 100); do printf 'resize A B %s\nrun 1000000\n' $n; done; } > sweep.txt
    tmp/main sweep.txt

The diagram opens at once. Press `q` after a second, and then Ctrl-C a few times.

- **The right answer:** the prompt comes back at `q`, since nobody can see the rest. At the least,
  Ctrl-C ends the command. With `PAGER=` it does so at once.
- **What it did:** `less` ended, but the program went on computing for 27 s more, ignored three
  Ctrl-Cs, and then exited with 0.

Without the `watch` line, the screen stays blank for all 25 s, though the first report is ready in
under a second. Neither Ctrl-C nor `q` ends that wait, and a student could take it for a hang. The
wait grows with the script and the mesh: 20 such runs on 30 fully linked switches took 35 s.

### For the owner to decide
NOTES.md or README.md gives each of these as a rule, and the program follows it.
1. **A transit switch doesn't go around its own full or out-of-service link.** Take links A-B, B-C,
   C-D and B-D, with `route A to D via B`, `route B to D via D C` and `route C to D via D`. If B-D
   has 0 circuits, a call from A to D is refused while B-C and C-D stand idle: B cranks back without
   trying C. That's how SPEC.md reads, but the resize ticket hopes to "watch later calls find a way
   around" such a link.
2. **A resize below the busy count departs from the ticket** (the open question in NOTES.md). With
   three calls up, `resize A B 1` prints an extra line, and the next release shows "2 of 2 busy",
   though the link was never given 2. The ticket has the rows go by the new number.
3. **A short run just after a shrink misstates the new size's blocking.** With 500 erlangs on a link
   cut from 1,000 circuits to 100, the next `run 1000` reports 95%, and the one after it 80%.
   README.md suggests `clear`, but a run after that begins on an idle link, and reports 70%. Only a
   run that's thrown away first gives the settled figure, and README.md doesn't say so.

### What was tried
- 3,000 random meshes and scripts against a separately written model, row by row and arrow by
  arrow. They mixed typed calls, runs, watches, clears and resizes, including those of busy links,
  to 0 and to the largest number, with switches named like keywords. All matched, as did the cases
  in examples.jsonl and ticket.jsonl.
- Numbers at and past each limit, and with signs, commas and stray points. Names in other scripts,
  with emoji and with invisible characters. CR, CR LF, a byte order mark, UTF-16 and Latin-1.
- A file that's empty, doubled, cut short, reached by a link, read from a pipe or replaced while it's
  paged. The program's own output as its input, and a full disk.
- `less` and `more` on a terminal, and a pager that's missing or fails.
- Large input, each under 3 s: 100,000 erlangs on a link that's then taken out of service, 50,000
  resizes among short runs, 300,000 typed calls, a million calls on 30 fully linked switches, and a
  path through 3,000 switches.

## 2027-01-07, a second review, of 53ffedf
No new bug was found. The one above is still there: that file went on computing after `q` and
Ctrl-C. Closing the terminal or `kill` does end it.

### For the owner to decide
1. **A diagram that's wide but short can't be unwrapped as its key says.** Wrapping is allowed, but
   the key's cure is "type -S and Enter". When the whole output fits on one screen, `less` prints it
   and exits, so the shell gets those keys and answers "-S: command not found". This file does it on
   a terminal of 80 by 24, with LESS and PAGER unset. README.md's `PAGER='less -S'` works, but the
   key doesn't mention it.

       switch Aberdeen Birmingham Cambridge Doncaster Edinburgh Folkestone Glasgow
       link Aberdeen Glasgow 1
       route Aberdeen to Glasgow via Glasgow
       call a from Aberdeen to Glasgow

2. **A file's first run understates blocking, with no resize or `clear` at all.** This widens item 3
   above. With 500 erlangs on 450 circuits, a first `run 1000` reports 0.00% and a second 6.20%,
   where Erlang's B formula gives 11.39%. The counts follow the draw, since the links begin idle.
   But a student could take the link for large enough, and only a comment in
   examples/alternate-routing.txt hints at a run to load the links first.

On item 1 of the first review: the traffic ticket (19b4012) already settled that "a transit switch
cranks back at once at a full link". So all that's open is whether a link of 0 circuits is different.

### What was tried
- 12,000 files with a line moved, repeated or commented out, or a word changed, added or dropped,
  against a separately written checker of the file's rules. It refused 10,004, and the program
  refused just those, at the same line and with nothing drawn. Switches had names like `All`, `none`,
  `-`, `>` and `{x}`.
- 2,000 scripts without a resize against a build of 5abc137, from before resizes, and 2,000 with
  resizes against a release build. The output was the same, byte for byte. Splitting the latter's
  runs and changing which were watched changed no typed call, resize, `clear` or link usage.
- The blocking against theory: one link at seven loads from 0.01 to 100,000 erlangs, each with four
  seeds that include both limits, and three streams that share two links. All were within 0.2 of a
  percentage point. The comments in both examples match their output.
- In `less`: Ctrl-C, Ctrl-Z and `fg`, jumping to the end of `watch 1000000`, and reading on after
  six idle minutes. Input from `/dev/stdin` while paging. Output that's closed, non-blocking or
  stalled for a minute, and odd file names.
- A million calls in overload or to a switch that resizes have cut off, on 8 to 30 fully linked
  switches, and in overload on grids of 36 and 100. Each took under 8 s. Twenty million calls at
  100,000 erlangs took 44 s and 28 MB.
