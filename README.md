# crankback

crankback shows students of telephone network design how calls find their way across a mesh of
switches when links fill up. You write a file that lists the switches, the links between them, each
switch's routes and a script of calls. The program sets up each call hop by hop. When the next link
is full, the setup cranks back to the previous switch, which tries its next choice. You get a ladder
diagram of every message, and then a table of link usage. The program can also offer random traffic,
and report the share of calls that the mesh refuses.

The rules of routing and the counting of circuits are [proved](#whats-proved) for every mesh and
script. Reading the file, drawing the text and paging it are [only tested](#whats-only-tested).

## A first run
This is the whole of `examples/first-call.txt`:

    switch A B C             # the columns, from left to right
    link A B 2               # two circuits, which both directions share
    link B C 0               # a link with none is always full
    link A C 1
    route A to C via B C     # for calls to C, A tries B first, and then C itself
    route B to C via C

    call ann from A to C
    release ann

Build the program, and run it on that file:

    stet build
    tmp/main examples/first-call.txt

It prints this. On a terminal, output that's longer than the screen opens in your pager.

    Time runs down the page.
      ---> setup or crankback   ===> connect   ~~~> release
      X a switch cranks back    ! a switch meets a full link or runs out of routes
    If rows wrap in less, type -S and Enter, and scroll sideways with the arrows.
    If you're back at the prompt, run it again with PAGER='less -S' in front.

    Call ann from A to C
               A      B      C
    SETUP      |----->|      |  seizes A-B, 1 of 2 busy
               |      !      |  B-C is full
    CRANKBACK  |<-----X      |  frees A-B, 0 of 2 busy
    SETUP      |------------>|  seizes A-C, 1 of 1 busy
    CONNECT    |<============|
    Connected: A > C

    Release ann from A to C
               A      B      C
    RELEASE    |~~~~~~~~~~~~>|  frees A-C, 0 of 1 busy
    Released.

    Link usage
    Link  Capacity  Offered  Full  Cranked back  Carried  Peak  Busy at end
    A-B          2        1     0             1        0     1            0
    B-C          0        1     1             0        0     0            0
    A-C          1        1     0             0        1     1            0

    1 call: 1 connected, 0 refused.
    No call is still up, and all links are idle.

A tries B first, but B finds its link to C full. So B cranks back, at the `X`, and A connects the
call over its second choice. Only the originating switch goes on to its next choice when its own
link is full. Any other switch cranks back at once.

In the table, each call that a link was **offered** found it **full**, was **cranked back** over it,
or was **carried** by it. **Peak** is the most circuits seized at once, including those of setups
that later cranked back. **Capacity** is the largest size that the link was given, by its `link`
line or by a resize.

For a larger mesh, try `examples/five-cities.txt`.

## Writing a file
A file begins with the mesh, in lines like these. List a switch or a link before a line uses it.

| Line | What it does |
|-|-|
| `switch A B C` | Names switches, in the order of the diagram's columns. |
| `link A B 2` | Joins two switches, and gives the link its size, which is a number of circuits. |
| `route A to C via B C` | Lists the neighbors that A tries, in order, for a call to C. |
| `traffic A to C 2.5` | Offers that many erlangs of random calls from A to C. |
| `seed 7` | Picks the random calls. It's from 1 to 2147483646, and is 1 if it's left out. |

The script comes after all of those, and is played from top to bottom.

| Line | What it does |
|-|-|
| `call ann from A to C` | Attempts a call, and names it. This page calls that a typed call. |
| `release ann` | Releases that call. |
| `run 1000` | Attempts from 1 to 1000000 random calls, and reports on them without drawing them. |
| `watch 5` | Does the same, but first draws each attempt and release. |
| `clear` | Releases every random call. |
| `resize B C 3` | Gives the link three circuits from here on. |

A `#` begins a comment, and a name is any word without one. A switch with no `route` line for a
destination has no route to it. An amount of traffic has at most two decimal places. Each direction
between two switches may have one `traffic` line, and a file may offer 100,000 erlangs in all.

## Random traffic
This is the whole of `examples/traffic.txt`:

    switch A B C
    link A B 2
    link B C 2
    link A C 3
    route A to C via C B
    route B to C via C
    traffic A to C 2.5       # offers 2.5 erlangs, which would keep 2.5 circuits busy on average
    traffic B to C 0.5
    seed 7                   # picks the random calls

    run 30                   # lets the links settle, so disregard this report
    run 20000

The command `tmp/main examples/traffic.txt` prints this:

    Time runs down the page.
      ---> setup or crankback   ===> connect   ~~~> release
      X a switch cranks back    ! a switch meets a full link or runs out of routes
    If rows wrap in less, type -S and Enter, and scroll sideways with the arrows.
    If you're back at the prompt, run it again with PAGER='less -S' in front.

    Run of 30 calls
    From  To  Erlangs  Attempts  Refused  Blocking  Crankbacks  Mean hops
    A     C      2.50        26        1     3.85%           0       1.20
    B     C      0.50         4        0     0.00%           0       1.00
    All          3.00        30        1     3.33%           0       1.17
    Full links: B-C, A-C

    Run of 20,000 calls
    From  To  Erlangs  Attempts  Refused  Blocking  Crankbacks  Mean hops
    A     C      2.50     16761     1910    11.40%        1010       1.21
    B     C      0.50      3239      803    24.79%           0       1.00
    All          3.00     20000     2713    13.57%        1010       1.18
    Full links: A-C

    Link usage
    Link  Capacity  Offered  Full  Cranked back  Carried  Peak  Busy at end
    A-B          2     5029   901          1010     3118     2            0
    B-C          2     7371  1813             0     5558     2            1
    A-C          3    16787  5029             0    11758     3            3

    20,030 calls: 17,316 connected, 2,714 refused.
    Still up: 4 random calls

Each run ends with a report of its own attempts. **Blocking** is the share of them that were
refused. **Crankbacks** counts messages, and **Mean hops** is the mean over connected calls. Halves
round up, and a figure with nothing to divide by is `-`. **Full links** are those that have no free
circuit when the run ends.

Random calls are named #1, #2 and so on, and compete with typed calls for the same circuits. They
stay up after a run, so the next line meets a loaded network.

**Links need time to settle** at the start, after `clear` and after a resize. Until then, a run's
counts are right, but its blocking can mislead. With 500 erlangs on 450 circuits, a first `run 1000`
reports 0.00%, where Erlang's B formula gives 11.39%. As a rule of thumb, first run ten calls for
each erlang offered in all, and disregard that report. For those 500 erlangs, that's `run 5000`.

The same file always gives the same answers, since a run repeats this until its last attempt:
1. Multiply the seed by 48271. The remainder on dividing by 2147483647 is the new seed.
2. Line up shares: 100 per erlang for each traffic line, in the file's order, then 100 for each
   random call that's up, oldest first.
3. Counting from 0, take share number seed × all shares ÷ 2147483647, rounded down. A traffic line's
   share attempts a call, and a call's share releases that call.

`examples/alternate-routing.txt` shows alternate routing helping under light load, and hurting in
overload.

## Resizing a link
A `resize` line may go anywhere in the script, any number of times, and its two switches may come in
either order. Later calls, typed or random, go by the new number, and 0 takes the link out of
service. So one file can try several sizes, if it lets the links settle at each. This script does
that for the mesh of `examples/traffic.txt`, which is offered 3 erlangs:

    run 30                   # ten calls for each erlang, so disregard this report
    run 20000
    resize A B 24            # prints "Resized A-B to 24 circuits."
    run 30                   # and disregard this one
    run 20000

A resize never releases a call, and a link never has more circuits seized than it has. So if more
are busy than the new number, the link keeps them for now, and the resize says so:

    Resized A-B to 1 circuit.
    It still has 3 busy circuits, and shrinks as calls are released.

The link is then full, and loses a circuit at each release until it's down to its new size. Here
those releases show "2 of 2 busy", "1 of 1 busy" and then "0 of 1 busy". Another resize replaces the
size that it's shrinking to. To start a smaller link without the last run's calls, put `clear`
before the resize. The links then begin idle, so they still need time to settle.

## The pager and exit codes
The pager is the one that `$PAGER` names, or else `less`. A wide diagram's rows may wrap in it.

    tmp/main examples/five-cities.txt > ladder.txt      # saves the output instead
    PAGER='less -S' tmp/main examples/five-cities.txt   # scrolls sideways, so that rows don't wrap

Whatever has been drawn or reported is sent on within about a second, however long the rest of the
script takes. Quitting the pager ends the command with 0, even partway through a run. Both wait for
the call that's being set up, but it takes 200 or more fully linked switches to make that last a
second.

While the pager is open, Ctrl-C belongs to it. `less` may ignore both `q` and Ctrl-C until it has a
screenful to show. With `PAGER='less -K'` or `PAGER=`, Ctrl-C ends the command even then.

The command exits with 1 for a mistake in the file, with 2 if the file can't be read or the command
line is wrong, and with 3 if the diagram couldn't be shown. If its output goes to a pipe whose
reader stops early, it exits with 141, and prints no message.

## What's proved
These hold for every mesh and script, of the messages that the diagram is drawn from and the counts
that fill the tables. A call is either a typed one or a random one.

**Circuits**
- No setup seizes a circuit beyond its link's size, which is the number on the link's latest `link`
  or `resize` line. So a link has more busy circuits than its size only while it's shrinking after a
  resize.
- A setup finds a link full only when other calls hold all of its circuits.
- The row of a setup, a crankback or a release ends as in "1 of 2 busy". The first number is the
  circuits that are then really seized on its link. The second is the link's size, or the busy count
  again while the link is shrinking.

**Setups**
- Each hop is one of its sender's routes to the destination, over a link that joins the two
  switches.
- A switch offers the call to the first of its routes whose link hasn't refused the call and whose
  neighbor isn't in the path. Any reason that's given for a skip, or for having no route left, is
  true.
- Within one setup, a link that was full or was cranked back over is never offered the call again.
- No switch appears twice in a call's path, and a connected call's path runs unbroken from its
  origin to its destination. A connect comes back over each hop of it, in order.
- A switch partway along the path cranks back when it meets a full link, even if it has other
  routes, or when it runs out of routes, and only then. The crankback returns to the switch that
  sent the setup, over the same link.
- A call is refused only when each of its originating switch's routes has refused it, and then it
  keeps no circuit. It's never refused if one of those routes has a free circuit straight to the
  destination.
- A setup never goes on forever, and it leaves other calls' circuits alone.

**Releases**
- The name that's read from a `release` line is matched to a call of that name. Reading that name
  from the line is only tested.
- A release frees exactly the circuits that its call held, and other calls keep theirs. There's one
  message for each hop of that call's path, from the origin on. Releasing a refused call frees
  nothing.
- When no call is up, all links are idle.

**Resizes**
- A resize gives its link the new size, and no attempt or release changes a link's size.
- A resize releases no call, and changes no call's path, no busy count and no other link.

**The table of link usage**
- Each link's Offered, Full, Cranked back and Carried count that link's own events, and its Peak is
  the highest count that a setup showed for it.
- Capacity starts at the `link` line's number, and rises just when a resize gives that link a larger
  one.
- Offered is Full plus Cranked back plus Carried, and Peak is within Capacity.

**Random traffic**
- Each turn of a run makes the new seed and takes the share that the three steps above give. A
  traffic line's share attempts a call between that line's switches, with the next number. A call's
  share releases that call. The calls that have shares are just the random ones that are up, oldest
  first.
- A run stops at its last attempt. The seed, the calls that are up and their paths are then the same
  whether or not it was watched, and whether or not it was split into shorter runs in a row.
- Neither a run nor `clear` releases a typed call, or changes its path.
- A `clear` that finishes leaves no random call up, counts those that were, and leaves the seed
  and the numbering alone.
- When an attempt is counted for a run's report, it's added once, to its own traffic line, with its
  refusal or its hops, and its crankbacks. A release adds nothing.

## What's checked at run time
The program isn't proved never to panic. The proofs say nothing of a run that does. It checks as it
goes that a call isn't attempted while it's up, that each switch, link and call that it looks up
exists, that each arrow fits its row, and that no count overflows. No file is known to fail those
checks.

## What's only tested
The proofs start from the mesh and script as they were read, and stop at the messages and counts.
Tests alone cover the rest:
- The mesh and the script are the ones that the file describes, and its mistakes are reported.
- Each line of the script is played once, in order, and then drawn and counted, with the capacities
  that its links have at that point.
- The arrows, marks, names and wording are drawn rightly, no two links have the same name, and each
  message and skip gets a row.
- Each count is printed in its own column, and the Busy at end column and the lines under the table
  are right.
- Each of a run's attempts is counted, and its report has the right All row, percentages, means and
  full links.
- A watch draws each of its calls, alike however it's split.
- A `clear` and a resize print the right lines, and a resize leaves the seed and the numbering
  alone.
- The pager gets the whole output, nothing is kept waiting, quitting ends the command, and the exit
  codes are those above.
- The key's cures for wrapped rows work in `less`.

On random meshes, every row of the diagram and every cell of the tables is compared with a simple
model's, which shares no code with the program. A million calls on one link are compared with
Erlang's B formula. The two whole runs on this page are compared with the program's output.

## Working on it
`stet prove` proves the claims, and `stet test --scripts` runs the tests and the scripts in test/.
Two more scripts are run by hand: `slow/hub.py tmp/main` times a very large mesh, and
`slow/traffic.py tmp/main` times the heaviest traffic. NOTES.md has the rules that a change must
keep.

In src/, start with player.stet, which plays the script that scenario.stet has read. It leaves the
calls to simulation.stet and the text to transcript.stet. Each module's tests are beside it, and
src/cases/ has whole transcripts, grouped by subject. The simple model is in model.tests, and
generator.tests makes up the files that it's compared on.
