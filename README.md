# crankback

Routes a script of telephone calls across a mesh of switches, hop by hop. When a link is full, the
setup cranks back to the previous switch, which tries its next choice. The result opens in your
pager: a ladder diagram of every message, and then a table of link usage.

    stet build
    tmp/main examples/five-cities.txt                # pages it with $PAGER, or less
    tmp/main examples/five-cities.txt > ladder.txt   # saves it

It exits with 1 for a mistake in the file, with 2 if the file can't be read or the command line is
wrong, and with 3 if the diagram couldn't be shown.

## The file

    switch A B C             # the columns, from left to right
    link A B 2               # two circuits, which both directions share
    link B C 0               # a link with none is always full
    link A C 1
    route A to C via B C     # for calls to C, A tries B first, and then C itself
    route B to C via C
    call ann from A to C
    release ann

List a switch or a link before a line uses it, and put the calls and releases last. A name is any
word without a `#`. A switch with no `route` line for a destination has no route to it.

## The diagram
That file's call is drawn like this, with an `X` at the switch that cranks back.

    Call ann from A to C
               A      B      C
    SETUP      |----->|      |  seizes A-B, 1 of 2 busy
               |      !      |  B-C is full
    CRANKBACK  |<-----X      |  frees A-B, 0 of 2 busy
    SETUP      |------------>|  seizes A-C, 1 of 1 busy
    CONNECT    |<============|
    Connected: A > C

In the table, each call that a link was **offered** found it **full**, was **cranked back** over it,
or was **carried** by it. **Peak** is the most circuits seized at once, including those of setups
that later cranked back.

## What's proved
For every mesh and script:
- A link never has more circuits seized than its capacity.
- Within one setup, a link that was full or was cranked back over is never offered the call again.
- No switch appears twice in a call's path, and a connected call's path runs unbroken from its
  origin to its destination.
- A crankback returns to the switch that sent the setup, over the same link.
- A call is refused only when each of its originating switch's routes to a neighbor has refused it,
  and then it keeps no circuit.
- A release frees exactly the circuits that its call held, and other calls keep theirs. When no call
  is up, all links are idle.

## What's only tested
- That routes are tried in order, that a setup ends, and that it cranks back only when it should.
  The diagram's messages are compared with a simple model's on random meshes.
- Reading the file, and matching a `release` line to its call.
- The connect and release messages, the drawing, the table and the pager.
