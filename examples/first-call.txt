switch A B C             # the columns, from left to right
link A B 2               # two circuits, which both directions share
link B C 0               # a link with none is always full
link A C 1
route A to C via B C     # for calls to C, A tries B first, and then C itself
route B to C via C

call ann from A to C
release ann
