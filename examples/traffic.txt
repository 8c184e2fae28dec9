switch A B C
link A B 2
link B C 2
link A C 3
route A to C via C B
route B to C via C
traffic A to C 2.5       # offers 2.5 erlangs, which would keep 2.5 circuits busy on average
traffic B to C 0.5
seed 7                   # picks the random calls

run 30                   # lets the links settle, so disregard this report
run 20000
