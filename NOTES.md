# Notes

## Open questions
**Should Ctrl-C close `less`?** Until its first screen is full, less 590 doesn't act on `q` or
Ctrl-C, whatever program feeds it. So a script that begins with a very slow run shows its key, and
can't be quit until more reports come. `less -K` would let Ctrl-C end it, but then Ctrl-C couldn't
just stop a search or a jump to the end. For now the pager's options are left alone.

## Rules that must always hold
1. A link never has more circuits seized than its capacity.
2. Within one setup, a link that refused the call is never offered it again.
3. No switch appears twice in a call's path.
4. A crankback returns to the switch that sent the setup.
5. A call is refused only when its originating switch has run out of routes, and then holds nothing.
6. A release frees exactly the circuits that its call held, so once every call is released, all
   links are idle.
7. A setup only follows its switches' listed routes, in their order, and it ends.
8. The diagram is true: a link that it calls full has no free circuit, and each busy count is the
   number of circuits then seized.
9. In the table, Offered is Full plus Cranked back plus Carried, and Peak is within Capacity.
10. Watching a run, or splitting it into shorter runs in a row, never changes what happens to any
    call.
11. Random calls keep every rule that typed calls keep, and neither the draw nor `clear` ever
    releases a typed call.
12. A resize never releases a call or changes its path, and it changes no other link.
13. No call seizes a circuit beyond the number that its link was last given.
14. Apart from the key's line about `PAGER='less -S'`, a file without a resize gives the same
    diagram and tables as it did before there were resizes.
15. Once the pager has been quit, the command ends promptly, whatever is left of the script.
16. What's ready to be read is never kept waiting for later runs.

## Other rules
- The whole file is checked before anything is drawn, and the first mistake is reported by its line.
- Each call is connected or refused before the script's next line, so setups never overlap.
- A transit switch that meets a full link cranks back at once, without trying its other routes. The
  originating switch has nowhere to crank back to, so it tries its next choice.
- A link with no circuits is full like any other, so a transit switch cranks back from it at once.
- A link has refused a call if it was full, or if a crankback came back over it in either direction.
- A switch skips a route whose link has refused the call, or that leads to a switch in the path. It
  sends no message for that, and the diagram says why it skipped.
- A switch that runs out of routes cranks back. If the setup reaches it again by another link, it
  starts again from its first choice.
- A connect goes from the destination to the origin, and a release from the origin to the
  destination.
- Releasing a call that was refused frees nothing, and the diagram says so. Releasing a call that
  was never attempted, or releasing one twice, is a mistake in the file.
- A call's name can be used again once it has been released, even if the call was refused.
- Calls that are never released stay up. Under the table, the typed ones are named, and then the
  random ones are counted.
- Two switches have at most one link. A switch can't link, route, call or offer traffic to itself,
  and a `route` line names each neighbor at most once.
- A link is shown as `A-B`, or as `A - B-C` if either switch's name has a hyphen, so that no two
  links have the same name.
- The file is UTF-8. Names are compared character by character, so case matters, and they can't hold
  control characters. Only ASCII spaces and tabs separate words.
- Lines end with LF or CR LF. Any other line break partway through a line is a mistake, even in a
  comment.
- Wide diagrams may wrap.
- A reader of a pipe that stops early is noticed at the next write, so the run in hand ends first.

## Other rules, of random traffic
- `traffic` and `seed` lines belong to the mesh, so they go before the first `call`, `run`, `watch`,
  `clear` or `resize`. A `run` or a `watch` needs a traffic line above it, and the others don't.
- An amount is digits, perhaps with a point and one or two more, so `.5` and `5.` are mistakes. A
  seed and a number of calls are digits alone. All three may begin with zeros.
- The line that takes the total past 100,000 erlangs is the mistake.
- Traffic may be offered where there's no route, and its calls are then refused.
- A run stops at its last attempt, and draws nothing after it. Nothing resets the seed, or the
  numbering of random calls, which counts refused ones too.
- A refused random call gets no shares, and is never released.
- A run's report counts its own attempts alone. Its All row is worked out from the summed counts,
  and its full links include those that typed calls fill and those with no circuits.
- Counts in sentences have commas. Those in tables, in the diagram's rows and in a random call's
  name, such as #1000, have none.

## Other rules, of resizing
- A resize's number is read as on a `link` line. An unknown switch, two switches with no link, or a
  bad number is a mistake.
- A resize prints its line even if the number is the same as before, and names the link in the order
  of its `link` line.
- After a resize below its busy count, a link keeps its busy circuits, takes no new call, and
  shrinks at each release. The resize says so in a second line.
- A link that's still shrinking is full. Another resize replaces the number that it's shrinking to.
- A resize leaves the seed and the numbering of random calls alone.
- In the table, Capacity is the largest number that the link was given, even if no call met it.
