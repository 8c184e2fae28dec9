# Notes

## Rules that must always hold
1. No call seizes a circuit beyond its link's size, which is the number that the link was last
   given. So a link never has more circuits seized than its capacity. That's its size, except after
   a resize below its busy count, when it keeps its busy circuits, is full, and loses one at each
   release until it's down to its latest size.
2. A setup only follows its switches' listed routes, in their order, and it ends.
3. Within one setup, a link that refused the call is never offered it again.
4. No switch appears twice in a call's path.
5. A crankback returns to the switch that sent the setup.
6. A call is refused only when its originating switch has run out of routes, and then holds nothing.
7. A release frees exactly the circuits that its call held, so once every call is released, all
   links are idle.
8. A resize never releases a call or changes its path, and it changes no other link.
9. Random calls keep every rule that typed calls keep, and no run or `clear` releases a typed call.
10. Watching a run, or splitting it into shorter runs in a row, never changes what happens to any
    call.
11. The diagram is true: a link that it calls full has no free circuit, and each busy count is the
    number of circuits then seized.
12. In the table, Offered is Full plus Cranked back plus Carried, and Peak is within Capacity.
13. What's ready to be read is never kept waiting for later runs.
14. Once the pager has been quit, the command ends promptly, whatever is left of the script.

## Other rules

### The file
- The whole file is checked before anything is drawn, and the first mistake is reported by its line.
- The file is UTF-8. Names are compared character by character, so case matters, and they can't hold
  control characters. Only ASCII spaces and tabs separate words.
- Lines end with LF or CR LF. Any other line break partway through a line is a mistake, even in a
  comment.
- Two switches have at most one link. A switch can't link, route, call or offer traffic to itself,
  and a `route` line names each neighbor at most once.
- Releasing a call that was never attempted, or releasing one twice, is a mistake. A call's name can
  be used again once it has been released, even if the call was refused.
- A `run` or a `watch` needs a traffic line above it, and the script's other lines don't.
- An amount is digits, perhaps with a point and one or two more, so `.5` and `5.` are mistakes. A
  seed and a number of calls are digits alone. All three may begin with zeros.
- The line that takes the total past 100,000 erlangs is the mistake.
- A resize's number is read as on a `link` line. An unknown switch, two switches with no link, or a
  bad number is a mistake.

### Calls
- Each call is connected or refused before the script's next line, so setups never overlap.
- A link that was cranked back over has refused the call in both directions.
- If a setup reaches a switch again by another link, that switch starts again from its first choice.
- Traffic may be offered where there's no route, and its calls are then refused.
- A refused random call gets no shares, and is never released.
- Nothing resets the seed, or the numbering of random calls, which counts refused ones too.

### The output
- A switch sends no message for a route that it skips, and the diagram says why it skipped. The
  diagram also says when a release frees nothing, because its call was refused.
- A link is shown as `A-B`, in the order of its `link` line, or as `A - B-C` if either switch's name
  has a hyphen, so that no two links have the same name.
- A resize prints its line even if the number is the same as before.
- A report's All row is worked out from the summed counts, and its full links include those that
  typed calls fill and those with no circuits.
- Calls that are never released stay up. Under the table, the typed ones are named, and then the
  random ones are counted.
- Counts in sentences have commas. Those in tables, in the diagram's rows and in a random call's
  name, such as #1000, have none.
- A reader of a pipe that stops early is noticed at the next write, so the run in hand ends first.
