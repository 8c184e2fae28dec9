# Notes

## Open questions
1. **Does a transit switch try its other routes when a link is full?** SPEC.md says that the setup
   then cranks back to the previous switch, so here it does that at once. A transit switch only
   moves on to its next choice when a crankback comes to it, or when it has to skip a route. The
   originating switch has nowhere to crank back to, so it tries its next choice. A call can
   therefore be refused although a transit switch's second choice was free. Many real networks try
   every local route first, which would connect more calls and show fewer crankbacks. On small
   random meshes, about 7 in 100 of the calls that are refused here would have connected.
2. **Which links have refused a call?** Here it's a link that was full, and also a link that a
   crankback came back over, in either direction. So each link is offered a call at most once. If
   only full links counted, one refused call in a dense mesh could walk every possible path. The
   cost is that the diagram can say "B-C has refused" of a link with free circuits, and that about 1
   in 800 refused calls would have connected by crossing such a link again. With the other answer to
   question 1, this one would change no call from refused to connected.
3. **Should names that look alike be the same name?** Here names are compared character by
   character, and only ASCII spaces and tabs separate words. So a no-break space that's pasted after
   `B` is part of its name, and a later line is told that no switch named B is listed. An é that's
   typed in two ways makes two names. Splitting at every kind of space would forgive the first, but
   would stop a teacher from writing New York as one name, with a no-break space.

## Rules that must always hold
1. A link never has more circuits seized than its capacity.
2. Within one setup, a link that refused the call is never offered it again.
3. No switch appears twice in a call's path.
4. A crankback returns to the switch that sent the setup.
5. A call is refused only when its originating switch has run out of routes, and then holds nothing.
6. A release frees exactly the circuits that its call held, so once every call is released, all
   links are idle.
7. A setup only follows its switches' listed routes, in their order, and it ends.
8. The diagram is true: a link that it calls full has no free circuit, and each busy count is the
   number of circuits then seized.
9. In the table, Offered is Full plus Cranked back plus Carried, and Peak is within Capacity.

## Other rules
- The whole file is checked before anything is drawn, and the first mistake is reported by its line.
- Each call is connected or refused before the script's next line, so setups never overlap.
- A switch skips a route whose link has refused the call, or that leads to a switch in the path. It
  sends no message for that, and the diagram says why it skipped.
- A switch that runs out of routes cranks back. If the setup reaches it again by another link, it
  starts again from its first choice.
- A connect goes from the destination to the origin, and a release from the origin to the
  destination.
- Releasing a call that was refused frees nothing, and the diagram says so. Releasing a call that
  was never attempted, or releasing one twice, is a mistake in the file.
- A call's name can be used again once it has been released, even if the call was refused.
- Calls that the script never releases stay up, and are named under the table.
- Two switches have at most one link. A switch can't link, route or call to itself, and a `route`
  line names each neighbor at most once.
- A link is shown as `A-B`, or as `A - B-C` if either switch's name has a hyphen, so that no two
  links have the same name.
- The file is UTF-8. Names are case-sensitive, and can't hold control characters.
- Lines end with LF or CR LF. Any other line break partway through a line is a mistake, even in a
  comment.
