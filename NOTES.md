# Notes

## Open questions
1. **Does a transit switch try its other routes when a link is full?** SPEC.md says that the setup
   then cranks back to the previous switch, so here it does that at once. A transit switch only
   moves on to its next choice when a crankback comes to it, or when it has to skip a route. The
   originating switch has nowhere to crank back to, so it tries its next choice. A call can
   therefore be refused although a transit switch's second choice was free. Many real networks try
   every local route first, which would connect more calls and show fewer crankbacks.
2. **Which links have refused a call?** Here it's a link that was full, and also a link that a
   crankback came back over, in either direction. So each link is offered a call at most once. If
   only full links counted, one refused call in a dense mesh could walk every possible path.

## Rules that must always hold
1. A link never has more circuits seized than its capacity.
2. Within one setup, a link that refused the call is never offered it again.
3. No switch appears twice in a call's path.
4. A crankback returns to the switch that sent the setup.
5. A call is refused only when its originating switch has run out of routes, and then holds nothing.
6. A release frees exactly the circuits that its call held, so once every call is released, all
   links are idle.
