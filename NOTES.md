# Notes

## Open questions about the spec
- **Does redrawing a region affect past events?** The spec chooses again "after every revision,
  merge or split", and doesn't list regions. But it also says that an authority is preferred
  *whenever* there is one. So the regions as they're drawn now apply to the whole catalog.
- **Can two solutions from one network be the same quake?** The spec groups by time and place alone,
  so they can. If they were two quakes, an analyst splits them.
- **Can a network withdraw a false alarm?** The spec only lets it submit and revise, so it can't.

## What must always hold
1. If any of an event's solutions comes from a network with authority where that solution places the
   quake, then the preferred solution is such a one.
2. Which solution is preferred never depends on the order in which they arrived.
3. An identifier that was ever published still leads to its current event or events.
4. No solution is lost or counted twice: each is in exactly one current event.
5. A revision that I cite reads the same forever.
6. The history says who made each change, and is never rewritten.
7. Only a network can submit or revise its solutions, only an analyst can merge or split, and only an
   administrator can draw regions or issue tokens.
