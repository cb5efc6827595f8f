# Notes

## What must always hold
1. If any of an event's standing solutions comes from a network with authority where that solution
   places the quake, then the preferred solution is such a one.
2. Which solution is preferred never depends on the order in which they arrived.
3. An identifier that was ever published still resolves, whatever has been merged, split or withdrawn
   since. An event's leads to its current event or events, even if they're withdrawn.
4. No solution is lost or counted twice: each is in exactly one event that isn't retired.
5. A revision that I cite says what was sent and when it arrived, and reads the same forever, even if
   its solution is withdrawn.
6. The history tells each change truly, to an event or to a region, with who made it, and is never
   rewritten.
7. Only a network can submit, revise, withdraw or reinstate its solutions, only an analyst can merge
   or split, and only an administrator can draw regions or issue tokens.
8. A name keeps its role for good. A revoked token stays revoked, and can't save anything, even in a
   request that had already begun.
9. A token is shown once, to the administrator who issued it. It's never stored or logged.
10. Only an analyst's merge puts two standing solutions of one network in the same event.
11. No route but `/healthz` ignores a query parameter that I sent.
12. No region is newly saved with an outline that crosses or touches itself.
13. A withdrawn solution is never preferred, and only a reinstatement brings it back. A delayed update
    never does.
14. An ordinary search never finds a withdrawn event, and a new solution never joins one.
15. Apart from a quake exactly at `endtime`, a search finds the same events in the same order,
    whichever name I choose for a filter.
16. A revision never takes a solution that's near another standing one in its event away from all of
    them.
17. Once a region is drawn, its priority changes only when an administrator sends one.

## Other rules
These are the ones that neither SPEC.md nor README.md gives.

### Callers and requests
- A caller's or a region's name is spelled as a search's `network` is. A solution's code may have
  capitals too, and they count, so `ci.Ab` and `ci.ab` are different ids.
- A name may have several tokens. Administrators appear in the history as `admin:NAME`.
- There's no quota on what a caller saves, since networks are partners whose tokens can be revoked.
- Once the server's memory is full, writes get 507, but a token can still be revoked.
- Unless it's too large, a request to a route gets the first of these that applies: 401,
  `wrong_role`, `unknown_name`, `unsupported_header`, and then any refusal of its path's values or
  its body. That holds even for a retry under an idempotency key.
- A read ignores `If-Match`, `If-None-Match` and `If-Unmodified-Since`.

### Regions
- Regions as they're drawn now apply to past events too. A change of region is in an event's history
  only if it changed which solution is preferred.
- A region can only be drawn for a network that has been issued a token.
- A network has at most 100 regions, each of 3 to 1,000 corners. Corners and epicenters are compared
  to a millionth of a degree.
- A plain band is any outline whose corners are all on one meridian, such as 180 and -180. Any other
  outline may have only one edge of 360 degrees, even if a second would run along the other pole. A
  corner halfway along one of them gets it accepted.
- A saved region isn't checked again. If its outline crosses itself, what it encloses twice is
  outside, and if it's a bare ring around a pole, so is the pole.
- In a large catalog, a change of region gets 409 `regions_busy` if another overtakes it.

### Solutions and events
- Depth is -100 to 1,000 km, and magnitude -10 to 12. A time is kept to the microsecond, and may be
  any in the years 0 to 9999, even a future one. A leap second is kept as the first second of the
  next day.
- For grouping, the closest event has the least sum of time apart over 16 s and distance over
  100 km. A tie goes to the earlier time, and then to the first solution id. Depth isn't compared.
- Which solutions are grouped can depend on the order of arrival.
- An event has at most 1,000 solutions, counting withdrawn ones. A new solution passes over a full
  event, and a merge that would overfill one gets 409.
- A withdrawn solution keeps its code, so submitting that code again gets 409 `code_taken`.
- A withdrawn event that's merged away or split is retired, so `status=withdrawn` no longer finds it.
- An event that was saved with two of a network's solutions keeps them until an analyst splits it.
- Merging or splitting a retired event gets 409, and isn't passed on to its current events.
- An analyst's reason is at most 2,000 bytes.

### Lists and searches
- A list refuses a parameter that has a value and is sent twice.
- A value with a malformed percent escape, as in `network=c%`, gets 400 with a message about that,
  and not about what the parameter may be.
- A cursor that the server didn't give isn't refused. It gives a list's first page, or in an event's
  history, perhaps an empty one.
- A list can change between two pages. An event whose preferred solution changes may be on both pages
  of a search or on neither. A merge can add earlier entries to an event's history, which the later
  pages don't show.
- When two of a filter's names clash, as in `minmag=5&min_magnitude=6`, the error is `bad_request`,
  even if their values agree. `field` is the second of them in the order of README.md's table.
- A search whose `min_longitude` is above its `max_longitude` crosses the date line.
- A search's time needs its seconds, with or without a zone, and is read to the microsecond. With a
  time of day, it may be outside the years 0 to 9999, as `+010000-01-01T00:00:00Z` is.
