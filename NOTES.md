# Notes

## Open questions about the spec
None.

## What must always hold
1. If any of an event's standing solutions comes from a network with authority where that solution
   places the quake, then the preferred solution is such a one.
2. Which solution is preferred never depends on the order in which they arrived.
3. An identifier that was ever published still leads to its current event or events, even if
   they're withdrawn.
4. No solution is lost or counted twice: each is in exactly one event that isn't retired.
5. A revision that I cite says what was sent and when it arrived, and reads the same forever.
6. The history tells each change truly, to an event or to a region, with who made it, and is never
   rewritten.
7. Only a network can submit, revise, withdraw or reinstate its solutions, only an analyst can merge
   or split, and only an administrator can draw regions or issue tokens.
8. A name keeps its role for good. A revoked token stays revoked, and can't save anything, even in a
   request that had already begun.
9. A token is shown once, to the administrator who issued it. It's never stored or logged.
10. Only an analyst's merge puts two standing solutions of one network in the same event.
11. No route but `/healthz` ignores a query parameter that I sent.
12. No region is newly saved with an outline that crosses or touches itself.
13. A withdrawn solution is never preferred, and an ordinary search never finds a withdrawn event.
14. Withdrawing erases nothing: every identifier still resolves, and every revision reads the same.
15. Only a reinstatement brings a withdrawn solution back. A delayed update never does.
16. A new solution never joins a withdrawn event.
17. Apart from a quake exactly at `endtime`, a search finds the same events in the same order,
    whichever name I choose for a filter.
18. A search that was accepted before there were standard names still gives the same answer,
    unless its `network` can't be a name.
19. A revision never takes a solution that's near another standing one in its event away from all of
    them.
20. Once a region is drawn, its priority changes only when an administrator sends one.

## Other rules
- A name is 1 to 64 lower-case letters, digits, `-` or `_`, and a solution's code may have capitals
  too. A reason is at most 2,000 bytes.
- A name may have several tokens. Administrators appear in the history as `admin:NAME`.
- Revoking a network's tokens leaves its solutions and regions as they are.
- There's no quota, even on idempotency keys, since networks are partners whose tokens can be
  revoked.
- Once the server's memory is full, writes get 507, but a token can still be revoked.
- Regions as they're drawn now apply to past events too.
- A region can only be drawn for a network that has been issued a token.
- A network has at most 100 regions, each of 3 to 1,000 corners. Corners and epicenters are compared
  to a millionth of a degree.
- A plain band is any outline whose corners are all on one meridian, such as 180 and -180. Any other
  outline may have only one edge of 360 degrees, even if a second would run along the other pole. A
  corner halfway along one of them gets it accepted.
- A saved region isn't checked again, and covers what it did. If its outline crosses itself, what it
  encloses twice is outside, and if it's a bare ring around a pole, so is the pole.
- In a large catalog, a change of region gets 409 `regions_busy` if another overtakes it.
- A change of region is in an event's history only if it changed which solution is preferred.
- Depth is -100 to 1,000 km, and magnitude -10 to 12. A time is kept to the microsecond, and may be
  any in the years 0 to 9999, even a future one.
- A revision replaces the whole estimate, so `stations` is 0 if it's left out, as in a submission.
- A leap second is kept as the first second of the next day.
- For grouping, the closest event has the least sum of time apart over 16 s and distance over
  100 km. A tie goes to the earlier time, and then to the first solution id. Depth isn't compared.
- Which solutions are grouped can depend on the order of arrival, though the choice among them can't.
- An event has at most 1,000 solutions, counting withdrawn ones. A new solution passes over a full
  event, and a merge that would overfill one gets 409.
- A withdrawn solution keeps its code, so submitting that code again gets 409 `code_taken`.
- A reinstated solution isn't grouped again, even if another event has since begun beside its own.
- A withdrawn event that's merged away or split is retired, so `status=withdrawn` no longer finds it.
- An event that was saved with two of a network's solutions keeps them until an analyst splits it.
- Merging or splitting a retired event gets 409, and isn't passed on to its current events.
- A merge between two pages of an event's history can add earlier entries, which the later pages
  don't show.
- A list refuses a parameter that has a value and is sent twice.
- A search that gives one filter values under two of its names, as in `minmag=5&min_magnitude=6`,
  gets 400 `bad_request` even if they agree. `field` is the second of them in the order of
  README.md's table. A name with an empty value doesn't count.
- A value with a malformed percent escape, as in `network=c%`, gets 400 with a message about that,
  and not about what the parameter may be.
- Unless it's too large, a request to a route gets the first of these that applies: 401,
  `wrong_role`, `unknown_name`, `unsupported_header`, and then any refusal of its path's values or
  its body. That holds even for a retry under an idempotency key.
- A read ignores `If-Match`, `If-None-Match` and `If-Unmodified-Since`.
- A cursor that the server didn't give isn't refused. It gives a list's first page, or in an event's
  history, perhaps an empty one.
- A search whose `min_longitude` is above its `max_longitude` crosses the date line. An event whose
  preferred solution changes between two pages may be on both or neither. Events with the same time
  are in the order of their preferred solutions' ids.
- A date alone is the midnight that begins it even in `endtime`, so the rest of that day is left out.
- A search's time needs its seconds, with or without a zone, and is read to the microsecond. With a
  time of day, it may be outside the years 0 to 9999, as `+010000-01-01T00:00:00Z` is.
