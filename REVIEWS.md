# Reviews

## 2027-01-06, of aeaaa41
**No bug was found.**

### What was tried
All of it was against the built server.
- **An independent model:** 12,000 random steps of submitting, revising, withdrawing, merging,
  splitting, redrawing and restarting, on the date line and near both poles. Grouping, preferred
  solutions, identifiers, paged histories and 2,806 searches under mixed names all agreed.
- **Odd input:** leap seconds, the years 0 and 9999, offsets, odd numbers and reasons, repeated or
  escaped parameters, and cut or borrowed cursors. Of 29 odd times in `start` and `end`, those that
  the build before the standard names accepted gave the same events.
- **Callers:** every write as a stranger and as each role, repeated keys, and eight callers at once
  who submit one quake, revise one solution, split one event or merge in opposite directions.
- **Storage:** four kills while busy lost none of 3,472 acknowledged solutions, and a server whose
  memory was full restarted with all of its events. A cut or missing journal and a second server
  are refused, a linked folder works, and a write after the folder was replaced got 503.
- **Size:** 100,000 events with 100 searches at once, 1,000 regions of 1,000 corners, and a chain of
  10,000 splits and merges. With 100 such regions for the network of all 100,000 events, a change of
  region took 7 seconds, and so did reading every page of a search.

### For the owner to decide
Each of these was seen, and could hurt a user. README.md or NOTES.md allows the first six.
1. **A revision can hide another network's quake.** `us` reports magnitude 8 off Japan, and `ci`'s
   solution joins it. `ci` then revises its own to magnitude 1 inside its region in California. That
   stays in the event and is now preferred, so `minmag=8` finds nothing. Should a revision that moves
   so far be refused, or shown to an analyst?
2. **So can a foreshock.** `ci` reports magnitude 2 in its region, and `us` reports magnitude 7 there
   15 seconds later. They're grouped, and `minmag=6` finds nothing. Should analysts be able to search
   for events whose solutions disagree?
3. **Paging can miss something without saying so.** A quake whose time was revised between two pages
   was on neither. A history that was read across a merge gave 4 of its 5 entries. A history with
   `cursor=zzz` gives 200 and an empty last page. Should a cursor that the server didn't give get 400?
4. **A search for one day misses that day.** `starttime=2024-03-02&endtime=2024-03-02` doesn't find a
   quake at noon. The ticket asks for this.
5. **A revision that leaves out `stations` sets it to 0,** here from 50, which can change the
   preferred solution. Should it be required?
6. **A false alarm can't be withdrawn once memory is full.** That gets 507. Should it be let through,
   as revoking a token is?
7. **`network=CI` and `network=ci,us` give 200 and no events,** though `network=ci` finds some. No
   network can have those names, but seismologists write codes in capitals. Should they get 400?
8. **A caller gets only 100,000 idempotency keys a day,** which is the server library's default.
   NOTES.md says that there's no quota, and README.md advises sending a key. In an import of 100,050
   solutions with keys, 50 got 429 `too_many`. So did a withdrawal with a key, though one with none
   was saved. Should the limit be raised, or written down?
9. **The limits allow a change that's too slow to save.** With 100 overlapping regions of 1,000
   zigzag corners and rising priorities, merging 1,000 of that network's solutions got 422
   `over_cpu`. So did a revision in such an event. No real catalog is likely to come near this, and
   a split and erasing a region still worked.
