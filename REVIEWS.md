# Reviews
The owner has answered the questions below. 1, 7, 8 and 12 to 14 led to rules that README.md now
gives, and the others call for no change of behavior.

## 2027-01-06, of aeaaa41
**No bug was found.**

### What was tried
All of it was against the built server.
- **An independent model:** 12,000 random steps of submitting, revising, withdrawing, merging,
  splitting, redrawing and restarting, on the date line and near both poles. Grouping, preferred
  solutions, identifiers, paged histories and 2,806 searches under mixed names all agreed.
- **Odd input:** leap seconds, the years 0 and 9999, offsets, odd numbers and reasons, repeated or
  escaped parameters, and cut or borrowed cursors. Of 29 odd times in `start` and `end`, those that
  the build before the standard names accepted gave the same events.
- **Callers:** every write as a stranger and as each role, repeated keys, and eight callers at once
  who submit one quake, revise one solution, split one event or merge in opposite directions.
- **Storage:** four kills while busy lost none of 3,472 acknowledged solutions, and a server whose
  memory was full restarted with all of its events. A cut or missing journal and a second server
  are refused, a linked folder works, and a write after the folder was replaced got 503.
- **Size:** 100,000 events with 100 searches at once, 1,000 regions of 1,000 corners, and a chain of
  10,000 splits and merges. With 100 such regions for the network of all 100,000 events, a change of
  region took 7 seconds, and so did reading every page of a search.

### For the owner to decide
Each of these was seen, and could hurt a user. README.md or NOTES.md allows the first six.
1. **A revision can hide another network's quake.** `us` reports magnitude 8 off Japan, and `ci`'s
   solution joins it. `ci` then revises its own to magnitude 1 inside its region in California. That
   stays in the event and is now preferred, so `minmag=8` finds nothing. Should a revision that moves
   so far be refused, or shown to an analyst?
2. **So can a foreshock.** `ci` reports magnitude 2 in its region, and `us` reports magnitude 7 there
   15 seconds later. They're grouped, and `minmag=6` finds nothing. Should analysts be able to search
   for events whose solutions disagree?
3. **Paging can miss something without saying so.** A quake whose time was revised between two pages
   was on neither. A history that was read across a merge gave 4 of its 5 entries. A history with
   `cursor=zzz` gives 200 and an empty last page. Should a cursor that the server didn't give get 400?
4. **A search for one day misses that day.** `starttime=2024-03-02&endtime=2024-03-02` doesn't find a
   quake at noon. The ticket asks for this.
5. **A revision that leaves out `stations` sets it to 0,** here from 50, which can change the
   preferred solution. Should it be required?
6. **A false alarm can't be withdrawn once memory is full.** That gets 507. Should it be let through,
   as revoking a token is?
7. **`network=CI` and `network=ci,us` give 200 and no events,** though `network=ci` finds some. No
   network can have those names, but seismologists write codes in capitals. Should they get 400?
8. **A caller gets only 100,000 idempotency keys a day,** which is the server library's default.
   NOTES.md says that there's no quota, and README.md advises sending a key. In an import of 100,050
   solutions with keys, 50 got 429 `too_many`. So did a withdrawal with a key, though one with none
   was saved. Should the limit be raised, or written down?
9. **The limits allow a change that's too slow to save.** With 100 overlapping regions of 1,000
   zigzag corners and rising priorities, merging 1,000 of that network's solutions got 422
   `over_cpu`. So did a revision in such an event. No real catalog is likely to come near this, and
   a split and erasing a region still worked.

## 2027-01-06, of 76a04db
**No bug was found.** The code is the same as above, so this review looked where that one didn't.

### What was tried
It was against the built server, except that the clock was moved in scenes, which aren't committed.
- **Every role at once,** for 70 seconds, with 18 kills and shutdowns, and retries under the same
  keys. A model replayed all 164,916 history entries and 247 changes of region, and agreed with each.
  The 63,185 entries that were read meanwhile read the same at the end.
- **The clock set back** between revisions and changes of region, with and without a restart. The
  history stayed whole and in order.
- **Keys and names:** a key sent again under another token, caller or route, or after an
  administrator's token was replaced, and names such as `history`, `admin` and `null`.
- **Requests:** repeated, misspelled and null members, chunked and compressed bodies, and odd paths
  and queries. 3,000 random estimates read back as they were sent, to the microsecond, and each was
  found by a search with its own values as every bound.
- **Outlines:** wedges at a pole, longitudes from 0 to 360, and a box a millionth of a degree wide.
- **Storage:** 100 copies of the data, each with a flipped bit or a missing file, were refused or
  gave the same events and tokens. A limit on file size gave 507 and lost nothing, and so did
  filling memory by changes of region.
- **Size:** 60,000 revisions of one solution, 1,000 drawings of a region of 1,000 corners, and 30,000
  events at one instant were all paged in full. Submitting the last took 164 seconds, about ten
  times as long for each as a revision, but no real catalog has so many at once.

### For the owner to decide
Each of these was seen, and could hurt a user. The numbers go on from the list above.

10. **Two close quakes can be crossed, though both networks report both exactly.** There's a
    magnitude 3, and a magnitude 7 in the same place 14 seconds later. They arrive as `ci`'s 3, `us`'s
    7, `us`'s 3 (10 stations) and `ci`'s 7 (5 stations). Each event gets one solution of each quake,
    so a search lists the 3 twice, and `minmag=6` finds nothing. README.md allows it. Should analysts
    be told when a solution passes over a closer event?
11. **A revoked token's false report stays preferred.** With no authority there, magnitude 1 from
    10^15 `stations` beat magnitude 8 from 400, and still hid it after the token was revoked. An
    administrator and an analyst each got 403 for withdrawing it. NOTES.md allows this. Should one of
    them be able to, and should `stations` have a plausible limit?
12. **Redrawing a region without `priority` sets it to 0.** Moving a border of one that had 500 gave
    its past events to an overlapping network's region of priority 1. README.md warns of this for
    `stations`, but not here. Should it keep its priority?
13. **A retry is only safe for a day,** and README.md doesn't say so. A revision that was sent again
    under its key after 26 hours was saved again, and took magnitude 7 back to 4. After 23 hours it
    wasn't. Should README.md advise `based_on` too?
14. **A guard or a citation in the wrong place is ignored.** A stale `?based_on=1` or `If-Match` on a
    revision gets 200 and is saved. `GET /solutions/ci.a?revision=1` gave revision 13. NOTES.md says
    that those routes ignore their query. Should they refuse it, as lists do?
15. **Undoing a wrong merge doesn't restore the survivor's identifier.** After the split it leads to
    both quakes, even for a paper that cited it before the merge. The duplicate's leads just to its
    own. README.md allows it. Should there be a way to undo a merge?
16. **A reinstatement can list one quake twice,** if another network reported it while the first was
    withdrawn. NOTES.md allows it. Should analysts be told?
17. **Nothing in `GET /tokens` says who revoked a token,** though it says who issued it. Should it?
18. **Events with the same time come in falling order of id** in the default search, and in rising
    order only with `order=oldest`. NOTES.md says just "in the order of" their ids. Should it say so?
