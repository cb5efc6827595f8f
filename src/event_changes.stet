// An analyst's merges and splits. Each runs inside one change to the store, which discards its
// edits if it fails.
import error
import server/saved_state { Tx }
import ./entry { Absorbed, MergedInto, Reason, SplitFrom, SplitInto }
import ./history
import ./state { max_event_size, Event, Members, Solution, State, Status }

// A retired identifier isn't followed here. The analyst judged an event that's gone, so they have
// to look again.
pub fn unretired_event(state: State, id: Str) -> Event {
  event = state.events.get(id) else fail error.not_found("no event has that identifier")
  if event.status is not :current {
    fail error.conflict("an event has already been merged or split", code: "event_retired")
  }

  event
}

fn move_solutions(edit state: State, ids: [Text], event: Str) {
  claim every id: Text {
    state.home(id) == if ids.has(id) { some(event) } else { (old state).home(id) }
  }

  for id in ids {
    state.solutions.put(id, Solution { ..state.solution(id), event })
  }
}

// Moves the duplicates' solutions to the survivor, which keeps its identifier, and retires them.
pub fn merge(edit state: State, edit tx: Tx, survivor: Str, duplicates: [Text], reason: Reason) {
  claim if succeeds and (old state).is_valid() { state.is_valid() }
  claim if succeeds { state.is_unretired(survivor) }
  claim if succeeds {
    every id in duplicates {
      not state.is_unretired(id) and is_retired_as(old state, state, id, :merged)
    }
  }

  // A fair merge is never refused.
  claim if can_merge(old state, survivor, duplicates) { succeeds }

  // The duplicates' solutions go to the survivor, and no others move.
  claim if succeeds and (old state).is_valid() { has_moved(old state, state, duplicates, survivor) }
  claim if succeeds {
    every other: Text {
      other == survivor
        or duplicates.has(other)
        or state.events.row(other) == (old state).events.row(other)
    }
  }

  claim if succeeds {
    history.is_recorded(old state, state, survivor, :absorbed(Absorbed { duplicates, reason }))
  }

  if duplicates.has(survivor) or Set.of(duplicates).size < duplicates.size {
    fail error.bad_request("an event is named twice", code: "repeated_event")
  }

  var members = unretired_event(state, survivor).solutions
  history.settle(edit state, survivor)
  for at, id in duplicates {
    invariant state.is_unretired(survivor)
    invariant history.has_only_grown(old state, state)
    invariant members.size == size_of(old state, survivor) + total_size(old state, duplicates[..at])
    invariant every earlier in duplicates[..at] { not state.is_unretired(earlier) }
    invariant every earlier in duplicates[..at] {
      is_retired_as(old state, state, earlier, :merged)
    }

    invariant every other: Text {
      duplicates[..at].has(other) or state.events.row(other) == (old state).events.row(other)
    }

    invariant if (old state).is_valid() { is_valid_but_for(state, survivor, members) }
    invariant if (old state).is_valid() { has_moved(old state, state, duplicates[..at], survivor) }

    duplicate = unretired_event(state, id)
    history.settle(edit state, id)
    members = Members.of(members + duplicate.solutions)
      else fail error.conflict("the event would have too many solutions", code: "event_too_large")
    move_solutions(edit state, duplicate.solutions, survivor)
    state.events.put(id, Event { ..duplicate, status: :merged })
    history.record(edit state, edit tx, id, :merged_into(MergedInto { survivor, reason }))
  }

  state.events.put(survivor, Event { solutions: members })
  history.record(edit state, edit tx, survivor, :absorbed(Absorbed { duplicates, reason }))
}

spec fn size_of(state: State, event: Text) -> Int {
  if state.events.row(event) is some(row) { row.solutions.size } else { 0 }
}

spec fn total_size(state: State, events: [Text]) -> Int { events.sum(id => size_of(state, id)) }

// Whether these are different unretired events, whose solutions would fit in one.
spec fn can_merge(state: State, survivor: Text, duplicates: [Text]) -> Bool {
  state.is_unretired(survivor)
    and (every id in duplicates { id != survivor and state.is_unretired(id) })
    and (every j in 0..duplicates.size {
      every i in 0..j { duplicates[i] != duplicates[j] }
    })
    and size_of(state, survivor) + total_size(state, duplicates) <= max_event_size
}

// Whether the event wasn't retired, and now has this status and the same list of solutions.
spec fn is_retired_as(before: State, after: State, id: Text, status: Status) -> Bool {
  before.events.row(id) is some(was)
    and was.status is :current
    and after.events.row(id) is some(now)
    and now.status == status
    and now.solutions == was.solutions
}

// Whether the solutions of these events are now in `target`, and every other is where it was.
spec fn has_moved(before: State, after: State, sources: [Text], target: Text) -> Bool {
  every solution: Text {
    was = before.home(solution)
    after.home(solution)
      == if was is some(event) and sources.has(event) { some(target) } else { was }
  }
}

// The state partway through a merge, when the survivor's new list hasn't been saved yet.
spec fn is_valid_but_for(state: State, survivor: Text, members: [Text]) -> Bool {
  every event: Text, solution: Text {
    is_listed = if event == survivor { members.has(solution) } else { state.lists(event, solution) }
    (state.home(solution) == event) == (state.is_unretired(event) and is_listed)
      and (not is_listed or state.home(solution) is not none)
  }
}

fn parts_mismatch() -> error.Error {
  error.conflict(
    "the parts must list each of the event's solutions exactly once",
    code: "parts_mismatch",
  )
}

// Retires the event, and makes a new one of each part. No part keeps the identifier, since a paper
// that cites it may mean any of them.
pub fn split(edit state: State, edit tx: Tx, id: Str, parts: [Members], reason: Reason) {
  claim if succeeds and (old state).is_valid() { state.is_valid() }
  claim if succeeds {
    not state.is_unretired(id) and is_retired_as(old state, state, id, :split)
  }

  // A fair split is never refused.
  claim if (old state).is_valid() and can_split(old state, id, parts) { succeeds }

  // Each part becomes a new event, which has just that part's solutions.
  claim if succeeds {
    every part in parts { is_new_event(old state, state, part) }
  }

  // No other event changes, and no other solution moves.
  claim if succeeds { leaves_others_alone(old state, state, id) }

  // The history names every part's event, in order, and each of those says where it came from.
  claim if succeeds {
    any told: SplitInto {
      history.has_gained(old state, state, id, :split_into(told))
        and told.reason == reason
        and told.parts.size == parts.size
        and every i, part in parts {
          is_told_part(old state, state, told.parts[i], id, part, reason)
        }
    }
  }

  event = unretired_event(state, id)
  history.settle(edit state, id)
  if parts.sum(part => part.size) != event.solutions.size { fail parts_mismatch() }

  part_ids = parts.map(_ => tx.new_id())
  state.events.put(id, Event { ..event, status: :split })
  history.record(edit state, edit tx, id, :split_into(SplitInto { parts: part_ids, reason }))
  spec retired = state
  for i, solutions in parts {
    invariant state.events.row(id) == Event { ..event, status: :split }
    invariant if (old state).is_valid() { is_valid_while_leaving(state, id) }
    invariant every part in parts[..i] { is_new_event(old state, state, part) }
    invariant leaves_others_alone(old state, state, id)
    invariant history.has_only_grown(old state, state)
    invariant every change: Text {
      state.history.row((id, change)) == retired.history.row((id, change))
    }

    invariant every j in 0..i {
      is_told_part(old state, state, part_ids[j], id, parts[j], reason)
    }

    invariant every solution: Text {
      state.home(solution) == (old state).home(solution)
        or any part in parts[..i] { part.has(solution) }
    }

    // Each solution has to be the event's, and not taken by an earlier part.
    if solutions.any(member => state.solutions.get(member)?.event != id) { fail parts_mismatch() }
    state.events.insert(part_ids[i], Event { solutions })
    move_solutions(edit state, solutions, part_ids[i])
    origin = SplitFrom { source: id, solutions, reason }
    history.record(edit state, edit tx, part_ids[i], :split_from(origin))
  }

  if event.solutions.any(member => state.solution(member).event == id) { fail parts_mismatch() }
  prove history.has_gained(old state, state, id, :split_into(SplitInto { parts: part_ids, reason }))
}

// Whether the event isn't retired, and the parts list each of its solutions once, and no others.
spec fn can_split(state: State, id: Text, parts: [Members]) -> Bool {
  state.is_unretired(id)
    and parts.sum(part => part.size) == size_of(state, id)
    and (every solution: Text {
      state.lists(id, solution) == any part in parts { part.has(solution) }
    })
    and every j in 0..parts.size {
      every i in 0..j {
        every solution in parts[i] { not parts[j].has(solution) }
      }
    }
}

// Whether these solutions are now in an unretired event that didn't exist before, and has no
// others.
spec fn is_new_event(before: State, after: State, part: [Text]) -> Bool {
  part.first() is some(first)
    and after.home(first) is some(id)
    and before.events.row(id) is none
    and after.events.row(id) is some(event)
    and event.status is :current
    and event.solutions == part
    and every solution in part { after.home(solution) == id }
}

// Whether the event has just these solutions, and has gained the entry that says they left
// `source`.
spec fn is_told_part(
  before: State,
  after: State,
  event: Text,
  source: Text,
  solutions: Members,
  reason: Reason,
) -> Bool {
  after.events.row(event)?.solutions == solutions
    and history.has_gained(before, after, event, :split_from(SplitFrom {
      source,
      solutions,
      reason,
    }))
}

// Whether the events that existed, and their solutions, are as they were, apart from this one's.
spec fn leaves_others_alone(before: State, after: State, id: Text) -> Bool {
  (every other: Text {
    other == id
      or before.events.row(other) is none
      or after.events.row(other) == before.events.row(other)
  })
    and every solution: Text {
      before.home(solution) == id or after.home(solution) == before.home(solution)
    }
}

// The state partway through a split, when some solutions still name the retired event.
spec fn is_valid_while_leaving(state: State, retired: Text) -> Bool {
  every event: Text, solution: Text {
    is_listed = state.lists(event, solution)
    is_home = state.home(solution) == event
    (not is_listed or state.home(solution) is not none)
      and if event == retired {
        is_listed or not is_home
      } else {
        is_home == (state.is_unretired(event) and is_listed)
      }
  }
}
