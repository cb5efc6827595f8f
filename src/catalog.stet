// The changes that callers make to the catalog. Each runs inside one change to the store, which
// discards its edits if it fails.
import error
import server/saved_state { Tx }
import ./entry { Absorbed, Action, Cited, Explained, MergedInto, Reason, SplitFrom, SplitInto }
import ./estimate { Estimate }
import ./grouping { is_near_another }
import ./history
import ./state { max_event_size, Event, Members, Notice, Revision, Solution, State, Status }

// Stores the calling network's new solution in a nearby event or a new one, and returns its id.
pub fn submit(edit state: State, edit tx: Tx, code: Str, estimate: Estimate) -> Text {
  claim if succeeds and (old state).is_valid() { state.is_valid() }

  // Only a code that the network has already used is refused.
  claim if (old state).is_valid() {
    fails == (old state).solutions.has("{old tx.user_id}.{code}")
  }

  claim if succeeds {
    state.solutions.row(result) is some(saved)
      and saved.estimate == estimate
      and saved.network == old tx.user_id
      and saved.revision == 1
      and not saved.is_withdrawn
  }

  claim if succeeds {
    adds_revision(old state, state, result, 1, estimate, none, old tx.now)
  }

  claim if succeeds {
    state.solutions.differs_only_at((old state).solutions, result)
  }

  claim if succeeds {
    state.home(result) is some(event) and state.events.differs_only_at((old state).events, event)
  }

  // Two codes from one network are two quakes, so neither can hide the other.
  claim if succeeds and (old state).is_valid() {
    every other: Text {
      if other != result
          and state.stands(other)
          and state.solutions.row(other)?.network == old tx.user_id {
        state.home(other) != state.home(result)
      }
    }
  }

  // A false alarm's identifier is never given to a new quake.
  claim if succeeds and (old state).is_valid() {
    state.home(result) is some(event)
      and ((old state).events.row(event) is none or (old state).has_standing(event))
  }

  claim if succeeds {
    cited = Cited { solution: result, revision: 1 }
    state.home(result) is some(event)
      and if (old state).events.row(event) is none {
        history.is_recorded(old state, state, event, :created(cited))
      } else {
        history.is_recorded(old state, state, event, :joined(cited))
      }
  }

  // Neither part can have a dot, so two networks' ids never collide.
  id = "{tx.user_id}.{code}"
  if state.solutions.has(id) {
    fail error.conflict("you've already used that code, so revise its solution", code: "code_taken")
  }

  nearby = grouping.event_for(state, tx.user_id, estimate)
  event = nearby else tx.new_id()
  state.revisions.insert((id, 1), Revision { estimate, received_at: tx.now })
  state.solutions.insert(id, Solution { network: tx.user_id, revision: 1, estimate, event })
  cited = Cited { solution: id, revision: 1 }
  if nearby is none {
    state.events.insert(event, Event { solutions: [id] })
    history.record(edit state, edit tx, event, :created(cited))
  } else {
    joined = event_to_change(edit state, event)
    state.events.put(event, Event { solutions: joined.solutions + [id] })
    history.record(edit state, edit tx, event, :joined(cited))
  }

  id
}

// Adds a revision with a new estimate.
pub fn revise(edit state: State, edit tx: Tx, id: Str, estimate: Estimate, based_on: Int?) {
  claim if succeeds and (old state).is_valid() { state.is_valid() }

  // A network can revise its own standing solution, unless that would take it away from the rest of
  // its event. Nobody else can.
  claim succeeds
    == ((old state).solutions.row(id) is some(was)
      and was.network == old tx.user_id
      and not was.is_withdrawn
      and (based_on is none or based_on == was.revision)
      and if is_near_another(old state, id, was.estimate) {
        is_near_another(old state, id, estimate)
      })

  // It adds one revision, and the solution stays in its event.
  claim if succeeds {
    (old state).solutions.row(id) is some(was)
      and state.solutions.row(id) is some(saved)
      and saved.estimate == estimate
      and saved.revision == was.revision + 1
      and saved.event == was.event
      and not saved.is_withdrawn
      and adds_revision(old state, state, id, saved.revision, estimate, none, old tx.now)
  }

  claim if succeeds { state.solutions.differs_only_at((old state).solutions, id) }
  claim identical(state.events, (old state).events)
  claim if succeeds {
    state.solutions.row(id) is some(saved)
      and history.is_recorded(old state, state, saved.event, :revised(Cited {
        solution: id,
        revision: saved.revision,
      }))
  }

  solution = solution_to_change(edit state, tx.user_id, id, based_on)
  if solution.is_withdrawn { fail solution_withdrawn() }
  if is_near_another(state, id, solution.estimate) and not is_near_another(state, id, estimate) {
    fail error.conflict(
      "that would leave the solution over 1,000 km or 10 minutes from each other standing one in its event. If it's another quake, withdraw it and submit a new code",
      code: "too_far",
    )
  }

  revision = solution.revision + 1
  state.revisions.insert((id, revision), Revision { estimate, received_at: tx.now })
  state.solutions.put(id, Solution { ..solution, revision, estimate })
  history.record(edit state, edit tx, solution.event, :revised(Cited { solution: id, revision }))
}

// Withdraws or reinstates a solution, by a revision that repeats its estimate.
pub fn give_notice(edit state: State, edit tx: Tx, id: Str, notice: Notice, based_on: Int?) {
  claim if succeeds and (old state).is_valid() { state.is_valid() }

  // A network can always withdraw its own standing solution. It can reinstate a withdrawn one
  // unless another of its own stands in that event.
  claim if (old state).is_valid() {
    succeeds
      == ((old state).solutions.row(id) is some(was)
        and was.network == old tx.user_id
        and (based_on is none or based_on == was.revision)
        and was.is_withdrawn != notice.is_withdrawn
        and (notice.is_withdrawn or not stands_in(old state, was.event, was.network)))
  }

  // It adds one revision, and the solution keeps its estimate and its event.
  claim if succeeds {
    (old state).solutions.row(id) is some(was)
      and state.solutions.row(id) is some(saved)
      and saved.is_withdrawn == notice.is_withdrawn
      and saved.estimate == was.estimate
      and saved.revision == was.revision + 1
      and saved.event == was.event
      and adds_revision(old state, state, id, saved.revision, was.estimate, notice, old tx.now)
  }

  // A reinstated solution never hides another of its network's, or is hidden by one.
  claim if succeeds and (old state).is_valid() and state.stands(id) {
    every other: Text {
      if other != id and state.stands(other) and state.home(other) == state.home(id) {
        state.solutions.row(other)?.network != old tx.user_id
      }
    }
  }

  claim if succeeds { state.solutions.differs_only_at((old state).solutions, id) }
  claim identical(state.events, (old state).events)
  claim if succeeds and state.solutions.row(id) is some(saved) {
    told = Explained { solution: id, revision: saved.revision, reason: notice.reason }
    if notice.is_withdrawn {
      history.is_recorded(old state, state, saved.event, :withdrawn(told))
    } else {
      history.is_recorded(old state, state, saved.event, :reinstated(told))
    }
  }

  Notice { is_withdrawn, reason } = notice
  solution = solution_to_change(edit state, tx.user_id, id, based_on)
  if is_withdrawn {
    if solution.is_withdrawn { fail solution_withdrawn() }
  } else if not solution.is_withdrawn {
    fail error.conflict("that solution isn't withdrawn", code: "not_withdrawn")
  } else if state.has_standing_from(state.event(solution.event), solution.network) {
    fail error.conflict(
      "its event has another of your solutions standing",
      code: "network_already_in_event",
    )
  }

  revision = solution.revision + 1
  added = Revision { estimate: solution.estimate, received_at: tx.now, notice }
  state.revisions.insert((id, revision), added)
  state.solutions.put(id, Solution { ..solution, revision, is_withdrawn })
  told = Explained { solution: id, revision, reason }
  action: Action = if is_withdrawn { :withdrawn(told) } else { :reinstated(told) }
  history.record(edit state, edit tx, solution.event, action)
}

spec fn stands_in(state: State, event: Text, network: Text) -> Bool {
  any id: Text {
    state.lists(event, id) and state.stands(id) and state.solutions.row(id)?.network == network
  }
}

fn solution_withdrawn() -> error.Error {
  error.conflict("that solution is withdrawn", code: "solution_withdrawn")
}

// With `based_on`, the change is refused unless that revision is still the latest, so that a
// delayed request can't undo a newer one.
fn solution_to_change(edit state: State, network: Str, id: Str, based_on: Int?) -> Solution {
  solution = error.found(state.solutions.get(id))
  if solution.network != network {
    fail error.forbidden("that solution is another network's", code: "not_your_solution")
  }

  if based_on is some(number) and number != solution.revision {
    fail error.conflict("that isn't the latest revision", code: "stale_revision")
  }

  history.settle(edit state, solution.event)
  solution
}

// Whether this revision is new, and is the only difference between the two states' revisions.
spec fn adds_revision(
  before: State,
  after: State,
  id: Text,
  number: Int,
  estimate: Estimate,
  notice: Notice?,
  at: Moment,
) -> Bool {
  before.revisions.row((id, number)) is none
    and after.revisions.row((id, number)) is some(added)
    and added.estimate == estimate
    and added.notice == notice
    and added.received_at == at
    and after.revisions.differs_only_at(before.revisions, (id, number))
}

// A retired identifier isn't followed here. The analyst judged an event that's gone, so they have
// to look again.
fn event_to_change(edit state: State, id: Str) -> Event {
  event = state.events.get(id) else fail error.not_found("no event has that identifier")
  if event.status is not :current {
    fail error.conflict("an event has already been merged or split", code: "event_retired")
  }

  history.settle(edit state, id)
  event
}

fn move_solutions(edit state: State, ids: [Text], event: Str) {
  claim every id: Text {
    state.home(id) == if ids.has(id) { some(event) } else { (old state).home(id) }
  }

  for id in ids {
    state.solutions.put(id, Solution { ..state.solution(id), event })
  }
}

// Moves the duplicates' solutions to the survivor, which keeps its identifier, and retires them.
pub fn merge(edit state: State, edit tx: Tx, survivor: Str, duplicates: [Text], reason: Reason) {
  claim if succeeds and (old state).is_valid() { state.is_valid() }
  claim if succeeds { state.is_current(survivor) }
  claim if succeeds {
    every id in duplicates {
      not state.is_current(id) and is_retired_as(old state, state, id, :merged)
    }
  }

  // A fair merge is never refused.
  claim if can_merge(old state, survivor, duplicates) { succeeds }

  // The duplicates' solutions go to the survivor, and no others move.
  claim if succeeds and (old state).is_valid() { has_moved(old state, state, duplicates, survivor) }
  claim if succeeds {
    every other: Text {
      other == survivor
        or duplicates.has(other)
        or state.events.row(other) == (old state).events.row(other)
    }
  }

  claim if succeeds {
    history.is_recorded(old state, state, survivor, :absorbed(Absorbed { duplicates, reason }))
  }

  if duplicates.has(survivor) or Set.of(duplicates).size < duplicates.size {
    fail error.bad_request("an event is named twice", code: "repeated_event")
  }

  var members = event_to_change(edit state, survivor).solutions
  for at, id in duplicates {
    invariant state.is_current(survivor)
    invariant history.has_only_grown(old state, state)
    invariant members.size == size_of(old state, survivor) + total_size(old state, duplicates[..at])
    invariant every earlier in duplicates[..at] { not state.is_current(earlier) }
    invariant every earlier in duplicates[..at] {
      is_retired_as(old state, state, earlier, :merged)
    }

    invariant every other: Text {
      duplicates[..at].has(other) or state.events.row(other) == (old state).events.row(other)
    }

    invariant if (old state).is_valid() { is_valid_but_for(state, survivor, members) }
    invariant if (old state).is_valid() { has_moved(old state, state, duplicates[..at], survivor) }

    duplicate = event_to_change(edit state, id)
    members = Members.of(members + duplicate.solutions)
      else fail error.conflict("the event would have too many solutions", code: "event_too_large")
    move_solutions(edit state, duplicate.solutions, survivor)
    state.events.put(id, Event { ..duplicate, status: :merged })
    history.record(edit state, edit tx, id, :merged_into(MergedInto { survivor, reason }))
  }

  state.events.put(survivor, Event { solutions: members })
  history.record(edit state, edit tx, survivor, :absorbed(Absorbed { duplicates, reason }))
}

spec fn size_of(state: State, event: Text) -> Int {
  if state.events.row(event) is some(row) { row.solutions.size } else { 0 }
}

spec fn total_size(state: State, events: [Text]) -> Int { events.sum(id => size_of(state, id)) }

// Whether these are different current events, whose solutions would fit in one.
spec fn can_merge(state: State, survivor: Text, duplicates: [Text]) -> Bool {
  state.is_current(survivor)
    and (every id in duplicates { id != survivor and state.is_current(id) })
    and (every j in 0..duplicates.size {
      every i in 0..j { duplicates[i] != duplicates[j] }
    })
    and size_of(state, survivor) + total_size(state, duplicates) <= max_event_size
}

// Whether the event was current, and now has this status and the same list of solutions.
spec fn is_retired_as(before: State, after: State, id: Text, status: Status) -> Bool {
  before.events.row(id) is some(was)
    and was.status is :current
    and after.events.row(id) is some(now)
    and now.status == status
    and now.solutions == was.solutions
}

// Whether the solutions of these events are now in `target`, and every other is where it was.
spec fn has_moved(before: State, after: State, sources: [Text], target: Text) -> Bool {
  every solution: Text {
    was = before.home(solution)
    after.home(solution)
      == if was is some(event) and sources.has(event) { some(target) } else { was }
  }
}

// The state partway through a merge, when the survivor's new list hasn't been saved yet.
spec fn is_valid_but_for(state: State, survivor: Text, members: [Text]) -> Bool {
  every event: Text, solution: Text {
    is_listed = if event == survivor { members.has(solution) } else { state.lists(event, solution) }
    (state.home(solution) == event) == (state.is_current(event) and is_listed)
      and (not is_listed or state.home(solution) is not none)
  }
}

fn parts_mismatch() -> error.Error {
  error.conflict(
    "the parts must list each of the event's solutions exactly once",
    code: "parts_mismatch",
  )
}

// Retires the event, and makes a new one of each part. No part keeps the identifier, since a paper
// that cites it may mean any of them.
pub fn split(edit state: State, edit tx: Tx, id: Str, parts: [Members], reason: Reason) {
  claim if succeeds and (old state).is_valid() { state.is_valid() }
  claim if succeeds {
    not state.is_current(id) and is_retired_as(old state, state, id, :split)
  }

  // A fair split is never refused.
  claim if (old state).is_valid() and can_split(old state, id, parts) { succeeds }

  // Each part becomes a new event, which has just that part's solutions.
  claim if succeeds {
    every part in parts { is_new_event(old state, state, part) }
  }

  // No other event changes, and no other solution moves.
  claim if succeeds { leaves_others_alone(old state, state, id) }

  // The history names every part's event, in order, and each of those says where it came from.
  claim if succeeds {
    any told: SplitInto {
      history.has_gained(old state, state, id, :split_into(told))
        and told.reason == reason
        and told.parts.size == parts.size
        and every i, part in parts {
          is_told_part(old state, state, told.parts[i], id, part, reason)
        }
    }
  }

  event = event_to_change(edit state, id)
  if parts.sum(part => part.size) != event.solutions.size { fail parts_mismatch() }

  part_ids = parts.map(_ => tx.new_id())
  state.events.put(id, Event { ..event, status: :split })
  history.record(edit state, edit tx, id, :split_into(SplitInto { parts: part_ids, reason }))
  spec retired = state
  for i, solutions in parts {
    invariant state.events.row(id) == Event { ..event, status: :split }
    invariant if (old state).is_valid() { is_valid_while_leaving(state, id) }
    invariant every part in parts[..i] { is_new_event(old state, state, part) }
    invariant leaves_others_alone(old state, state, id)
    invariant history.has_only_grown(old state, state)
    invariant every change: Text {
      state.history.row((id, change)) == retired.history.row((id, change))
    }

    invariant every j in 0..i {
      is_told_part(old state, state, part_ids[j], id, parts[j], reason)
    }

    invariant every solution: Text {
      state.home(solution) == (old state).home(solution)
        or any part in parts[..i] { part.has(solution) }
    }

    // Each solution has to be the event's, and not taken by an earlier part.
    if solutions.any(member => state.solutions.get(member)?.event != id) { fail parts_mismatch() }
    state.events.insert(part_ids[i], Event { solutions })
    move_solutions(edit state, solutions, part_ids[i])
    origin = SplitFrom { source: id, solutions, reason }
    history.record(edit state, edit tx, part_ids[i], :split_from(origin))
  }

  if event.solutions.any(member => state.solution(member).event == id) { fail parts_mismatch() }
  prove history.has_gained(old state, state, id, :split_into(SplitInto { parts: part_ids, reason }))
}

// Whether the event is current, and the parts list each of its solutions once, and no others.
spec fn can_split(state: State, id: Text, parts: [Members]) -> Bool {
  state.is_current(id)
    and parts.sum(part => part.size) == size_of(state, id)
    and (every solution: Text {
      state.lists(id, solution) == any part in parts { part.has(solution) }
    })
    and every j in 0..parts.size {
      every i in 0..j {
        every solution in parts[i] { not parts[j].has(solution) }
      }
    }
}

// Whether these solutions are now in a current event that didn't exist before, and has no others.
spec fn is_new_event(before: State, after: State, part: [Text]) -> Bool {
  part.first() is some(first)
    and after.home(first) is some(id)
    and before.events.row(id) is none
    and after.events.row(id) is some(event)
    and event.status is :current
    and event.solutions == part
    and every solution in part { after.home(solution) == id }
}

// Whether the event has just these solutions, and has gained the entry that says they left
// `source`.
spec fn is_told_part(
  before: State,
  after: State,
  event: Text,
  source: Text,
  solutions: Members,
  reason: Reason,
) -> Bool {
  after.events.row(event)?.solutions == solutions
    and history.has_gained(before, after, event, :split_from(SplitFrom {
      source,
      solutions,
      reason,
    }))
}

// Whether the events that existed, and their solutions, are as they were, apart from this one's.
spec fn leaves_others_alone(before: State, after: State, id: Text) -> Bool {
  (every other: Text {
    other == id
      or before.events.row(other) is none
      or after.events.row(other) == before.events.row(other)
  })
    and every solution: Text {
      before.home(solution) == id or after.home(solution) == before.home(solution)
    }
}

// The state partway through a split, when some solutions still name the retired event.
spec fn is_valid_while_leaving(state: State, retired: Text) -> Bool {
  every event: Text, solution: Text {
    is_listed = state.lists(event, solution)
    is_home = state.home(solution) == event
    (not is_listed or state.home(solution) is not none)
      and if event == retired {
        is_listed or not is_home
      } else {
        is_home == (state.is_current(event) and is_listed)
      }
  }
}
