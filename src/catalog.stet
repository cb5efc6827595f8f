// The changes that callers make to the catalog. Each runs inside one change to the store.
import error
import server/saved_state { Tx }
import ./entry { Absorbed, Cited, MergedInto, Reason, SplitFrom, SplitInto }
import ./estimate { Estimate }
import ./grouping
import ./history
import ./state { Event, Members, Revision, Solution, State }

// Stores the calling network's new solution in a nearby event or a new one, and returns its id.
pub fn submit(edit state: State, edit tx: Tx, code: Str, estimate: Estimate) -> Text {
  // Neither part can have a dot, so two networks' ids never collide.
  id = "{tx.user_id}.{code}"
  if state.solutions.has(id) {
    fail error.conflict("you've already used that code, so revise its solution", code: "code_taken")
  }

  nearby = grouping.event_for(state, estimate)
  event = nearby else tx.new_id()
  state.revisions.insert((id, 1), Revision { estimate, received_at: tx.now })
  state.solutions.insert(id, Solution { network: tx.user_id, revision: 1, estimate, event })
  cited = Cited { solution: id, revision: 1 }
  if nearby is none {
    state.events.insert(event, Event { solutions: [id] })
    history.record(edit state, edit tx, event, :created(cited))
  } else {
    joined = event_to_change(edit state, event)
    state.events.put(event, Event { solutions: joined.solutions + [id] })
    history.record(edit state, edit tx, event, :joined(cited))
  }

  id
}

// Adds a revision. With `based_on`, it's refused unless that revision is still the latest, so that
// a delayed request can't undo a newer one.
pub fn revise(edit state: State, edit tx: Tx, id: Str, estimate: Estimate, based_on: Int?) {
  solution = error.found(state.solutions.get(id))
  if solution.network != tx.user_id {
    fail error.forbidden("that solution is another network's", code: "not_your_solution")
  }

  if based_on is some(number) and number != solution.revision {
    fail error.conflict("that isn't the latest revision", code: "stale_revision")
  }

  history.settle(edit state, solution.event)
  revision = solution.revision + 1
  state.revisions.insert((id, revision), Revision { estimate, received_at: tx.now })
  state.solutions.put(id, Solution { ..solution, revision, estimate })
  history.record(edit state, edit tx, solution.event, :revised(Cited { solution: id, revision }))
}

// A retired identifier isn't followed here. The analyst judged an event that's gone, so they have
// to look again.
fn event_to_change(edit state: State, id: Str) -> Event {
  event = state.events.get(id) else fail error.not_found("no event has that identifier")
  if event.status is not :current {
    fail error.conflict("an event has already been merged or split", code: "event_retired")
  }

  history.settle(edit state, id)
  event
}

fn move_solutions(edit state: State, ids: [Text], event: Str) {
  for id in ids {
    state.solutions.put(id, Solution { ..state.solution(id), event })
  }
}

// Moves the duplicates' solutions to the survivor, which keeps its identifier, and retires them.
pub fn merge(edit state: State, edit tx: Tx, survivor: Str, duplicates: [Text], reason: Reason) {
  if duplicates.has(survivor) or Set.of(duplicates).size < duplicates.size {
    fail error.bad_request("an event is named twice", code: "repeated_event")
  }

  var members = event_to_change(edit state, survivor).solutions
  for id in duplicates {
    duplicate = event_to_change(edit state, id)
    members = Members.of(members + duplicate.solutions)
      else fail error.conflict("the event would have too many solutions", code: "event_too_large")
    move_solutions(edit state, duplicate.solutions, survivor)
    state.events.put(id, Event { ..duplicate, status: :merged })
    history.record(edit state, edit tx, id, :merged_into(MergedInto { survivor, reason }))
  }

  state.events.put(survivor, Event { solutions: members })
  history.record(edit state, edit tx, survivor, :absorbed(Absorbed { duplicates, reason }))
}

// Retires the event, and makes a new one of each part. No part keeps the identifier, since a paper
// that cites it may mean any of them.
pub fn split(edit state: State, edit tx: Tx, id: Str, parts: [Members], reason: Reason) {
  event = event_to_change(edit state, id)

  // This also catches a solution that arrived after the analyst looked.
  if parts.flat_map(part => part).sorted() != event.solutions.sorted() {
    fail error.conflict(
      "the parts must list each of the event's solutions exactly once",
      code: "parts_mismatch",
    )
  }

  part_ids = parts.map(_ => tx.new_id())
  state.events.put(id, Event { ..event, status: :split })
  history.record(edit state, edit tx, id, :split_into(SplitInto { parts: part_ids, reason }))
  for i, solutions in parts {
    state.events.insert(part_ids[i], Event { solutions })
    move_solutions(edit state, solutions, part_ids[i])
    origin = SplitFrom { source: id, solutions, reason }
    history.record(edit state, edit tx, part_ids[i], :split_from(origin))
  }
}
