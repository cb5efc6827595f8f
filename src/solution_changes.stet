// A network's changes to its solutions. Each runs inside one change to the store, which discards
// its edits if it fails.
import error
import server/saved_state { Tx }
import ./entry { Action, Cited, Explained }
import ./estimate { Estimate }
import ./event_changes { unretired_event }
import ./grouping { is_near_another }
import ./history
import ./state { Event, Notice, Revision, Solution, State }

// Stores the calling network's new solution in the event that it joins or a new one, and returns
// its id.
pub fn submit(edit state: State, edit tx: Tx, code: Str, estimate: Estimate) -> Text {
  claim if succeeds and (old state).is_valid() { state.is_valid() }

  // Only a code that the network has already used is refused.
  claim if (old state).is_valid() {
    fails == (old state).solutions.has("{old tx.user_id}.{code}")
  }

  claim if succeeds {
    state.solutions.row(result) is some(saved)
      and saved.estimate == estimate
      and saved.network == old tx.user_id
      and saved.revision == 1
      and not saved.is_withdrawn
  }

  claim if succeeds {
    adds_revision(old state, state, result, 1, estimate, none, old tx.now)
  }

  claim if succeeds {
    state.solutions.differs_only_at((old state).solutions, result)
  }

  claim if succeeds {
    state.home(result) is some(event) and state.events.differs_only_at((old state).events, event)
  }

  // Two codes from one network are two quakes, so neither can hide the other.
  claim if succeeds and (old state).is_valid() {
    every other: Text {
      if other != result
          and state.stands(other)
          and state.solutions.row(other)?.network == old tx.user_id {
        state.home(other) != state.home(result)
      }
    }
  }

  // A false alarm's identifier is never given to a new quake.
  claim if succeeds and (old state).is_valid() {
    state.home(result) is some(event)
      and ((old state).events.row(event) is none or (old state).has_standing(event))
  }

  claim if succeeds {
    cited = Cited { solution: result, revision: 1 }
    state.home(result) is some(event)
      and if (old state).events.row(event) is none {
        history.is_recorded(old state, state, event, :created(cited))
      } else {
        history.is_recorded(old state, state, event, :joined(cited))
      }
  }

  // Neither part can have a dot, so two networks' ids never collide.
  id = "{tx.user_id}.{code}"
  if state.solutions.has(id) {
    fail error.conflict("you've already used that code, so revise its solution", code: "code_taken")
  }

  to_join = grouping.event_for(state, tx.user_id, estimate)
  event = to_join else tx.new_id()
  state.revisions.insert((id, 1), Revision { estimate, received_at: tx.now })
  state.solutions.insert(id, Solution { network: tx.user_id, revision: 1, estimate, event })
  cited = Cited { solution: id, revision: 1 }
  if to_join is none {
    state.events.insert(event, Event { solutions: [id] })
    history.record(edit state, edit tx, event, :created(cited))
  } else {
    joined = unretired_event(state, event)
    history.settle(edit state, event)
    state.events.put(event, Event { solutions: joined.solutions + [id] })
    history.record(edit state, edit tx, event, :joined(cited))
  }

  id
}

// Adds a revision with a new estimate.
pub fn revise(edit state: State, edit tx: Tx, id: Str, estimate: Estimate, based_on: Int?) {
  claim if succeeds and (old state).is_valid() { state.is_valid() }

  // A network can revise its own standing solution, unless that would take it away from the rest of
  // its event. Nobody else can.
  claim succeeds
    == ((old state).solutions.row(id) is some(was)
      and was.network == old tx.user_id
      and not was.is_withdrawn
      and (based_on is none or based_on == was.revision)
      and if is_near_another(old state, id, was.estimate) {
        is_near_another(old state, id, estimate)
      })

  // It adds one revision, and the solution stays in its event.
  claim if succeeds {
    (old state).solutions.row(id) is some(was)
      and state.solutions.row(id) is some(saved)
      and saved.estimate == estimate
      and saved.revision == was.revision + 1
      and saved.event == was.event
      and not saved.is_withdrawn
      and adds_revision(old state, state, id, saved.revision, estimate, none, old tx.now)
  }

  claim if succeeds { state.solutions.differs_only_at((old state).solutions, id) }
  claim identical(state.events, (old state).events)
  claim if succeeds {
    state.solutions.row(id) is some(saved)
      and history.is_recorded(old state, state, saved.event, :revised(Cited {
        solution: id,
        revision: saved.revision,
      }))
  }

  solution = own_solution(state, tx.user_id, id, based_on)
  if solution.is_withdrawn { fail solution_withdrawn() }
  if is_near_another(state, id, solution.estimate) and not is_near_another(state, id, estimate) {
    fail error.conflict(
      "that would leave the solution over 1,000 km or 10 minutes from each other standing one in its event. If it's another quake, withdraw it and submit a new code",
      code: "too_far",
    )
  }

  add_revision(edit state, edit tx, id, solution, estimate, none)
}

// Withdraws or reinstates a solution, by a revision that repeats its estimate.
pub fn give_notice(edit state: State, edit tx: Tx, id: Str, notice: Notice, based_on: Int?) {
  claim if succeeds and (old state).is_valid() { state.is_valid() }

  // A network can always withdraw its own standing solution. It can reinstate a withdrawn one
  // unless another of its own stands in that event.
  claim if (old state).is_valid() {
    succeeds
      == ((old state).solutions.row(id) is some(was)
        and was.network == old tx.user_id
        and (based_on is none or based_on == was.revision)
        and was.is_withdrawn != notice.is_withdrawn
        and (notice.is_withdrawn or not stands_in(old state, was.event, was.network)))
  }

  // It adds one revision, and the solution keeps its estimate and its event.
  claim if succeeds {
    (old state).solutions.row(id) is some(was)
      and state.solutions.row(id) is some(saved)
      and saved.is_withdrawn == notice.is_withdrawn
      and saved.estimate == was.estimate
      and saved.revision == was.revision + 1
      and saved.event == was.event
      and adds_revision(old state, state, id, saved.revision, was.estimate, notice, old tx.now)
  }

  // A reinstated solution never hides another of its network's, or is hidden by one.
  claim if succeeds and (old state).is_valid() and state.stands(id) {
    every other: Text {
      if other != id and state.stands(other) and state.home(other) == state.home(id) {
        state.solutions.row(other)?.network != old tx.user_id
      }
    }
  }

  claim if succeeds { state.solutions.differs_only_at((old state).solutions, id) }
  claim identical(state.events, (old state).events)
  claim if succeeds and state.solutions.row(id) is some(saved) {
    told = Explained { solution: id, revision: saved.revision, reason: notice.reason }
    if notice.is_withdrawn {
      history.is_recorded(old state, state, saved.event, :withdrawn(told))
    } else {
      history.is_recorded(old state, state, saved.event, :reinstated(told))
    }
  }

  solution = own_solution(state, tx.user_id, id, based_on)
  if notice.is_withdrawn {
    if solution.is_withdrawn { fail solution_withdrawn() }
  } else if not solution.is_withdrawn {
    fail error.conflict("that solution isn't withdrawn", code: "not_withdrawn")
  } else if state.has_standing_from(state.event(solution.event), solution.network) {
    fail error.conflict(
      "its event has another of your solutions standing",
      code: "network_already_in_event",
    )
  }

  add_revision(edit state, edit tx, id, solution, solution.estimate, notice)
}

spec fn stands_in(state: State, event: Text, network: Text) -> Bool {
  any id: Text {
    state.lists(event, id) and state.stands(id) and state.solutions.row(id)?.network == network
  }
}

fn solution_withdrawn() -> error.Error {
  error.conflict("that solution is withdrawn", code: "solution_withdrawn")
}

// The solution, if it's this network's. With `based_on`, that revision also has to be the latest
// still, so that a delayed request can't undo a newer one.
fn own_solution(state: State, network: Str, id: Str, based_on: Int?) -> Solution {
  solution = error.found(state.solutions.get(id))
  if solution.network != network {
    fail error.forbidden("that solution is another network's", code: "not_your_solution")
  }

  if based_on is some(number) and number != solution.revision {
    fail error.conflict("that isn't the latest revision", code: "stale_revision")
  }

  solution
}

// Saves the solution's next revision, and tells it in its event's history, after any entry that the
// event is owed. `was` is the solution as it's stored.
fn add_revision(
  edit state: State,
  edit tx: Tx,
  id: Str,
  was: Solution,
  estimate: Estimate,
  notice: Notice?,
) {
  history.settle(edit state, was.event)
  (revision, is_withdrawn) = (was.revision + 1, notice?.is_withdrawn else false)
  state.revisions.insert((id, revision), Revision { estimate, received_at: tx.now, notice })
  state.solutions.put(id, Solution { ..was, revision, estimate, is_withdrawn })
  history.record(edit state, edit tx, was.event, action_for(id, revision, notice))
}

fn action_for(solution: Str, revision: Int, notice: Notice?) -> Action {
  given = notice else return :revised(Cited { solution, revision })
  told = Explained { solution, revision, reason: given.reason }
  if given.is_withdrawn { :withdrawn(told) } else { :reinstated(told) }
}

// Whether this revision is new, and is the only difference between the two states' revisions.
spec fn adds_revision(
  before: State,
  after: State,
  id: Text,
  number: Int,
  estimate: Estimate,
  notice: Notice?,
  at: Moment,
) -> Bool {
  before.revisions.row((id, number)) is none
    and after.revisions.row((id, number)) is some(added)
    and added.estimate == estimate
    and added.notice == notice
    and added.received_at == at
    and after.revisions.differs_only_at(before.revisions, (id, number))
}
