// Which of an event's solutions is preferred.
//
// The answer is worked out whenever it's needed, from the solutions and regions as they are now. No
// stored answer is ever served, so no revision, merge, split or new region can leave a stale one.
//
// An event's *choice* is its best solution, where any that stands ranks above any that's withdrawn.
// So the choice is withdrawn only if they all are, and then none is preferred.
import ./state { Event, Priority, Solution, State }

// The region that gives a solution its authority.
pub data Authority { region: Text, priority: Priority }

pub data Candidate {
  id: Text,
  revision: Int,
  is_withdrawn: Bool,
  stations: Size,
  authority: Authority?,
}

// Whether the solution's own network has a region of this name, over the place that it gives.
spec fn is_covered_by(state: State, solution: Solution, name: Text) -> Bool {
  state.regions.row((solution.network, name)) is some(region)
    and region.outline.covers(solution.estimate.latitude, solution.estimate.longitude)
}

spec fn has_authority(state: State, solution: Solution) -> Bool {
  any name: Text { is_covered_by(state, solution, name) }
}

spec fn priority_of(state: State, solution: Solution, name: Text) -> Int {
  state.regions.row((solution.network, name))?.priority else -1
}

// Whether this is a region that covers the solution, with its true priority.
spec fn is_granted(state: State, solution: Solution, authority: Authority) -> Bool {
  is_covered_by(state, solution, authority.region)
    and authority.priority == priority_of(state, solution, authority.region)
}

// Whether no region that covers the solution ranks above this authority. Any ranks above none.
spec fn is_at_most(state: State, solution: Solution, authority: Authority?) -> Bool {
  every name: Text {
    if is_covered_by(state, solution, name) {
      authority is some(limit) and priority_of(state, solution, name) <= limit.priority
    }
  }
}

// If several of the network's regions cover the place, this is the one with the highest priority.
fn authority_of(state: State, solution: Solution) -> Authority? {
  claim if result is some(found) { is_granted(state, solution, found) }
  claim if result is none { not has_authority(state, solution) }
  claim is_at_most(state, solution, result)

  var best: Authority? = none
  for row in state.regions.all().under(solution.network) {
    invariant if best is some(found) { is_granted(state, solution, found) }
    invariant every name: Text {
      if is_covered_by(state, solution, name) {
        _rest.rows_left().get((solution.network, name)) is not none
          or (best is some(found) and priority_of(state, solution, name) <= found.priority)
      }
    }

    region = row.value()
    if best is some(found) and found.priority >= region.priority { continue }
    if region.outline.covers(solution.estimate.latitude, solution.estimate.longitude) {
      best = Authority { region: row.key().1, priority: region.priority }
    }
  }

  best
}

pub fn candidate(state: State, id: Str) -> Candidate {
  solution = state.solution(id)
  Candidate {
    id,
    revision: solution.revision,
    is_withdrawn: solution.is_withdrawn,
    stations: solution.estimate.stations,
    authority: authority_of(state, solution),
  }
}

// Any authority ranks above none.
fn Candidate.rank(self) -> Int { @authority?.priority else -1 }

// The id settles a tie, since the time of arrival must not.
fn Candidate.beats(self, other: Candidate) -> Bool {
  if @is_withdrawn != other.is_withdrawn { return other.is_withdrawn }
  if @rank() != other.rank() { return @rank() > other.rank() }
  if @stations != other.stations { return @stations > other.stations }
  @id < other.id
}

fn best_of(candidates: [Candidate]) -> Candidate {
  require not candidates.is_empty()
  claim candidates.has(result)
  claim every other in candidates { not other.beats(result) }

  var best = 0
  for at, other in candidates {
    if other.beats(candidates[best]) { best = at }
  }

  candidates[best]
}

// What README.md says of a preferred solution and its authority, in terms of the stored rows alone.
// It's one of `ids`, and stands if any of them does. Its rivals are those that stand, or all of
// them if none does. Its authority is real, and no rival has a higher one. One that has as high an
// authority, as all do if there's none, has fewer stations or else a later id.
pub spec fn is_right_choice(state: State, ids: [Text], id: Text, authority: Authority?) -> Bool {
  chosen = state.solutions.row(id) else return false
  ids.has(id)
    and (if authority is some(found) { is_granted(state, chosen, found) })
    and every other in ids {
      state.solutions.row(other) is some(rival)
        and (if chosen.is_withdrawn { rival.is_withdrawn })
        and if chosen.is_withdrawn or not rival.is_withdrawn {
          is_at_most(state, rival, authority)
            and if reaches(state, rival, authority) {
              rival.estimate.stations < chosen.estimate.stations
                or (rival.estimate.stations == chosen.estimate.stations and id <= other)
            }
        }
    }
}

// Whether the solution has an authority that's at least as high as this one.
spec fn reaches(state: State, solution: Solution, authority: Authority?) -> Bool {
  wanted = authority else return true
  any name: Text {
    is_covered_by(state, solution, name) and priority_of(state, solution, name) >= wanted.priority
  }
}

// The best of these solutions.
fn choose(state: State, ids: [Text]) -> Candidate {
  require not ids.is_empty()
  claim ids.has(result.id) and result == candidate(state, result.id)
  claim every id in ids { not candidate(state, id).beats(result) }
  claim is_right_choice(state, ids, result.id, result.authority)

  best_of(ids.map(id => candidate(state, id)))
}

// Whether this is the right choice from all of an event's solutions.
pub spec fn is_chosen(state: State, event: Text, id: Text, authority: Authority?) -> Bool {
  state.events.row(event) is some(row) and is_right_choice(state, row.solutions, id, authority)
}

pub spec fn is_preferred(state: State, event: Text, id: Text, authority: Authority?) -> Bool {
  is_chosen(state, event, id, authority) and state.stands(id)
}

// It's none if the event is retired or withdrawn.
pub fn preferred(state: State, event: Event) -> Candidate? {
  if event.status is not :current { return none }
  choice = choose(state, event.solutions)
  if choice.is_withdrawn { none } else { choice }
}

// A walk may pass millions of events, and a request's memory is limited.
const max_remembered = 1_000

// Remembers recent choices during one walk by time, which meets an event once for each of its
// solutions, usually close together. It borrows the state, which therefore can't change under it.
pub type Choices { pub readonly state: read State, known: Map<Text, Candidate> = Map() }
  claim every event, choice in @known { is_chosen(@state, event, choice.id, choice.authority) }
  claim every _, choice in @known { choice.is_withdrawn != @state.stands(choice.id) }
  claim @known.size <= max_remembered

pub fn Choices.of_event(edit self, event: Str) -> Candidate {
  claim is_chosen(@state, event, result.id, result.authority)
  claim result.is_withdrawn != @state.stands(result.id)

  if @known.get(event) is some(known) { return known }
  choice = choose(@state, @state.event(event).solutions)
  if @known.size == max_remembered { @known = Map() }
  @known[event] = choice
  choice
}

pub fn Choices.new(state: State) -> Choices { Choices { state } }

// The spec's own rule follows from the right choice, however the authorities are ranked.
pub proof fn authority_is_preferred(state: State, ids: [Text], id: Text, authority: Authority?) {
  require is_right_choice(state, ids, id, authority)
  claim every other in ids {
    if state.solutions.row(other) is some(rival)
        and not rival.is_withdrawn
        and has_authority(state, rival) {
      state.solutions.row(id) is some(chosen) and has_authority(state, chosen)
    }
  }
}

// Only one choice is right, so an event's view, a search and a history all give the same one.
pub proof fn one_choice_is_right(
  state: State,
  event: Text,
  first: (Text, Authority?),
  second: (Text, Authority?),
) {
  require is_chosen(state, event, first.0, first.1), is_chosen(state, event, second.0, second.1)
  claim first.0 == second.0
}

// An event lists its solutions as they arrived, and that order makes no difference.
pub proof fn order_is_ignored(state: State, ids: [Text], shuffled: [Text]) {
  require not ids.is_empty(), is_permutation(ids, shuffled)
  claim if choose(state, ids) returns first and choose(state, shuffled) returns second {
    first == second
  }
}
