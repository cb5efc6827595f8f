// Which of an event's solutions is preferred.
//
// The answer is worked out whenever it's needed, from the solutions and regions as they are now. No
// stored answer is ever served, so no revision, merge, split or new region can leave a stale one.
import ./state { Priority, Solution, State }

// The region that gives a solution its authority.
pub data Authority { region: Text, priority: Priority }

pub data Candidate { id: Text, revision: Int, stations: Size, authority: Authority? }

// Whether the solution's own network has a region of this name, over the place that it gives.
spec fn is_covered_by(state: State, solution: Solution, name: Text) -> Bool {
  state.regions.row((solution.network, name)) is some(region)
    and region.outline.covers(solution.estimate.latitude, solution.estimate.longitude)
}

spec fn has_authority(state: State, solution: Solution) -> Bool {
  any name: Text { is_covered_by(state, solution, name) }
}

// If several of the network's regions cover the place, this is the one with the highest priority.
fn authority_of(state: State, solution: Solution) -> Authority? {
  claim if result is some(found) { is_covered_by(state, solution, found.region) }
  claim if result is none { not has_authority(state, solution) }

  var best: Authority? = none
  for row in state.regions.all().under(solution.network) {
    invariant if best is some(found) { is_covered_by(state, solution, found.region) }
    invariant every name: Text {
      if best is none and is_covered_by(state, solution, name) {
        _rest.rows_left().get((solution.network, name)) is not none
      }
    }

    region = row.value()
    if best is some(found) and found.priority >= region.priority { continue }
    if region.outline.covers(solution.estimate.latitude, solution.estimate.longitude) {
      best = Authority { region: row.key().1, priority: region.priority }
    }
  }

  best
}

pub fn candidate(state: State, id: Str) -> Candidate {
  solution = state.solution(id)
  Candidate {
    id,
    revision: solution.revision,
    stations: solution.estimate.stations,
    authority: authority_of(state, solution),
  }
}

// Any authority ranks above none.
fn Candidate.rank(self) -> Int { @authority?.priority else -1 }

// The id settles a tie, since the time of arrival must not.
fn Candidate.beats(self, other: Candidate) -> Bool {
  if @rank() != other.rank() { return @rank() > other.rank() }
  if @stations != other.stations { return @stations > other.stations }
  @id < other.id
}

fn best_of(candidates: [Candidate]) -> Candidate {
  require not candidates.is_empty()
  claim candidates.has(result)
  claim every other in candidates { not other.beats(result) }

  var best = 0
  for at, other in candidates {
    if other.beats(candidates[best]) { best = at }
  }

  candidates[best]
}

// The preferred one of these solutions.
pub fn choose(state: State, ids: [Text]) -> Candidate {
  require not ids.is_empty()
  claim ids.has(result.id) and result == candidate(state, result.id)
  claim every id in ids { not candidate(state, id).beats(result) }
  claim every id in ids {
    if state.solutions.row(id) is some(solution) and has_authority(state, solution) {
      state.solutions.row(result.id) is some(chosen) and has_authority(state, chosen)
    }
  }

  best_of(ids.map(id => candidate(state, id)))
}

// Remembers each event's choice during one walk over a state that isn't changing, since the walk
// meets an event once for each of its solutions.
pub type Choices { known: Map<Text, Candidate> = Map() }

pub fn Choices.of_event(edit self, state: State, event: Str) -> Candidate {
  @known.get_or_insert_by(event, () => choose(state, state.event(event).solutions))
}

pub fn Choices.new() -> Choices { Choices {} }

// An event lists its solutions as they arrived, and that order makes no difference.
pub proof fn order_is_ignored(state: State, ids: [Text], shuffled: [Text]) {
  require not ids.is_empty(), is_permutation(ids, shuffled)
  claim if choose(state, ids) returns first and choose(state, shuffled) returns second {
    first == second
  }
}
