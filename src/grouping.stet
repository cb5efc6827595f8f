// Which event a new solution belongs to, and whether a solution is near the rest of its event.
import ./estimate { Estimate }
import ./preference
import ./state { max_event_size, State }

// A new solution is *close enough* to join an event within these of its preferred solution.
const max_time_to_join = 16s
const max_km_to_join = 100.0

// Two solutions are *near* within these. They're far wider than the limits for joining, so that a
// poor first estimate can be put right.
const max_time_if_near = 10m
const max_km_if_near = 1_000.0

const earth_radius_km = 6_371.0

// The distance between two epicenters along the surface, by the haversine formula.
fn km_apart(a: Estimate, b: Estimate) -> F64 {
  north = ((b.latitude - a.latitude).to_radians() / 2.0).sin()
  east = ((b.longitude - a.longitude).to_radians() / 2.0).sin()
  haversine =
    north * north + a.latitude.to_radians().cos() * b.latitude.to_radians().cos() * east * east

  // Rounding can take this just past 1 for opposite points.
  2.0 * earth_radius_km * min(haversine, 1.0).sqrt().asin()
}

// How far apart two estimates are, with time and distance each as a share of its limit for joining.
// It's none if they aren't close enough.
fn separation(a: Estimate, b: Estimate) -> F64? {
  in_time = (a.time - b.time).float_seconds().abs() / max_time_to_join.float_seconds()
  in_space = km_apart(a, b) / max_km_to_join
  if in_time <= 1.0 and in_space <= 1.0 { in_time + in_space } else { none }
}

// Whether the event isn't retired and has a standing solution, but none of the network's.
spec fn is_open_to(state: State, event: Text, network: Text) -> Bool {
  state.is_unretired(event) and state.has_standing(event) and every id: Text {
    if state.lists(event, id) and state.stands(id) { state.solutions.row(id)?.network != network }
  }
}

// The event whose preferred solution is closest to the estimate, if any is close enough. Its other
// solutions don't count, or a swarm of quakes would be chained into one event. An event with a
// standing solution of the network's is passed over, since two of its codes are two quakes.
pub fn event_for(state: State, network: Str, estimate: Estimate) -> Text? {
  claim if result is some(event) and state.is_valid() { is_open_to(state, event, network) }

  var closest: (F64, Text)? = none, choices = preference.Choices(state)
  around = state.solutions
    .all_by(it => it.time)
    .from(estimate.time - max_time_to_join)
    .through(estimate.time + max_time_to_join)

  for row in around {
    invariant if closest is some((_, event)) and state.is_valid() {
      is_open_to(state, event, network)
    }

    solution = row.value()
    if solution.network == network or solution.is_withdrawn { continue }
    apart = separation(estimate, solution.estimate) else continue
    if closest is some((least, _)) and least <= apart { continue }
    if choices.of_event(solution.event).id != row.key() { continue }
    its_event = state.event(solution.event)
    if its_event.solutions.size < max_event_size
        and not state.has_standing_from(its_event, network) {
      closest = (apart, solution.event)
    }
  }

  closest?.1
}

fn is_near(a: Estimate, b: Estimate) -> Bool {
  (a.time - b.time).abs() <= max_time_if_near and km_apart(a, b) <= max_km_if_near
}

// Whether the solution, if it had this estimate, would be near another standing one in its event.
pub fn is_near_another(state: State, id: Str, estimate: Estimate) -> Bool {
  claim result == any other: Text {
    state.home(id) is some(event)
      and other != id
      and state.lists(event, other)
      and state.stands(other)
      and state.solutions.row(other) is some(row)
      and is_near(estimate, row.estimate)
  }

  solution = state.solutions.get(id) else return false
  event = state.events.get(solution.event) else return false
  event.solutions.any(member => {
    other = state.solutions.get(member) else return false
    member != id and not other.is_withdrawn and is_near(estimate, other.estimate)
  })
}
