import server/saved_state
import ./estimate { Latitude, Longitude }
import ./solution_changes

fn at(second: F64, latitude: Latitude, longitude: Longitude) -> Estimate {
  time = Moment.epoch() + Duration.from_ms((second * 1_000.0).to_int() else panic("it's small"))
  Estimate { time, latitude, longitude, depth_km: 10.0, magnitude: 5.0 }
}

// Submits each in turn from a network of its own, and returns its event as the position of the
// first solution in that event.
fn grouped(estimates: [Estimate]) -> List<Int> {
  var state = State {}, events = List<Text>()
  for i, estimate in estimates {
    var tx = saved_state.fake_tx(i.zero_pad(4), Moment.epoch() + 1s * i)
    id = solution_changes.submit(edit state, edit tx, "a", estimate)
    events.push(state.solution(id).event)
  }

  events.map(event => events.find(event) else panic("it's in the list"))
}

test "distances match known ones" {
  (los_angeles, new_york) = (at(0.0, 34.0522, -118.2437), at(0.0, 40.7128, -74.006))
  expect km_apart(los_angeles, new_york).round() == 3_936.0
  expect km_apart(at(0.0, 12.0, 0.0), at(0.0, -12.0, 180.0)).round() == 20_015.0
}

test "solutions up to 16 s and 100 km apart are one event" {
  first = at(100.0, 0.0, 0.0)
  expect grouped([first, at(each(84.0, 116.0), each(-0.899, 0.899), 0.0)]) == [0, 0]
  expect grouped([first, at(each(83.999, 116.001), 0.0, 0.0)]) == [0, 1]
  expect grouped([first, at(100.0, 0.0, each(-0.9, 0.9))]) == [0, 1]
}

test "neither the date line nor a pole keeps solutions apart" {
  expect grouped([at(0.0, -18.0, 179.9), at(0.0, -18.0, -179.9)]) == [0, 0]
  expect grouped([at(0.0, 89.9, 0.0), at(0.0, 89.9, 180.0)]) == [0, 0]
}

test "solutions up to 10 minutes and 1,000 km apart are near, even across the date line or a pole" {
  first = at(0.0, 0.0, 0.0)
  expect is_near(first, at(each(-600.0, 600.0), each(-8.9932, 8.9932), 0.0))
  expect not is_near(first, Estimate { ..first, time: first.time + (10m + 1us) * each(-1, 1) })
  expect not is_near(first, at(0.0, 0.0, each(-8.9933, 8.9933, 180.0)))
  expect is_near(at(0.0, -18.0, 176.0), at(0.0, -18.0, -176.0))
  expect is_near(at(0.0, 86.0, 0.0), at(0.0, 86.0, 180.0))
}

test "a solution between two events joins the closer, or in a tie the earlier" {
  (early, late) = (at(0.0, 0.0, 0.0), at(20.0, 0.0, 0.0))
  expect grouped([early, late, at(11.0, 0.0, 0.0)]) == [0, 1, 1]
  expect grouped([early, late, at(9.0, 0.0, 0.0)]) == [0, 1, 0]
  expect grouped([late, early, at(10.0, 0.0, 0.0)]) == [0, 1, 1]
  expect grouped([early, at(0.0, 1.0, 0.0), at(0.0, 0.6, 0.0)]) == [0, 1, 1]
}

test "a swarm isn't chained into one event" {
  expect grouped([0.0, 10.0, 20.0, 30.0].map(second => at(second, 0.0, 0.0))) == [0, 0, 2, 2]
}

test "a full event takes no more solutions" {
  set_time_limit(120s)
  events = grouped(List.filled(max_event_size + 2, at(0.0, 0.0, 0.0)))
  expect events.last_items(3) == [0, max_event_size, max_event_size]
}

test "each quake of a swarm gets an event, with one solution from each network" {
  var state = State {}
  for i, network in ["ci", "us", "nc"] {
    var tx = saved_state.fake_tx(network, Moment.epoch() + 1m * i)
    for quake in 0..100 {
      _ = solution_changes.submit(edit state, edit tx, "{quake}", at(F64(quake * 5 + i), 0.0, 0.0))
    }
  }

  expect state.events.size() == 100
  for quake in 0..100 {
    event = state.event(state.solution("ci.{quake}").event)
    expect event.solutions == ["ci.{quake}", "us.{quake}", "nc.{quake}"]
  }
}
