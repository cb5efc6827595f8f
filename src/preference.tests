import ./estimate { Estimate }
import ./outline { Corner, Outline }
import ./state { Region }

// A band of latitude.
fn State.draw(edit self, network: Str, name: Str, south: F64, north: F64, priority: Priority = 0) {
  corners = [(south, -180.0), (south, 180.0), (north, 180.0), (north, -180.0)].map(
    ((y, x)) => Corner { latitude: y, longitude: x }
  )
  @regions.put((network, name), Region { priority, outline: Outline.through(corners) })
}

// The solution's id is its network's name.
fn State.add(edit self, network: Str, latitude: F64, stations: Size = 0) {
  estimate = Estimate {
    time: Moment.epoch(),
    latitude,
    longitude: 0.0,
    depth_km: 0.0,
    magnitude: 1.0,
    stations,
  }

  @solutions.put(network, Solution { network, revision: 1, estimate, event: "" })
}

// The preferred solution, which has to be the same in the opposite order.
fn State.winner(self) -> Text {
  ids = @solutions.all().keys()
  expect choose(self, ids) == choose(self, ids.reversed())
  choose(self, ids).id
}

test "with no authority, the most stations win, and then the first id" {
  var state = State {}
  state.add("us", 35.0, stations: 10)
  state.add("nc", 35.0, stations: 10)
  state.add("ci", 35.0, stations: 9)
  expect state.winner() == "nc"
}

test "an authority wins, however few its stations and however low its priority" {
  var state = State {}
  state.draw("nc", "north", 36.0, 42.0)
  state.add("nc", 37.0)
  state.add("ci", 37.0, stations: 900)
  expect state.winner() == "nc"
}

test "authority goes by where each solution itself places the quake" {
  var state = State {}
  state.draw("nc", "north", 36.0, 42.0)
  state.draw("ci", "south", 32.0, 36.0)

  // Each of the two places it in the other's region, so neither has authority.
  state.add("nc", 35.9)
  state.add("ci", 36.1)
  state.add("us", 35.9, stations: 1)
  expect state.winner() == "us"
}

test "a network doesn't get the authority of one whose name begins with its own" {
  var state = State {}
  state.draw("us2", "world", -90.0, 90.0)
  state.add("us", 0.0)
  expect candidate(state, "us").authority is none
}

test "where regions overlap, the highest priority that covers the solution counts" {
  var state = State {}
  state.draw("us", "world", -90.0, 90.0, priority: 2)
  state.draw("ci", "a", 30.0, 40.0, priority: 1)
  state.draw("ci", "b", 32.0, 36.0, priority: 3)
  state.draw("ci", "c", 30.0, 40.0, priority: 0)
  state.add("us", 35.0, stations: 900)

  state.add("ci", 35.0)
  expect state.winner() == "ci" and candidate(state, "ci").authority?.region == "b"
  state.add("ci", 37.0)
  expect state.winner() == "us"
}

test "a standing solution beats a withdrawn authority, which wins again once none stands" {
  var state = State {}
  state.draw("ci", "south", 32.0, 36.0)
  state.add("ci", 35.0)
  state.add("nc", 35.0, stations: 1)
  state.add("us", 35.0, stations: 2)
  for (withdrawn, winner) in [("ci", "us"), ("us", "nc"), ("nc", "ci")] {
    expect state.solutions.update(withdrawn, it => { it.is_withdrawn = true })
    expect state.winner() == winner
  }

  expect preferred(state, Event { solutions: ["ci", "nc", "us"] }) is none
}
