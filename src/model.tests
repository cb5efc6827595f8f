// Takes random steps in both the server and a plain model, and compares them after each one. The
// model is written from SPEC.md and README.md, and calls none of the server's code.
import json
import server/scenarios { TestClient, kill, start }
import ./scenes {
  Area, Quake, admin, correct, grant, leads_to, merge_into, report, signed_in, split_into,
  with_server,
}

// With so few values, steps often meet. All quakes are on one meridian, half a degree apart.
type Network = ci | us
type Few = Int where 0 <= it <= 2
data Guess { tens_of_seconds: Few, place: Few, stations: Few }
data Band { network: Network, name: Bool, from_place: Few, to_place: Few, priority: Few }

// A u8 picks one of the solutions or current events, or in a split, which solutions go together.
type Step =
  | submit(Network, Guess)
  | revise(u8, Guess)
  | merge(u8, u8)
  | split(u8, u8)
  | draw(Band)
  | erase(Network, Bool)
  | crash

type Steps = List<Step> where it.size <= 20

fn latitude_of(place: Few) -> F64 { 35.0 + F64(place) / 2.0 }

fn Guess.quake(self) -> Quake {
  Quake { second: @tens_of_seconds * 10, latitude: latitude_of(@place), stations: @stations }
}

data Known { id: Text, network: Network, guess: Guess, revision: Int }

type Model {
  solutions: List<Known> = [],
  bands: List<Band> = [],
  current: Map<Text, List<Int>> = Map(),    // each current event's solutions, by position
  published: Map<Text, List<Int>> = Map(),  // the same for every identifier, as last seen
  entries: Map<Text, List<Text>> = Map(),   // each event's history, as last seen
}

fn Model.preferred(self, members: [Int]) -> Known {
  ranked = members.map(at => @solutions[at]).sorted_by(known => {
    priorities = @bands
      .filter(band => {
        band.network == known.network and band.from_place <= known.guess.place <= band.to_place
      })
      .map(band => Int(band.priority))

    (priorities.is_empty(), -(priorities.max() else 0), -known.guess.stations, copy known.id)
  })

  ranked[0]
}

// One step in time is 10 s and one in place is 56 km, so two steps of either are too far.
fn Model.nearby(self, guess: Guess) -> Text? {
  near = @current.filter_map((event, members) => {
    chosen = @preferred(members)
    in_time = (chosen.guess.tens_of_seconds - guess.tens_of_seconds).abs()
    in_place = (chosen.guess.place - guess.place).abs()
    if in_time > 1 or in_place > 1 { return none }
    (in_time * 625 + in_place * 556, chosen.guess.tens_of_seconds, copy chosen.id, copy event)
  })

  near.min()?.3
}

fn Model.pick_event(self, pick: u8) -> Text? {
  if @current.is_empty() { none } else { @current.keys()[pick % @current.size] }
}

fn Model.take_step(edit self, step: Step, networks: [TestClient], analyst: TestClient) {
  match step {
    :submit(network, guess) => {
      reply = report(networks[Int(network)], "s{@solutions.size}", guess.quake())
      event = reply.text_at("event")
      if @nearby(guess) is some(near) {
        expect event == near
      } else {
        expect not @published.has(event)
      }

      @current.get_or_insert(event, []).push(@solutions.size)
      @solutions.push(Known { id: reply.text_at("id"), network, guess, revision: 1 })
    }
    :revise(pick, guess) => if not @solutions.is_empty() {
      edit known = @solutions[pick % @solutions.size]
      expect correct(networks[Int(known.network)], known.id, guess.quake()).status() == 200
      known.guess = guess
      known.revision += 1
    }
    :merge(first, second) => {
      survivor = @pick_event(first) else return
      duplicate = @pick_event(second) else return
      status = merge_into(analyst, survivor, [duplicate]).status()
      expect status == if survivor == duplicate { 400 } else { 200 }
      moved = @current.swap_remove(duplicate) else panic("it was picked")
      @current.get_or_insert(survivor, []).append(moved)
    }
    :split(pick, sides) => {
      event = @pick_event(pick) else return
      members = copy (@current.get(event) else panic("it was picked"))
      parts = [0, 1].map(side => members.filter(at => Int((sides >> (at % 8)) & 1) == side))
      reply = split_into(analyst, event, parts.map(part => part.map(at => copy @solutions[at].id)))
      expect reply.status() == if parts.any(part => part.is_empty()) { 400 } else { 200 }
      if reply.status() == 400 { return }

      _ = @current.swap_remove(event)
      for part in parts {
        part_id = scenes.event_of(@solutions[part[0]].id)
        expect not @published.has(part_id) and not @current.has(part_id)
        @current[part_id] = part
      }
    }
    :draw(band) => if band.from_place <= band.to_place {
      // Quakes at `from_place` lie exactly on the border.
      south = latitude_of(band.from_place)
      area = Area { south, north: latitude_of(band.to_place) + 0.1, priority: band.priority }
      expect grant(band.network.name, "{band.name}", area).status() < 300
      @bands.retain(other => (other.network, other.name) != (band.network, band.name))
      @bands.push(band)
    }
    :erase(network, name) => {
      exists = @bands.any(band => (band.network, band.name) == (network, name))
      expect admin().delete("/regions/{network.name}/{name}").status()
        == if exists { 204 } else { 404 }
      @bands.retain(band => (band.network, band.name) != (network, name))
    }
    :crash => {
      kill()
      start([])
    }
  }
}

fn Model.compare(edit self) {
  for event, members in @current { @published[event] = members }
  for id, had in @published {
    holders = @current.filter_map((event, members) => {
      if members.any(at => had.has(at)) { some(copy event) } else { none }
    })

    expect not holders.is_empty() and leads_to(id).sorted() == holders.sorted()

    history = json.parse(admin().get("/events/{id}/history?limit=1000").body)
    var own = List<Text>()
    for item in history.at("items").items() {
      if item.at("event").text() == id { own.push("{item.json()}") }
    }

    expect own.starts_with(@entries.get(id) else [])
    @entries[id] = own
  }

  listed = admin().get("/events")
  expect listed.int_at("items.size") == @current.size
  for event, members in @current {
    chosen = @preferred(members)
    shown = admin().get("/events/{event}")
    expect shown.text_at("preferred.id") == chosen.id and listed.contains("\"{chosen.id}\"")
    expect shown.int_at("solutions.size") == members.size

    // Whatever changed the choice is in the history.
    last = @entries.get(event)?.last() else panic("an event has a history")
    expect last.contains(
      "\"preferred\":\{\"solution\":\"{chosen.id}\",\"revision\":{chosen.revision}}"
    )
  }
}

// The first solutions give the later steps something to work on.
test "the server agrees with a plain model" (first: [Guess; 4], steps: Steps) with scenarios {
  set_time_limit(5m)
  with_server(() => {
    networks = Network.all.map(network => signed_in(network.name, "network"))
    analyst = signed_in("ann", "analyst")
    var model = Model {}
    for i, guess in first {
      model.take_step(:submit(Network.all[i % 2], guess), networks, analyst)
    }

    model.compare()
    for step in steps {
      model.take_step(step, networks, analyst)
      model.compare()
    }
  })
}
