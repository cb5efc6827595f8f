// Takes random steps in both the server and a plain model, and compares them after each one. The
// model is written from SPEC.md and README.md, and calls none of the server's code.
import json
import time
import server/scenarios { TestClient, checkpoint, kill, start }
import ./scenes {
  Area, Quake, admin, draw, every_item, leads_to, merge_into, reinstate, revise, signed_in, submit,
  time_at, with_server, withdraw,
}

// With so few values, steps often meet. All quakes are on one meridian, half a degree apart.
type Network = ci | nc | us
type Few = Int where 0 <= it <= 2
type Pile = Int where 0 <= it <= 4
data Close { tens_of_seconds: Few, place: Few, stations: Few }
data Guess { tens_of_seconds: Int, place: Int, stations: Few }
data Band { network: Network, name: Bool, from_place: Few, to_place: Few, priority: Few }

// A leap takes a revision to about the limit of what's near the usual guesses.
type Leap = north | later

fn Close.guess(self, leap: Leap? = none) -> Guess {
  Guess {
    tens_of_seconds: @tens_of_seconds + if leap == :later { 61 } else { 0 },
    place: @place + if leap == :north { 18 } else { 0 },
    stations: @stations,
  }
}

// 17 steps in place are 945 km, and 18 are just over 1,000.
fn Guess.is_near(self, other: Guess) -> Bool {
  (@tens_of_seconds - other.tens_of_seconds).abs() <= 60 and (@place - other.place).abs() <= 17
}

// A u8 picks one of the solutions or unretired events. A split deals an event's solutions into
// piles, going round its array, and may give a reason. A drawing may leave its priority out.
type Step =
  | submit(Network, Close)
  | revise(u8, Close)
  | leap(u8, Close, Leap)
  | withdraw(u8)
  | reinstate(u8)
  | withdraw_event(u8)
  | reinstate_event(u8)
  | merge(u8, u8, u8?)
  | split(u8, [Pile; 5], Bool)
  | draw(Band, sends_priority: Bool)
  | erase(Network, Bool)
  | crash

type Steps = List<Step> where it.size <= 20
type SmallPage = Int where 1 <= it <= 4

fn latitude_of(place: Int) -> F64 { 35.0 + F64(place) / 2.0 }

fn Guess.quake(self) -> Quake {
  Quake { time: time_at(@tens_of_seconds * 10), latitude: latitude_of(@place), stations: @stations }
}

data Known { id: Text, network: Network, guess: Guess, revision: Int, stands: Bool = true }

// When a step was taken, in milliseconds by the server's clock.
data Span { from: Int, to: Int }

fn Span.has(self, at: Str) -> Bool {
  time.parse(at) is some(moment) and @from <= moment.ms() <= @to
}

// An entry that's due in an event's history. `says` has the rest of its JSON's members.
data Due { event: Text, span: Span, says: Text }

data Sent {
  solution: Text,
  guess: Guess,
  span: Span,
  withdrawn: Bool? = none,
  reason: Text? = none,
}

data Drawn { network: Network, name: Bool, band: Band?, span: Span }

type Model {
  sent: List<Sent> = [],    // every revision, oldest first
  drawn: List<Drawn> = [],  // every change of region, oldest first
  step_began: Int = 0,
  log: List<Due> = [],  // every event's entries, oldest first
  solutions: List<Known> = [],
  bands: List<Band> = [],
  unretired: Map<Text, List<Int>> = Map(),  // each such event's solutions, by position
  published: Map<Text, List<Int>> = Map(),  // the same for every identifier, as last seen
  entries: Map<Text, List<Text>> = Map(),   // each event's history, as last seen
}

fn Model.bands_over(self, known: Known) -> List<Band> {
  @bands.filter(band => {
    band.network == known.network and band.from_place <= known.guess.place <= band.to_place
  })
}

// The one that would be preferred if they all stood.
fn Model.best(self, members: [Int]) -> Known {
  ranked = members.map(at => @solutions[at]).sorted_by(known => {
    priorities = @bands_over(known).map(band => Int(band.priority))
    (priorities.is_empty(), -(priorities.max() else 0), -known.guess.stations, copy known.id)
  })

  ranked[0]
}

fn Model.preferred(self, members: [Int]) -> Known? {
  standing = members.filter(at => @solutions[at].stands)
  if standing.is_empty() { none } else { @best(standing) }
}

fn Model.stands_among(self, network: Network, members: [Int]) -> Bool {
  members.any(at => @solutions[at].network == network and @solutions[at].stands)
}

// One step in time is 10 s and one in place is 56 km, so two steps of either are too far.
fn Model.event_to_join(self, network: Network, guess: Guess) -> Text? {
  close_enough = @unretired.filter_map((event, members) => {
    if @stands_among(network, members) { return none }
    chosen = try @preferred(members)
    in_time = (chosen.guess.tens_of_seconds - guess.tens_of_seconds).abs()
    in_place = (chosen.guess.place - guess.place).abs()
    if in_time > 1 or in_place > 1 { return none }
    (in_time * 625 + in_place * 556, chosen.guess.tens_of_seconds, copy chosen.id, copy event)
  })

  close_enough.min()?.3
}

fn Model.pick_event(self, pick: u8) -> Text? {
  if @unretired.is_empty() { none } else { @unretired.keys()[pick % @unretired.size] }
}

fn Model.event_of(self, solution: Int) -> Text {
  @unretired.keys().first_where(event => @unretired[event].has(solution)) else panic("none is lost")
}

fn Model.step_so_far(self) -> Span { Span { from: @step_began, to: checkpoint().at } }

const no_reason = `"reason":""`

fn Known.cited(self) -> Text { "\"solution\":\"{@id}\",\"revision\":{@revision}" }

// Call this once the model has taken the action. `details` are members of a JSON object.
fn Model.note(edit self, event: Text, by: Str, action: Str, details: Str) {
  preferred = @preferred(@unretired.get(event) else []).map(it => "\{{it.cited()}}") else "null"
  says = "\"by\":\"{by}\",\"action\":\"{action}\",{details},\"preferred\":{preferred}"
  @log.push(Due { event, span: @step_so_far(), says })
}

// Replaces a band, or with none erases it, and notes that in each event whose choice it changes.
fn Model.redraw(edit self, network: Network, name: Bool, band: Band?) {
  before = @unretired.map((event, members) => (copy event, @preferred(members)?.id))
  @bands.retain(other => (other.network, other.name) != (network, name))
  if band is some(new) { @bands.push(new) }
  @drawn.push(Drawn { network, name, band, span: @step_so_far() })
  for (event, chosen) in before.sorted_by(it => copy it.0) {
    if @preferred(@unretired[event])?.id == chosen { continue }
    details = "\"network\":\"{network.name}\",\"region\":\"{name}\""
    @note(event, "admin:root", "region_changed", details)
  }
}

// Has a solution's network try to withdraw it, or else to reinstate it.
fn Model.give_notice(edit self, at: Int, withdrawn: Bool, networks: [TestClient]) {
  (was, event) = (@solutions[at], @event_of(at))
  (network, reason) = (networks[Int(was.network)], "reason {@sent.size}")
  reply = if withdrawn {
    withdraw(network, was.id, reason)
  } else {
    reinstate(network, was.id, reason)
  }

  refusal = match (withdrawn, was.stands) {
    (true, false) => "solution_withdrawn"
    (false, true) => "not_withdrawn"
    (false, false) if @stands_among(was.network, @unretired[event]) => "network_already_in_event"
    else => ""
  }

  if refusal != "" {
    expect reply.status() == 409 and reply.text_at("error") == refusal
    return
  }

  expect reply.status() == 200
  known = Known { ..was, revision: was.revision + 1, stands: not withdrawn }
  @solutions[at] = known
  @sent.push(Sent {
    solution: known.id,
    guess: known.guess,
    span: @step_so_far(),
    withdrawn,
    reason,
  })

  action = if withdrawn { "withdrawn" } else { "reinstated" }
  @note(event, known.network.name, action, "{known.cited()},\"reason\":\"{reason}\"")
}

fn Model.revise(edit self, pick: u8, guess: Guess, networks: [TestClient]) {
  if @solutions.is_empty() { return }
  at = pick % @solutions.size
  (was, event) = (@solutions[at], @event_of(at))
  reply = revise(networks[Int(was.network)], was.id, guess.quake())

  others = @unretired[event].filter(other => other != at and @solutions[other].stands)
  strays = others.any(other => @solutions[other].guess.is_near(was.guess))
    and not others.any(other => @solutions[other].guess.is_near(guess))
  if not was.stands or strays {
    expect reply.status() == 409
    expect reply.text_at("error") == if was.stands { "too_far" } else { "solution_withdrawn" }
    return
  }

  expect reply.status() == 200
  known = Known { ..was, guess, revision: was.revision + 1 }
  @solutions[at] = known
  @sent.push(Sent { solution: known.id, guess, span: @step_so_far() })
  @note(event, known.network.name, "revised", known.cited())
}

fn Model.take_step(edit self, step: Step, networks: [TestClient], analyst: TestClient) {
  @step_began = checkpoint().at
  match step {
    :submit(network, close) => {
      guess = close.guess()
      reply = submit(networks[Int(network)], "s{@solutions.size}", guess.quake())
      event = reply.text_at("event")
      to_join = @event_to_join(network, guess)
      if to_join is some(due) { expect event == due } else { expect not @published.has(event) }

      @unretired.get_or_insert(event, []).push(@solutions.size)
      known = Known { id: reply.text_at("id"), network, guess, revision: 1 }
      @solutions.push(known)
      @sent.push(Sent { solution: known.id, guess, span: @step_so_far() })
      @note(event, network.name, if to_join is none { "created" } else { "joined" }, known.cited())
    }
    :revise(pick, close) => @revise(pick, close.guess(), networks)
    :leap(pick, close, leap) => @revise(pick, close.guess(leap), networks)
    :withdraw(pick) | :reinstate(pick) => if not @solutions.is_empty() {
      @give_notice(pick % @solutions.size, step is :withdraw(_), networks)
    }
    :withdraw_event(pick) | :reinstate_event(pick) => {
      event = @pick_event(pick) else return
      for at in copy @unretired[event] { @give_notice(at, step is :withdraw_event(_), networks) }
    }
    :merge(first, second, third) => {
      survivor = @pick_event(first) else return
      duplicates = [some(second), third].filter_map(pick => @pick_event(try pick))
      is_repeated = Set.of(duplicates + [survivor]).size <= duplicates.size
      expect merge_into(analyst, survivor, duplicates).status()
        == if is_repeated { 400 } else { 200 }
      if is_repeated { return }

      for duplicate in duplicates {
        moved = @unretired.swap_remove(duplicate) else panic("it was picked")
        @unretired[survivor].append(moved)
        @note(duplicate, "ann", "merged_into", "\"survivor\":\"{survivor}\",{no_reason}")
      }

      @note(survivor, "ann", "absorbed", "\"duplicates\":{json.encode(duplicates)},{no_reason}")
    }
    :split(pick, piles, has_reason) => {
      event = @pick_event(pick) else return
      members = copy (@unretired.get(event) else panic("it was picked"))
      parts = [0, 1, 2, 3, 4]
        .map(pile => members.filter(at => piles[at % piles.size] == pile))
        .filter(part => not part.is_empty())
      named = parts.map(part => part.map(at => copy @solutions[at].id))
      reason = if has_reason { `"reason":"several quakes"` } else { no_reason }
      reply = analyst.post("/events/{event}/split", "\{\"parts\":{json.encode(named)},{reason}}")
      expect reply.status() == if parts.size < 2 { 400 } else { 200 }
      if reply.status() == 400 { return }

      _ = @unretired.swap_remove(event)
      part_ids = parts.map(part => scenes.event_of(@solutions[part[0]].id))
      @note(event, "ann", "split_into", "\"parts\":{json.encode(part_ids)},{reason}")
      for i, part_id in part_ids {
        expect not @published.has(part_id) and not @unretired.has(part_id)
        @unretired[part_id] = parts[i]
        details = "\"source\":\"{event}\",\"solutions\":{json.encode(named[i])},{reason}"
        @note(part_id, "ann", "split_from", details)
      }
    }
    :draw(band, sends_priority) => if band.from_place <= band.to_place {
      // Quakes at `from_place` lie exactly on the border.
      south = latitude_of(band.from_place)
      sent: Int? = if sends_priority { band.priority } else { none }
      area = Area { south, north: latitude_of(band.to_place) + 0.1, priority: sent }
      had = @bands.first_where(it => (it.network, it.name) == (band.network, band.name))?.priority
      priority = if sends_priority { band.priority } else { had else 0 }
      expect draw(band.network.name, "{band.name}", area).int_at("priority") == priority
      @redraw(band.network, band.name, Band { ..band, priority })
    }
    :erase(network, name) => {
      exists = @bands.any(band => (band.network, band.name) == (network, name))
      expect admin().delete("/regions/{network.name}/{name}").status()
        == if exists { 204 } else { 404 }
      if exists { @redraw(network, name, none) }
    }
    :crash => {
      kill()
      start([])
    }
  }
}

// A JSON object's members, in a form that compares whatever their order.
fn members_of(object: Str, except: [Str] = []) -> List<Text> {
  var members = List<Text>()
  parsed = json.parse(object)
  for member in parsed.root().entries() {
    if not except.has(member.name) { members.push("{member.name}: {member.value.json()}") }
  }

  members.sorted()
}

fn Model.compare_history(edit self, id: Text, page_size: Int) {
  due = @log.filter(entry => @published[entry.event].any(at => @published[id].has(at)))
  items = every_item("/events/{id}/history", page_size)
  expect items.size == due.size

  var own = List<Text>()
  for i, item in items {
    shown = json.parse(item)
    expect shown.at("event").text() == due[i].event and due[i].span.has(shown.at("at").text())
    expect members_of(item, except: ["change", "event", "at"]) == members_of("\{{due[i].says}}")
    if due[i].event == id { own.push(item) }
  }

  expect own.starts_with(@entries.get(id) else [])
  @entries[id] = own
}

fn Guess.is_shown_in(self, object: Str) -> Bool {
  sent = members_of("\{{@quake().members()}}")
  Set.of(members_of(object)).has_all(Set.of(sent))
}

// Of several regions with the highest priority, a reply may name any.
fn Model.is_authority_of(self, known: Known, shown: Str) -> Bool {
  bands = @bands_over(known)
  highest = bands.map(band => band.priority).max() else return shown == "null"
  bands.any(band => {
    band.priority == highest and shown == "\{\"region\":\"{band.name}\",\"priority\":{highest}}"
  })
}

fn newest_first(events: [(Text, Known)]) -> List<(Text, Known)> {
  events.sorted_by(((_, chosen)) => (chosen.guess.tens_of_seconds, copy chosen.id)).reversed()
}

// A search lists each current event once, by its preferred solution's time.
fn Model.compare_search(self, page_size: Int) {
  due = newest_first(
    @unretired.filter_map((event, members) => (copy event, try @preferred(members)))
  )
  items = every_item("/events", page_size)
  expect items.size == due.size
  for i, (event, chosen) in due {
    found = json.parse(items[i])
    expect found.at("id").text() == event and found.at("preferred").at("id").text() == chosen.id
    expect chosen.guess.is_shown_in("{found.at("preferred").json()}")
    expect @is_authority_of(chosen, "{found.at("authority").json()}")
    expect members_of(items[i], except: ["id", "preferred", "authority"]).is_empty()
  }
}

fn Model.compare_withdrawn_search(self, page_size: Int) {
  due = newest_first(@unretired.filter_map((event, members) => {
    if @preferred(members) is none { some((copy event, @best(members))) } else { none }
  }))

  items = every_item("/events", page_size, query: "status=withdrawn")
  expect items.size == due.size
  for i, (event, best) in due {
    solution = admin().get("/solutions/{best.id}").body
    expect members_of(items[i])
      == ["authority: null", "best_withdrawn: {solution}", "id: \"{event}\"", "preferred: null"]
  }
}

fn Model.compare_revisions(self, page_size: Int) {
  for known in @solutions {
    due = @sent.filter(sent => sent.solution == known.id)
    items = every_item("/solutions/{known.id}/revisions", page_size)
    expect items.size == due.size
    for i, item in items {
      shown = json.parse(item)
      expect shown.at("solution").text() == known.id and shown.at("revision").int() == i + 1
      expect due[i].guess.is_shown_in(item) and due[i].span.has(shown.at("received_at").text())
      expect shown.at("withdrawn").opt_bool() == due[i].withdrawn
      expect shown.at("reason").opt_text() == due[i].reason
      expect members_of(admin().get("/solutions/{known.id}/revisions/{i + 1}").body)
        == members_of(item)
    }
  }
}

fn Model.compare_regions_history(self, page_size: Int) {
  items = every_item("/regions/history", page_size)
  expect items.size == @drawn.size
  for i, due in @drawn {
    shown = json.parse(items[i])
    expect shown.at("by").text() == "admin:root" and due.span.has(shown.at("at").text())
    expect shown.at("network").text() == due.network.name
      and shown.at("name").text() == "{due.name}"
    expect shown.at("is_erased").bool() == (due.band is none)
    expect shown.at("priority").opt_int() == due.band.map(band => Int(band.priority))
  }
}

fn Model.compare(edit self) {
  for event, members in @unretired { @published[event] = members }
  for id, had in copy @published {
    holders = @unretired.filter_map((event, members) => {
      if members.any(at => had.has(at)) { some(copy event) } else { none }
    })

    expect not holders.is_empty() and leads_to(id).sorted() == holders.sorted()
    @compare_history(id, page_size: 1_000)
  }

  @compare_search(page_size: 1_000)
  @compare_withdrawn_search(page_size: 1_000)
  listed = admin().get("/events")
  expect listed.int_at("items.size")
    == @unretired.count((_, members) => @preferred(members) is not none)
  for event, members in @unretired {
    shown = admin().get("/events/{event}")
    expect shown.int_at("solutions.size") == members.size
    for i, at in members {
      known = @solutions[at]
      expect shown.text_at("solutions.{i}.id") == known.id
        and shown.text_at("solutions.{i}.event") == event
      expect shown.int_at("solutions.{i}.revision") == known.revision
      expect shown.json_at("solutions.{i}.withdrawn") == "{not known.stands}"
      expect known.guess.is_shown_in(shown.json_at("solutions.{i}"))
    }

    chosen = @preferred(members) else {
      expect shown.text_at("status") == "withdrawn"
      expect shown.json_at("preferred") == "null" and shown.json_at("authority") == "null"
      continue
    }

    expect shown.text_at("status") == "current"
    expect shown.text_at("preferred.id") == chosen.id and listed.contains("\"{chosen.id}\"")
    expect @is_authority_of(chosen, shown.json_at("authority"))

    // Whatever changed the choice is in the history.
    last = @entries.get(event)?.last() else panic("an event has a history")
    expect last.contains(
      "\"preferred\":\{\"solution\":\"{chosen.id}\",\"revision\":{chosen.revision}}"
    )
  }
}

// The first solutions give the later steps something to work on.
test "the server agrees with a plain model" (first: [Close; 4], steps: Steps, page_size: SmallPage)
    with scenarios {
  set_time_limit(5m)
  with_server(() => {
    networks = Network.all.map(network => signed_in(network.name, "network"))
    analyst = signed_in("ann", "analyst")
    var model = Model {}
    for i, guess in first {
      model.take_step(:submit(Network.all[i % 3], guess), networks, analyst)
    }

    model.compare()
    for step in steps {
      model.take_step(step, networks, analyst)
      model.compare()
    }

    for id in model.published.keys() { model.compare_history(id, page_size) }
    model.compare_search(page_size)
    model.compare_withdrawn_search(page_size)
    model.compare_revisions(page_size)
    model.compare_regions_history(page_size)
  })
}

// Random steps seldom make an event that's large enough to split into many parts.
test "a split into any number of parts agrees with the model" (guesses: [Close; 5]) with scenarios {
  set_time_limit(5m)
  piles: [Pile; 5] = each([2, 0, 1, 0, 2], [3, 1, 1, 0, 2], [4, 2, 0, 3, 1])
  with_server(() => {
    networks = Network.all.map(network => signed_in(network.name, "network"))
    analyst = signed_in("ann", "analyst")
    var model = Model {}
    for i, guess in guesses {
      model.take_step(:submit(Network.all[i % 3], guess), networks, analyst)
    }

    model.compare()
    while model.unretired.size > 1 { model.take_step(:merge(0, 1, none), networks, analyst) }
    model.compare()
    model.take_step(:split(0, piles, true), networks, analyst)
    model.compare()
  })
}
