// These tests break each rule on purpose. The routes never do, so nothing else would notice if a
// rule were weakened or removed.
import ./entry { Entry, RegionChanged }
import ./estimate { Estimate }
import ./scenes { triangle }
import ./solution_changes
import ./state { Event, Notice, Revision, Solution }

const quake = Estimate {
  time: Moment.epoch(),
  latitude: 35.0,
  longitude: -118.0,
  depth_km: 10.0,
  magnitude: 5.0,
}

const larger_quake = Estimate { ..quake, magnitude: 6.0 }

const erasure = Redrawing {
  by: "root",
  at: Moment.epoch(),
  network: "ci",
  name: "south",
  region: none,
}

const ci_token = Token {
  name: "ci",
  role: :network,
  hash: "1",
  issued_by: "root",
  issued_at: Moment.epoch(),
}

// The network "ci" has submitted the solution "ci.a", and revised it once.
fn sample() -> State {
  var state = State {}, tx = saved_state.fake_tx("ci", Moment.epoch())
  state.tokens.insert("live", ci_token)
  state.tokens.insert("revoked", Token { ..ci_token, hash: "2", revoked_at: Moment.epoch() - 1h })
  state.redrawings.insert("1", erasure)
  _ = solution_changes.submit(edit state, edit tx, "a", quake)
  solution_changes.revise(edit state, edit tx, "ci.a", larger_quake, none)
  state.events.insert("retired", Event { solutions: ["ci.a"], status: :merged })
  state
}

// The name of the rule that this caller would break by making the change, or "".
fn rule_broken_between(before: State, after: State, name: Str, role: Role) -> Text {
  var tx = saved_state.fake_tx(name, Moment.epoch(), role.number())
  saved_state.run_rules(before, after, edit tx)
  if tx.broken_rule is some(broken) { "{broken.text()}" } else { "" }
}

// The same, for an edit to the sample.
fn broken_rule(name: Str, role: Role, make_edit: fn(edit State)) -> Text {
  before = sample()
  var after = copy before
  make_edit(edit after)
  rule_broken_between(before, after, name, role)
}

test "only an administrator changes tokens" {
  token = Token { name: "eve", role: :analyst, hash: "", issued_by: "", issued_at: Moment.epoch() }
  role = each(Role.all)
  broken = broken_rule("eve", role, state => state.tokens.insert("1", token))
  expect broken.contains("tokens") == (role is not :administrator)
}

test "a token is never removed, and its only change is to be revoked for good" {
  revoked = Token { ..ci_token, revoked_at: Moment.epoch() }
  expect broken_rule("root", :administrator, state => state.tokens.put("live", revoked)) == ""

  (id, forged) = each(
    ("revoked", Token { ..ci_token, hash: "2" }),
    ("revoked", Token { ..revoked, hash: "2" }),
    ("live", Token { ..ci_token, hash: "3" }),
    ("live", Token { ..revoked, name: "us" }),
    ("live", Token { ..revoked, role: :analyst }),
  )

  expect broken_rule("root", :administrator, state => state.tokens.put(id, forged))
    .contains("a token is never")
  expect broken_rule("root", :administrator, state => state.tokens.remove(id))
    .contains("a token is never")
}

test "a name keeps its role, which is never an administrator's" {
  (name, role) = (each("ci", "eve"), each(Role.all))
  token = Token { ..ci_token, name, role, hash: "3" }
  broken = broken_rule("root", :administrator, state => state.tokens.insert("new", token))
  is_allowed = if name == "ci" { role is :network } else { role is not :administrator }
  expect broken.contains("keeps its role") == not is_allowed
  expect broken_rule("root", :administrator, state => {
    state.tokens.insert("a", Token { ..ci_token, name: "eve", role: :reader, hash: "3" })
    state.tokens.insert("b", Token { ..ci_token, name: "eve", role: :analyst, hash: "4" })
  }).contains("keeps its role")
}

test "only its own network submits, revises, withdraws or reinstates a solution" {
  revision = Revision { estimate: quake, received_at: Moment.epoch() }
  (name, role) = (each("ci", "us"), each(Role.all))
  broken = broken_rule(name, role, state => state.revisions.insert(("ci.a", 3), revision))
  expect broken.contains("its own network") == (name != "ci" or role is not :network)
}

test "a revision is never changed or removed" {
  forged = Revision { estimate: larger_quake, received_at: Moment.epoch() }
  expect broken_rule("ci", :network, state => state.revisions.put(("ci.a", 1), forged))
    .contains("a revision is never")
  expect broken_rule("ci", :network, state => state.revisions.remove(("ci.a", 1)))
    .contains("a revision is never")
}

test "a new revision has the next number, and the time of its arrival" {
  (number, shown) = (each(0, 3, 4), each(2, 3, 4))
  received_at = each(Moment.epoch(), Moment.epoch() - 1h, Moment.epoch() + 1h)
  broken = broken_rule("ci", :network, state => {
    state.revisions.insert(("ci.a", number), Revision { estimate: quake, received_at })
    state.solutions.put("ci.a", Solution {
      ..state.solution("ci.a"),
      revision: shown,
      estimate: quake,
    })
  })

  is_fair = number == 3 and shown == 3 and received_at == Moment.epoch()
  expect broken.contains("the next number") == not is_fair
}

test "a solution stays with its network, and shows its latest revision" {
  original = sample().solution("ci.a")
  forged = each(
    Solution { ..original, network: "us" },
    Solution { ..original, estimate: quake },
    Solution { ..original, revision: 1, estimate: quake },
    Solution { ..original, is_withdrawn: true },
  )

  expect broken_rule("ci", :network, state => state.solutions.put("ci.a", forged))
    .contains("a solution stays")
  expect broken_rule("ci", :network, state => state.solutions.remove("ci.a"))
    .contains("a solution stays")
}

// Gives "ci.a" its next revision, which has a notice unless `says_withdrawn` is none.
fn State.add_revision(edit self, estimate: Estimate, says_withdrawn: Bool?) {
  was = @solution("ci.a")
  (revision, is_withdrawn) = (was.revision + 1, says_withdrawn else false)
  notice = says_withdrawn.map(_ => Notice { is_withdrawn, reason: "checked" })
  @revisions.insert(("ci.a", revision), Revision { estimate, received_at: Moment.epoch(), notice })
  @solutions.put("ci.a", Solution { ..was, revision, estimate, is_withdrawn })
}

test "a solution is withdrawn just if its latest revision says so" {
  says_withdrawn: Bool? = each(none, some(true))
  expect broken_rule("ci", :network, state => {
    state.add_revision(larger_quake, says_withdrawn)
    expect state.solutions.update("ci.a", it => { it.is_withdrawn = not it.is_withdrawn })
  }).contains("shows its latest revision")
}

test "a withdrawal is followed only by a reinstatement, and both repeat the estimate" {
  (was_withdrawn, estimate) = (each(false, true), each(quake, larger_quake))
  says_withdrawn: Bool? = each(none, some(false), some(true))
  var before = sample()
  if was_withdrawn { before.add_revision(larger_quake, true) }
  var after = copy before
  after.add_revision(estimate, says_withdrawn)

  is_fair = match (was_withdrawn, says_withdrawn) {
    (false, none) => true
    (false, some(true)) | (true, some(false)) => estimate == larger_quake
    else => false
  }

  expect rule_broken_between(before, after, "ci", :network).contains("a withdrawal") == not is_fair
}

test "only an administrator changes regions" {
  role = each(Role.all)
  broken = broken_rule("ci", role, state => state.regions.put(("ci", "south"), triangle()))
  expect broken.contains("changes regions") == (role is not :administrator)
}

test "no region is saved with an outline that crosses itself" {
  var twice = triangle()
  twice.outline.points = twice.outline.points + twice.outline.points
  expect broken_rule("root", :administrator, state => state.regions.put(("ci", "south"), twice))
    .contains("crosses itself")
}

fn State.add_redrawing(edit self, change: Str, redrawing: Redrawing) {
  @redrawings.insert(change, redrawing)
  @unsettled_from = ""
}

test "the regions' history only grows, and names the true author" {
  expect broken_rule("root", :administrator, state => state.add_redrawing("2", erasure)) == ""
  expect broken_rule("eve", :administrator, state => state.redrawings.insert("2", erasure))
    .contains("regions' history")
  expect broken_rule("root", :administrator, state => state.redrawings.remove("1"))
    .contains("regions' history")
}

test "each change of region is in the regions' history, as it was made" {
  drawing = Redrawing { ..erasure, region: triangle() }
  recorded: Redrawing? = each(
    some(drawing),
    none,
    some(erasure),
    some(Redrawing { ..drawing, name: "north" }),
    some(Redrawing { ..drawing, network: "us" }),
    some(Redrawing { ..drawing, at: Moment.epoch() - 1h }),
  )

  broken = broken_rule("root", :administrator, state => {
    state.regions.put(("ci", "south"), triangle())
    if recorded is some(redrawing) { state.redrawings.insert("2", redrawing) }
  })

  expect broken.contains("as it was made") == (recorded != drawing)
  expect broken_rule("root", :administrator, state => state.redrawings.insert("2", drawing))
    .contains("as it was made")
}

test "regions change one at a time, and only once every owed entry is saved" {
  // "ci.a" is preferred for its authority, which the last redrawing gave it.
  var before = State {}, tx = saved_state.fake_tx("us", Moment.epoch())
  inside = Estimate { ..quake, latitude: 0.1, longitude: 0.1 }
  _ = solution_changes.submit(edit before, edit tx, "a", Estimate { ..inside, stations: 9 })
  before.solutions.put("ci.a", Solution {
    ..before.solution("us.a"),
    network: "ci",
    estimate: inside,
  })

  before.edit_event_of("us.a", event => { event.solutions = ["us.a", "ci.a"] })
  before.regions.put(("ci", "south"), triangle())
  before.add_redrawing(tx.new_id(), Redrawing { ..erasure, region: triangle() })

  mistake = each("", "not saved", "two at once", "nothing owed for this one")
  var after = copy before
  if mistake != "not saved" { expect history.settle_some(edit after) }
  after.regions.remove(("ci", "south"))
  after.add_redrawing(tx.new_id(), erasure)
  if mistake == "two at once" { after.add_redrawing(tx.new_id(), erasure) }
  if mistake == "nothing owed for this one" { after.unsettled_from = none }

  broken = rule_broken_between(before, after, "root", :administrator)
  expect if mistake == "" { broken == "" } else { broken.contains("every owed entry") }
}

fn State.edit_event_of(edit self, solution: Str, change: fn(edit Event)) {
  expect @events.update(@solution(solution).event, change)
}

test "an event is never removed, never loses a solution, and is fixed once it's retired" {
  expect broken_rule("ann", :analyst, state => state.events.remove(state.solution("ci.a").event))
    .contains("an event is never")
  expect broken_rule("ann", :analyst, state => {
    state.edit_event_of("ci.a", event => { event.solutions = ["ci.b"] })
  }).contains("an event is never")

  expect broken_rule("ann", :analyst, state => {
    state.events.put("retired", Event { solutions: ["ci.a"], status: :current })
  }).contains("an event is never")
}

test "only an analyst retires an event" {
  role = each(Role.all)
  broken = broken_rule("eve", role, state => {
    state.events.insert("new", Event { solutions: ["ci.a"], status: :merged })
  })

  expect broken.contains("retires") == (role is not :analyst)
}

test "each solution is in exactly one unretired event" {
  mistake = each("stranded", "listed twice", "left behind", "unlisted")
  broken = broken_rule("ann", :analyst, state => {
    solution = state.solution("ci.a")
    if mistake == "stranded" {
      state.edit_event_of("ci.a", event => { event.status = :merged })
    }

    if mistake is "listed twice" | "left behind" {
      state.events.insert("new", Event { solutions: ["ci.a"] })
    }

    if mistake is "left behind" | "unlisted" {
      state.solutions.put("ci.a", Solution { ..solution, event: "new" })
    }
  })

  expect broken.contains("exactly one")
}

test "no event lists a solution twice" {
  expect broken_rule("ci", :network, state => {
    state.edit_event_of("ci.a", event => { event.solutions = ["ci.a", "ci.a"] })
  }).contains("a solution twice")
}

// Adds a solution to the event that has "ci.a".
fn State.add_beside(edit self, network: Str, code: Str) {
  (id, event) = ("{network}.{code}", @solution("ci.a").event)
  @revisions.insert((id, 1), Revision { estimate: quake, received_at: Moment.epoch() })
  @solutions.insert(id, Solution { network, revision: 1, estimate: quake, event })
  @edit_event_of("ci.a", it => { it.solutions = it.solutions + [id] })
}

test "only an analyst puts two of a network's standing solutions in one event" {
  (network, is_withdrawn) = (each("ci", "us", "nc"), each(false, true))
  var before = sample()
  if is_withdrawn { before.add_revision(larger_quake, true) }
  for code in ["a", "b"] { before.add_beside("us", code) }
  var after = copy before
  after.add_beside(network, "new")
  broken = rule_broken_between(before, after, network, :network)
  has_another = network == "us" or (network == "ci" and not is_withdrawn)
  expect broken.contains("two of a network's") == has_another
}

test "a solution isn't reinstated beside another of its network's" {
  network = each("ci", "us")
  var before = sample()
  before.add_beside(network, "new")
  before.add_revision(larger_quake, true)
  var after = copy before
  after.add_revision(larger_quake, false)
  broken = rule_broken_between(before, after, "ci", :network)
  expect broken.contains("two of a network's") == (network == "ci")
}

test "a revision never takes a solution that's near another standing one away from all of them" {
  // These are 890 km apart in turn, so each is near only itself and its neighbors.
  places = [35.0, 43.0, 51.0, 59.0].map(latitude => Estimate { ..quake, latitude })
  (us_at, nc_at, to, is_withdrawn) = (each(0..4), each(0..4), each(0..4), each(false, true))
  var before = sample()
  for (network, at) in [("us", us_at), ("nc", nc_at)] {
    before.add_beside(network, "a")
    expect before.solutions.update("{network}.a", it => { it.estimate = places[at] })
  }

  expect before.solutions.update("nc.a", it => { it.is_withdrawn = is_withdrawn })
  var after = copy before
  after.add_revision(places[to], none)

  standing: List<Int> = if is_withdrawn { [us_at] } else { [us_at, nc_at] }
  strays = standing.any(at => at <= 1) and standing.all(at => (at - to).abs() > 1)
  expect rule_broken_between(before, after, "ci", :network).contains("away from all") == strays
}

test "an event's history only grows, and names the true author, time and region" {
  entry = copy sample().history.all().values()[0]
  expect broken_rule("ci", :network, state => state.history.insert(("new", "1"), entry)) == ""
  expect broken_rule("us", :network, state => state.history.insert(("new", "1"), entry))
    .contains("event's history")
  expect broken_rule("ci", :network, state => state.history.remove(state.history.all().keys()[0]))
    .contains("event's history")

  backdated = Entry { ..entry, at: Moment.epoch() - 1h }
  expect broken_rule("ci", :network, state => state.history.insert(("new", "1"), backdated))
    .contains("event's history")

  // An entry for a redrawing names whoever made that, and not whoever's change saves it.
  (by, at) = (each("root", "ci"), each(erasure.at, erasure.at + 1h))
  (network, region) = (each("ci", "south"), each("south", "ci"))
  owed = Entry { ..entry, by, at, action: :region_changed(RegionChanged { network, region }) }
  broken = broken_rule("ci", :network, state => state.history.insert(("new", "1"), owed))
  is_true = by == "root" and at == erasure.at and network == "ci" and region == "south"
  expect broken.contains("event's history") == not is_true
}

test "each change to an event or its solutions is in its history" {
  expect broken_rule("ci", :network, state => {
    state.revisions.insert(("ci.a", 3), Revision { estimate: quake, received_at: Moment.epoch() })
    state.solutions.put("ci.a", Solution { ..state.solution("ci.a"), revision: 3, estimate: quake })
  }).contains("is in its history")

  expect broken_rule("ann", :analyst, state => {
    state.events.insert("new", Event { solutions: ["ci.a"], status: :merged })
  }).contains("is in its history")
}
