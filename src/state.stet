// The stored data, and the terms that claims use for it. rules.stet says how it may change.
import error
import server/saved_state { Tx }
import server/store
import ./entry { Entry, RequiredReason }
import ./estimate { Estimate }
import ./outline { Outline }
import ./rules

// Roles aren't ranked. Each may read the catalog, and make only its own kind of change.
pub type Role = reader | network | analyst | administrator

// The number that the server library knows a role by.
pub fn Role.number(self) -> Int { Int(self) }

const name_letters = ascii_set_where(c => c is 'a'..='z' | '0'..='9' | '-' | '_')

// Names have one spelling, so that "US" can't pass for the network "us".
pub type Name = Text
  where 1 <= it.size <= 64 and it.bytes.all(c => name_letters.has(c)),
    "must be 1 to 64 lower-case letters, digits, - or _"

// A revoked token's row is kept, so that its name keeps its role.
pub data Token {
  name: Name,
  role: Role,
  hash: Text,
  issued_by: Text,
  issued_at: Moment,
  revoked_at: Moment? = none,
}

pub data TokenIndexes { hash: store.Index<Text>, name: store.Index<Text> }

pub TokenIndexes is store.Indexes<Text, Token> {
  fn add_keys(edit self, _id: Text, token: Token) {
    @hash.add_unique(token.hash)
    @name.add(token.name)
  }
}

// `estimate` and `is_withdrawn` repeat what the latest revision says, whose number is `revision`. A
// solution *stands* unless it's withdrawn.
pub data Solution {
  network: Text,
  revision: Int,
  estimate: Estimate,
  event: Text,
  is_withdrawn: Bool = false,
}

pub data SolutionIndexes { time: store.Index<Moment> }

pub SolutionIndexes is store.Indexes<Text, Solution> {
  fn add_keys(edit self, _id: Text, solution: Solution) { @time.add(solution.estimate.time) }
}

// What a revision also says if it withdraws or reinstates its solution.
pub data Notice { is_withdrawn: Bool, reason: RequiredReason }
pub data Revision { estimate: Estimate, received_at: Moment, notice: Notice? = none }

// Far more than any real quake gets. It bounds the work of choosing among them.
pub const max_event_size = 1_000

pub type Members = List<Text> where 1 <= it.size <= max_event_size

// An event that has been merged or split is *retired*, and lists the solutions that it had at the
// end. Any other is saved as `current`, even if it's withdrawn, since that's worked out from its
// solutions. So the code calls those *unretired*.
pub type Status = current | merged | split
pub data Event { solutions: Members, status: Status = :current }
pub data EventIndexes { solution: store.Index<Text> }

pub EventIndexes is store.Indexes<Text, Event> {
  fn add_keys(edit self, _id: Text, event: Event) {
    claim every key: Text {
      @solution.has(key) == ((old @solution).has(key) or event.solutions.has(key))
    }

    for id in event.solutions { @solution.add(id) }
  }
}

// Where regions overlap, all of their networks have authority, and a higher priority ranks first.
pub type Priority = Int where 0 <= it <= 1_000
pub data Region { priority: Priority, outline: Outline }

// One change to one region. `region` is none if it was erased.
pub data Redrawing { by: Text, at: Moment, network: Text, name: Text, region: Region? }

pub type State {
  pub tokens: store.Table<Text, Token, store.InMemory, TokenIndexes> = store.Table(),
  pub solutions: store.Table<Text, Solution, store.InMemory, SolutionIndexes> = store.Table(),
  pub events: store.Table<Text, Event, store.InMemory, EventIndexes> = store.Table(),
  pub history: store.Table<(Text, Text), Entry> = store.Table(),      // by event, oldest first
  pub revisions: store.Table<(Text, Int), Revision> = store.Table(),  // by solution and number
  pub regions: store.Table<(Text, Text), Region> = store.Table(),     // by network and name
  pub redrawings: store.Table<Text, Redrawing> = store.Table(),       // oldest first

  // Events from this id on may be owed an entry for the latest redrawing (see history.stet).
  pub unsettled_from: Text? = none,
}

pub State is store.Tables

pub const database = saved_state.Database<State>.new()

spec fn State.holds_token(self, name: Text, role: Role, id: Text) -> Bool {
  @tokens.row(id) is some(token) and token.name == name and token.role == role
}

// The role that this name's tokens have, or none if it was never issued one.
pub fn State.role_of(self, name: Str) -> Role? {
  claim if result is some(role) {
    any id: Text { @holds_token(name, role, id) }
  }

  claim if result is none {
    every id: Text { @tokens.row(id)?.name != name }
  }

  @tokens.all_with_key(it => it.name, name).limit(1).values().first()?.role
}

pub fn State.live_token(self, hash: Str) -> Token? {
  claim if result is some(token) { token.hash == hash and token.revoked_at is none }

  (_, token) = try @tokens.find(it => it.hash, hash)
  if token.revoked_at is none { token } else { none }
}

// These two are for ids that came from the store. A caller's id may name nothing, so use `get`.
pub fn State.solution(self, id: Str) -> Solution {
  @solutions.get(id) else panic("a solution is never removed")
}

pub fn State.event(self, id: Str) -> Event {
  @events.get(id) else panic("an event is never removed")
}

// Whether one of the network's solutions stands in this event.
pub fn State.has_standing_from(self, event: Event, network: Str) -> Bool {
  event.solutions.any(id => {
    solution = @solution(id)
    solution.network == network and not solution.is_withdrawn
  })
}

// No name has tokens for two roles.
pub spec fn State.has_one_role_per_name(self) -> Bool {
  every first: Text, second: Text {
    if @tokens.row(first) is some(one) and @tokens.row(second) is some(other) {
      one.name != other.name or one.role == other.role
    }
  }
}

// The event that a solution says it's in.
pub spec fn State.home(self, solution: Text) -> Text? { @solutions.row(solution)?.event }

pub spec fn State.is_unretired(self, event: Text) -> Bool {
  @events.row(event) is some(row) and row.status is :current
}

pub spec fn State.stands(self, solution: Text) -> Bool {
  @solutions.row(solution) is some(row) and not row.is_withdrawn
}

pub spec fn State.has_standing(self, event: Text) -> Bool {
  any solution: Text { @lists(event, solution) and @stands(solution) }
}

pub spec fn State.lists(self, event: Text, solution: Text) -> Bool {
  @events.row(event) is some(row) and row.solutions.has(solution)
}

// Each solution is in exactly one unretired event, which is the one that it names, and every
// solution that any event lists exists. A new catalog is like this, and `rules` has every change
// keep it so.
pub spec fn State.is_valid(self) -> Bool {
  every event: Text, solution: Text {
    (@home(solution) == event) == (@is_unretired(event) and @lists(event, solution))
      and (not @lists(event, solution) or @home(solution) is not none)
  }
}

pub proof fn new_state_is_valid() {
  claim State {}.is_valid()
  claim State {}.has_one_role_per_name()
}

// Whether the entry gives this redrawing's author, time, network and region.
pub fn State.is_entry_for_redrawing(self, change: Str, entry: Entry) -> Bool {
  :region_changed(cause) = entry.action else return false
  @redrawings.get(change) is some(redrawing)
    and (entry.by, entry.at) == (redrawing.by, redrawing.at)
    and (cause.network, cause.region) == (redrawing.network, redrawing.name)
}

pub State is saved_state.Stored {
  fn check_caller(self, user: saved_state.AppUser, _now: Moment) {
    hash = user.key_hash else return
    if @live_token(hash) is none { fail error.new(401, code: "token_revoked") }
  }

  fn rules(before: State, after: State, edit tx: Tx) {
    // A new table won't compile until it's listed here, so give it rules too.
    State {
      tokens: _,
      solutions: _,
      events: _,
      history: _,
      revisions: _,
      regions: _,
      redrawings: _,
      unsettled_from: _,
    } = after

    rules.for_tokens(before, after, edit tx)
    rules.for_regions(before, after, edit tx)
    rules.for_solutions(before, after, edit tx)
    rules.for_events(before, after, edit tx)
    rules.for_history(before, after, edit tx)

    // The tests that break a rule on purpose skip this, and package.stet lets no route do so.
    if not tx.skips_proof {
      proved require if before.is_valid() { after.is_valid() }
      proved require if before.has_one_role_per_name() { after.has_one_role_per_name() }
    }
  }
}
