// The stored data, and the rules that every change to it has to pass.
import error
import server/saved_state { Tx }
import server/store
import ./entry { Entry, RequiredReason }
import ./estimate { Estimate }
import ./grouping { is_near_another }
import ./history { saves_all_owed }
import ./outline { Outline }

// Roles aren't ranked. Each may read the catalog, and make only its own kind of change.
pub type Role = reader | network | analyst | administrator

// The number that the server library knows a role by.
pub fn Role.number(self) -> Int { Int(self) }

const name_letters = ascii_set_where(c => c is 'a'..='z' | '0'..='9' | '-' | '_')

// Names have one spelling, so that "US" can't pass for the network "us".
pub type Name = Text
  where 1 <= it.size <= 64 and it.bytes.all(c => name_letters.has(c)),
    "must be 1 to 64 lower-case letters, digits, - or _"

// A revoked token's row is kept, so that its name keeps its role.
pub data Token {
  name: Name,
  role: Role,
  hash: Text,
  issued_by: Text,
  issued_at: Moment,
  revoked_at: Moment? = none,
}

pub data TokenIndexes { hash: store.Index<Text>, name: store.Index<Text> }

pub TokenIndexes is store.Indexes<Text, Token> {
  fn add_keys(edit self, _id: Text, token: Token) {
    @hash.add_unique(token.hash)
    @name.add(token.name)
  }
}

// `estimate` and `is_withdrawn` repeat what the latest revision says, whose number is `revision`. A
// solution *stands* unless it's withdrawn.
pub data Solution {
  network: Text,
  revision: Int,
  estimate: Estimate,
  event: Text,
  is_withdrawn: Bool = false,
}

pub data SolutionIndexes { time: store.Index<Moment> }

pub SolutionIndexes is store.Indexes<Text, Solution> {
  fn add_keys(edit self, _id: Text, solution: Solution) { @time.add(solution.estimate.time) }
}

// What a revision also says if it withdraws or reinstates its solution.
pub data Notice { is_withdrawn: Bool, reason: RequiredReason }
pub data Revision { estimate: Estimate, received_at: Moment, notice: Notice? = none }

// Far more than any real quake gets. It bounds the work of choosing among them.
pub const max_event_size = 1_000

pub type Members = List<Text> where 1 <= it.size <= max_event_size

// An event that's no longer current is retired. It lists the solutions that it had at the end. An
// event with no standing solution is still current here, though its view calls it withdrawn.
pub type Status = current | merged | split
pub data Event { solutions: Members, status: Status = :current }
pub data EventIndexes { solution: store.Index<Text> }

pub EventIndexes is store.Indexes<Text, Event> {
  fn add_keys(edit self, _id: Text, event: Event) {
    claim every key: Text {
      @solution.has(key) == ((old @solution).has(key) or event.solutions.has(key))
    }

    for id in event.solutions { @solution.add(id) }
  }
}

// Where regions overlap, all of their networks have authority, and a higher priority ranks first.
pub type Priority = Int where 0 <= it <= 1_000
pub data Region { priority: Priority, outline: Outline }

// One change to one region. `region` is none if it was erased.
pub data Redrawing { by: Text, at: Moment, network: Text, name: Text, region: Region? }

pub type State {
  pub tokens: store.Table<Text, Token, store.InMemory, TokenIndexes> = store.Table(),
  pub solutions: store.Table<Text, Solution, store.InMemory, SolutionIndexes> = store.Table(),
  pub events: store.Table<Text, Event, store.InMemory, EventIndexes> = store.Table(),
  pub history: store.Table<(Text, Text), Entry> = store.Table(),      // by event, oldest first
  pub revisions: store.Table<(Text, Int), Revision> = store.Table(),  // by solution and number
  pub regions: store.Table<(Text, Text), Region> = store.Table(),     // by network and name
  pub redrawings: store.Table<Text, Redrawing> = store.Table(),       // oldest first

  // Events from this id on may be owed an entry for the latest redrawing (see history.stet).
  pub unsettled_from: Text? = none,
}

pub State is store.Tables

pub const database = saved_state.Database<State>.new()

spec fn State.holds_token(self, name: Text, role: Role, id: Text) -> Bool {
  @tokens.row(id) is some(token) and token.name == name and token.role == role
}

// The role that this name's tokens have, or none if it was never issued one.
pub fn State.role_of(self, name: Str) -> Role? {
  claim if result is some(role) {
    any id: Text { @holds_token(name, role, id) }
  }

  claim if result is none {
    every id: Text { @tokens.row(id)?.name != name }
  }

  @tokens.all_with_key(it => it.name, name).limit(1).values().first()?.role
}

pub fn State.live_token(self, hash: Str) -> Token? {
  claim if result is some(token) { token.hash == hash and token.revoked_at is none }

  (_, token) = try @tokens.find(it => it.hash, hash)
  if token.revoked_at is none { token } else { none }
}

// These two are for ids that came from the store. A caller's id may name nothing, so use `get`.
pub fn State.solution(self, id: Str) -> Solution {
  @solutions.get(id) else panic("a solution is never removed")
}

pub fn State.event(self, id: Str) -> Event {
  @events.get(id) else panic("an event is never removed")
}

// Whether one of the network's solutions stands in this event.
pub fn State.has_standing_from(self, event: Event, network: Str) -> Bool {
  event.solutions.any(id => {
    solution = @solution(id)
    solution.network == network and not solution.is_withdrawn
  })
}

// No name has tokens for two roles.
pub spec fn State.has_one_role_per_name(self) -> Bool {
  every first: Text, second: Text {
    if @tokens.row(first) is some(one) and @tokens.row(second) is some(other) {
      one.name != other.name or one.role == other.role
    }
  }
}

// The event that a solution says it's in.
pub spec fn State.home(self, solution: Text) -> Text? { @solutions.row(solution)?.event }

pub spec fn State.is_current(self, event: Text) -> Bool {
  @events.row(event) is some(row) and row.status is :current
}

pub spec fn State.stands(self, solution: Text) -> Bool {
  @solutions.row(solution) is some(row) and not row.is_withdrawn
}

pub spec fn State.has_standing(self, event: Text) -> Bool {
  any solution: Text { @lists(event, solution) and @stands(solution) }
}

pub spec fn State.lists(self, event: Text, solution: Text) -> Bool {
  @events.row(event) is some(row) and row.solutions.has(solution)
}

// Each solution is in exactly one current event, which is the one that it names, and every solution
// that any event lists exists. A new catalog is like this, and `rules` has every change keep it so.
pub spec fn State.is_valid(self) -> Bool {
  every event: Text, solution: Text {
    (@home(solution) == event) == (@is_current(event) and @lists(event, solution))
      and (not @lists(event, solution) or @home(solution) is not none)
  }
}

pub proof fn new_state_is_valid() {
  claim State {}.is_valid()
  claim State {}.has_one_role_per_name()
}

// Whether there's such an event, and it's current and lists the solution.
fn State.is_listed_by(self, solution: Str, event: Text?) -> Bool {
  id = event else return false
  @events.read(id, row => row.status is :current and row.solutions.has(solution)) else false
}

fn has_new_entry(before: State, after: State, event: Str) -> Bool {
  after.history.count_under(event) > before.history.count_under(event)
}

fn has_new_redrawing(before: State, after: State, wanted: Redrawing) -> Bool {
  not after.redrawings.all_changes(before.redrawings, (_, _, now) => now != wanted)
}

// Whether the entry gives this redrawing's author, time, network and region.
pub fn State.is_entry_for_redrawing(self, change: Str, entry: Entry) -> Bool {
  :region_changed(cause) = entry.action else return false
  @redrawings.get(change) is some(redrawing)
    and (entry.by, entry.at) == (redrawing.by, redrawing.at)
    and (cause.network, cause.region) == (redrawing.network, redrawing.name)
}

pub State is saved_state.Stored {
  fn check_caller(self, user: saved_state.AppUser, _now: Moment) {
    hash = user.key_hash else return
    if @live_token(hash) is none { fail error.new(401, code: "token_revoked") }
  }

  fn rules(before: State, after: State, edit tx: Tx) {
    // A new table won't compile until it's listed here.
    State { tokens, solutions, events, history, revisions, regions, redrawings, unsettled_from } =
      after

    is_administrator = tx.role == Role.administrator.number()
    tx.guard_rule(
      "only an administrator changes tokens",
      tokens.all_changes(before.tokens, (_, _, _) => is_administrator),
    )

    tokens_are_fixed = tx.keeps_rule(
      "a token is never removed, and its only change is to be revoked for good",
      tokens.all_changes(before.tokens, (_, was, now) => {
        earlier = was else return true
        earlier.revoked_at is none and now == Token { ..earlier, revoked_at: tx.now }
      }),
    )
    proved require tokens_are_fixed

    tx.guard_rule(
      "a name keeps its role, which is never an administrator's",
      tokens.all_new_values(
        before.tokens,
        token => (copy token.name, token.role),
        ((name, role)) => {
          role is not :administrator and role == (before.role_of(name) else after.role_of(name))
        },
      ),
    )

    tx.guard_rule(
      "only an administrator changes regions",
      regions.all_changes(before.regions, (_, _, _) => is_administrator),
    )

    // This isn't a `where` on Outline, since regions that were saved without it still have to open.
    tx.guard_rule(
      "no region is saved with an outline that crosses itself",
      regions.all_changes(before.regions, (_, _, now) => {
        region = now else return true
        not region.outline.crosses_itself()
      }),
    )

    redrawings_only_grow = tx.keeps_rule(
      "the regions' history only grows, and names the true author",
      redrawings.all_changes(
        before.redrawings,
        (_, was, now) => was is none and now?.by == tx.user_id,
      ),
    )
    proved require redrawings_only_grow

    regions_are_recorded = tx.keeps_rule(
      "each change of region is in the regions' history, as it was made",
      regions.all_changes(before.regions, ((network, name), _, region) => {
        has_new_redrawing(before, after, Redrawing {
          by: tx.user_id,
          at: tx.now,
          network,
          name,
          region,
        })
      })
        and redrawings.all_changes(before.redrawings, (_, _, now) => {
          now is some(redrawing)
            and redrawing.at == tx.now
            and redrawing.region == regions.get((redrawing.network, redrawing.name))
        }),
    )
    proved require regions_are_recorded

    is_network = tx.role == Role.network.number()
    tx.guard_rule(
      "only its own network submits or revises a solution",
      revisions.all_changes(before.revisions, ((id, _), _, _) => {
        is_network and solutions.get(id)?.network == tx.user_id
      }),
    )

    revisions_are_fixed = tx.keeps_rule(
      "a revision is never changed or removed",
      revisions.all_old_rows(before.revisions, _ => false),
    )
    proved require revisions_are_fixed

    revisions_are_in_order = tx.keeps_rule(
      "a new revision has the next number, and the time of its arrival",
      revisions.all_changes(before.revisions, ((id, number), _, now) => {
        now?.received_at == tx.now
          and number == solutions.get(id)?.revision
          and number - 1 == (before.solutions.get(id)?.revision else 0)
      }),
    )
    proved require revisions_are_in_order

    shows_latest_revision = tx.keeps_rule(
      "a solution stays with its network, and shows its latest revision",
      solutions.all_changes(before.solutions, (id, was, now) => {
        solution = now else return false
        if was is some(earlier) {
          if earlier.network != solution.network or earlier.revision > solution.revision {
            return false
          }

          // A merge or a split changes only which event it's in.
          if earlier.revision == solution.revision {
            return earlier.estimate == solution.estimate
              and earlier.is_withdrawn == solution.is_withdrawn
          }
        }

        revisions.get((id, solution.revision)) is some(latest)
          and latest.estimate == solution.estimate
          and (latest.notice?.is_withdrawn else false) == solution.is_withdrawn
      }),
    )
    proved require shows_latest_revision

    notices_alternate = tx.keeps_rule(
      "a withdrawal is followed only by a reinstatement, and both repeat the estimate",
      revisions.all_changes(before.revisions, ((id, _), _, now) => {
        revision = now else return true
        earlier = before.solutions.get(id) else return revision.notice is none
        notice = revision.notice else return not earlier.is_withdrawn
        notice.is_withdrawn != earlier.is_withdrawn and revision.estimate == earlier.estimate
      }),
    )
    proved require notices_alternate

    revisions_stay_near = tx.keeps_rule(
      "a revision never takes a solution that's near another standing one away from all of them",
      revisions.all_changes(before.revisions, ((id, _), _, now) => {
        revision = now else return true
        earlier = before.solutions.get(id) else return true
        not is_near_another(before, id, earlier.estimate)
          or is_near_another(after, id, revision.estimate)
      }),
    )
    proved require revisions_stay_near

    events_only_grow = tx.keeps_rule(
      "an event is never removed, never loses a solution, and is fixed once it's retired",
      events.all_changes(before.events, (_, was, now) => {
        event = now else return false
        earlier = was else return true
        earlier.status is :current and event.solutions.starts_with(earlier.solutions)
      }),
    )
    proved require events_only_grow

    is_analyst = tx.role == Role.analyst.number()
    tx.guard_rule(
      "only an analyst retires an event",
      events.all_changes(before.events, (_, _, now) => now?.status == :current or is_analyst),
    )

    tx.guard_rule(
      "each solution is in exactly one current event",
      solutions.all_changes(before.solutions, (id, was, now) => {
        after.is_listed_by(id, now?.event)
          and (was?.event == now?.event or not after.is_listed_by(id, was?.event))
      })
        and events.all_changes(before.events, (id, _, now) => {
          event = now else return false
          event.solutions.all(member => {
            solutions.get(member) is some(solution)
              and (solution.event == id) == (event.status is :current)
          })
        }),
    )

    tx.guard_rule(
      "no event lists a solution twice",
      events.all_changes(before.events, (_, _, now) => {
        event = now else return true
        Set.of(event.solutions).size == event.solutions.size
      }),
    )

    // Only a solution that arrives in an event or is reinstated is tested, since others may be
    // there with it already.
    tx.guard_rule(
      "only an analyst puts two of a network's standing solutions in one event",
      is_analyst or solutions.all_changes(before.solutions, (id, was, now) => {
        solution = now else return true
        if solution.is_withdrawn { return true }
        if was?.event == solution.event and was?.is_withdrawn == false { return true }
        event = events.get(solution.event) else return true
        event.solutions.all(member => {
          other = solutions.get(member) else return true
          member == id or other.is_withdrawn or other.network != solution.network
        })
      }),
    )

    history_only_grows = tx.keeps_rule(
      "an event's history only grows, and names the true author, time and region",
      history.all_changes(before.history, ((_, change), was, now) => {
        entry = now else return false
        was is none and match entry.action {
          :region_changed(_) => before.is_entry_for_redrawing(change, entry)
          else => entry.by == tx.user_id and entry.at == tx.now
        }
      }),
    )
    proved require history_only_grows

    tx.guard_rule(
      "each change to an event or its solutions is in its history",
      events.all_changes(before.events, (id, _, _) => has_new_entry(before, after, id))
        and solutions.all_changes(before.solutions, (_, _, now) => {
          now is some(solution) and has_new_entry(before, after, solution.event)
        }),
    )

    // An owed entry is worked out from the latest redrawing alone, so another one would lose it.
    new_redrawings = redrawings.size() - before.redrawings.size()
    tx.guard_rule(
      "regions change one at a time, and only once every owed entry is saved",
      new_redrawings == 0
        or (new_redrawings == 1 and unsettled_from == "" and saves_all_owed(before, after)),
    )

    // The tests that break a rule on purpose skip this, and package.stet lets no route do so.
    if not tx.skips_proof {
      proved require if before.is_valid() { after.is_valid() }
      proved require if before.has_one_role_per_name() { after.has_one_role_per_name() }
    }
  }
}
