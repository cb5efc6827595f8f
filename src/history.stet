// Who changed what: writing an event's history, and the route that reads it.
//
// Redrawing a region can change the preferred solution of more events than one change to the store
// could write. So the entries for that are *owed* at first. An owed entry is worked out when it's
// read, and saved before its event or any region next changes, and a reader can't tell the two
// apart.
import error
import format { Flat }
import json { Json }
import server/http { Request }
import server/saved_state { Tx }
import server/verbs { Verbs }
import ./access { Reader }
import ./entry { Action, Cited, Entry, RegionChanged }
import ./identifiers
import ./paging { Page, Wanted }
import ./preference { Authority }
import ./state { database, Redrawing, State }

pub fn add_routes(edit router: http.Router<Text>) {
  // The work grows with the chain of merges and splits, which has no limit.
  router.with(http.Options { slow: :cut }, group => group.read("GET /events/:id/history", show))
}

// Whether this cites the latest revision of the event's preferred solution, or nothing if the event
// is retired or withdrawn.
spec fn cites_choice(state: State, event: Text, preferred: Cited?) -> Bool {
  if not state.is_current(event) or not state.has_standing(event) { return preferred is none }
  preferred is some(cited)
    and state.solutions.row(cited.solution)?.revision == cited.revision
    and any authority: Authority? {
      preference.is_preferred(state, event, cited.solution, authority)
    }
}

// Whether the event has gained an entry for this action, with the choice as it is afterward.
pub spec fn is_recorded(before: State, after: State, event: Text, action: Action) -> Bool {
  any change: Text {
    before.history.row((event, change)) is none
      and after.history.row((event, change)) is some(entry)
      and entry.action == action
      and cites_choice(after, event, entry.preferred)
  }
}

// The same, whatever choice the entry cites.
pub spec fn has_gained(before: State, after: State, event: Text, action: Action) -> Bool {
  any change: Text {
    before.history.row((event, change)) is none
      and after.history.row((event, change))?.action == action
  }
}

// Whether every key in the history is still there.
pub spec fn has_only_grown(before: State, after: State) -> Bool {
  every event: Text, change: Text {
    before.history.row((event, change)) is none or after.history.row((event, change)) is not none
  }
}

fn preferred_now(state: State, id: Str) -> Cited? {
  claim cites_choice(state, id, result)

  choice = try preference.preferred(state, state.event(id))
  Cited { solution: choice.id, revision: choice.revision }
}

// Call this once the action is done, since it saves which solution is then preferred.
pub fn record(edit state: State, edit tx: Tx, event: Str, action: Action) {
  claim is_recorded(old state, state, event, action)

  entry = Entry { by: tx.user_id, at: tx.now, action, preferred: preferred_now(state, event) }
  state.history.insert((event, tx.new_id()), entry)
}

// The entry that the latest redrawing owes this event, if any, with that redrawing's change id.
fn owed_entry(state: State, event: Str) -> (Text, Entry)? {
  claim if result is some((change, entry)) {
    state.is_entry_for_redrawing(change, entry) and cites_choice(state, event, entry.preferred)
  }

  if state.unsettled_from is none { return none }
  latest = try state.redrawings.all().reversed().limit(1).keys().first()
  rows = state.history.all().under(event).reversed().limit(1).to_list()
  ((_, last_change), last) = rows.first() else panic("an event begins with an entry")
  if last_change >= latest { return none }

  preferred = preferred_now(state, event)
  if preferred == last.preferred { return none }
  Redrawing { by, at, network, name, .. } =
    state.redrawings.get(latest) else panic("its key was just read")
  action: Action = :region_changed(RegionChanged { network, region: name })
  (copy latest, Entry { by, at, action, preferred })
}

// Call this before changing an event or its solutions, while what it's owed can still be worked
// out.
pub fn settle(edit state: State, event: Str) {
  (change, entry) = owed_entry(state, event) else return
  state.history.insert((event, change), entry)
}

// Settles the next events, until they come to `max_solutions`. Returns true if none are left.
pub fn settle_some(edit state: State, max_solutions: Int = 1_000) -> Bool {
  from = copy (state.unsettled_from else return true)
  var done = 0
  for id in state.events.all().from(from).limit(max_solutions + 1).keys() {
    if done >= max_solutions {
      state.unsettled_from = id
      return false
    }

    settle(edit state, id)
    done += state.event(id).solutions.size
  }

  state.unsettled_from = none
  true
}

// Whether a change saved every entry that was owed when it began. The usual batches have left none,
// so this only has work to do when one redrawing overtakes another.
pub fn saves_all_owed(before: State, after: State) -> Bool {
  from = before.unsettled_from else return true
  before.events.all().from(from).all(row => {
    (change, entry) = owed_entry(before, row.key()) else return true
    after.history.get((row.key(), change)) == entry
  })
}

data EntryView {
  change: Text,
  event: Text,
  at: Moment,
  by: Text,
  action: Flat<Action>,
  preferred: Cited?,
}

EntryView is Json { writes_null = true }

fn view(change: Str, event: Str, entry: Entry) -> EntryView {
  Entry { by, at, action, preferred } = entry
  EntryView { change, event, at, by, action: Flat(action), preferred }
}

// One page of several events' entries, oldest first. A cursor is "CHANGE.EVENT".
fn merged_page(state: State, events: [Text], wanted: Wanted) -> Page<EntryView> {
  limit = paging.page_size(wanted.limit)
  (last_change, last_event) = wanted.cursor.cut('.')
  last_sent: (Text, Text) = (last_change, last_event else "")

  var places = List<(Text, Text)>(), owed = Map<(Text, Text), Entry>()
  for event in events {
    // The first of these may have been sent already, and one past the page shows that there's more.
    rows = state.history.all().under(event).from((event, last_change)).limit(limit + 2)
    for (_, change) in rows.keys() { places.push((change, event)) }
    if owed_entry(state, event) is some((change, entry)) {
      places.push((change, event))
      owed[(change, event)] = entry
    }
  }

  places.retain(place => place > last_sent)
  places.sort()
  items = places.first_items(limit).map(((change, event)) => {
    entry = state.history.get((event, change)) else owed.get((change, event))
    view(change, event, entry else panic("each place is saved or owed"))
  })

  next = if places.size > limit { items.last() } else { none }
  Page(items, next.map(item => "{item.change}.{item.event}"))
}

fn show(caller: Reader<Wanted>, request: Request, id: Str) -> Page<EntryView> {
  wanted = caller.query
  database.read(request, state => {
    merged_page(state, identifiers.lineage(state, error.found(state.events.get(id))), wanted)
  })
}
