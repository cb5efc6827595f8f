// Who changed what: writing an event's history, and the route that reads it.
import error
import format { Flat }
import json { Json }
import server/http { Request, SignedIn }
import server/saved_state { Tx }
import server/verbs { Verbs }
import ./entry { Action, Cited, Entry }
import ./identifiers
import ./paging { Page, Wanted }
import ./preference
import ./state { database, State }

pub fn add_routes(edit router: http.Router<Text>) { router.read("GET /events/:id/history", show) }

fn preferred_now(state: State, id: Str) -> Cited? {
  event = state.event(id)
  if event.status is not :current { return none }
  choice = preference.choose(state, event.solutions)
  Cited { solution: choice.id, revision: choice.revision }
}

// Call this once the action is done, since it saves which solution is then preferred.
pub fn record(edit state: State, edit tx: Tx, event: Str, action: Action) {
  entry = Entry { by: tx.user_id, at: tx.now, action, preferred: preferred_now(state, event) }
  state.history.insert((event, tx.new_id()), entry)
}

data EntryView {
  change: Text,
  event: Text,
  at: Moment,
  by: Text,
  action: Flat<Action>,
  preferred: Cited?,
}

EntryView is Json { writes_null = true }

fn view(change: Str, event: Str, entry: Entry) -> EntryView {
  Entry { by, at, action, preferred } = entry
  EntryView { change, event, at, by, action: Flat(action), preferred }
}

// One page of several events' entries, oldest first. A cursor is "CHANGE.EVENT".
fn merged_page(state: State, events: [Text], wanted: Wanted) -> Page<EntryView> {
  (last_change, last_event) = wanted.cursor.cut('.')
  last_sent: (Text, Text) = (last_change, last_event else "")

  var places = List<(Text, Text)>()
  for event in events {
    // The first of these may have been sent already, and one past the page shows that there's more.
    rows = state.history.all().under(event).from((event, last_change)).limit(wanted.limit + 2)
    for (_, change) in rows.keys() { places.push((change, event)) }
  }

  places.retain(place => place > last_sent)
  places.sort()
  items = places.first_items(wanted.limit).map(((change, event)) => {
    view(change, event, state.history.get((event, change)) else panic("its key was just read"))
  })

  next = if places.size > wanted.limit { items.last() } else { none }
  Page { items, next: next.map(item => "{item.change}.{item.event}") }
}

fn show(_: SignedIn<Text>, request: Request, id: Str, wanted: Wanted) -> Page<EntryView> {
  database.read(request, state => {
    merged_page(state, identifiers.lineage(state, error.found(state.events.get(id))), wanted)
  })
}
