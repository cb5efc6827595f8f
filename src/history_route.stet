// The route that reads an event's history, with any entries that are still owed (see history.stet).
import error
import format { Flat }
import json { Json }
import server/http { Request }
import server/verbs { Verbs }
import ./access { Reader }
import ./entry { Action, Cited, Entry }
import ./history
import ./identifiers
import ./paging { Page, Wanted }
import ./state { database, State }

pub fn add_routes(edit router: http.Router<Text>) {
  // The work grows with the chain of merges and splits, which has no limit.
  router.with(http.Options { slow: :cut }, group => group.read("GET /events/:id/history", show))
}

data EntryView {
  change: Text,
  event: Text,
  at: Moment,
  by: Text,
  action: Flat<Action>,
  preferred: Cited?,
}

EntryView is Json { writes_null = true }

fn view(change: Str, event: Str, entry: Entry) -> EntryView {
  Entry { by, at, action, preferred } = entry
  EntryView { change, event, at, by, action: Flat(action), preferred }
}

// One page of several events' entries, oldest first. A cursor is "CHANGE.EVENT".
fn merged_page(state: State, events: [Text], wanted: Wanted) -> Page<EntryView> {
  limit = wanted.size()
  (last_change, last_event) = wanted.cursor.cut('.')
  last_sent: (Text, Text) = (last_change, last_event else "")

  var places = List<(Text, Text)>(), owed = Map<(Text, Text), Entry>()
  for event in events {
    // The first of these may have been sent already, and one past the page shows that there's more.
    rows = state.history.all().under(event).from((event, last_change)).limit(limit + 2)
    for (_, change) in rows.keys() { places.push((change, event)) }
    if history.owed_entry(state, event) is some((change, entry)) {
      places.push((change, event))
      owed[(change, event)] = entry
    }
  }

  places.retain(place => place > last_sent)
  places.sort()
  items = places.first_items(limit).map(((change, event)) => {
    entry = state.history.get((event, change)) else owed.get((change, event))
    view(change, event, entry else panic("each place is saved or owed"))
  })

  next = if places.size > limit { items.last() } else { none }
  Page(items, next.map(item => "{item.change}.{item.event}"))
}

fn show(caller: Reader<Wanted>, request: Request, id: Str) -> Page<EntryView> {
  wanted = caller.query
  database.read(request, state => {
    merged_page(state, identifiers.lineage(state, error.found(state.events.get(id))), wanted)
  })
}
