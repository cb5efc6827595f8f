// Who changed what: writing an event's history. history_route.stet reads it.
//
// Redrawing a region can change the preferred solution of more events than one change to the store
// could write. So the entries for that are *owed* at first. An owed entry is worked out when it's
// read, and saved before its event or any region next changes, and a reader can't tell the two
// apart.
import server/saved_state { Tx }
import ./entry { Action, Cited, Entry, RegionChanged }
import ./preference { Authority }
import ./state { Redrawing, State }

// Whether this cites the latest revision of the event's preferred solution, or nothing if the event
// is retired or withdrawn.
spec fn cites_choice(state: State, event: Text, preferred: Cited?) -> Bool {
  if not state.is_unretired(event) or not state.has_standing(event) { return preferred is none }
  preferred is some(cited)
    and state.solutions.row(cited.solution)?.revision == cited.revision
    and any authority: Authority? {
      preference.is_preferred(state, event, cited.solution, authority)
    }
}

// The entry that the event has gained under this change's id, if any.
spec fn new_entry(before: State, after: State, event: Text, change: Text) -> Entry? {
  if before.history.row((event, change)) is none {
    after.history.row((event, change))
  } else {
    none
  }
}

// Whether the event has gained an entry for this action, whatever choice that cites.
pub spec fn has_gained(before: State, after: State, event: Text, action: Action) -> Bool {
  any change: Text { new_entry(before, after, event, change)?.action == action }
}

// Whether it has gained one that also cites the choice as it is afterward.
pub spec fn is_recorded(before: State, after: State, event: Text, action: Action) -> Bool {
  any change: Text {
    new_entry(before, after, event, change) is some(entry)
      and entry.action == action
      and cites_choice(after, event, entry.preferred)
  }
}

// Whether every key in the history is still there.
pub spec fn has_only_grown(before: State, after: State) -> Bool {
  every event: Text, change: Text {
    before.history.row((event, change)) is none or after.history.row((event, change)) is not none
  }
}

fn preferred_now(state: State, id: Str) -> Cited? {
  claim cites_choice(state, id, result)

  choice = try preference.preferred(state, state.event(id))
  Cited { solution: choice.id, revision: choice.revision }
}

// Call this once the action is done, since it saves which solution is then preferred.
pub fn record(edit state: State, edit tx: Tx, event: Str, action: Action) {
  claim is_recorded(old state, state, event, action)

  entry = Entry { by: tx.user_id, at: tx.now, action, preferred: preferred_now(state, event) }
  state.history.insert((event, tx.new_id()), entry)
}

// The entry that the latest redrawing owes this event, if any, with that redrawing's change id.
pub fn owed_entry(state: State, event: Str) -> (Text, Entry)? {
  claim if result is some((change, entry)) {
    state.is_entry_for_redrawing(change, entry) and cites_choice(state, event, entry.preferred)
  }

  if state.unsettled_from is none { return none }
  latest = try state.redrawings.all().reversed().limit(1).keys().first()
  rows = state.history.all().under(event).reversed().limit(1).to_list()
  ((_, last_change), last) = rows.first() else panic("an event begins with an entry")
  if last_change >= latest { return none }

  preferred = preferred_now(state, event)
  if preferred == last.preferred { return none }
  Redrawing { by, at, network, name, .. } =
    state.redrawings.get(latest) else panic("its key was just read")
  action: Action = :region_changed(RegionChanged { network, region: name })
  (copy latest, Entry { by, at, action, preferred })
}

// Saves the entry that the event is owed, if any. Call this before changing an event or its
// solutions, while that can still be worked out.
pub fn settle(edit state: State, event: Str) {
  (change, entry) = owed_entry(state, event) else return
  state.history.insert((event, change), entry)
}

// Settles the next events, until they come to `max_solutions`. Returns true if none are left.
pub fn settle_some(edit state: State, max_solutions: Int = 1_000) -> Bool {
  from = copy (state.unsettled_from else return true)
  var done = 0
  for id in state.events.all().from(from).limit(max_solutions + 1).keys() {
    if done >= max_solutions {
      state.unsettled_from = id
      return false
    }

    settle(edit state, id)
    done += state.event(id).solutions.size
  }

  state.unsettled_from = none
  true
}

// Whether a change saved every entry that was owed when it began. The usual batches have left none,
// so this only has work to do when one redrawing overtakes another.
pub fn saves_all_owed(before: State, after: State) -> Bool {
  from = before.unsettled_from else return true
  before.events.all().from(from).all(row => {
    (change, entry) = owed_entry(before, row.key()) else return true
    after.history.get((row.key(), change)) == entry
  })
}
