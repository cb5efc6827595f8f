// The routes for events.
import error
import json { Json }
import server/http { Request, Response }
import server/verbs { Verbs }
import ./access { Analyst, Reader }
import ./entry { Reason }
import ./event_changes
import ./identifiers
import ./preference { Authority }
import ./solutions { SolutionView }
import ./state { database, max_event_size, Members, State }

pub fn add_routes(edit router: http.Router<Text>) {
  router.read("GET /events/:id", show)
  router.write("POST /events/:id/merge", merge)
  router.write("POST /events/:id/split", split)
}

// An event is withdrawn if it isn't retired, and none of its solutions stands.
type ShownStatus = current | withdrawn | merged | split

// `preferred` is null unless the event is current. `authority` is too, and also for a fallback.
data EventView {
  id: Text,
  status: ShownStatus,
  current_events: List<Text>,
  preferred: SolutionView?,
  authority: Authority?,
  solutions: List<SolutionView>,
}

EventView is Json { writes_null = true }

fn view(state: State, id: Str) -> EventView {
  // Every identifier that exists resolves, to the unretired events that have its solutions.
  claim succeeds == (state.events.row(id) is not none)
  claim if succeeds {
    not result.current_events.is_empty() and every current: Text {
      result.current_events.has(current) == any solution: Text {
        state.lists(id, solution) and state.home(solution) == current
      }
    }
  }

  // It lists all of the event's solutions, as they are now.
  claim if succeeds {
    state.events.row(id) is some(row)
      and result.solutions.size == row.solutions.size
      and every i, shown in result.solutions {
        shown.id == row.solutions[i] and solutions.is_true_view(state, shown)
      }
  }

  claim if succeeds {
    match result.status {
      :current => state.is_unretired(id) and state.has_standing(id)
      :withdrawn => state.is_unretired(id) and not state.has_standing(id)
      :merged => state.events.row(id)?.status == :merged
      :split => state.events.row(id)?.status == :split
    }
  }

  // A current event shows the right choice from its standing solutions, and any other shows none.
  claim if succeeds {
    if result.status is :current {
      result.preferred is some(shown)
        and preference.is_preferred(state, id, shown.id, result.authority)
        and solutions.is_true_view(state, shown)
    } else {
      result.preferred is none and result.authority is none
    }
  }

  event = error.found(state.events.get(id))
  choice = preference.preferred(state, event)
  status: ShownStatus = match event.status {
    :current => if choice is none { :withdrawn } else { :current }
    :merged => :merged
    :split => :split
  }

  EventView {
    id,
    status,
    current_events: identifiers.current_events(state, event),
    preferred: choice.map(chosen => solutions.view(state, chosen.id)),
    authority: choice?.authority,
    solutions: event.solutions.map(member => solutions.view(state, member)),
  }
}

fn show(_: Reader, request: Request, id: Str) -> EventView {
  database.read(request, state => view(state, id))
}

type Duplicates = List<Text> where 1 <= it.size <= max_event_size
data Merge is Json { duplicates: Duplicates, reason: Reason = "" }

fn merge(caller: Analyst, request: Request, id: Str, asked: Merge) -> Response {
  database.write(request, caller.by, (state, tx) => {
    event_changes.merge(edit state, edit tx, id, asked.duplicates, asked.reason)
    http.json_of(200, view(state, id))
  })
}

type Parts = List<Members> where 2 <= it.size <= max_event_size
data Split is Json { parts: Parts, reason: Reason = "" }

fn split(caller: Analyst, request: Request, id: Str, asked: Split) -> Response {
  database.write(request, caller.by, (state, tx) => {
    event_changes.split(edit state, edit tx, id, asked.parts, asked.reason)
    http.json_of(200, view(state, id))
  })
}
