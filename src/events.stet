// The routes for events.
import error
import json { Json }
import server/http { Request, SignedIn }
import server/verbs { Verbs }
import ./preference { Authority }
import ./solutions { SolutionView }
import ./state { database, State }

pub fn add_routes(edit router: http.Router<Text>) { router.read("GET /events/:id", show) }

// `authority` is null if the preferred solution is only the fallback.
data EventView {
  id: Text,
  preferred: SolutionView,
  authority: Authority?,
  solutions: List<SolutionView>,
}

EventView is Json { writes_null = true }

fn view(state: State, id: Str) -> EventView {
  event = error.found(state.events.get(id))
  choice = preference.choose(state, event.solutions)
  EventView {
    id,
    preferred: solutions.view(state, choice.id),
    authority: choice.authority,
    solutions: event.solutions.map(member => solutions.view(state, member)),
  }
}

fn show(_: SignedIn<Text>, request: Request, id: Str) -> EventView {
  database.read(request, state => view(state, id))
}
