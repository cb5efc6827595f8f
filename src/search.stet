// Searching the current events by their preferred solutions, or the withdrawn ones by their best.
import json { Json }
import server/http { Request }
import server/verbs { Verbs }
import ./access { Reader }
import ./estimate { Depth, Latitude, Longitude, Magnitude }
import ./paging { Page, PageSize, Wanted }
import ./preference { Authority, Choices }
import ./search_parameters { Parameters }
import ./solutions { SolutionView }
import ./state { database, Name, Solution, State }

pub fn add_routes(edit router: http.Router<Text>) {
  // A search that matches little goes through every solution in its period, so it may run long.
  router.with(http.Options { slow: :cut }, group => group.read("GET /events", search))
}

pub type Order = newest | oldest
pub type Sought = current | withdrawn

// Every bound is included, except for `end`, so that consecutive periods don't overlap.
pub data Search {
  start: Moment?,
  end: Moment?,
  min_latitude: Latitude?,
  max_latitude: Latitude?,
  min_longitude: Longitude?,
  max_longitude: Longitude?,
  min_depth_km: Depth?,
  max_depth_km: Depth?,
  min_magnitude: Magnitude?,
  max_magnitude: Magnitude?,
  network: Name?,
  status: Sought?,
  order: Order?,
  cursor: Text = "",
  limit: PageSize?,
}

fn is_between(value: F64, low: F64?, high: F64?) -> Bool {
  (low else value) <= value <= (high else value)
}

// The span runs east from `west`, so it crosses the date line if `west` is the greater.
fn is_in_span(longitude: F64, west: F64, east: F64) -> Bool {
  if west > east { return longitude >= west or longitude <= east }
  west <= longitude <= east or (longitude.abs() == 180.0 and west <= -longitude <= east)
}

// The time isn't tested here, since the index does that.
fn Search.matches(self, solution: Solution) -> Bool {
  quake = solution.estimate
  is_between(quake.latitude, @min_latitude, @max_latitude)
    and is_in_span(quake.longitude, @min_longitude else -180.0, @max_longitude else 180.0)
    and is_between(quake.depth_km, @min_depth_km, @max_depth_km)
    and is_between(quake.magnitude, @min_magnitude, @max_magnitude)
    and (@network is none or @network == solution.network)
    and solution.is_withdrawn == (@status == :withdrawn)
}

// Only a withdrawn event's item has `best_withdrawn`, and its `preferred` and `authority` are null.
data Found {
  id: Text,
  preferred: SolutionView?,
  authority: Authority?,
  best_withdrawn: SolutionView??,
}

Found is Json { writes_null = true }

// The search's item for this solution, if it matches and is its event's choice.
fn Search.item_for(self, edit choices: Choices, id: Str, solution: Solution) -> Found? {
  spec state = old choices.state
  claim if result is some(found) { @matches(solution) and found.id == solution.event }

  // Given the stored row, an ordinary search never finds a withdrawn event, and a search for those
  // finds no other.
  claim if result is some(found) and state.solutions.row(id) == solution {
    state.has_standing(found.id) == (@status != :withdrawn)
  }

  claim if result is some(found) and state.has_standing(found.id) {
    found.preferred is some(shown)
      and shown.id == id
      and solutions.is_true_view(state, shown)
      and preference.is_preferred(state, found.id, id, found.authority)
      and found.best_withdrawn is none
  }

  claim if result is some(found) and not state.has_standing(found.id) {
    found.best_withdrawn is some(some(shown))
      and shown.id == id
      and solutions.is_true_view(state, shown)
      and (any authority: Authority? { preference.is_chosen(state, found.id, id, authority) })
      and found.preferred is none
      and found.authority is none
  }

  claim if result is none and @matches(solution) {
    any other: Text, authority: Authority? {
      other != id and preference.is_chosen(state, solution.event, other, authority)
    }
  }

  if not @matches(solution) { return none }
  choice = choices.of_event(solution.event)
  if choice.id != id { return none }
  shown = solutions.view(choices.state, id)
  if choice.is_withdrawn {
    Found { id: solution.event, preferred: none, authority: none, best_withdrawn: some(shown) }
  } else {
    Found {
      id: solution.event,
      preferred: shown,
      authority: choice.authority,
      best_withdrawn: none,
    }
  }
}

// Goes through the solutions by time.
fn find(state: State, asked: Search) -> Page<Found> {
  var rows = state.solutions.all_by(it => it.time).before(asked.end)
  if asked.start is some(start) { rows = rows.from(start) }
  if (asked.order else :newest) is :newest { rows = rows.reversed() }

  var choices = Choices(state)
  wanted = Wanted { cursor: asked.cursor, limit: asked.limit }
  wanted.page_of(rows, (id, solution) => asked.item_for(edit choices, id, solution))
}

fn search(caller: Reader<Parameters>, request: Request) -> Page<Found> {
  asked = caller.query.search()
  database.read(request, state => find(state, asked))
}
