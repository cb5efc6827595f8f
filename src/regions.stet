// The routes by which administrators say where each network is the authority.
import error
import json { Json }
import server/http { Request, Response }
import server/saved_state { Tx }
import server/verbs { Verbs }
import ./access { Administrator, Reader }
import ./history
import ./outline { Corner, Outline }
import ./paging { Page, Wanted }
import ./state { database, Name, Priority, Redrawing, Region, State }

pub fn add_routes(edit router: http.Router<Text>) {
  // These may go through the whole catalog first.
  router.with(http.Options { time_limit: 10m, cpu: 60s }, group => {
    group.write("PUT /regions/:network/:name", draw)
    group.write("DELETE /regions/:network/:name", erase)
  })

  router.read("GET /regions/:network/:name", show)
  router.read("GET /regions", list)
  router.read("GET /regions/history", list_redrawings)
}

// With the limit on corners, this bounds the work of finding one solution's authority.
const max_regions_per_network = 100

type Corners = List<Corner> where 3 <= it.size <= 1_000

data NewRegion is Json { priority: Priority?, corners: Corners }
data RegionView is Json { network: Text, name: Text, priority: Int, corners: List<Corner> }

fn view(network: Str, name: Str, region: Region) -> RegionView {
  RegionView { network, name, priority: region.priority, corners: region.outline.corners() }
}

fn checked_outline(corners: [Corner]) -> Outline {
  Outline.through(corners) catch flaw {
    fail match flaw {
      :no_area => error.bad_request("the corners are all in one line", code: "no_area")
      :long_edge => error.bad_request(
        "an edge spans over 180 degrees of longitude. To cross the date line, write -170 as 190. To go the long way, add corners along it. To go around a pole, close the outline along latitude 90 or -90",
        code: "long_edge",
      )
      :crosses_itself => error.bad_request(
        "two edges cross, touch or overlap. List the corners once, in order around the region",
        code: "crosses_itself",
      )
    }
  }
}

// Saves the history that the last redrawing still owes, in batches that let other writers in.
fn settle_history(caller: Administrator) {
  while database.state().unsettled_from is not none {
    _ = database.change(caller.by, (state, _) => history.settle_some(edit state))
  }
}

// Replaces a region, or with none erases it, and records who did.
fn redraw(edit state: State, edit tx: Tx, network: Str, name: Str, region: Region?) {
  // Something is owed here only if another redrawing came after `settle_history`.
  if not history.settle_some(edit state) {
    fail error.conflict("another region has just changed, so try again", code: "regions_busy")
  }

  // Any event may be owed an entry for this change, and the empty text comes before every id.
  state.unsettled_from = ""
  match region {
    some(drawn) => state.regions.put((network, name), drawn)
    none => state.regions.remove((network, name))
  }

  state.redrawings.insert(tx.new_id(), Redrawing {
    by: tx.user_id,
    at: tx.now,
    network,
    name,
    region,
  })
}

// Saves a drawing, and returns the region as it then is. `priority` is none if it wasn't sent.
fn save_drawing(
  edit state: State,
  edit tx: Tx,
  network: Str,
  name: Str,
  outline: Outline,
  priority: Priority?,
) -> Region {
  claim if succeeds {
    state.regions.row((network, name)) == result
      and result.outline == outline
      and state.regions.differs_only_at((old state).regions, (network, name))
  }

  claim if succeeds and priority is some(sent) { result.priority == sent }

  // A region's priority changes only when one is sent, and a new region's starts at 0.
  claim if succeeds and priority is none {
    result.priority == ((old state).regions.row((network, name))?.priority else 0)
  }

  kept = state.regions.get((network, name))?.priority
  region = Region { priority: priority else kept else 0, outline }
  redraw(edit state, edit tx, network, name, region)
  region
}

fn draw(
  caller: Administrator,
  request: Request,
  network: Str,
  name: Name,
  new: NewRegion,
) -> Response {
  outline = checked_outline(new.corners)
  settle_history(caller)
  database.write(request, caller.by, (state, tx) => {
    if state.role_of(network) != :network { fail error.not_found("no network has that name") }

    is_new = not state.regions.has((network, name))
    if is_new and state.regions.count_under(network) >= max_regions_per_network {
      fail error.conflict("that network has too many regions", code: "too_many_regions")
    }

    region = save_drawing(edit state, edit tx, network, name, outline, new.priority)
    http.json_of(if is_new { 201 } else { 200 }, view(network, name, region))
  })
}

fn erase(caller: Administrator, request: Request, network: Str, name: Name) -> Response {
  settle_history(caller)
  database.write(request, caller.by, (state, tx) => {
    if not state.regions.has((network, name)) { fail error.not_found() }
    redraw(edit state, edit tx, network, name, none)
    http.empty(204)
  })
}

fn show(_: Reader, request: Request, network: Str, name: Name) -> RegionView {
  database.read(
    request,
    state => view(network, name, error.found(state.regions.get((network, name)))),
  )
}

fn list(caller: Reader<Wanted>, request: Request) -> Page<RegionView> {
  database.read(request, state => {
    caller.query.page_of(
      state.regions.all(),
      ((network, name), region) => view(network, name, region),
    )
  })
}

// An erased region has no priority or corners.
data RedrawingView is Json {
  change: Text,
  by: Text,
  at: Moment,
  network: Text,
  name: Text,
  is_erased: Bool,
  priority: Int?,
  corners: List<Corner>?,
}

fn redrawing_view(change: Str, redrawing: Redrawing) -> RedrawingView {
  Redrawing { by, at, network, name, region } = redrawing
  RedrawingView {
    change,
    by,
    at,
    network,
    name,
    is_erased: region is none,
    priority: region?.priority,
    corners: region?.outline.corners(),
  }
}

fn list_redrawings(caller: Reader<Wanted>, request: Request) -> Page<RedrawingView> {
  database.read(request, state => caller.query.page_of(state.redrawings.all(), redrawing_view))
}
