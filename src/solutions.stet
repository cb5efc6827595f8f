// The routes for networks' solutions.
import error
import format { Flat }
import json { Json }
import server/http { Created, Reply, Request, Response }
import server/verbs { Verbs }
import ./access { Network, Reader }
import ./entry { RequiredReason }
import ./estimate { Estimate }
import ./paging { Page, Wanted }
import ./solution_changes
import ./state { database, Notice, Revision, Solution, State }

pub fn add_routes(edit router: http.Router<Text>) {
  router.write("POST /solutions", submit)
  router.read("GET /solutions/:id", show)
  router.write("PUT /solutions/:id", revise)
  router.write("POST /solutions/:id/withdraw", withdraw)
  router.write("POST /solutions/:id/reinstate", reinstate)
  router.read("GET /solutions/:id/revisions", list_revisions)
  router.read("GET /solutions/:id/revisions/:number", show_revision)
}

pub data SolutionView is Json {
  id: Text,
  network: Text,
  event: Text,
  revision: Int,
  withdrawn: Bool,
  estimate: Flat<Estimate>,
}

// Whether the view shows its solution as that's stored.
pub spec fn is_true_view(state: State, shown: SolutionView) -> Bool {
  state.solutions.row(shown.id) is some(solution)
    and shown.network == solution.network
    and shown.event == solution.event
    and shown.revision == solution.revision
    and shown.withdrawn == solution.is_withdrawn
    and shown.estimate.value == solution.estimate
}

pub fn view(state: State, id: Str) -> SolutionView {
  claim result.id == id and is_true_view(state, result)

  Solution { network, event, revision, estimate, is_withdrawn } = state.solution(id)
  SolutionView { id, network, event, revision, withdrawn: is_withdrawn, estimate: Flat(estimate) }
}

const code_letters = ascii_set_where(c => c is 'a'..='z' | 'A'..='Z' | '0'..='9' | '-' | '_')

// The network's own name for a solution.
type Code = Text
  where 1 <= it.size <= 64 and it.bytes.all(c => code_letters.has(c)),
    "must be 1 to 64 letters, digits, - or _"

data NewSolution is Json { code: Code, estimate: Flat<Estimate> }

fn submit(caller: Network, request: Request, new: NewSolution) -> Response {
  database.write(request, caller.by, (state, tx) => {
    id = solution_changes.submit(edit state, edit tx, new.code, new.estimate.value)
    Created(view(state, id)).respond()
  })
}

fn show(_: Reader, request: Request, id: Str) -> SolutionView {
  database.read(request, state => {
    if not state.solutions.has(id) { fail error.not_found() }
    view(state, id)
  })
}

data NewRevision is Json { based_on: Int?, estimate: Flat<Estimate> }

fn revise(caller: Network, request: Request, id: Str, new: NewRevision) -> Response {
  database.write(request, caller.by, (state, tx) => {
    solution_changes.revise(edit state, edit tx, id, new.estimate.value, new.based_on)
    http.json_of(200, view(state, id))
  })
}

data NewNotice is Json { based_on: Int?, reason: RequiredReason }

fn withdraw(caller: Network, request: Request, id: Str, new: NewNotice) -> Response {
  give_notice(caller, request, id, Notice { is_withdrawn: true, reason: new.reason }, new.based_on)
}

fn reinstate(caller: Network, request: Request, id: Str, new: NewNotice) -> Response {
  give_notice(caller, request, id, Notice { is_withdrawn: false, reason: new.reason }, new.based_on)
}

fn give_notice(
  caller: Network,
  request: Request,
  id: Str,
  notice: Notice,
  based_on: Int?,
) -> Response {
  database.write(request, caller.by, (state, tx) => {
    solution_changes.give_notice(edit state, edit tx, id, notice, based_on)
    http.json_of(200, view(state, id))
  })
}

// Researchers cite this, so it has nothing that could change later. Only a withdrawal or a
// reinstatement has the last two fields.
data RevisionView is Json {
  solution: Text,
  revision: Int,
  received_at: Moment,
  estimate: Flat<Estimate>,
  withdrawn: Bool?,
  reason: Text?,
}

fn revision_view(solution: Str, number: Int, revision: Revision) -> RevisionView {
  Revision { estimate, received_at, notice } = revision
  RevisionView {
    solution,
    revision: number,
    received_at,
    estimate: Flat(estimate),
    withdrawn: notice?.is_withdrawn,
    reason: notice?.reason,
  }
}

fn list_revisions(caller: Reader<Wanted>, request: Request, id: Str) -> Page<RevisionView> {
  database.read(request, state => {
    if not state.solutions.has(id) { fail error.not_found() }
    rows = state.revisions.all().under(id)
    caller.query.page_of(rows, ((_, number), row) => revision_view(id, number, row))
  })
}

fn show_revision(_: Reader, request: Request, id: Str, number: Int) -> RevisionView {
  database.read(request, state => {
    revision_view(id, number, error.found(state.revisions.get((id, number))))
  })
}
