// The routes for networks' solutions.
import error
import format { Flat }
import json { Json }
import server/http { Created, Reply, Request, Response, SignedIn }
import server/verbs { Verbs }
import ./access { Network }
import ./catalog
import ./estimate { Estimate }
import ./state { database, Solution }

pub fn add_routes(edit router: http.Router<Text>) {
  router.write("POST /solutions", submit)
  router.read("GET /solutions/:id", show)
}

pub data SolutionView is Json { id: Text, network: Text, revision: Int, estimate: Flat<Estimate> }

pub fn view(id: Str, solution: Solution) -> SolutionView {
  Solution { network, revision, estimate } = solution
  SolutionView { id, network, revision, estimate: Flat(estimate) }
}

const code_letters = ascii_set_where(c => c is 'a'..='z' | 'A'..='Z' | '0'..='9' | '-' | '_')

// The network's own name for a solution.
type Code = Text
  where 1 <= it.size <= 64 and it.bytes.all(c => code_letters.has(c)),
    "must be 1 to 64 letters, digits, - or _"

data NewSolution is Json { code: Code, estimate: Flat<Estimate> }

fn submit(caller: Network, request: Request, new: NewSolution) -> Response {
  database.write(request, caller.by, (state, tx) => {
    id = catalog.submit(edit state, edit tx, new.code, new.estimate.value)
    Created(view(id, state.solution(id))).respond()
  })
}

fn show(_: SignedIn<Text>, request: Request, id: Str) -> SolutionView {
  database.read(request, state => view(id, error.found(state.solutions.get(id))))
}
