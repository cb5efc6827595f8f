// The changes that callers make to the catalog. Each runs inside one change to the store.
import error
import server/saved_state { Tx }
import ./estimate { Estimate }
import ./state { Revision, Solution, State }

// Stores the calling network's new solution, and returns its id.
pub fn submit(edit state: State, edit tx: Tx, code: Str, estimate: Estimate) -> Text {
  // Neither part can have a dot, so two networks' ids never collide.
  id = "{tx.user_id}.{code}"
  if state.solutions.has(id) {
    fail error.conflict("you've already used that code, so revise its solution", code: "code_taken")
  }

  state.revisions.insert((id, 1), Revision { estimate, received_at: tx.now })
  state.solutions.insert(id, Solution { network: tx.user_id, revision: 1, estimate })
  id
}
