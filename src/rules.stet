// The rules that every change to the data has to pass, with a function for each subject. Each is
// checked on every write, and one with a `proved require` is also proved of every route.
import server/saved_state { Tx }
import ./grouping { is_near_another }
import ./history { saves_all_owed }
import ./state { Redrawing, Role, State, Token }

pub inline fn for_tokens(before: State, after: State, edit tx: Tx) {
  State { tokens, .. } = after
  is_administrator = tx.role == Role.administrator.number()
  tx.guard_rule(
    "only an administrator changes tokens",
    tokens.all_changes(before.tokens, (_, _, _) => is_administrator),
  )

  tokens_are_fixed = tx.keeps_rule(
    "a token is never removed, and its only change is to be revoked for good",
    tokens.all_changes(before.tokens, (_, was, now) => {
      earlier = was else return true
      earlier.revoked_at is none and now == Token { ..earlier, revoked_at: tx.now }
    }),
  )
  proved require tokens_are_fixed

  tx.guard_rule(
    "a name keeps its role, which is never an administrator's",
    tokens.all_new_values(
      before.tokens,
      token => (copy token.name, token.role),
      ((name, role)) => {
        role is not :administrator and role == (before.role_of(name) else after.role_of(name))
      },
    ),
  )
}

// These cover the regions' history too.
pub inline fn for_regions(before: State, after: State, edit tx: Tx) {
  State { regions, redrawings, .. } = after
  is_administrator = tx.role == Role.administrator.number()
  tx.guard_rule(
    "only an administrator changes regions",
    regions.all_changes(before.regions, (_, _, _) => is_administrator),
  )

  // This isn't a `where` on Outline, since regions that were saved without it still have to open.
  tx.guard_rule(
    "no region is saved with an outline that crosses itself",
    regions.all_changes(before.regions, (_, _, now) => {
      region = now else return true
      not region.outline.crosses_itself()
    }),
  )

  redrawings_only_grow = tx.keeps_rule(
    "the regions' history only grows, and names the true author",
    redrawings.all_changes(
      before.redrawings,
      (_, was, now) => was is none and now?.by == tx.user_id,
    ),
  )
  proved require redrawings_only_grow

  regions_are_recorded = tx.keeps_rule(
    "each change of region is in the regions' history, as it was made",
    regions.all_changes(before.regions, ((network, name), _, region) => {
      has_new_redrawing(before, after, Redrawing {
        by: tx.user_id,
        at: tx.now,
        network,
        name,
        region,
      })
    })
      and redrawings.all_changes(before.redrawings, (_, _, now) => {
        now is some(redrawing)
          and redrawing.at == tx.now
          and redrawing.region == regions.get((redrawing.network, redrawing.name))
      }),
  )
  proved require regions_are_recorded
}

fn has_new_redrawing(before: State, after: State, wanted: Redrawing) -> Bool {
  not after.redrawings.all_changes(before.redrawings, (_, _, now) => now != wanted)
}

// These cover their revisions too.
pub inline fn for_solutions(before: State, after: State, edit tx: Tx) {
  State { solutions, revisions, .. } = after
  is_network = tx.role == Role.network.number()
  tx.guard_rule(
    "only its own network submits, revises, withdraws or reinstates a solution",
    revisions.all_changes(before.revisions, ((id, _), _, _) => {
      is_network and solutions.get(id)?.network == tx.user_id
    }),
  )

  revisions_are_fixed = tx.keeps_rule(
    "a revision is never changed or removed",
    revisions.all_old_rows(before.revisions, _ => false),
  )
  proved require revisions_are_fixed

  revisions_are_in_order = tx.keeps_rule(
    "a new revision has the next number, and the time of its arrival",
    revisions.all_changes(before.revisions, ((id, number), _, now) => {
      now?.received_at == tx.now
        and number == solutions.get(id)?.revision
        and number - 1 == (before.solutions.get(id)?.revision else 0)
    }),
  )
  proved require revisions_are_in_order

  shows_latest_revision = tx.keeps_rule(
    "a solution stays with its network, and shows its latest revision",
    solutions.all_changes(before.solutions, (id, was, now) => {
      solution = now else return false
      if was is some(earlier) {
        if earlier.network != solution.network or earlier.revision > solution.revision {
          return false
        }

        // A merge or a split changes only which event it's in.
        if earlier.revision == solution.revision {
          return earlier.estimate == solution.estimate
            and earlier.is_withdrawn == solution.is_withdrawn
        }
      }

      revisions.get((id, solution.revision)) is some(latest)
        and latest.estimate == solution.estimate
        and (latest.notice?.is_withdrawn else false) == solution.is_withdrawn
    }),
  )
  proved require shows_latest_revision

  notices_alternate = tx.keeps_rule(
    "a withdrawal is followed only by a reinstatement, and both repeat the estimate",
    revisions.all_changes(before.revisions, ((id, _), _, now) => {
      revision = now else return true
      earlier = before.solutions.get(id) else return revision.notice is none
      notice = revision.notice else return not earlier.is_withdrawn
      notice.is_withdrawn != earlier.is_withdrawn and revision.estimate == earlier.estimate
    }),
  )
  proved require notices_alternate

  revisions_stay_near = tx.keeps_rule(
    "a revision never takes a solution that's near another standing one away from all of them",
    revisions.all_changes(before.revisions, ((id, _), _, now) => {
      revision = now else return true
      earlier = before.solutions.get(id) else return true
      not is_near_another(before, id, earlier.estimate)
        or is_near_another(after, id, revision.estimate)
    }),
  )
  proved require revisions_stay_near
}

pub inline fn for_events(before: State, after: State, edit tx: Tx) {
  State { solutions, events, .. } = after
  events_only_grow = tx.keeps_rule(
    "an event is never removed, never loses a solution, and is fixed once it's retired",
    events.all_changes(before.events, (_, was, now) => {
      event = now else return false
      earlier = was else return true
      earlier.status is :current and event.solutions.starts_with(earlier.solutions)
    }),
  )
  proved require events_only_grow

  is_analyst = tx.role == Role.analyst.number()
  tx.guard_rule(
    "only an analyst retires an event",
    events.all_changes(before.events, (_, _, now) => now?.status == :current or is_analyst),
  )

  tx.guard_rule(
    "each solution is in exactly one unretired event",
    solutions.all_changes(before.solutions, (id, was, now) => {
      is_listed_by(after, id, now?.event)
        and (was?.event == now?.event or not is_listed_by(after, id, was?.event))
    })
      and events.all_changes(before.events, (id, _, now) => {
        event = now else return false
        event.solutions.all(member => {
          solutions.get(member) is some(solution)
            and (solution.event == id) == (event.status is :current)
        })
      }),
  )

  tx.guard_rule(
    "no event lists a solution twice",
    events.all_changes(before.events, (_, _, now) => {
      event = now else return true
      Set.of(event.solutions).size == event.solutions.size
    }),
  )

  // Only a solution that arrives in an event or is reinstated is tested, since others may be
  // there with it already.
  tx.guard_rule(
    "only an analyst puts two of a network's standing solutions in one event",
    is_analyst or solutions.all_changes(before.solutions, (id, was, now) => {
      solution = now else return true
      if solution.is_withdrawn { return true }
      if was?.event == solution.event and was?.is_withdrawn == false { return true }
      event = events.get(solution.event) else return true
      event.solutions.all(member => {
        other = solutions.get(member) else return true
        member == id or other.is_withdrawn or other.network != solution.network
      })
    }),
  )
}

// Whether there's such an event, and it isn't retired and lists the solution.
fn is_listed_by(state: State, solution: Str, event: Text?) -> Bool {
  id = event else return false
  state.events.read(id, row => row.status is :current and row.solutions.has(solution)) else false
}

// These cover events' histories, and the entries that a change of region owes them.
pub inline fn for_history(before: State, after: State, edit tx: Tx) {
  State { solutions, events, history, redrawings, unsettled_from, .. } = after
  history_only_grows = tx.keeps_rule(
    "an event's history only grows, and names the true author, time and region",
    history.all_changes(before.history, ((_, change), was, now) => {
      entry = now else return false
      was is none and match entry.action {
        :region_changed(_) => before.is_entry_for_redrawing(change, entry)
        else => entry.by == tx.user_id and entry.at == tx.now
      }
    }),
  )
  proved require history_only_grows

  tx.guard_rule(
    "each change to an event or its solutions is in its history",
    events.all_changes(before.events, (id, _, _) => has_new_entry(before, after, id))
      and solutions.all_changes(before.solutions, (_, _, now) => {
        now is some(solution) and has_new_entry(before, after, solution.event)
      }),
  )

  // An owed entry is worked out from the latest redrawing alone, so another one would lose it.
  new_redrawings = redrawings.size() - before.redrawings.size()
  tx.guard_rule(
    "regions change one at a time, and only once every owed entry is saved",
    new_redrawings == 0
      or (new_redrawings == 1 and unsettled_from == "" and saves_all_owed(before, after)),
  )
}

fn has_new_entry(before: State, after: State, event: Str) -> Bool {
  after.history.count_under(event) > before.history.count_under(event)
}
