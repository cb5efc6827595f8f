// An earthquake catalog. NOTES.md lists what must always hold, state.stet has the data, rules.stet
// has the rules on every change to it, and access.stet says who may call what.

import cores
import settings
import system
import server/config
import server/http
import server/saved_state
import ./access
import ./events
import ./history_route
import ./paging
import ./regions
import ./requests
import ./search
import ./solutions
import ./state { database }
import ./tokens

// No route gives any answer but a refusal, or saves anything, until its request has been checked
// for parts that it would ignore.
claim before http.route_answers(_, _, answer) inside http.run_route {
  if answer is :passed(_) { requests.check returned _ }
}

claim before saved_state.Database.write(_, _, _, _) inside http.run_route {
  requests.check returned _
}

claim before saved_state.Database.change(_, _, _) inside http.run_route {
  requests.check returned _
}

// The claim on `route_answers` doesn't see a reply that's streamed, or the work that's done before
// an answer. This one adds both for lists: none is even made until the check has passed, and a
// route that streamed one would leave this unproved.
claim before paging.Page.new(_, _) inside http.run_route { requests.check returned _ }

fn add_routes(edit router: http.Router<Text>) {
  tokens.add_routes(edit router)
  solutions.add_routes(edit router)
  regions.add_routes(edit router)
  events.add_routes(edit router)
  history_route.add_routes(edit router)
  search.add_routes(edit router)
  router.health("/healthz", () => true)
}

fn main() {
  system.private_file_modes()  // so that this machine's other users can't read what it saves
  host = settings.host("HOST") else "127.0.0.1"
  port = settings.port("PORT") else 8080
  administrators = config.tokens_from_env("ADMIN_TOKENS")
  http_config = http.Config { max_body: 256 << 10 }
  store_options = saved_state.Options {
    idempotency_key_ttl: 24h,
    max_idempotency_keys_per_caller: system.no_limit,
  }

  // Check the settings first, since opening the data may upgrade it, and that can't be undone.
  http_config.validate(host)
  with saved_state.Store = database.open(store_options) {
    cores.each(config.core_count(port), _ => {
      http.serve(
        host,
        port,
        http_config,
        request => access.sign_in(administrators, request),
        http.coded_errors,
        add_routes,
        store: database.upkeep(),
      )
    })
  }
}
