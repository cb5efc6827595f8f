// Refusing the parts of a request that its route would ignore. Each caller in access.stet does this
// as it's admitted, which is before the path's values or the body are read.
import error
import format
import url
import server/http { Later, Request }

// The query of a route that takes no parameters.
pub data NoQuery is http.Query {}

pub data Sent<Q> { request: Request, query: Later<Q> }

// Returns the query, unless some part of the request would be ignored.
pub fn check<Q: http.Query + http.Input + Owned>(sent: Sent<Q>) -> Q {
  refuse_unknown_names(sent.request, names_in<Q>)
  if sent.request.may_write() { refuse_conditions(sent.request) }
  sent.query.read()
}

const names_in<Q: http.Query>: List<Str> = format.names_of<Q, http.InQuery>()

// The library would skip these. A misspelled filter would then find everything, and a misplaced
// `based_on` would guard nothing.
fn refuse_unknown_names(request: Request, known: [Str]) {
  for sent in url.parse_query(request.target().cut('?').1 else "") {
    if not known.has(sent.name) {
      fail error.with_field(
        error.bad_request("isn't a known parameter", code: "unknown_name"),
        sent.name,
      )
    }
  }
}

// Whoever sends one of these believes that it guards their write.
fn refuse_conditions(request: Request) {
  for name in ["if-match", "if-none-match", "if-unmodified-since"] {
    if has_header(request, name) {
      fail error.bad_request(
        "a write can't have If-Match, If-None-Match or If-Unmodified-Since. To guard a change to a solution, put based_on in its body",
        code: "unsupported_header",
      )
    }
  }
}

fn has_header(request: Request, name: Str) -> Bool {
  value = request.header_bytes(http.HeaderToRead.of(name)) catch error.Error { status: 400, .. } {
    return true  // It was sent twice.
  }

  value is not none
}
