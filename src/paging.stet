// How lists are asked for and sent.
import error
import format
import json { Json }
import url
import server/http { Later, Request }

pub type PageSize = Int where 1 <= it <= 1_000

pub fn page_size(limit: PageSize?) -> PageSize { limit else 100 }

// `cursor` is the `next` of the page before. A query's other fields are optionals and have no
// defaults, since only then does an empty value count as left out.
pub data Wanted is http.Query { cursor: Text = "", limit: PageSize? }

// Reads a list's query, and refuses a parameter that T doesn't have. The library would skip it, and
// a misspelled filter would then find everything.
pub fn read_query<T: http.Query + http.Input>(request: Request, query: Later<T>) -> T {
  for sent in url.parse_query(request.target().cut('?').1 else "") {
    if not names_in<T>.has(sent.name) {
      fail error.with_field(
        error.bad_request("isn't a known parameter", code: "unknown_name"),
        sent.name,
      )
    }
  }

  query.read()
}

const names_in<T: http.Query>: List<Str> = format.names_of<T, http.InQuery>()

// `next` is null on the last page.
pub type Page<T> { pub readonly items: List<T>, pub readonly next: Text? }
pub Page<T: Json> is Json { writes_null = true }

// This is the only way to make one, so that a claim in main.stet can cover every list.
pub fn Page.new(take items: List<T>, take next: Text?) -> Page<T> { Page { items, next } }
