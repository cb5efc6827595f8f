// How lists are asked for and sent.
import json { Json }
import server/http

pub type PageSize = Int where 1 <= it <= 1_000

pub fn page_size(limit: PageSize?) -> PageSize { limit else 100 }

// `cursor` is the `next` of the page before. A query's other fields are optionals and have no
// defaults, since only then does an empty value count as left out.
pub data Wanted is http.Query { cursor: Text = "", limit: PageSize? }

// `next` is null on the last page.
pub type Page<T> { pub readonly items: List<T>, pub readonly next: Text? }
pub Page<T: Json> is Json { writes_null = true }

// This is the only way to make one, so that a claim in main.stet can cover every list.
pub fn Page.new(take items: List<T>, take next: Text?) -> Page<T> { Page { items, next } }
