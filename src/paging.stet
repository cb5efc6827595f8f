// How lists are asked for and sent.
import json { Json }
import server/http

pub type PageSize = Int where 1 <= it <= 1_000

pub const usual_page_size = 100

// `cursor` is the `next` of the page before.
pub data Wanted is http.Query { cursor: Text = "", limit: PageSize = usual_page_size }

// `next` is null on the last page.
pub data Page<T> { items: List<T>, next: Text? }
pub Page<T: Json> is Json { writes_null = true }
