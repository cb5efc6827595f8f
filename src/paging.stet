// How lists are asked for and sent.
import json { Json }
import server/http
import server/store { Iter, Order, Place, SavedKey }

pub type PageSize = Int where 1 <= it <= 1_000

// `cursor` is the `next` of the page before. A query's other fields are optionals and have no
// defaults, since only then does an empty value count as left out.
pub data Wanted is http.Query { cursor: Text = "", limit: PageSize? }

pub fn Wanted.size(self) -> PageSize { @limit else 100 }

// `next` is null on the last page.
pub type Page<T> { pub readonly items: List<T>, pub readonly next: Text? }
pub Page<T: Json> is Json { writes_null = true }

// This is the only way to make one, so that a claim in main.stet can cover every list.
pub fn Page.new(take items: List<T>, take next: Text?) -> Page<T> { Page { items, next } }

// The wanted page of these rows. `to_item` returns a row's item, or none to leave the row out.
pub fn Wanted.page_of<K: SavedKey, V: Copy + Owned, In: Place<V>, O: Order<K, V, In>, Item: Owned>(
  self,
  take rows: Iter<K, V, In, O>,
  to_item: fn(K, V) -> Item?,
) -> Page<Item> {
  require not rows.has_started

  page = rows.page(@cursor, @size(), to_item)
  Page(page.items, page.next)
}
