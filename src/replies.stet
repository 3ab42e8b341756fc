// What the administrators' routes have in common.
import json { Json }
import server/http { Response }
import server/store

pub type PageSize = Int where 1 <= it <= 1_000

// `from` is the `next` of the page before.
pub data WantedPage is http.Query { from: Text = "", limit: PageSize = 100 }

pub data Listing<T: Owned> { items: List<T>, next: Text? }
pub Listing<T: Json + Owned> is Json { writes_null = true }

pub fn listing<T: Owned>(take page: store.Page<T>) -> Listing<T> {
  Listing { items: page.items, next: page.next }
}

// The reply to a PUT, which adds a thing or replaces it.
pub fn saved<T: Json>(view: T, is_new: Bool) -> Response {
  http.json_of(if is_new { 201 } else { 200 }, view)
}
