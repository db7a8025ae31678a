// What the routes that return lists have in common.
import json { Json }
import server/http
import server/store

pub type PageSize = Int where 1 <= it <= 200
pub const usual_page_size: PageSize = 50

pub data PageWanted is http.Query { from: Text = "", limit: PageSize = usual_page_size }

// To get the following page, a client sends `next` back as `from`.
pub data Listing<T> { items: List<T>, next: Text? }
pub Listing<T: Json> is Json { writes_null = true }

pub fn listing<T: Owned>(take page: store.Page<T>) -> Listing<T> {
  Listing { items: page.items, next: page.next }
}
