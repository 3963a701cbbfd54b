// How a list is asked for and sent, a page at a time.
import json { Json }
import server/http
import server/store

pub type PageSize = Int where 1 <= it <= 1_000
pub data Wanted is http.Query { cursor: Text = "", limit: PageSize = 100 }

// `next` is the cursor for the following page, and is left out on the last.
pub data Listing<T> { items: List<T>, next: Text? }
pub Listing<T: Json> is Json

pub fn Listing.new<T: Owned>(take page: store.Page<T>) -> Listing<T> {
  Listing { items: take page.items, next: take page.next }
}
