// How every list is asked for and sent.
import json { Json }
import server/http
import server/store

pub type Limit = Int where 1 <= it <= 1_000

// `from` is the `next` of the previous reply.
pub data Wanted is http.Query { from: Text = "", limit: Limit = 100 }

pub data Listing<Item: Owned> { items: List<Item>, next: Text? }
pub Listing<Item: Json + Owned> is Json { writes_null = true }

pub fn listing<Item: Owned>(take page: store.Page<Item>) -> Listing<Item> {
  Listing { items: take page.items, next: take page.next }
}
