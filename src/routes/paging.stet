// How a list is asked for and sent, a page at a time.
import json { Json }
import server/http

pub type PageSize = Int where 1 <= it <= 200

// `from` is the last page's `next`.
pub data Wanted is http.Query { from: Text = "", limit: PageSize = 50 }

pub data Listing<T> { items: List<T>, next: Text? }
pub Listing<T: Json> is Json { writes_null = true }
