// How every list is asked for and sent.
import json { Json }
import server/http

type PageSize = Int where 1 <= it <= 1000
type Cursor = Text where it.size <= 4096

// `from` is the `next` of the page before.
pub data Wanted is http.Query { from: Cursor = "", limit: PageSize = 100 }

pub data Page<T> { items: List<T>, next: Text? }
pub Page<T: Json> is Json { writes_null = true }
