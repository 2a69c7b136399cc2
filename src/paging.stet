// Every list is sent in pages. A page's `next` is the `from` that asks for the following one.
import server/http

pub type PageSize = Int where 1 <= it <= 1_000

pub data Paging is http.Query { from: Text = "", limit: PageSize = 100 }
