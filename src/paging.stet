// Every list is sent in pages. A page's `next` is the `from` that asks for the following one.
import error
import server/http

pub type PageSize = Int where 1 <= it <= 1_000

pub data Paging is http.Query { from: Text = "", limit: PageSize = 100 }

// Returns the `next` for a place in one revision's list.
pub fn cursor(revision: Int, place: Str) -> Text { "{revision}.{place}" }

// Returns the place that `from` asks for, or "" for the first page. A cursor is refused after its
// revision, since going on in another list could show a row twice or not at all.
pub fn Paging.place_in(self, revision: Int) -> Text {
  if @from.is_empty() { return "" }
  (digits, some(place)) = @from.cut('.') else fail bad_from()
  began_in = digits.to_int() else fail bad_from()
  if began_in != revision {
    fail error.conflict(
      "the definition has changed, so start from the first page",
      code: "stale_revision",
    )
  }

  place
}

pub fn bad_from() -> error.Error {
  error.with_field(error.bad_request("isn't a page's `next`"), "from")
}
