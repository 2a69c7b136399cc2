// Every list is sent in pages. A page's `next` is the `from` that asks for the following one.
//
// The store starts a list again if it's given a place that it doesn't know. So a `next` wraps its
// place in a revision and a checksum, as in "3.PLACE.9f01c2ab", and both are checked here first.
import crc { crc32 }
import error
import server/http

pub type PageSize = Int where 1 <= it <= 1_000

// `from` is private, so that no route can use it unchecked.
pub type Paging { from: Text = "", pub limit: PageSize = 100 }
pub Paging is http.Query

pub const first_page = Paging {}

// Which list is being read. `revision` is its suite's, if it's a list that an edit replaces.
pub data Listing { name: Text, revision: Int = 0 }

// The checksum is only against accidents. Whoever may read a list may read all of it.
fn Listing.cursor(self, place: Str) -> Text {
  body = "{@revision}.{place}"
  "{body}.{crc32(0, "{@name} {body}").hex(8)}"
}

// Returns a page's `next`, given where the following page starts, if there is one.
pub fn Listing.next_at(self, place: Text?) -> Text? { @cursor(try place) }

// Returns the place that `from` asks for, or "" for the first page. A cursor is refused after its
// revision, since going on in another list could show a row twice or not at all.
pub fn Paging.place_in(self, listing: Listing) -> Text {
  if @from.is_empty() { return "" }
  (digits, some(rest)) = @from.cut('.') else fail bad_from()
  (place, _) = rest.cut_last('.')
  began_in = digits.to_int() else fail bad_from()
  cursor = Listing { ..listing, revision: began_in }.cursor(place)
  if @from != cursor { fail bad_from() }

  if began_in != listing.revision {
    fail error.conflict(
      "the definition has changed, so start from the first page",
      code: "stale_revision",
    )
  }

  place
}

pub fn bad_from() -> error.Error {
  error.with_field(error.bad_request("isn't a page's `next`"), "from")
}
