// Which page of which list of tests a client wants, and the cursors that it's given.
import crc
import error
import server/http

pub type PageSize = Int where 1 <= it <= 200
pub data Wanted is http.Query { from: Text = "", limit: PageSize = 50, pending: Bool = false }

// The store takes a cursor that it can't read for the start of the list. So a client gets each one
// with a checksum, which also covers which list it's for.
pub fn Wanted.with_checksum(self, cursor: Str) -> Text {
  checksum = crc.crc32(0, "{@pending} {cursor}")
  "{checksum.hex(8)}-{cursor}"
}

// Returns the store's cursor, or fails with 400 if `from` isn't one of this list's.
pub fn Wanted.cursor(self) -> Text {
  if @from.is_empty() { return "" }
  if @from.cut('-').1 is some(cursor) and @from == @with_checksum(cursor) { return cursor }
  fail error.bad_request("from has to be the next of an earlier page of the same list.")
}
