// Turns a filter into the bytes that a named token holds, and back.
//
// A client's earlier filter says what it holds, so it has to be read as exactly what it was, or not
// at all. That's why these bytes have its records' versions. A plain token is only signed with its
// filter, and is never read for one, so it uses the plain bytes of `bytes.encode`.
import bytes { Anywhere, Bytes }
import ./tokens { Bookmark }
import ./view { Cursor, Earlier }

// Without its records' versions, an upgraded filter could have the same bytes as an old one.
type Versioned<F> = distinct F

Versioned<F: Bytes<Anywhere>> is Bytes<Anywhere> { is_saved = true }

// These are the bytes that a named token holds for a filter.
pub spec fn spells<F: Copy + Bytes<Anywhere>>(written: [u8], filter: F) -> Bool {
  bytes.spells(written, Versioned<F>(filter))
}

pub fn encode<F: Copy + Bytes<Anywhere>>(filter: F) -> List<u8> {
  bytes.encode(Versioned<F>(filter))
}

// Returns none if the reader would run an upgrade, or fill in, drop or alter a field. Each of those
// changes the bytes, since a filter is written whole.
pub fn decode<F: Copy + Bytes<Anywhere>>(written: [u8]) -> F? {
  filter = (try bytes.try_decode<Versioned<F>>(written)).value
  if encode(filter) == written { filter } else { none }
}

// Where a named client's next page begins. It only has an earlier filter during a change of filter.
pub data Position<F> { cursor: Cursor, earlier: Earlier<F>? }

// Returns none if the bookmark has an earlier filter that can't be read.
pub fn position_in<F: Copy + Bytes<Anywhere>>(bookmark: Bookmark) -> Position<F>? {
  written = bookmark.earlier else return Position<F> { cursor: bookmark.cursor, earlier: none }
  earlier = Earlier { filter: try decode<F>(written.filter), cursor: written.cursor }
  Position<F> { cursor: bookmark.cursor, earlier }
}
