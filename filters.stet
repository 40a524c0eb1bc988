// Turns a filter into the bytes that a named token holds, and back.
//
// A client's earlier filter says what it holds, so it has to be read as exactly what it was, or not
// at all.
import bytes { Anywhere, Bytes }
import ./view { Earlier }

// Without its records' versions, an upgraded filter could have the same bytes as an old one.
type Versioned<F> = distinct F

Versioned<F: Bytes<Anywhere>> is Bytes<Anywhere> { is_saved = true }

// These are the bytes that a named token holds for a filter.
pub spec fn spells<F: Copy + Bytes<Anywhere>>(written: [u8], filter: F) -> Bool {
  bytes.spells(written, Versioned<F>(filter))
}

pub fn encode<F: Copy + Bytes<Anywhere>>(filter: F) -> List<u8> {
  bytes.encode(Versioned<F>(filter))
}

// Returns none if the reader would run an upgrade, or fill in, drop or alter a field. Each of those
// changes the bytes, since a filter is written whole.
pub fn decode<F: Copy + Bytes<Anywhere>>(written: [u8]) -> F? {
  filter = (try bytes.try_decode<Versioned<F>>(written)).value
  if encode(filter) == written { filter } else { none }
}

// Returns none if there's an earlier filter and it can't be read, and `some(none)` if there's none.
pub fn decode_earlier<F: Copy + Bytes<Anywhere>>(written: Earlier<List<u8>>?) -> Earlier<F>?? {
  if written is some(before) {
    some(some(Earlier { filter: try decode<F>(before.filter), cursor: before.cursor }))
  } else {
    some(none)
  }
}
