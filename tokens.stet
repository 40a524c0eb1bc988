// Turns cursors into tokens and back.
//
// A cursor only means something for one collection and one filter, and a forged one could read
// deleted values out of the history. So a token is signed, together with its filter.
import bytes
import codec
import sha256
import ./view { Cursor, Version }

const secret_size = 32
const signature_size = 16

pub type Signer { secret: List<u8> }

pub fn Signer.new() -> Signer { Signer { secret: Random.bytes(secret_size) } }

// `filter` is the filter's encoding, which is signed but not sent.
pub fn Signer.issue(self, cursor: Cursor, filter: [u8]) -> Text {
  payload = bytes.encode((cursor.from, cursor.at, cursor.to))
  codec.base64_url(concat([signature(@secret, payload, filter), payload]))
}

// Returns none unless this signer issued the token for this filter.
pub fn Signer.check(self, token: Str, filter: [u8]) -> Cursor? {
  decoded = try codec.from_base64_exact(token, codec.base64_url_safe)
  if decoded.size < signature_size { return none }

  payload = decoded[signature_size..]
  (from, at, to) = try bytes.try_decode<(Version, Version, Version)>(payload)
  expected = signature(@secret, payload, filter)
  if not sha256.constant_time_eq(decoded[..signature_size], expected) { return none }

  Cursor { from, at, to }
}

// A payload's encoding says where it ends, so no two pairs are joined into the same bytes.
fn signature(secret: [u8], payload: [u8], filter: [u8]) -> List<u8> {
  copy sha256.hmac_bytes(secret, concat([payload, filter]))[..signature_size]
}
