// Turns cursors into tokens and back.
//
// A cursor only means something for one collection and one filter, and a forged one could read
// deleted values out of the history. So a token is signed, together with its filter. A named token
// holds its filter, and is signed together with its name.
//
// Either kind is a signature and then a payload, in URL-safe base64.
part tokens_spec

import bytes { Bytes }
import codec
import sha256
import ./view { Cursor, Earlier, Version, start }

const secret_size = 32
const signature_size = 16

// The versions that one run of the server wrote, and the secret that signs tokens issued at them.
data Epoch { first_version: Version, secret: List<u8> }

pub type Signer { epochs: List<Epoch> }  // The oldest is first, and begins at version 0.

pub Signer is Bytes

// What a named token holds. Its filters are encoded, and `version` is as in a plain token.
pub data Bookmark {
  version: Version,
  cursor: Cursor,
  filter: List<u8>,
  earlier: Earlier<List<u8>>? = none,  // It's only kept for the round that changes the filter.
}

pub Bookmark is Bytes

// Only a forged token can be signed and yet fail this.
pub fn Bookmark.is_possible(self, latest: Version) -> Bool {
  if @cursor.latest() > latest { return false }

  before = @earlier else return true
  @cursor.from == 0 and @cursor.at < @cursor.to and before.cursor.latest() <= @cursor.to
}

// Begins a change of filter, if this is a new one. Returns none in the middle of another change,
// since it would then take three filters to say what the client holds, and later any number.
pub fn Bookmark.with_filter(take self, take filter: List<u8>) -> Bookmark? {
  if filter == @filter { return self }
  if @earlier is not none { return none }

  earlier = Earlier { filter: @filter, cursor: @cursor }
  Bookmark { version: @version, cursor: start, filter, earlier }
}

// The bookmark after a page.
pub fn Bookmark.moved_to(take self, cursor: Cursor, version: Version) -> Bookmark {
  is_finished = cursor.at == cursor.to
  Bookmark { version, cursor, filter: @filter, earlier: if is_finished { none } else { @earlier } }
}

pub fn Signer.new() -> Signer {
  claim result.is_valid()
  claim any Random.bytes(size) returned fresh { size >= 32 and result.signs_with(fresh, after: -1) }

  Signer { epochs: [Epoch { first_version: 0, secret: Random.bytes(secret_size) }] }
}

// Changes the secret for the versions after a restored one. Writes that the save missed had those
// same numbers, so tokens that saw them have to stop working.
pub fn Signer.begin_epoch(edit self, restored: Version) {
  claim if (old self).is_valid() { @is_valid() and @keeps_secrets_of(old self, restored) }
  claim any Random.bytes(size) returned fresh { size >= 32 and @signs_with(fresh, after: restored) }

  @epochs.retain(epoch => epoch.first_version <= restored)
  @epochs.push(Epoch { first_version: restored + 1, secret: Random.bytes(secret_size) })
}

// `version` is the collection's, and may be past the cursor's end. It's what the token vouches for,
// since a page has the latest values. `filter` is the filter's encoding, which isn't sent.
pub fn Signer.issue(self, version: Version, cursor: Cursor, filter: [u8]) -> Text {
  claim if @is_valid() { @is_token(result, version, cursor, filter) }

  @seal(version, encode_plain(version, cursor), filter)
}

// Returns none unless this signer issued the token for this filter.
pub fn Signer.check(self, token: Str, filter: [u8]) -> Cursor? {
  claim every version: Version {
    every cursor: Cursor {
      if @is_valid() and @is_token(token, version, cursor, filter) { result == cursor }
    }
  }

  claim if @is_valid() and result is some(cursor) { @is_signed(token, cursor, filter) }

  // A named token never passes for a plain one.
  claim every bookmark: Bookmark {
    every name: List<u8> {
      if @is_named_token(token, bookmark, name) { result is none }
    }
  }

  envelope = try open(token)
  (version, cursor) = try decode_plain(envelope.payload())

  // A bookmark's first byte says that it's a record of four fields, and this is a list.
  prove envelope.payload().first() != 0x84
  prove every bookmark: Bookmark { bytes.written(bookmark).first() == 0x84 }

  if @has_sealed(envelope, version, filter) { cursor } else { none }
}

pub fn Signer.issue_named(self, bookmark: Bookmark, name: Str) -> Text {
  claim if @is_valid() { @is_named_token(result, bookmark, name) }

  @seal(bookmark.version, bytes.encode(bookmark), name)
}

// Returns none unless this signer issued the token under this name.
pub fn Signer.check_named(self, token: Str, name: Str) -> Bookmark? {
  claim every bookmark: Bookmark {
    if @is_valid() and @is_named_token(token, bookmark, name) { result == bookmark }
  }

  claim if @is_valid() and result is some(bookmark) { @is_signed_for(token, bookmark, name) }

  envelope = try open(token)
  bookmark = try bytes.try_decode<Bookmark>(envelope.payload())
  if @has_sealed(envelope, bookmark.version, name) { bookmark } else { none }
}

// A plain token's payload is its version, and then its cursor's fields in order. The last two are
// left off unless the cursor refers to an erasure.
type ShortPayload = (Version, Version, Version, Version)
type LongPayload = (Version, Version, Version, Version, Version, Version)

fn encode_plain(version: Version, cursor: Cursor) -> List<u8> {
  Cursor { from, at, to, from_erased, to_erased } = cursor
  if from_erased == 0 and to_erased == 0 {
    bytes.encode((version, from, at, to))
  } else {
    bytes.encode((version, from, at, to, from_erased, to_erased))
  }
}

fn decode_plain(payload: [u8]) -> (Version, Cursor)? {
  claim every short: ShortPayload {
    if payload == bytes.written(short) {
      result == meaning_of((short.0, short.1, short.2, short.3, 0, 0))
    }
  }

  claim every long: LongPayload {
    if payload == bytes.written(long) { result == meaning_of(long) }
  }

  // A list's first byte says how long it is.
  prove if bytes.try_decode<ShortPayload>(payload) is not none { payload.first() != 0x66 }

  (version, from, at, to, from_erased, to_erased) = match bytes.try_decode<ShortPayload>(payload) {
    some(short) => (short.0, short.1, short.2, short.3, 0, 0)
    none => try bytes.try_decode<LongPayload>(payload)
  }

  // Anyone who has seen a save can sign a token, and that mustn't let them stop the server.
  if from <= at <= to { (version, Cursor { from, at, to, from_erased, to_erased }) } else { none }
}

// Makes a token of a payload. `version` chooses the secret.
fn Signer.seal(self, version: Version, payload: [u8], subject: [u8]) -> Text {
  codec.base64_url(concat([@signature(version, payload, subject), payload]))
}

// A token's bytes. Its payload has to be read before its signature can be checked, since that
// holds the version. Nothing else in it can be trusted until `has_sealed` says so.
type Envelope { decoded: List<u8> } where decoded.size >= signature_size

fn open(token: Str) -> Envelope? {
  decoded = try codec.from_base64_exact(token, codec.base64_url_safe)
  if decoded.size >= signature_size { Envelope { decoded } } else { none }
}

fn Envelope.payload(self) -> [u8] { @decoded[signature_size..] }

fn Signer.has_sealed(self, envelope: Envelope, version: Version, subject: [u8]) -> Bool {
  expected = @signature(version, envelope.payload(), subject)
  sha256.constant_time_eq(envelope.decoded[..signature_size], expected)
}

// `subject` is a plain token's filter, or a named token's name. A payload's encoding says where it
// ends, so no two pairs are joined into the same bytes. And a plain payload is a list while a named
// one is a record, so neither kind of signature can pass for the other.
fn Signer.signature(self, version: Version, payload: [u8], subject: [u8]) -> List<u8> {
  claim if @is_valid() {
    result == signature_of(@secret_at(version), payload, subject)
  }

  epoch = @epochs[@epochs.partition_point(each => each.first_version <= version) - 1]
  copy sha256.hmac_bytes(epoch.secret, concat([payload, subject]))[..signature_size]
}
