// The definitions that a signer's claims are written in. None are compiled.
part of tokens

pub spec fn Signer.is_valid(self) -> Bool {
  @epochs.first()?.first_version == 0 and every i, epoch in @epochs {
    every j in 0..i { @epochs[j].first_version < epoch.first_version }
  }
}

// The position of the last epoch that began at or before a version, or -1.
spec fn index_at(epochs: [Epoch], version: Int) -> Int {
  claim -1 <= result < epochs.size and (result == -1 or epochs[result].first_version <= version)
  claim every i in 0..epochs.size { i <= result or epochs[i].first_version > version }

  last = epochs.size - 1
  if last < 0 or epochs[last].first_version <= version {
    last
  } else {
    index_at(epochs[..last], version)
  }
}

spec fn Signer.secret_at(self, version: Int) -> [u8] {
  i = index_at(@epochs, version)
  if i < 0 { [] } else { @epochs[i].secret }
}

pub spec fn Signer.keeps_secrets_of(self, before: Signer, latest: Int) -> Bool {
  every version: Version {
    if version <= latest { @secret_at(version) == before.secret_at(version) }
  }
}

pub spec fn Signer.signs_with(self, secret: [u8], after: Int) -> Bool {
  every version: Version {
    if version > after { @secret_at(version) == secret }
  }
}

spec fn signature_of(secret: [u8], payload: [u8], subject: [u8]) -> [u8] {
  sha256.hmac_of(secret, payload + subject)[..16]
}

// The version and the cursor that a payload holds, or none if its numbers are out of order.
spec fn meaning_of(payload: LongPayload) -> (Version, Cursor)? {
  (version, from, at, to, from_erased, to_erased) = payload
  if from > at or at > to { return none }

  (version, Cursor { from, at, to, from_erased, to_erased })
}

// This is the token for a cursor and a filter, when the collection is at `version`.
pub spec fn Signer.is_token(
  self,
  token: [u8],
  version: Version,
  cursor: Cursor,
  filter: [u8],
) -> Bool {
  Cursor { from, at, to, from_erased, to_erased } = cursor
  payload = if from_erased == 0 and to_erased == 0 {
    bytes.written((version, from, at, to))
  } else {
    bytes.written((version, from, at, to, from_erased, to_erased))
  }

  codec.base64_decoded_strict(token, codec.base64_url_safe) is some(decoded)
    and decoded == signature_of(@secret_at(version), payload, filter) + payload
}

// The token holds this cursor, and is signed for this filter by the secret of its version.
pub spec fn Signer.is_signed(self, token: Str, cursor: Cursor, filter: [u8]) -> Bool {
  codec.from_base64_exact(token, codec.base64_url_safe) is some(decoded)
    and decoded.size >= 16
    and decode_plain(decoded[16..]) is some((version, held))
    and held == cursor
    and decoded[..16] == signature_of(@secret_at(version), decoded[16..], filter)
}

// This is the token for a bookmark and a name.
pub spec fn Signer.is_named_token(self, token: [u8], bookmark: Bookmark, name: [u8]) -> Bool {
  payload = bytes.written(bookmark)
  codec.base64_decoded_strict(token, codec.base64_url_safe) is some(decoded)
    and decoded == signature_of(@secret_at(bookmark.version), payload, name) + payload
}

// The token holds this bookmark, and is signed for this name by the secret of its version.
pub spec fn Signer.is_signed_for(self, token: Str, bookmark: Bookmark, name: [u8]) -> Bool {
  codec.from_base64_exact(token, codec.base64_url_safe) is some(decoded)
    and decoded.size >= 16
    and bytes.try_decode<Bookmark>(decoded[16..]) == bookmark
    and decoded[..16] == signature_of(@secret_at(bookmark.version), decoded[16..], name)
}
