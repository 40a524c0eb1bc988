const sample = Cursor { from: 3, at: 500, to: 70_000 }
const after_erasures = Cursor { ..sample, from_erased: 9, to_erased: 70_001 }

test "a token reads back as its cursor" (cursor: Cursor, filter: List<u8>) {
  signer = Signer.new()
  expect signer.check(signer.issue(cursor.to, cursor, filter), filter) == cursor
}

test "a token is refused for another filter, or by another signer" {
  signer = Signer.new()
  token = signer.issue(70_001, sample, "red")
  expect signer.check(token, "blue") is none
  expect Signer.new().check(token, "red") is none
}

test "a token is refused if any bit is flipped, or it's cut short or extended" {
  signer = Signer.new()
  token = signer.issue(70_001, each(sample, after_erasures), "red")
  decoded = codec.from_base64(token) else panic("a token is base64")
  for bit in 0..decoded.size * 8 {
    var damaged = copy decoded
    damaged[bit / 8] ^= u8(1 << (bit % 8))
    expect signer.check(codec.base64_url(damaged), "red") is none
  }

  for size in 0..token.size { expect signer.check(token.first_bytes(size), "red") is none }
  expect signer.check(codec.base64_url(concat([decoded, "r"])), "ed") is none
}

test "a signed token whose versions are out of order is refused" {
  signer = Signer.new()
  versions: (Version, Version, Version, Version) = each((9, 5, 4, 6), (9, 4, 6, 5))
  payload = bytes.encode(versions)
  token = codec.base64_url(concat([signer.signature(9, payload, "red"), payload]))
  expect signer.check(token, "red") is none
}

test "made-up text is refused" (token: Text) {
  expect Signer.new().check(token, "red") is none
  expect Signer.new().check_named(token, "ann") is none
}

fn changing() -> Bookmark {
  Bookmark {
    version: 70_001,
    cursor: Cursor { from: 0, at: 9, to: 70_001 },
    filter: copy "red".bytes,
    earlier: Earlier<List<u8>> { filter: copy "blue".bytes, cursor: sample },
  }
}

test "a named token reads back as its bookmark, under its own name alone" (
  bookmark: Bookmark,
  name: Text,
  other: Text,
) {
  signer = Signer.new()
  token = signer.issue_named(bookmark, name)
  expect signer.check_named(token, name) == bookmark
  expect (signer.check_named(token, other) is none) == (other != name)
  expect Signer.new().check_named(token, name) is none
}

test "a named token is refused if any bit is flipped, or it's cut short or extended" {
  signer = Signer.new()
  token = signer.issue_named(changing(), "ann")
  decoded = codec.from_base64(token) else panic("a token is base64")
  for bit in 0..decoded.size * 8 {
    var damaged = copy decoded
    damaged[bit / 8] ^= u8(1 << (bit % 8))
    expect signer.check_named(codec.base64_url(damaged), "ann") is none
  }

  for size in 0..token.size {
    expect signer.check_named(token.first_bytes(size), "ann") is none
  }

  expect signer.check_named(codec.base64_url(concat([decoded, "a"])), "nn") is none
}

// The signature stays right wherever the signed bytes are split into a payload and a subject.
test "neither kind of token can be cut up to pass for the other" {
  signer = Signer.new()
  cursor = each(sample, after_erasures)
  plain = codec.from_base64(signer.issue(70_001, cursor, "red")) else panic("it's base64")
  named = codec.from_base64(signer.issue_named(changing(), "red")) else panic("it's base64")
  signed = concat([named, "red"])
  for at in 0..=signed.size {
    expect signer.check(codec.base64_url(signed[..at]), signed[at..]) is none
  }

  for at in 0..="red".size {
    token = codec.base64_url(concat([plain, "red"[..at]]))
    expect signer.check_named(token, "red"[at..]) is none
  }
}

test "restarts with no writes between them don't add epochs" {
  var signer = Signer.new()
  for _ in 0..5 { signer.begin_epoch(7) }
  expect signer.epochs.size == 2
}
