const sample = Cursor { from: 3, at: 500, to: 70_000 }

test "a token reads back as its cursor" (cursor: Cursor, filter: List<u8>) {
  signer = Signer.new()
  expect signer.check(signer.issue(cursor.to, cursor, filter), filter) == cursor
}

test "a token is refused for another filter, or by another signer" {
  signer = Signer.new()
  token = signer.issue(70_001, sample, "red")
  expect signer.check(token, "blue") is none
  expect Signer.new().check(token, "red") is none
}

test "a token is refused if any bit is flipped, or it's cut short or extended" {
  signer = Signer.new()
  token = signer.issue(70_001, sample, "red")
  decoded = codec.from_base64(token) else panic("a token is base64")
  for bit in 0..decoded.size * 8 {
    var damaged = copy decoded
    damaged[bit / 8] ^= u8(1 << (bit % 8))
    expect signer.check(codec.base64_url(damaged), "red") is none
  }

  for size in 0..token.size { expect signer.check(token.first_bytes(size), "red") is none }
  expect signer.check(codec.base64_url(concat([decoded, "r"])), "ed") is none
}

test "a signed token whose versions are out of order is refused" {
  signer = Signer.new()
  versions: (Version, Version, Version, Version) = each((9, 5, 4, 6), (9, 4, 6, 5))
  payload = bytes.encode(versions)
  token = codec.base64_url(concat([signer.signature(9, payload, "red"), payload]))
  expect signer.check(token, "red") is none
}

test "made-up text is refused" (token: Text) { expect Signer.new().check(token, "red") is none }

test "restarts with no writes between them don't add epochs" {
  var signer = Signer.new()
  for _ in 0..5 { signer.begin_epoch(7) }
  expect signer.epochs.size == 2
}
