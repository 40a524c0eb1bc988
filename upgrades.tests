// Restores saves that were made when the user's types were at an earlier version.
import bytes { Bytes }
import codec
import ./changes { Collection, Filter }
import ./helpers { Colors }

// The first release kept dollars, and the second keeps cents.
data PriceV1 is Bytes { amount: u16 }
data Price { amount: Int }

Price is Bytes {
  version = 2
  fn upgrade(take old: PriceV1) -> Price { Price { amount: Int(old.amount) * 100 } }
}

test "a restore upgrades a value that was saved at an earlier version" {
  var prices = Collection<Int, PriceV1, Colors>.new(10)
  prices.put(1, :red, PriceV1 { amount: 5 })
  expect Collection<Int, Price, Colors>.restore(prices.save(), 10).get(1) == Price { amount: 500 }
}

// A collection whose keys, labels and values all have versions.
data UpToV1 is Bytes { amount: Int }
data UpTo is Bytes { amount: Int }

UpToV1 is Filter {
  fn matches(self, labels: PriceV1) -> Bool { labels.amount <= @amount }
}

UpTo is Filter {
  fn matches(self, labels: Price) -> Bool { labels.amount <= @amount }
}

type InDollars = Collection<PriceV1, PriceV1, UpToV1>
type InCents = Collection<Price, Price, UpTo>

fn dollars(amount: u8) -> PriceV1 { PriceV1 { amount } }
fn cents(amount: u8) -> Price { Price { amount: Int(amount) * 100 } }

// A key with its labels and value, or with none to delete it.
type Write = (Small, (Small, Small)?)
type Small = u8 where it < 4

test "an old save reads as if today's types had been written, however often it's restored" (
  writes: List<Write>,
) {
  var older = InDollars.new(3), expected = InCents.new(3)
  for (key, item) in writes {
    if item is some((labels, value)) {
      older.put(dollars(key), dollars(labels), dollars(value))
      expected.put(cents(key), cents(labels), cents(value))
    } else {
      older.remove(dollars(key))
      expected.remove(cents(key))
    }
  }

  var saved = older.save()
  for _ in 0..3 {
    restored = InCents.restore(saved, 3)
    expect bytes.encode(restored.journal) == bytes.encode(expected.journal)
    saved = restored.save()
  }
}

test "a save from the first release, which has no versions, is read as today's types" {
  text = "gQd+oQJtD9iQWCA47fZuWNLPacQdoa34LGw1Ftyf9vucomd0cUQ0Aqe1KwCHU04AbiaRkpquy+bo/PpiAYL/CS09"
    + "AaECqxzerAGClJFQqYHMORn0AcAowGIBAQoAQAEBCQoUr8DPJZ9Sy5Afl4ugdxvjUdHXPwNFWxPKLu3LMyo="
  var saved = codec.from_base64(text) else panic("it's base64")
  for _ in 0..2 {
    prices = Collection<Int, Price, Colors>.restore(saved, 10)
    expect prices.get(1) == Price { amount: 500 }
    saved = prices.save()
  }
}

test "a save from the release that began to write versions still works" {
  text = "Y2hhbmdlcyAygQd+oQJtD9iQWCA47fZuWNLPacQdoa34LGw1Ftyf9vucomd0cUQ0Aqe1KwCHU04AbiaRkpquy+bo"
    + "/PpiAYL/CS09AaECqxzerAGClJFQqYIAAMw5Ahn0AcAowGIBAQoAQAEBDT09JnSaA+nKJ7htG4on/F7lVWs1i3It"
    + "9bLl5hNuwzM="
  saved = codec.from_base64(text) else panic("it's base64")
  expect Collection<Int, Price, Colors>.restore(saved, 10).get(1) == Price { amount: 500 }
}
