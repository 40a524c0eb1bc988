// Restores saves that were made when the user's types were at an earlier version.
import bytes { Bytes }
import ./changes { Collection }
import ./helpers { Colors }

// The first release kept dollars, and the second keeps cents.
data PriceV1 is Bytes { amount: u16 }
data Price { amount: Int }

Price is Bytes {
  version = 2
  fn upgrade(take old: PriceV1) -> Price { Price { amount: Int(old.amount) * 100 } }
}

test "a restore upgrades a value that was saved at an earlier version" {
  var prices = Collection<Int, PriceV1, Colors>.new(10)
  prices.put(1, :red, PriceV1 { amount: 5 })
  expect Collection<Int, Price, Colors>.restore(prices.save(), 10).get(1) == Price { amount: 500 }
}
