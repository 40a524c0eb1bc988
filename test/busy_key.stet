// Erases one key over and over, and checks that this stays quick and still drops every value.
import bytes { Bytes }
import changes { Collection, Filter }

const history_limit = 100_000

data Everything is Bytes {}

Everything is Filter {
  fn matches(self, _labels: Text) -> Bool { true }
}

type Items = Collection<Int, Text, Everything>

fn main() {
  var items = Items.new(history_limit)
  deadline = Clock.monotonic() + 10s
  for _ in 0..200_000 {
    items.put(1, "A", "milk")
    items.erase(1)
    if Clock.monotonic() > deadline { panic("200,000 erasures take over 10 s") }
  }

  items.put(1, "A", "secret-one")
  items.put(1, "B", "secret-two")
  items.remove(1)
  items = Items.restore(items.save(), history_limit)
  items.erase(1)
  if items.save().contains("secret") { panic("an erased value was saved") }
}
