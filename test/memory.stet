// Checks that an item takes room for one value, however large the value's type is, and whatever
// happened to it before the history's horizon.
import bytes { Bytes }
import changes { Collection, Filter }
import random
import unix { Process }

const item_count = 100_000
const value_size = 1000

data Everything is Bytes {}

Everything is Filter {
  fn matches(self, _labels: Int) -> Bool { true }
}

fn peak_memory() -> Int {
  :ok(_, _, peak) = Process.resource_usage() else panic("a process can measure itself")
  peak
}

fn check_memory(step: Str, at_start: Int) {
  per_item = (peak_memory() - at_start) / item_count
  Console.print("{step}: {per_item} bytes an item")
  if per_item >= 2 * value_size { panic("an item has room for more than one value") }
}

fn main() {
  at_start = peak_memory()
  var items = Collection<Int, [u8; value_size], Everything>.new(history_limit: 100)
  for key in 0..item_count { items.put(key, 0, [1; value_size]) }
  check_memory("added", at_start)

  // Each item gets a few edits, changes of labels and deletions, which are soon forgotten.
  var rng = random.new(1)
  for key in 0..item_count {
    for _ in 0..=rng.below(8) {
      if rng.below(4) == 0 { items.remove(key) }
      items.put(key, rng.below(2), [u8(rng.below(256)); value_size])
    }
  }

  check_memory("rewritten", at_start)

  // A copy of the values would take them over the limit.
  if items.keys().size != item_count { panic("a key is missing") }
  check_memory("listed", at_start)
}
