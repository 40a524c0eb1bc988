// Keeps labels and values for which `==` doesn't say whether a write changed anything.
import bytes { Bytes }
import ./changes { Collection, Filter }
import ./helpers { Colors, only_red }

// An item's owner is the first of the people on it.
data OwnedBy is Bytes { owner: Int }

OwnedBy is Filter {
  fn matches(self, labels: Set<Int>) -> Bool { labels.keys().first() == @owner }
}

data Below is Bytes { limit: F64 }

Below is Filter {
  fn matches(self, labels: F64) -> Bool { labels < @limit }
}

test "a write that only reorders a value is kept, and sent" {
  var playlists = Collection<Int, Set<Int>, Colors>.new(10)
  playlists.put(1, :red, Set.of([7, 8]))
  :page(first) = playlists.changes_since(none, only_red, 10) else panic("it has no token")
  playlists.put(1, :red, Set.of([8, 7]))
  expect playlists.get(1)?.keys() == [8, 7]
  expect playlists.changes_since(first.token, only_red, 10) is :page(page)
    and page.changes is [:updated(1, songs)]
    and songs.keys() == [8, 7]
}

test "an item leaves a view when its labels are only reordered, and its new value isn't sent" {
  var notes = Collection<Int, Text, OwnedBy>.new(10)
  notes.put(1, Set.of([7, 8]), "for 7")
  :page(first) = notes.changes_since(none, OwnedBy { owner: 7 }, 10) else panic("it has no token")
  notes.put(1, Set.of([8, 7]), "for 8")
  expect notes.changes_since(first.token, OwnedBy { owner: 7 }, 10) is :page(page)
    and page.changes == [:removed(1)]
}

test "edits of an item whose label is a NaN don't expire a token" {
  var readings = Collection<Int, Int, Below>.new(0), cold = Below { limit: 5.0 }
  readings.put(1, 0.0 / 0.0, 0)
  :page(first) = readings.changes_since(none, cold, 10) else panic("it has no token")
  readings.put(1, 0.0 / 0.0, 1)
  expect readings.changes_since(first.token, cold, 10) is :page(_)
}
