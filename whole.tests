// Types that are written whole, or needn't be. test/refusals.sh has the ones that don't build.
import bytes { Bytes }
import sorted { SortedSet }
import time { Date }
import uuid { Uuid }
import ./changes { Collection, Filter, Page }
import ./helpers { last_page_in }
import ./projects { Projects, synced }

data Access is Bytes { user: Int, projects: List<Text> }

Access is Filter {
  fn matches(self, labels: Text) -> Bool { @projects.has(labels) }
}

test "a change to any field of a filter is noticed" {
  var items = Collection<Int, Text, Access>.new(10)
  items.put(1, "A", "milk")
  items.put(3, "B", "rent")
  before = Access { user: 17, projects: ["A"] }
  named = last_page_in(items.changes_for("ann", none, before, 20)).token
  plain = last_page_in(items.changes_since(none, before, 20)).token

  after = Access { user: 17, projects: ["B"] }
  expect last_page_in(items.changes_for("ann", named, after, 20)).changes
    == [:removed(1), :added(3, "rent")]
  expect items.changes_since(plain, after, 20) == :start_over(:unrecognized)
}

data Viewer { shows_done: Bool, blocked: List<Text> }

Viewer is StandIn {
  is_lossless = true
  fn stand_in(self) -> (Bool, List<Text>) { (@shows_done, @blocked) }
  fn from_stand_in(take value: (Bool, List<Text>)) -> Viewer? {
    Viewer { shows_done: value.0, blocked: value.1 }
  }
}

Viewer is Filter {
  fn matches(self, labels: Text) -> Bool {
    not @blocked.has(labels) and (@shows_done or labels != "done")
  }
}

test "a filter whose stand-in is lossless can change, and its client hears of no blocked key" {
  var items = Collection<Int, Text, Viewer>.new(10)
  items.put(1, "open", "milk")
  items.put(2, "hr", "salary")
  items.put(3, "done", "rent")
  before = Viewer { shows_done: false, blocked: ["hr"] }
  first = last_page_in(items.changes_for("ann", none, before, 20))
  expect first.changes == [:added(1, "milk")]

  after = Viewer { ..before, shows_done: true }
  expect last_page_in(items.changes_for("ann", first.token, after, 20)).changes
    == [:added(3, "rent")]
}

pub data Email { text: Text }

pub Email is StandIn {
  fn stand_in(self) -> Text { @text.lower_ascii() }
  fn from_stand_in(take text: Text) -> Email? { Email { text } }
}

data Mine is Bytes { address: Text }

Mine is Filter {
  fn matches(self, labels: Email) -> Bool { labels.text == @address }
}

test "labels needn't be written whole if they're never saved" {
  var items = Collection<Int, Text, Mine>.new(10)
  items.put(1, Email { text: "Ann@x.org" }, "milk")
  expect last_page_in(items.changes_since(none, Mine { address: "Ann@x.org" }, 20)).changes
    == [:added(1, "milk")]
}

data Dated { due: Date, people: SortedSet<Int> }
data DueBy is Bytes { day: Date, people: Deque<Int> }
data Task { title: Text, word_count: Int = 0 }

Task is Bytes { skip word_count }

DueBy is Filter {
  fn matches(self, labels: Dated) -> Bool {
    labels.due <= @day and @people.any(person => labels.people.has(person))
  }
}

test "Stet's own types can be saved and filtered by, and a value comes back as it was written" {
  id = uuid.v4(Random.bytes(16))
  day = Date.read("2027-01-07") else panic("it's a date")
  filter = DueBy { day, people: Deque.of([7]) }
  var items = Collection<Uuid, Task, DueBy>.new(10)
  items.put(
    id,
    Dated { due: day, people: SortedSet.of([8, 7]) },
    Task { title: "milk", word_count: 1 },
  )
  first = last_page_in(items.changes_for("ann", none, filter, 20))
  expect first.changes.size == 1

  items = Collection<Uuid, Task, DueBy>.restore(items.save(), 10)
  expect last_page_in(items.changes_for("ann", first.token, filter, 20)).changes == []
  expect items.get(id) == Task { title: "milk" }
}

test "a value that isn't written whole is an update when it's put again after a restore" {
  row = Task { title: "milk", word_count: 1 }
  var items = Collection<Int, Task, Projects>.new(10)
  items.put(1, "A", row)
  var ann = synced(items, "A")

  items = Collection<Int, Task, Projects>.restore(items.save(), 10)
  expect ann.read(items, "A", 20) is Page { changes: [], has_more: false, .. }
  items.put(1, "A", row)
  expect ann.read(items, "A", 20).changes == [:updated(1, row)]
}
