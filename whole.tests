// Types that are written whole, or needn't be. test/refusals.sh has the ones that don't build.
import bytes { Bytes }
import codec
import sorted { SortedSet }
import time { Date }
import uuid { Uuid }
import ./changes { Collection, Filter }
import ./helpers { last_page_in }

data Access is Bytes { user: Int, projects: List<Text> }

Access is Filter {
  fn matches(self, labels: Text) -> Bool { @projects.has(labels) }
}

test "a change to any field of a filter is noticed" {
  var items = Collection<Int, Text, Access>.new(10)
  items.put(1, "A", "milk")
  items.put(3, "B", "rent")
  before = Access { user: 17, projects: ["A"] }
  named = last_page_in(items.changes_for("ann", none, before, 20)).token
  plain = last_page_in(items.changes_since(none, before, 20)).token

  after = Access { user: 17, projects: ["B"] }
  expect last_page_in(items.changes_for("ann", named, after, 20)).changes
    == [:removed(1), :added(3, "rent")]
  expect items.changes_since(plain, after, 20) == :start_over(:unrecognized)
}

data Viewer { shows_done: Bool, blocked: List<Text> }

Viewer is StandIn {
  is_lossless = true
  fn stand_in(self) -> (Bool, List<Text>) { (@shows_done, @blocked) }
  fn from_stand_in(take value: (Bool, List<Text>)) -> Viewer? {
    Viewer { shows_done: value.0, blocked: value.1 }
  }
}

Viewer is Filter {
  fn matches(self, labels: Text) -> Bool {
    not @blocked.has(labels) and (@shows_done or labels != "done")
  }
}

test "a filter whose stand-in is lossless can change, and its client hears of no blocked key" {
  var items = Collection<Int, Text, Viewer>.new(10)
  items.put(1, "open", "milk")
  items.put(2, "hr", "salary")
  items.put(3, "done", "rent")
  before = Viewer { shows_done: false, blocked: ["hr"] }
  first = last_page_in(items.changes_for("ann", none, before, 20))
  expect first.changes == [:added(1, "milk")]

  after = Viewer { ..before, shows_done: true }
  expect last_page_in(items.changes_for("ann", first.token, after, 20)).changes
    == [:added(3, "rent")]
}

data Email { text: Text }

Email is StandIn {
  fn stand_in(self) -> Text { @text.lower_ascii() }
  fn from_stand_in(take text: Text) -> Email? { Email { text } }
}

data Mine is Bytes { address: Text }

Mine is Filter {
  fn matches(self, labels: Email) -> Bool { labels.text == @address }
}

test "labels needn't be written whole if they're never saved" {
  var items = Collection<Int, Text, Mine>.new(10)
  items.put(1, Email { text: "Ann@x.org" }, "milk")
  expect last_page_in(items.changes_since(none, Mine { address: "Ann@x.org" }, 20)).changes
    == [:added(1, "milk")]
}

data Dated { due: Date, people: SortedSet<Int> }
data DueBy is Bytes { day: Date, people: Deque<Int> }
data Task { title: Text, word_count: Int = 0 }

Task is Bytes { skip word_count }

DueBy is Filter {
  fn matches(self, labels: Dated) -> Bool {
    labels.due <= @day and @people.any(person => labels.people.has(person))
  }
}

test "Stet's own types can be saved and filtered by, and a value comes back as it was written" {
  id = uuid.v4(Random.bytes(16))
  day = Date.read("2027-01-07") else panic("it's a date")
  filter = DueBy { day, people: Deque.of([7]) }
  var items = Collection<Uuid, Task, DueBy>.new(10)
  items.put(
    id,
    Dated { due: day, people: SortedSet.of([8, 7]) },
    Task { title: "milk", word_count: 1 },
  )
  first = last_page_in(items.changes_for("ann", none, filter, 20))
  expect first.changes.size == 1

  items = Collection<Uuid, Task, DueBy>.restore(items.save(), 10)
  expect last_page_in(items.changes_for("ann", first.token, filter, 20)).changes == []
  expect items.get(id) == Task { title: "milk" }
}

data PlacedV1 { project: Text, hidden: Bool = false }
data Placed { project: Text, hidden: Bool }

PlacedV1 is Bytes { skip hidden }

Placed is Bytes {
  version = 2
  fn upgrade(take old: PlacedV1) -> Placed { Placed { project: old.project, hidden: false } }
}

data VisibleIn is Bytes { project: Text }

VisibleIn is Filter {
  fn matches(self, labels: Placed) -> Bool { labels.project == @project and not labels.hidden }
}

// This save and token are from a release of this package that let PlacedV1 be saved.
test "labels can be upgraded from a version that skipped a field, and clients start over" {
  saved = "Y2hhbmdlcyAygQd+oQJtD9iQWCA6kt/lzx8fhYpbfy0pRpiidmjXuRgs19zTlmaQOyiU+ACHU04AbiaRkpqu"
    + "y+bo/PpiAYL/CS09AaECqxzerAGClJFQqURtaWxrgQN2QUFiAQEKAEABAdhSgfFvZ9SDk7xljhkzESocxta3"
    + "mX0Gcpfj6vFvNV9B"
  items = Collection<Int, Text, VisibleIn>.restore(from_base64(saved), 10)
  filter = VisibleIn { project: "A" }
  expect items.changes_since("gr-P9I-xdbHH4ULJg6bc22QBAQEB", filter, 20)
    == :start_over(:unrecognized)
  expect last_page_in(items.changes_since(none, filter, 20)).changes == [:added(1, "milk")]
}

data Address { text: Text }

Address is Bytes {
  version = 2
  fn upgrade(take old: Email) -> Address { Address { text: old.text } }
}

data SentTo is Bytes { address: Text }

SentTo is Filter {
  fn matches(self, labels: Address) -> Bool { labels.text == @address }
}

// So are these, with 1 for "Ann@x.org" as an Email.
test "labels can be upgraded from a stand-in that lost something, and put again to mend them" {
  saved = "Y2hhbmdlcyAygQd+oQJtD9iQWCCKEj8g/RtNjfEs4xUwJprfXrdi/6KhO2dkh/oaM4dWMwCHU04AbiaRkpqu"
    + "y+bo/PpiAYL/CS09AaECqxzerAGClJFQqURtaWxrSWFubkB4Lm9yZ2IBAQoAQAEBsVOs2KNzzvpwrOXVuDwy"
    + "67EgRYFH4Z4dG7wl7ElUwtA="
  var items = Collection<Int, Text, SentTo>.restore(from_base64(saved), 10)
  filter = SentTo { address: "Ann@x.org" }
  expect items.changes_since("UaWndiOWgFIp_n51OY2v3WQBAQEB", filter, 20)
    == :start_over(:unrecognized)
  expect last_page_in(items.changes_since(none, filter, 20)).changes == []

  items.put(1, Address { text: "Ann@x.org" }, "milk")
  expect last_page_in(items.changes_since(none, filter, 20)).changes == [:added(1, "milk")]
}

fn from_base64(text: Str) -> List<u8> { codec.from_base64(text) else panic("it's base64") }
