// Types that are written whole, or needn't be. test/refusals.sh has the ones that don't build.
import bytes { Bytes }
import ./changes { Answer, Collection, Filter, Page }

fn last_page<K, V>(take answer: Answer<K, V>) -> Page<K, V> {
  :page(page) = take answer else panic("it has to start over")
  expect not page.has_more
  page
}

data Access is Bytes { user: Int, projects: List<Text> }

Access is Filter {
  fn matches(self, labels: Text) -> Bool { @projects.has(labels) }
}

test "a change to any field of a filter is noticed" {
  var items = Collection<Int, Text, Access>.new(10)
  items.put(1, "A", "milk")
  items.put(3, "B", "rent")
  before = Access { user: 17, projects: ["A"] }
  named = last_page(items.changes_for("ann", none, before, 20)).token
  plain = last_page(items.changes_since(none, before, 20)).token

  after = Access { user: 17, projects: ["B"] }
  expect last_page(items.changes_for("ann", named, after, 20)).changes
    == [:removed(1), :added(3, "rent")]
  expect items.changes_since(plain, after, 20) == :start_over(:unrecognized)
}

data Viewer { shows_done: Bool, blocked: List<Text> }

Viewer is StandIn {
  is_lossless = true
  fn stand_in(self) -> (Bool, List<Text>) { (@shows_done, @blocked) }
  fn from_stand_in(take value: (Bool, List<Text>)) -> Viewer? {
    Viewer { shows_done: value.0, blocked: value.1 }
  }
}

Viewer is Filter {
  fn matches(self, labels: Text) -> Bool {
    not @blocked.has(labels) and (@shows_done or labels != "done")
  }
}

test "a filter whose stand-in is lossless can change, and its client hears of no blocked key" {
  var items = Collection<Int, Text, Viewer>.new(10)
  items.put(1, "open", "milk")
  items.put(2, "hr", "salary")
  items.put(3, "done", "rent")
  before = Viewer { shows_done: false, blocked: ["hr"] }
  first = last_page(items.changes_for("ann", none, before, 20))
  expect first.changes == [:added(1, "milk")]

  after = Viewer { ..before, shows_done: true }
  expect last_page(items.changes_for("ann", first.token, after, 20)).changes == [:added(3, "rent")]
}
