// A client for the tests of named requests and of erasures. An item's label is its project, and a
// filter is a list of projects.
import bytes { Bytes }
import ./changes { Answer, Change, Collection, Filter, Page, PageSize, Same }
import ./helpers { apply_strictly, page_in }

pub data Projects is Bytes { wanted: List<Text> }

pub Projects is Filter {
  fn matches(self, labels: Text) -> Bool { @wanted.has(labels) }
}

// Each project's name is one letter, so "AB" is projects A and B.
pub fn projects(letters: Str) -> Projects {
  Projects { wanted: letters.char_list().map(letter => "{letter}") }
}

// One that has a name makes named requests.
pub data Client<V: Owned + Copy + Same> {
  name: Text? = none,
  token: Text? = none,
  held: Map<Int, V> = Map(),
}

// Leaves the client as it is, whatever the answer.
pub fn Client.ask(
  self,
  items: Collection<Int, V, Projects>,
  letters: Str,
  page_size: PageSize = 10,
) -> Answer<Int, V> {
  match @name {
    some(name) => items.changes_for(name, @token, projects(letters), page_size)
    none => items.changes_since(@token, projects(letters), page_size)
  }
}

// Applies one page. The test fails if the client has to start over.
pub fn Client.read(
  edit self,
  items: Collection<Int, V, Projects>,
  letters: Str,
  page_size: PageSize,
) -> Page<Int, V> {
  page = page_in(@ask(items, letters, page_size))
  apply_strictly(edit @held, page.changes)
  @token = page.token
  page
}

// Reads to the last page, and returns all the changes, by key.
pub fn Client.sync(
  edit self,
  items: Collection<Int, V, Projects>,
  letters: Str,
) -> List<Change<Int, V>> {
  var changes = List<Change<Int, V>>()
  loop {
    page = @read(items, letters, 10)
    changes.extend(page.changes)
    if not page.has_more { return changes.sorted_by(change => change.key()) }
  }
}

// A new client that has read to the last page.
pub fn synced<V: Owned + Copy + Same>(
  items: Collection<Int, V, Projects>,
  letters: Str,
  name: Str? = none,
) -> Client<V> {
  var client = Client<V> { name }
  _ = client.sync(items, letters)
  client
}
