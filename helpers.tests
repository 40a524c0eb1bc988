// What the tests share: items that are labeled with a color, a filter that picks some colors, and
// ways to read an answer.
import bytes { Bytes }
import ./changes { Answer, Change, Filter, Page }

pub type Color = red | green | blue

pub Color is Bytes

pub data Colors is Bytes { wanted: List<Color> }

pub Colors is Filter {
  fn matches(self, labels: Color) -> Bool { @wanted.has(labels) }
}

pub const only_red = Colors { wanted: [:red] }
pub const not_blue = Colors { wanted: [:red, :green] }

// Fails the test if the answer is a demand to start over.
pub fn page_in<K, V>(take answer: Answer<K, V>) -> Page<K, V> {
  :page(page) = take answer else panic("it has to start over")
  page
}

// Also fails it if there's more to read.
pub fn last_page_in<K, V>(take answer: Answer<K, V>) -> Page<K, V> {
  page = page_in(answer)
  expect not page.has_more
  page
}

// Applies a page as a strict client would, which fails the test on a change that isn't truthful.
pub fn apply_strictly<K: Key + Owned + Copy, V: Owned + Copy>(
  edit held: Map<K, V>,
  changes: [Change<K, V>],
) {
  var seen = Set<K>()
  for change in changes {
    match change {
      :added(key, value) => expect seen.add(key) and held.put(key, value) is none
      :updated(key, value) => expect seen.add(key) and held.put(key, value) is not none
      :removed(key) => expect seen.add(key) and held.swap_remove(key) is not none
    }
  }
}
