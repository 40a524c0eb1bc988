// The terms that the package's modules share: what a client wants, how far it has read, and what
// it's told.
import ./same { Same }

// Writes are numbered from 1, and a collection's version is the number of its latest write.
pub type Version = Int where it >= 0

// Chooses the items that a client wants. The answer must depend only on the filter and the labels.
pub trait Filter {
  type Labels: Owned + Copy + Same
  matches(self, labels: Self.Labels) -> Bool uses nothing
}

// What a client has to do to its copy of one item.
pub type Change<K, V> = added(K, V) | updated(K, V) | removed(K)

pub fn Change.key(self) -> read K {
  match self {
    :added(key, _) | :updated(key, _) | :removed(key) => key
  }
}

// How far a client has read. It catches up in rounds, each of which takes it from its view at
// version `from` to its view at version `to`. Both stay fixed however many pages the round takes,
// and later writes wait for the next round.
//
// Within a round, each key's net change is due at one version, and those up to `at` have been sent.
//
// An erased value can't be sent, so an erasure is the one write that does change an earlier view.
// The view at `to` leaves out the items that had been erased by version `to_erased`, and likewise
// for `from`. Those two stay 0 unless there's an erasure between the pages of a round.
pub data Cursor {
  from: Version,
  at: Version,
  to: Version,
  from_erased: Version = 0,
  to_erased: Version = 0,
} where from <= at <= to

// The latest version that it refers to.
pub fn Cursor.latest(self) -> Version { max(@to, max(@from_erased, @to_erased)) }

// Where a client that holds nothing begins.
pub const start = Cursor { from: 0, at: 0, to: 0 }

// The filter that a client had before its filter changed, and how far it had read with it. That
// says which items it holds.
//
// A change of filter takes one round. Like a first sync, it begins at version 0 and so passes over
// every key, but it leaves out what the client already has, and removes what it no longer wants.
pub data Earlier<F> { filter: F, cursor: Cursor }
