// The collection itself: every key's timeline, and a log that finds the keys written in a round.
// It uses no ports, and deals in cursors and not tokens.
import bytes { Anywhere, Bytes }
import sorted { SortedMap }
import ./timeline { Item, Timeline }
import ./view { Change, Cursor, Filter, Version }

pub type PageSize = Int where it >= 1

// One page of changes, and where the client stands once it has applied them.
pub data Batch<K, V> { changes: List<Change<K, V>>, cursor: Cursor, has_more: Bool }

pub type Journal<K: Key + Owned + Copy, Labels: Owned + Copy + Equal, V: Owned + Copy + Equal> {
  timelines: Map<K, Timeline<Labels, V>>,

  // Has each version at which a key can be due: the start of each state, and its latest write.
  log: SortedMap<Version, K>,

  // The versions of the deletions and changes of labels that are remembered, oldest first.
  history: Deque<Version>,
  pub readonly history_limit: Size,

  // Views at this version and later can still be worked out.
  pub readonly horizon: Version,
  pub readonly version: Version,
  pub readonly size: Size,
}

pub Journal<K: Bytes<Anywhere>, Labels: Bytes<Anywhere>, V: Bytes<Anywhere>> is Bytes<Anywhere>

pub fn Journal.new(history_limit: Size) -> Journal<K, Labels, V> {
  Journal {
    timelines: Map(),
    log: SortedMap.new(),
    history: Deque(),
    history_limit,
    horizon: 0,
    version: 0,
    size: 0,
  }
}

pub fn Journal.get(self, key: K) -> read Item<Labels, V>? { (try @timelines.get(key)).current() }

pub fn Journal.put(edit self, key: K, take labels: Labels, take value: V) {
  edit timeline = @timelines.get_or_insert(key, Timeline.new())
  is_new = timeline.current() is none
  keeps_labels = timeline.current() is some(item) and item.labels == labels
  if keeps_labels and timeline.current() is some(item) and item.value == value { return }

  @version += 1
  log_write(edit @log, key, @version, replaces: timeline.last_edit())
  if keeps_labels {
    timeline.overwrite(@version, value)
  } else {
    timeline.begin_state(@version, Item { labels, value })
  }

  if is_new { @size += 1 } else if not keeps_labels { @add_to_history() }
}

// Returns false if there was no such item.
pub fn Journal.remove(edit self, key: K) -> Bool {
  edit timeline = @timelines.get(key) else return false
  if timeline.current() is none { return false }

  @version += 1
  log_write(edit @log, key, @version, replaces: timeline.last_edit())
  timeline.begin_state(@version, none)
  @size -= 1
  @add_to_history()
  true
}

fn Journal.add_to_history(edit self) {
  @history.push_back(@version)
  if @history.size > @history_limit { @forget_oldest() }
}

pub fn Journal.set_history_limit(edit self, history_limit: Size) {
  @history_limit = history_limit
  while @history.size > history_limit {
    decreases @history.size

    @forget_oldest()
  }
}

fn Journal.forget_oldest(edit self) {
  @horizon = @history.pop_front() else panic("the history is over its limit")
  key = copy (@log.get(@horizon) else panic("the write that ended a state began another"))
  edit timeline = @timelines[key]
  while timeline.forget_oldest(@horizon) is some(since) { _ = @log.remove(since) }
  if timeline.states.is_empty() { @timelines.swap_remove(key) }
}

fn log_write<K: Owned + Copy>(
  edit log: SortedMap<Version, K>,
  key: K,
  version: Version,
  replaces: Version?,
) {
  if replaces is some(earlier) { _ = log.remove(earlier) }
  _ = log.put(version, key)
}

// Whether the views at both ends of the client's round can still be worked out. The one at version
// 0 always can, since it's empty.
pub fn Journal.can_answer(self, cursor: Cursor) -> Bool {
  [cursor.from, cursor.to].all(version => version == 0 or version >= @horizon)
}

// The next page for a client, or none if its cursor is too old.
pub fn Journal.read_page<K, Labels, V, F: Filter of Labels>(
  self,
  cursor: Cursor,
  filter: F,
  page_size: PageSize,
) -> Batch<K, V>? {
  require cursor.to <= @version

  if not @can_answer(cursor) { return none }

  round = @round_for(cursor)
  var changes = List<Change<K, V>>()
  for entry in @log.iter().greater_than(round.at).at_most(round.to) {
    timeline = @timelines[entry.value]
    if timeline.due(round) != entry.key { continue }
    change = timeline.net_change(entry.value, round, filter) else continue

    // Stopping only at a change that doesn't fit saves the client from asking for an empty page.
    if changes.size == page_size {
      return Batch { changes, cursor: Cursor { ..round, at: entry.key - 1 }, has_more: true }
    }

    changes.push(change)
  }

  finished = Cursor { from: round.to, at: round.to, to: round.to }
  Batch { changes, cursor: finished, has_more: round.to < @version }
}

// Resumes the client's round, or begins a new one if that's finished.
fn Journal.round_for(self, cursor: Cursor) -> Cursor {
  require cursor.to <= @version

  if cursor.at < cursor.to {
    cursor
  } else {
    Cursor { from: cursor.to, at: cursor.to, to: @version }
  }
}
