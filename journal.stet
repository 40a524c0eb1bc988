// The collection itself: every key's timeline, and a log that finds the keys written in a round.
// It uses no ports, and deals in cursors and not tokens.
part journal_bytes, journal_spec

import sorted { Entry, SortedMap }
import ./same { Same }
import ./timeline { Item, Timeline }
import ./view { Change, Cursor, Earlier, Filter, Version, start }

const max_log_size = 1 << 47  // Such a log would take petabytes.

pub type PageSize = Int where it >= 1

// One page of changes, and where the client stands once it has applied them.
pub data Batch<K, V> { changes: List<Change<K, V>>, cursor: Cursor, has_more: Bool }

pub type Journal<K: Key + Owned + Copy, Labels: Owned + Copy + Same, V: Owned + Copy + Same> {
  timelines: Map<K, Timeline<Labels, V>>,

  // Has each version at which a key can be due: the start of each state, and its latest write.
  log: SortedMap<Version, K>,

  // The versions of the deletions, erasures and changes of labels that are remembered, in order.
  history: Deque<Version>,
  pub readonly history_limit: Size,

  // Views at this version and later can still be worked out.
  pub readonly horizon: Version,
  pub readonly version: Version,
  pub readonly size: Size,

  // No value that's remembered as erased was erased after this version.
  last_erasure: Version = 0,
}

pub fn Journal.new(history_limit: Size) -> Journal<K, Labels, V> {
  claim result.is_valid() and result.history_size() == 0 and result.history_limit == history_limit
  claim result.version == 0 and result.horizon == 0
  claim every key: K {
    result.get(key) is none and result.timeline(key).states.size == 0
  }

  Journal {
    timelines: Map(),
    log: SortedMap.new(),
    history: Deque(),
    history_limit,
    horizon: 0,
    version: 0,
    size: 0,
  }
}

pub fn Journal.get(self, key: K) -> read Item<Labels, V>? { (try @timelines.get(key)).current() }

pub fn Journal.keys(self) -> List<K> {
  @timelines.filter_map((key, timeline) => if timeline.current() is none { none } else { key })
}

pub fn Journal.put(edit self, key: K, take labels: Labels, take value: V) {
  claim if (old self).is_valid() { @is_valid() and @continues(old self) }
  claim if (old self).is_valid() {
    identical(@get(key), some(Item { labels: old labels, value: old value }))
  }

  claim if (old self).is_valid() { @has_same_items(old self, except: key) }
  claim if (old self).is_valid() { @only_adds_current(old self) }
  claim @history_limit == old @history_limit
    and (identical(self, old self) or @history_size() <= @history_limit)

  spec is_relabeled = (old self).get(key) is some(was) and not identical(was.labels, old labels)
  claim if (old self).history_size() <= @history_limit {
    @has_history_after(old self, is_relabeled)
  }

  item = Item { labels, value }
  if @get(key) is some(current) and Same.is_same(current, item) { return }

  @write(key, item)
  @trim_history()
}

// Returns false if there was no such item.
pub fn Journal.remove(edit self, key: K) -> Bool {
  claim result == ((old self).get(key) is not none)
  claim if (old self).is_valid() { @is_valid() and @continues(old self) }
  claim if (old self).is_valid() { @get(key) is none and @has_same_items(old self, except: key) }
  claim @history_limit == old @history_limit
    and (identical(self, old self) or @history_size() <= @history_limit)
  claim if (old self).history_size() <= @history_limit { @has_history_after(old self, result) }
  claim if (old self).is_valid() { @only_adds_current(old self) }

  if @get(key) is none { return false }

  @write(key, none)
  @trim_history()
  true
}

// Returns false if there was no current item. Erasing a deleted one is a write too, since a client
// that's between pages may have been sent it, and one that hasn't been now never will be.
pub fn Journal.erase(edit self, key: K) -> Bool {
  claim result == ((old self).get(key) is not none)
  claim if (old self).is_valid() { @is_valid() and @continues(old self) }
  claim if (old self).is_valid() { @get(key) is none and @has_same_items(old self, except: key) }
  claim @history_limit == old @history_limit
    and (identical(self, old self) or @history_size() <= @history_limit)
  claim if (old self).is_valid() and (old self).history_size() <= @history_limit {
    @has_history_after(old self, (old self).has_values(key))
  }

  claim if (old self).is_valid() { not @has_values(key) and @only_adds_current(old self) }
  claim if not (old self).has_values(key) { identical(self, old self) }

  had_item = @get(key) is not none
  if not had_item and not @has_unerased(key) { return false }

  @write(key, none)
  prove if (old self).is_valid() {
    every version: Int {
      @timeline(key).item_at(version) is none or @timeline(key).erased_at(version) == 0
    }
  }

  @erase_values(key)
  prove if (old self).is_valid() { @continues(old self) and @only_adds_current(old self) }
  @trim_history()
  had_item
}

pub fn Journal.has_unerased(self, key: K) -> Bool {
  @timelines.get(key) is some(timeline) and timeline.has_unerased()
}

// The latest write has to be the one that deleted this key.
internal fn Journal.erase_values(edit self, key: K) {
  spec was_valid = (old self).is_valid() and (old self).timeline(key).written == old @version
  claim if was_valid { @is_valid() }
  claim if was_valid { @timeline(key).keeps_labels_of((old self).timeline(key)) }
  claim if was_valid { not @has_values(key) }
  claim @get(key) is none and @timeline(key).written == (old self).timeline(key).written
  claim every other: K {
    other == key or identical(@timeline(other), (old self).timeline(other))
  }

  claim identical(self, Journal { ..old self, timelines: @timelines, last_erasure: @version })

  @timelines[key].erase_values()
  @last_erasure = @version
}

pub fn Journal.set_history_limit(edit self, history_limit: Size) {
  claim if (old self).is_valid() { @is_valid() and @keeps_views_of(old self) }

  claim if (old self).is_valid() { @continues(old self) and @only_adds_current(old self) }
  claim @history_limit == history_limit and @keeps_latest((old self).remembered(), old @horizon)

  @history_limit = history_limit
  @trim_history()
}

// Gives a key an item, or records that it has none. The history may then be over its limit.
internal fn Journal.write(edit self, key: K, take item: Item<Labels, V>?) {
  claim if (old self).is_valid() { @is_valid() and @continues(old self) }
  claim if (old self).is_valid() {
    identical(@get(key), old item) and @has_same_items(old self, except: key)
  }

  claim @only_adds_current(old self)
  claim @history_limit == old @history_limit and @horizon == old @horizon
  spec is_removal = old item is none
    or ((old self).get(key) is some(was) and not identical((old item)?.labels, some(was.labels)))
  claim @version == old @version + 1 and @timeline(key).written == @version
  claim @remembered()
    == if is_removal { (old self).remembered() + [@version] } else { (old self).remembered() }

  edit timeline = @timelines.get_or_insert(key, Timeline.new())
  had_item = timeline.current() is not none
  has_item = item is not none
  @size += Int(has_item) - Int(had_item)
  @version += 1
  prove if (old self).is_valid() { @log.is_valid() and not @log.has(@version) }
  prove if (old self).is_valid() { is_logged(timeline, @log, key) }
  began_state = write_timeline(edit timeline, edit @log, key, @version, item)

  prove if (old self).is_valid() {
    every other, each in @timelines { is_logged(each, @log, other) }
  }

  prove if (old self).is_valid() {
    every _, each in @timelines {
      each.written <= @version and each.is_erased_until(@last_erasure)
    }
  }

  prove if (old self).is_valid() {
    every version: Version {
      if @log.get(version) is some(other) { version <= @version and @timelines.has(other) }
    }
  }

  prove if (old self).is_valid() {
    every version in @history.items() {
      @log.get(version) is some(other) and @timeline(other).began_at(version) == version
    }
  }

  prove if (old self).is_valid() and began_state { @timeline(key).began_at(@version) == @version }
  prove if (old self).is_valid() {
    @size == @timelines.entry_list().count(entry => entry.value.current() is not none)
  }

  if began_state and (had_item or not has_item) { @history.push_back(@version) }
}

// Returns true if the write began a state, and false if it only changed the value.
internal fn write_timeline<K: Key + Owned + Copy, Labels: Owned + Copy + Same, V: Owned + Copy>(
  edit timeline: Timeline<Labels, V>,
  edit log: SortedMap<Version, K>,
  key: K,
  version: Version,
  take item: Item<Labels, V>?,
) -> Bool {
  spec was_valid =
    (old log).is_valid() and is_logged(old timeline, old log, key) and not (old log).has(version)
  claim if was_valid {
    log.is_valid() and is_logged(timeline, log, key) and keeps_others(log, old log, key)
  }

  claim if was_valid {
    every other: Version {
      if log.has(other) { other == version or (old log).has(other) }
    }
  }

  claim timeline.written == version and identical(timeline.current(), old item)
  claim timeline.keeps_past_of(old timeline, version)
  claim if result { timeline.began_at(version) == version }
  claim timeline.only_adds_current(old timeline) and timeline.adds_no_erasure(old timeline)
  claim result
    != ((old timeline).current() is some(was) and identical((old item)?.labels, some(was.labels)))

  if timeline.last_edit() is some(earlier) { _ = log.remove(earlier) }
  add_entry(edit log, version, key)
  prove if was_valid { has_states_logged(timeline, log, key) }
  prove if was_valid {
    every other: Version {
      if log.get(other) == key and other != version {
        any state in timeline.states.items() { state.since == other }
      }
    }
  }

  keeps_labels =
    item is some(new) and timeline.current() is some(current) and new.labels.is_same(current.labels)
  match take item {
    some(edited) if keeps_labels => timeline.overwrite(version, edited.value)
    other => timeline.begin_state(version, other)
  }

  prove if was_valid { has_states_logged(timeline, log, key) }
  not keeps_labels
}

// A SortedMap panics when it's full. Proofs can only rule that out by way of this `require`.
fn add_entry<K: Key + Owned + Copy>(edit log: SortedMap<Version, K>, version: Version, key: K) {
  require log.size < max_log_size

  _ = log.put(version, key)
}

fn Journal.trim_history(edit self) {
  claim if (old self).is_valid() { @is_valid() and @keeps_views_of(old self) }

  claim if (old self).is_valid() { @only_adds_current(old self) }
  claim @history_limit == old @history_limit and @version == old @version
  claim @keeps_latest((old self).remembered(), old @horizon)

  while @history.size > @history_limit {
    decreases @history.size
    invariant if (old self).is_valid() { @is_valid() and @keeps_views_of(old self) }

    invariant if (old self).is_valid() { @only_adds_current(old self) }

    spec forgotten = old @history.size - @history.size

    invariant @remembered() == (old self).remembered()[forgotten..]

    // The horizon is at the last removal that's been forgotten.
    invariant @horizon
      == if forgotten == 0 { old @horizon } else { (old self).remembered()[forgotten - 1] }

    @forget_oldest()
    prove if (old self).is_valid() { @keeps_views_of(old self) }
  }
}

internal fn Journal.forget_oldest(edit self) {
  claim if (old self).is_valid() { @is_valid() and @keeps_views_of(old self) }

  claim @only_adds_current(old self)
  claim @history.size == old @history.size - 1
    and @history_limit == old @history_limit
    and @version == old @version
  claim (old self).remembered() == [@horizon] + @remembered()

  @horizon = @history.pop_front() else panic("the history is over its limit")
  key = copy (@log.get(@horizon) else panic("the write that ended a state began another"))
  edit timeline = @timelines[key]
  forget_states(edit timeline, edit @log, key, @horizon)
  if timeline.states.is_empty() { @timelines.swap_remove(key) }

  prove if (old self).is_valid() {
    every other, each in @timelines { is_logged(each, @log, other) }
  }

  prove if (old self).is_valid() {
    every _, each in @timelines {
      each.written <= @version and each.is_erased_until(@last_erasure)
    }
  }

  prove if (old self).is_valid() { @keeps_views_of(old self) }
}

fn forget_states<K: Key + Owned + Copy, Labels: Owned + Copy + Same, V: Owned + Copy>(
  edit timeline: Timeline<Labels, V>,
  edit log: SortedMap<Version, K>,
  key: K,
  horizon: Version,
) {
  spec was_valid = (old log).is_valid() and is_logged(old timeline, old log, key)
  claim if was_valid {
    log.is_valid()
      and is_logged(timeline, log, key)
      and keeps_others(log, old log, key)
      and timeline.keeps_views_of(old timeline, horizon)
  }

  claim if was_valid { only_forgets(log, old log, horizon) }
  claim timeline.only_adds_current(old timeline) and timeline.adds_no_erasure(old timeline)
  claim timeline.written == old timeline.written
    and identical(timeline.current(), (old timeline).current())

  while timeline.forget_oldest(horizon) is some(since) {
    decreases timeline.states.size
    invariant if was_valid {
      log.is_valid()
        and is_logged(timeline, log, key)
        and keeps_others(log, old log, key)
        and timeline.keeps_views_of(old timeline, horizon)
    }

    invariant if was_valid { only_forgets(log, old log, horizon) }
    invariant timeline.is_end_of(old timeline)

    invariant timeline.written == old timeline.written
      and identical(timeline.current(), (old timeline).current())

    _ = log.remove(since)
  }
}

// Whether the views at both ends of the client's round can still be worked out. The one at version
// 0 always can, since it's empty.
pub fn Journal.can_answer(self, cursor: Cursor) -> Bool {
  (cursor.from == 0 or cursor.from >= @horizon) and (cursor.to == 0 or cursor.to >= @horizon)
}

// The next page for a client, or none if its cursor is too old. `earlier` is given for each page of
// the round that changes its filter.
pub fn Journal.read_page<K, Labels, V, F: Filter of Labels>(
  self,
  cursor: Cursor,
  filter: F,
  page_size: PageSize,
  earlier: Earlier<F>? = none,
) -> Batch<K, V>? {
  require cursor.to <= @version

  claim (result is not none) == (@can_answer(cursor) and @can_answer(earlier?.cursor else start))
  claim if result is some(batch) { batch.changes.size <= page_size }
  claim if result is some(batch) and @is_valid() {
    @is_page_of(batch, @round_for(cursor), filter, earlier)
  }

  // Each page moves the client on, so paging ends once the writes stop.
  claim if result is some(batch) and @is_valid() and batch.has_more {
    cursor.at < batch.cursor.at < @version
      or (cursor.at == batch.cursor.at and cursor.to_erased < batch.cursor.to_erased <= @version)
  }

  if not @can_answer(cursor) { return none }
  if earlier is some(before) and not @can_answer(before.cursor) { return none }

  var batch = @read_erasures(@round_for(cursor), filter, page_size)
  if batch.has_more { return batch }

  rest = @read_round(batch.cursor, filter, page_size - batch.changes.size, earlier)
  batch.changes.append(rest.changes)
  Batch { changes: batch.changes, cursor: rest.cursor, has_more: rest.has_more }
}

// Removes what a client has read in its round and has been erased since. The round can't go on
// until that's done, because it leaves out every erased item, and one version has to tell the next
// round which of them the client holds. `has_more` says that some removals didn't fit.
fn Journal.read_erasures<K, Labels, V, F: Filter of Labels>(
  self,
  round: Cursor,
  filter: F,
  page_size: PageSize,
) -> Batch<K, V> {
  spec erased = result.cursor.to_erased
  claim result.changes.size <= page_size
  claim result.cursor == Cursor { ..round, to_erased: erased }
  claim if @is_valid() { @has_removals_until(result.changes, erased, round, filter) }
  claim if @is_valid() {
    (erased == round.to_erased and result.changes.is_empty())
      or max(round.to, round.to_erased) < erased <= @version
  }

  claim if @is_valid() { result.has_more == (max(round.to, erased) < @last_erasure) }
  claim if result.has_more { result.changes.size == page_size }

  var changes = List<Change<K, V>>()
  seen = max(round.to, round.to_erased)
  if @last_erasure <= seen { return Batch { changes, cursor: round, has_more: false } }

  unseen = @log.iter().greater_than(seen).at_most(@last_erasure)
  spec span = Cursor { from: seen, at: seen, to: @last_erasure }
  spec entries = unseen.entries()
  prove if @is_valid() { @is_unread_log(entries, span) } by { finds_unread_log(self, span) }

  spec var visited = 0
  for entry in unseen {
    invariant changes.size <= page_size
    invariant if @is_valid() {
      changes.size <= visited <= entries.size and identical(_rest.entries(), entries[visited..])
    }

    invariant if @is_valid() {
      @has_removals_until(changes, reached(entries, visited, span), round, filter)
    }

    prove if @is_valid() { identical(entry, entries[visited]) }
    prove if @is_valid() { @has_removals_until(changes, entry.key - 1, round, filter) } by {
      skips_unerased(self, changes, reached(entries, visited, span), entry.key - 1, round, filter)
    }

    spec visited += 1
    if not @timelines[entry.value].is_withdrawn(round, entry.key, filter) { continue }
    if changes.size == page_size {
      return Batch { changes, cursor: Cursor { ..round, to_erased: entry.key - 1 }, has_more: true }
    }

    changes.push(:removed(entry.value))
  }

  prove if @is_valid() { @has_removals_until(changes, @last_erasure, round, filter) } by {
    skips_unerased(self, changes, reached(entries, visited, span), @last_erasure, round, filter)
  }

  Batch { changes, cursor: Cursor { ..round, to_erased: @last_erasure }, has_more: false }
}

// The next changes of a round, as many as there's room for.
fn Journal.read_round<K, Labels, V, F: Filter of Labels>(
  self,
  round: Cursor,
  filter: F,
  room: Int,
  earlier: Earlier<F>?,
) -> Batch<K, V> {
  require room >= 0

  spec next = result.cursor
  claim result.changes.size <= room
  claim if @is_valid() {
    @has_changes_until(result.changes, next.at, round, filter, earlier)
  }

  claim if @is_valid() {
    is_later_in(next, round) and next.to_erased == round.to_erased
  }

  claim if @is_valid() and round.to <= @version { result.has_more == (next.at < @version) }
  claim if @is_valid() and room > 0 { next.at > round.at or next.at == round.to }

  var changes = List<Change<K, V>>()
  unread = @log.iter().greater_than(round.at).at_most(round.to)
  spec entries = unread.entries()
  prove if @is_valid() { @is_unread_log(entries, round) } by { finds_unread_log(self, round) }

  spec var visited = 0
  for entry in unread {
    invariant changes.size <= room
    invariant if @is_valid() {
      changes.size <= visited <= entries.size and identical(_rest.entries(), entries[visited..])
    }

    invariant if @is_valid() {
      @has_changes_until(changes, reached(entries, visited, round), round, filter, earlier)
    }

    prove if @is_valid() { identical(entry, entries[visited]) }
    prove if @is_valid() {
      @has_changes_until(changes, entry.key - 1, round, filter, earlier)
    } by {
      skips_unlogged(
        self,
        changes,
        reached(entries, visited, round),
        entry.key - 1,
        round,
        filter,
        earlier,
      )
    }

    spec visited += 1
    timeline = @timelines[entry.value]
    if timeline.due(round) != entry.key { continue }
    change = timeline.net_change(entry.value, round, filter, earlier) else continue

    // Stopping only at a change that doesn't fit saves the client from asking for an empty page.
    if changes.size == room {
      return Batch { changes, cursor: Cursor { ..round, at: entry.key - 1 }, has_more: true }
    }

    changes.push(change)
  }

  prove if @is_valid() {
    @has_changes_until(changes, round.to, round, filter, earlier)
  } by {
    skips_unlogged(
      self,
      changes,
      reached(entries, visited, round),
      round.to,
      round,
      filter,
      earlier,
    )
  }

  finished = Cursor { ..round, from: round.to, at: round.to, from_erased: 0 }
  Batch { changes, cursor: finished, has_more: round.to < @version }
}

// Resumes the client's round, or begins a new one if that's finished.
pub fn Journal.round_for(self, cursor: Cursor) -> Cursor {
  require cursor.to <= @version

  if cursor.at < cursor.to {
    cursor
  } else {
    Cursor {
      from: cursor.to,
      at: cursor.to,
      to: @version,
      from_erased: cursor.to_erased,
      to_erased: 0,
    }
  }
}
