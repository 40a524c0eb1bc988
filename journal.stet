// The collection itself: every key's timeline, and a log that finds the keys written in a round.
// It uses no ports, and deals in cursors and not tokens. This file records the writes, and
// journal_pages.stet reads them for a client.
part journal_bytes, journal_pages, journal_pages_spec, journal_spec

import sorted { SortedMap }
import ./same { Same }
import ./timeline { Item, Timeline }
import ./view { Version }

const max_log_size = 1 << 47  // Such a log would take petabytes.

pub type Journal<K: Key + Owned + Copy, Labels: Owned + Copy + Same, V: Owned + Copy + Same> {
  timelines: Map<K, Timeline<Labels, V>>,

  // Has each version at which a key can be due: the start of each state, and its latest write.
  log: SortedMap<Version, K>,

  // The versions of the deletions, erasures and changes of labels that are remembered, in order.
  history: Deque<Version>,
  pub readonly history_limit: Size,

  // Views at this version and later can still be worked out.
  pub readonly horizon: Version,
  pub readonly version: Version,
  pub readonly size: Size,

  // The version of the latest erasure, so that a page can tell if its client has missed any. After
  // a restore it's the latest that's still remembered. It's 0 if there's none.
  last_erasure: Version = 0,
}

pub fn Journal.new(history_limit: Size) -> Journal<K, Labels, V> {
  claim result.is_valid() and result.history_size() == 0 and result.history_limit == history_limit
  claim result.version == 0 and result.horizon == 0
  claim every key: K {
    result.get(key) is none and result.timeline(key).states.size == 0
  }

  Journal {
    timelines: Map(),
    log: SortedMap.new(),
    history: Deque(),
    history_limit,
    horizon: 0,
    version: 0,
    size: 0,
  }
}

pub fn Journal.get(self, key: K) -> read Item<Labels, V>? { (try @timelines.get(key)).current() }

pub fn Journal.keys(self) -> List<K> {
  @timelines.filter_map((key, timeline) => if timeline.current() is none { none } else { key })
}

pub fn Journal.put(edit self, key: K, take labels: Labels, take value: V) {
  claim if (old self).is_valid() { @is_valid() and @continues(old self) }
  claim if (old self).is_valid() {
    identical(@get(key), some(Item { labels: old labels, value: old value }))
  }

  claim if (old self).is_valid() { @has_same_items(old self, except: key) }
  claim if (old self).is_valid() { @only_adds_current(old self) }
  claim @respects_limit_of(old self)

  spec is_relabeled = (old self).get(key) is some(was) and not identical(was.labels, old labels)
  claim if (old self).history_size() <= @history_limit {
    @has_history_after(old self, is_relabeled)
  }

  item = Item { labels, value }
  if @get(key) is some(current) and Same.is_same(current, item) { return }

  @write(key, item)
  @trim_history()
}

// Returns false if there was no such item.
pub fn Journal.remove(edit self, key: K) -> Bool {
  claim result == ((old self).get(key) is not none)
  claim if (old self).is_valid() { @is_valid() and @continues(old self) }
  claim if (old self).is_valid() { @get(key) is none and @has_same_items(old self, except: key) }
  claim @respects_limit_of(old self)
  claim if (old self).history_size() <= @history_limit { @has_history_after(old self, result) }
  claim if (old self).is_valid() { @only_adds_current(old self) }

  if @get(key) is none { return false }

  @write(key, none)
  @trim_history()
  true
}

// Returns false if there was no current item. Erasing a deleted one is a write too, since a client
// that's between pages may have been sent it, and one that hasn't been now never will be.
pub fn Journal.erase(edit self, key: K) -> Bool {
  claim result == ((old self).get(key) is not none)
  claim if (old self).is_valid() { @is_valid() and @continues(old self) }
  claim if (old self).is_valid() { @get(key) is none and @has_same_items(old self, except: key) }
  claim @respects_limit_of(old self)
  claim if (old self).is_valid() and (old self).history_size() <= @history_limit {
    @has_history_after(old self, (old self).has_values(key))
  }

  claim if (old self).is_valid() { not @has_values(key) and @only_adds_current(old self) }
  claim if not (old self).has_values(key) { identical(self, old self) }

  // A current item is one of the key's values. Testing for it first saves a search, and lets the
  // result be proved even of a journal that isn't known to be valid.
  had_item = @get(key) is not none
  if not had_item and not @has_values_fast(key) { return false }

  @write(key, none)
  prove if (old self).is_valid() {
    every version: Int {
      @timeline(key).item_at(version) is none or @timeline(key).erased_at(version) == 0
    }
  }

  @erase_values(key)
  prove if (old self).is_valid() { @continues(old self) and @only_adds_current(old self) }
  @trim_history()
  had_item
}

// Whether any value of the key is remembered, current or not. Claims say `has_values` for that.
pub fn Journal.has_values_fast(self, key: K) -> Bool {
  claim if @is_valid() or result { result == @has_values(key) }

  @timelines.get(key) is some(timeline) and timeline.has_values_fast()
}

// The latest write has to be the one that deleted this key.
internal fn Journal.erase_values(edit self, key: K) {
  spec was_valid = (old self).is_valid() and (old self).timeline(key).written == old @version
  claim if was_valid { @is_valid() }
  claim if was_valid { @timeline(key).keeps_labels_of((old self).timeline(key)) }
  claim if was_valid { not @has_values(key) }
  claim @get(key) is none and @timeline(key).written == (old self).timeline(key).written
  claim every other: K {
    other == key or identical(@timeline(other), (old self).timeline(other))
  }

  claim identical(self, Journal { ..old self, timelines: @timelines, last_erasure: @version })

  @timelines[key].erase_values()
  @last_erasure = @version
}

pub fn Journal.set_history_limit(edit self, history_limit: Size) {
  claim if (old self).is_valid() { @is_valid() and @keeps_views_of(old self) }

  claim if (old self).is_valid() { @continues(old self) and @only_adds_current(old self) }
  claim @history_limit == history_limit and @keeps_latest((old self).remembered(), old @horizon)

  @history_limit = history_limit
  @trim_history()
}

// Gives a key an item, or records that it has none. The history may then be over its limit.
internal fn Journal.write(edit self, key: K, take item: Item<Labels, V>?) {
  claim if (old self).is_valid() { @is_valid() and @continues(old self) }
  claim if (old self).is_valid() {
    identical(@get(key), old item) and @has_same_items(old self, except: key)
  }

  claim @only_adds_current(old self)
  claim @history_limit == old @history_limit and @horizon == old @horizon
  spec is_removal = old item is none
    or ((old self).get(key) is some(was) and not identical((old item)?.labels, some(was.labels)))
  claim @version == old @version + 1 and @timeline(key).written == @version
  claim @remembered()
    == if is_removal { (old self).remembered() + [@version] } else { (old self).remembered() }

  edit timeline = @timelines.get_or_insert(key, Timeline.new())
  had_item = timeline.current() is not none
  has_item = item is not none
  @size += Int(has_item) - Int(had_item)
  @version += 1
  prove if (old self).is_valid() { @log.is_valid() and not @log.has(@version) }
  prove if (old self).is_valid() { is_logged(timeline, @log, key) }
  began_state = write_timeline(edit timeline, edit @log, key, @version, item)

  prove if (old self).is_valid() {
    every other, each in @timelines { is_logged(each, @log, other) }
  }

  prove if (old self).is_valid() {
    every _, each in @timelines {
      each.written <= @version and each.is_erased_until(@last_erasure)
    }
  }

  prove if (old self).is_valid() {
    every version: Version {
      if @log.get(version) is some(other) { version <= @version and @timelines.has(other) }
    }
  }

  prove if (old self).is_valid() {
    every version in @history.items() {
      @log.get(version) is some(other) and @timeline(other).began_at(version) == version
    }
  }

  prove if (old self).is_valid() and began_state { @timeline(key).began_at(@version) == @version }
  prove if (old self).is_valid() {
    @size == @timelines.entry_list().count(entry => entry.value.current() is not none)
  }

  if began_state and (had_item or not has_item) { @history.push_back(@version) }
}

// Returns true if the write began a state, and false if it only changed the value.
internal fn write_timeline<K: Key + Owned + Copy, Labels: Owned + Copy + Same, V: Owned + Copy>(
  edit timeline: Timeline<Labels, V>,
  edit log: SortedMap<Version, K>,
  key: K,
  version: Version,
  take item: Item<Labels, V>?,
) -> Bool {
  spec was_valid =
    (old log).is_valid() and is_logged(old timeline, old log, key) and not (old log).has(version)
  claim if was_valid {
    log.is_valid() and is_logged(timeline, log, key) and keeps_others(log, old log, key)
  }

  claim if was_valid {
    every other: Version {
      if log.has(other) { other == version or (old log).has(other) }
    }
  }

  claim timeline.written == version and identical(timeline.current(), old item)
  claim timeline.keeps_past_of(old timeline, version)
  claim if result { timeline.began_at(version) == version }
  claim timeline.only_adds_current(old timeline) and timeline.adds_no_erasure(old timeline)
  claim result
    != ((old timeline).current() is some(was) and identical((old item)?.labels, some(was.labels)))

  if timeline.last_edit() is some(earlier) { _ = log.remove(earlier) }
  add_entry(edit log, version, key)
  prove if was_valid { has_states_logged(timeline, log, key) }
  prove if was_valid {
    every other: Version {
      if log.get(other) == key and other != version {
        any state in timeline.states.items() { state.since == other }
      }
    }
  }

  keeps_labels =
    item is some(new) and timeline.current() is some(current) and new.labels.is_same(current.labels)
  match take item {
    some(edited) if keeps_labels => timeline.overwrite(version, edited.value)
    other => timeline.begin_state(version, other)
  }

  prove if was_valid { has_states_logged(timeline, log, key) }
  not keeps_labels
}

// A SortedMap panics when it's full. Proofs can only rule that out by way of this `require`.
fn add_entry<K: Key + Owned + Copy>(edit log: SortedMap<Version, K>, version: Version, key: K) {
  require log.size < max_log_size

  _ = log.put(version, key)
}

fn Journal.trim_history(edit self) {
  claim if (old self).is_valid() { @is_valid() and @keeps_views_of(old self) }

  claim if (old self).is_valid() { @only_adds_current(old self) }
  claim @history_limit == old @history_limit and @version == old @version
  claim @keeps_latest((old self).remembered(), old @horizon)

  while @history.size > @history_limit {
    decreases @history.size
    invariant if (old self).is_valid() { @is_valid() and @keeps_views_of(old self) }

    invariant if (old self).is_valid() { @only_adds_current(old self) }

    spec forgotten = old @history.size - @history.size

    invariant @remembered() == (old self).remembered()[forgotten..]

    // The horizon is at the last removal that's been forgotten.
    invariant @horizon
      == if forgotten == 0 { old @horizon } else { (old self).remembered()[forgotten - 1] }

    @forget_oldest()
    prove if (old self).is_valid() { @keeps_views_of(old self) }
  }
}

internal fn Journal.forget_oldest(edit self) {
  claim if (old self).is_valid() { @is_valid() and @keeps_views_of(old self) }

  claim @only_adds_current(old self)
  claim @history.size == old @history.size - 1
    and @history_limit == old @history_limit
    and @version == old @version
  claim (old self).remembered() == [@horizon] + @remembered()

  @horizon = @history.pop_front() else panic("the history is over its limit")
  key = copy (@log.get(@horizon) else panic("the write that ended a state began another"))
  edit timeline = @timelines[key]
  forget_states(edit timeline, edit @log, key, @horizon)
  if timeline.states.is_empty() { @timelines.swap_remove(key) }

  prove if (old self).is_valid() {
    every other, each in @timelines { is_logged(each, @log, other) }
  }

  prove if (old self).is_valid() {
    every _, each in @timelines {
      each.written <= @version and each.is_erased_until(@last_erasure)
    }
  }

  prove if (old self).is_valid() { @keeps_views_of(old self) }
}

fn forget_states<K: Key + Owned + Copy, Labels: Owned + Copy + Same, V: Owned + Copy>(
  edit timeline: Timeline<Labels, V>,
  edit log: SortedMap<Version, K>,
  key: K,
  horizon: Version,
) {
  spec was_valid = (old log).is_valid() and is_logged(old timeline, old log, key)
  claim if was_valid {
    log.is_valid()
      and is_logged(timeline, log, key)
      and keeps_others(log, old log, key)
      and timeline.keeps_views_of(old timeline, horizon)
  }

  claim if was_valid { only_forgets(log, old log, horizon) }
  claim timeline.only_adds_current(old timeline) and timeline.adds_no_erasure(old timeline)
  claim timeline.written == old timeline.written
    and identical(timeline.current(), (old timeline).current())

  while timeline.forget_oldest(horizon) is some(since) {
    decreases timeline.states.size
    invariant if was_valid {
      log.is_valid()
        and is_logged(timeline, log, key)
        and keeps_others(log, old log, key)
        and timeline.keeps_views_of(old timeline, horizon)
    }

    invariant if was_valid { only_forgets(log, old log, horizon) }
    invariant timeline.is_end_of(old timeline)

    invariant timeline.written == old timeline.written
      and identical(timeline.current(), (old timeline).current())

    _ = log.remove(since)
  }
}
