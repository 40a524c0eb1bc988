// The history of one key, and the net change that it amounts to in a round.
part timeline_spec

import bytes { Anywhere, Bytes }
import ./same { Same }
import ./view { Change, Cursor, Earlier, Filter, Version }

pub data Item<Labels: Owned, V: Owned> { labels: Labels, value: V }

// What's left of an item once its value has been erased, which is enough to tell who holds it.
pub data Erased<Labels: Owned> { labels: Labels, version: Version }

// A stretch of versions in which a key kept the same labels, or was deleted. Edits overwrite the
// value, so a state that has ended holds the last one that it had, until that's erased.
pub data State<Labels: Owned, V: Owned> {
  since: Version,
  item: Item<Labels, V>?,
  erased: Box<Erased<Labels>>? = none,  // It takes the item's place. Few states ever have one.
}

// An erased state is written as a deletion, and the rest of it comes later (save_format.stet).
pub State<Labels: Bytes<Anywhere>, V: Bytes<Anywhere>> is Bytes<Anywhere> { skip erased }

// A deletion has none.
fn State.labels(self) -> read Labels? {
  if @item is some(item) { item.labels } else { (try @erased).labels }
}

pub type Timeline<Labels: Owned + Copy + Same, V: Owned + Copy> {
  pub readonly states: Deque<State<Labels, V>>,  // The oldest is first.
  pub readonly written: Version,  // The version of the latest write.
  peak: Size = 0,  // The most states that it has had since it last gave back memory.
}

pub Timeline<Labels: Bytes<Anywhere>, V: Bytes<Anywhere>> is Bytes<Anywhere> { skip peak }

pub fn Timeline.new() -> Timeline<Labels, V> { Timeline { states: Deque(), written: 0 } }

pub fn Timeline.current(self) -> read Item<Labels, V>? { try (try @states.last()).item }

// The version of the latest write, if that was an edit and didn't begin a state.
pub fn Timeline.last_edit(self) -> Version? {
  if (try @states.last()).since < @written { @written } else { none }
}

// Records that the key was created or relabeled, or with no item, that it was deleted.
pub fn Timeline.begin_state(edit self, version: Version, take item: Item<Labels, V>?) {
  require version > @written

  claim if (old self).is_valid() { @is_valid() }
  claim @written == version and identical(@current(), old item)
  claim identical(@states.items(), old @states.items() + [State { since: version, item: old item }])
  claim @keeps_past_of(old self, version)
  claim @only_adds_current(old self) and @adds_no_erasure(old self)

  // Most keys only ever have one state, and a first push would make room for four.
  state = State { since: version, item }
  if @states.is_empty() { @states = Deque.of([state]) } else { @states.push_back(state) }
  @written = version
}

// Records a new value for an item that keeps its labels.
pub fn Timeline.overwrite(edit self, version: Version, take value: V) {
  require version > @written and @current() is not none

  claim if (old self).is_valid() { @is_valid() }
  claim @written == version and @states.size == old @states.size
  claim identical(@current()?.value, some(old value))
  claim identical(@current()?.labels, (old self).current()?.labels)
  claim every i, state in @states.items() {
    was = old @states.items()[i]
    state.since == was.since and identical(state.erased, was.erased)
  }

  claim @keeps_past_of(old self, version)
  claim @only_adds_current(old self) and @adds_no_erasure(old self)

  edit item = @states[@states.size - 1].item else panic("the key has a current item")
  item.value = value
  @written = version
}

// The position after the last erased state. No value is left before it, so erasing a busy key
// needn't pass over those states again.
fn Timeline.unerased_start(self) -> Size {
  claim result <= @states.size
  claim if @is_valid() {
    every i in 0..result { @states.items()[i].item is none }
  }

  for i in reverse 0..@states.size {
    if @states[i].erased is not none { return i + 1 }
  }

  0
}

// Answers the spec's `has_values`, without passing over the states that an erasure has emptied.
pub fn Timeline.has_values_fast(self) -> Bool {
  claim if @is_valid() or result { result == @has_values() }

  any i in @unerased_start()..@states.size { @states[i].item is not none }
}

// Drops every value of a key that has just been deleted. That write is the erasure's version.
pub fn Timeline.erase_values(edit self) {
  require @current() is none

  claim @written == old @written and @current() is none
  claim if (old self).is_valid() { @is_erasure_of(old self) and not @has_values() }
  claim if (old self).is_valid() { @is_valid() and @keeps_labels_of(old self) }

  start = @unerased_start()
  for i in start..@states.size {
    invariant @written == old @written and @states.size == old @states.size
    invariant every j, state in @states.items() {
      if start <= j < i {
        state.is_erasure_of(old @states.items()[j], @written)
      } else {
        identical(state, old @states.items()[j])
      }
    }

    edit state = @states[i]
    item = state.item.take() else continue
    state.erased = Box.of(Erased { labels: item.labels, version: @written })
  }
}

// Puts back what a state's bytes leave out. Returns false if no state without an item began then.
pub fn Timeline.mark_erased(edit self, since: Version, take erased: Erased<Labels>) -> Bool {
  edit state = @states.get(@states_until(since) - 1) else return false
  if state.since != since or state.item is not none { return false }

  state.erased = Box.of(erased)
  true
}

// Drops the oldest state if no view from `horizon` on needs it, and returns when it began. A
// deletion isn't needed once there's no state before it.
pub fn Timeline.forget_oldest(edit self, horizon: Version) -> Version? {
  claim if (old self).is_valid() { @is_valid() and @keeps_views_of(old self, horizon) }
  claim @written == old @written and identical(@current(), (old self).current())
  claim result is none or @states.size < old @states.size
  claim if result is some(since) {
    old @states.size > 0
      and since == old @states[0].since
      and identical(@states.items(), old @states.items()[1..])
  } else {
    identical(self, old self)
  }

  oldest = try @states.first()
  since = oldest.since
  needed_until = if oldest.labels() is none { since } else { (try @states.get(1)).since }
  if needed_until > horizon { return none }

  @peak = max(@peak, @states.size)
  @states.pop_front()

  // Otherwise every key would keep room for all the history that it once had.
  if @states.size == 1 or @states.size < @peak / 4 {
    @states.shrink_to_fit()
    @peak = @states.size
  }

  since
}

// The number of states that began at or before a version.
fn Timeline.states_until(self, version: Version) -> Size {
  claim if @is_valid() { result == index_at(@states.items(), version) + 1 }

  var low = 0, high = @states.size
  while low < high {
    invariant if @is_valid() { low <= index_at(@states.items(), version) + 1 <= high }
    decreases high - low

    middle = low + (high - low) / 2
    if @states[middle].since <= version { low = middle + 1 } else { high = middle }
  }

  low
}

fn Timeline.state_at(self, version: Version) -> read State<Labels, V>? {
  @states.get(@states_until(version) - 1)
}

// Whether the key matched the filter at a version, and that item hadn't been erased by `erased`.
fn Timeline.was_visible<Labels, V, F: Filter of Labels>(
  self,
  version: Version,
  erased: Version,
  filter: F,
) -> Bool {
  claim if @is_valid() { result == @is_in_view(version, erased, filter) }

  state = @state_at(version) else return false
  if state.erased is some(erasure) and erasure.version <= erased { return false }

  state.labels() is some(labels) and filter.matches(labels)
}

// The key's item at a version, if it matched the filter then and hasn't been erased.
fn Timeline.visible_at<Labels, V, F: Filter of Labels>(
  self,
  version: Version,
  filter: F,
) -> read Item<Labels, V>? {
  item = try (try @state_at(version)).item
  if filter.matches(item.labels) { item } else { none }
}

// The version at which a round reports this key.
//
// If the key began a state during the round, it's the start of the last one, which later writes
// can't move. So whether the client holds the key always follows from its cursor. Otherwise it's
// the latest write, which can move past the round's end, but that only puts off an update.
pub fn Timeline.due(self, round: Cursor) -> Version {
  claim if @is_valid() { result == @due_in(round) }

  if @state_at(round.to) is some(state) and state.since > round.from {
    state.since
  } else {
    @written
  }
}

// Whether a client that has read as far as a cursor holds this key.
fn Timeline.is_held<Labels, V, F: Filter of Labels>(self, cursor: Cursor, filter: F) -> Bool {
  claim if @is_valid() { result == @is_held_by(cursor, filter) }

  if @state_at(cursor.to) is some(state) and state.since > cursor.at {
    @was_visible(cursor.from, cursor.from_erased, filter)
  } else {
    @was_visible(cursor.to, cursor.to_erased, filter)
  }
}

// Whether a client has already read this key in its round, and holds an item that the write at
// `version` erased.
pub fn Timeline.is_withdrawn<Labels, V, F: Filter of Labels>(
  self,
  round: Cursor,
  version: Version,
  filter: F,
) -> Bool {
  claim if @is_valid() and version > round.to_erased {
    result == (@is_withdrawn_by(round, version, filter) and @erased_at(round.to) == version)
  }

  state = @state_at(round.to) else return false
  erasure = state.erased else return false
  state.since <= round.at and erasure.version == version and filter.matches(erasure.labels)
}

// Whether the latest write is one that a cursor hasn't read. If that came after `until`, a later
// round will report it.
fn Timeline.is_owed(self, cursor: Cursor, until: Version) -> Bool {
  claim if @is_valid() { result == (@written <= until and not @is_read_by(cursor)) }

  @written <= until and (@written > cursor.to or @due(cursor) > cursor.at)
}

// The net effect of a round in which this key is due.
pub fn Timeline.net_change<Labels, V, K: Owned + Copy, F: Filter of Labels>(
  self,
  key: K,
  round: Cursor,
  filter: F,
  earlier: Earlier<F>? = none,
) -> Change<K, V>? {
  claim if @is_valid() { identical(result, @change_in(key, round, filter, earlier)) }

  was_held = match earlier {
    some(before) => @is_held(before.cursor, before.filter)
    none => @was_visible(round.from, round.from_erased, filter)
  }

  item = @visible_at(round.to, filter) else return if was_held { :removed(key) } else { none }
  if not was_held { return :added(key, item.value) }
  if earlier is some(before) and not @is_owed(before.cursor, round.to) { return none }

  :updated(key, item.value)
}
