// The definitions that a timeline's claims are written in. None are compiled.
part of timeline

pub spec fn Timeline.is_valid(self) -> Bool {
  (@current() is not none or @last_edit() is none)
    and (every i, state in @states.items() {
      0 < state.since <= @written and every j in 0..i { @states.items()[j].since < state.since }
    })
    and every i, state in @states.items() {
      // An erasure is a later write that began a state, and it took every earlier value too.
      if state.erased is some(erased) {
        state.item is none
          and (every j in 0..i { @states.items()[j].item is none })
          and i + 1 < @states.size
          and @states.items()[i + 1].since
            <= erased.version
            <= @states.items()[@states.size - 1].since
      }
    }
}

pub spec fn Timeline.has_values(self) -> Bool { @states.any(state => state.item is not none) }

// None of its states was erased after this version.
pub spec fn Timeline.is_erased_until(self, version: Int) -> Bool {
  every state in @states.items() {
    if state.erased is some(erased) { erased.version <= version }
  }
}

// One of its states has this item.
pub spec fn Timeline.remembers(self, item: Item<Labels, V>) -> Bool {
  any state in @states.items() { identical(state.item, some(item)) }
}

// It remembers no item that `before` didn't, apart from its current one.
pub spec fn Timeline.only_adds_current(self, before: Timeline<Labels, V>) -> Bool {
  every state in @states.items() {
    if state.item is some(item) { before.remembers(item) or identical(@current(), some(item)) }
  }
}

// It has gained no erasure since it was `before`.
pub spec fn Timeline.adds_no_erasure(self, before: Timeline<Labels, V>) -> Bool {
  every version: Int {
    if before.is_erased_until(version) { @is_erased_until(version) }
  }
}

// It's `before` without some of its oldest states.
pub spec fn Timeline.is_end_of(self, before: Timeline<Labels, V>) -> Bool {
  dropped = before.states.size - @states.size
  dropped >= 0 and identical(@states.items(), before.states.items()[dropped..])
}

// This timeline is `before` with each item replaced by its labels, and the latest write's version.
pub spec fn Timeline.is_erasure_of(self, before: Timeline<Labels, V>) -> Bool {
  @written == before.written
    and @states.size == before.states.size
    and every i, state in @states.items() {
      state.is_erasure_of(before.states.items()[i], @written)
    }
}

// Every view is as it was in `before`, except that the latest write has erased its item.
pub spec fn Timeline.keeps_labels_of(self, before: Timeline<Labels, V>) -> Bool {
  every version: Int {
    @item_at(version) is none
      and identical(@labels_at(version), before.labels_at(version))
      and @began_at(version) == before.began_at(version)
      and @erased_at(version)
        == if before.item_at(version) is none { before.erased_at(version) } else { @written }
  }
}

spec fn State.is_erasure_of(self, before: State<Labels, V>, version: Int) -> Bool {
  item = before.item else return identical(self, before)
  @since == before.since
    and @item is none
    and @erased is some(erased)
    and identical(erased.labels, item.labels)
    and erased.version == version
}

// One of its states began at this version, or it's the latest write.
pub spec fn Timeline.can_be_due(self, version: Int) -> Bool {
  (@states.size > 0 and version == @written)
    or any state in @states.items() { state.since == version }
}

// The position of the last state that began at or before a version, or -1.
spec fn index_at<Labels: Owned, V: Owned>(states: [State<Labels, V>], version: Int) -> Int {
  claim -1 <= result < states.size and (result == -1 or states[result].since <= version)
  claim every i in 0..states.size { i <= result or states[i].since > version }

  last = states.size - 1
  if last < 0 or states[last].since <= version { last } else { index_at(states[..last], version) }
}

// When the state at a version began, or 0 if there's none.
pub spec fn Timeline.began_at(self, version: Int) -> Int {
  i = index_at(@states.items(), version)
  if i < 0 { 0 } else { @states.items()[i].since }
}

pub spec fn Timeline.item_at(self, version: Int) -> Item<Labels, V>? {
  i = index_at(@states.items(), version)
  if i < 0 { none } else { @states.items()[i].item }
}

spec fn Timeline.erasure_at(self, version: Int) -> Erased<Labels>? {
  i = index_at(@states.items(), version)
  if i < 0 { none } else { @states.items()[i].erased?.value }
}

// When the item at a version was erased, or 0 if it hasn't been.
pub spec fn Timeline.erased_at(self, version: Int) -> Int { @erasure_at(version)?.version else 0 }

pub spec fn Timeline.labels_at(self, version: Int) -> Labels? {
  @item_at(version)?.labels else @erasure_at(version)?.labels
}

// The view at a version, less the items that had been erased by version `erased`, has this key.
pub spec fn Timeline.is_in_view<Labels, V, F: Filter of Labels>(
  self,
  version: Int,
  erased: Int,
  filter: F,
) -> Bool {
  @labels_at(version) is some(labels)
    and filter.matches(labels)
    and not 0 < @erased_at(version) <= erased
}

pub spec fn Timeline.due_in(self, round: Cursor) -> Int {
  if @began_at(round.to) > round.from { @began_at(round.to) } else { @written }
}

// A client has this key if it's in the view at its round's end, once it has read the key's last
// state in the round, and at the round's start until then.
pub spec fn Timeline.is_held_by<Labels, V, F: Filter of Labels>(
  self,
  cursor: Cursor,
  filter: F,
) -> Bool {
  if @began_at(cursor.to) <= cursor.at {
    @is_in_view(cursor.to, cursor.to_erased, filter)
  } else {
    @is_in_view(cursor.from, cursor.from_erased, filter)
  }
}

// A client has read this key's latest write.
pub spec fn Timeline.is_read_by(self, cursor: Cursor) -> Bool {
  @written <= cursor.to and @due_in(cursor) <= cursor.at
}

pub spec fn Timeline.change_in<Labels, V, K: Owned + Copy, F: Filter of Labels>(
  self,
  key: K,
  round: Cursor,
  filter: F,
  earlier: Earlier<F>?,
) -> Change<K, V>? {
  (was_held, is_stale) = match earlier {
    some(before) => (
      @is_held_by(before.cursor, before.filter),
      @written <= round.to and not @is_read_by(before.cursor),
    )
    none => (@is_in_view(round.from, round.from_erased, filter), true)
  }

  match (was_held, @item_at(round.to) is some(item) and filter.matches(item.labels)) {
    (false, false) => none
    (false, true) => :added(key, (try @item_at(round.to)).value)
    (true, true) => if is_stale { :updated(key, (try @item_at(round.to)).value) } else { none }
    (true, false) => :removed(key)
  }
}

// The key's change in a page that takes a client from `round` to `next`.
pub spec fn Timeline.change_between<Labels, V, K: Owned + Copy, F: Filter of Labels>(
  self,
  key: K,
  round: Cursor,
  next: Cursor,
  filter: F,
  earlier: Earlier<F>?,
) -> Change<K, V>? {
  if @is_withdrawn_by(round, next.to_erased, filter) { return :removed(key) }

  if round.at < @due_in(round) <= next.at { @change_in(key, round, filter, earlier) } else { none }
}

// A client has read this key in its round and holds it, and it had been erased by version `erased`.
pub spec fn Timeline.is_withdrawn_by<Labels, V, F: Filter of Labels>(
  self,
  round: Cursor,
  erased: Int,
  filter: F,
) -> Bool {
  @began_at(round.to) <= round.at
    and @is_in_view(round.to, round.to_erased, filter)
    and 0 < @erased_at(round.to) <= erased
}

// The key had the same labels at this version as it did in `before`. It has the same value there
// too, unless it's been edited since and still has those labels, or has just been erased.
pub spec fn Timeline.keeps_item_at(self, before: Timeline<Labels, V>, version: Int) -> Bool {
  identical(@labels_at(version), before.labels_at(version))
    and (identical(@item_at(version), before.item_at(version))
      or identical(@item_at(version), @current()))
}

// A write at `written` leaves every earlier view as it was.
pub spec fn Timeline.keeps_past_of(self, before: Timeline<Labels, V>, written: Int) -> Bool {
  every version: Int {
    if version < written {
      @keeps_item_at(before, version)
        and @began_at(version) == before.began_at(version)
        and @erased_at(version) == before.erased_at(version)
    }
  }
}

// Forgetting leaves the views from the horizon on as they were, and may only lose when a deletion
// happened.
pub spec fn Timeline.keeps_views_of(self, before: Timeline<Labels, V>, horizon: Int) -> Bool {
  every version: Int {
    if version >= horizon {
      identical(@item_at(version), before.item_at(version))
        and identical(@erasure_at(version), before.erasure_at(version))
        and @has_same_start(before, version, horizon)
    }
  }
}

// This timeline has the same views as `before` from `horizon` to `latest`, and any write since
// came after those.
pub spec fn Timeline.continues(
  self,
  before: Timeline<Labels, V>,
  horizon: Int,
  latest: Int,
) -> Bool {
  (every version: Int {
    if horizon <= version <= latest {
      @keeps_item_at(before, version)
        and @has_same_start(before, version, horizon)
        and (@erased_at(version) == before.erased_at(version)
          or (before.erased_at(version) == 0 and @erased_at(version) > latest))
    }
  })
    and (@current() is none
      or @written > latest
      or (@written == before.written and identical(@current(), before.current())))
}

spec fn Timeline.has_same_start(
  self,
  before: Timeline<Labels, V>,
  version: Int,
  horizon: Int,
) -> Bool {
  @began_at(version) == before.began_at(version)
    or (@labels_at(version) is none
      and max(@began_at(version), before.began_at(version)) <= horizon)
}
