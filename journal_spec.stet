// The definitions that the journal's claims are written in, and its lemmas. None are compiled.
part of journal

pub spec fn Journal.history_size(self) -> Int { @history.size }

// At a million writes a second, the versions last for 290,000 years. The log's size is written out,
// so that lowering the code's limit breaks the proofs.
pub spec fn Journal.has_room(self) -> Bool { @version < Int.max_value() and @log.size < 1 << 47 }

// The versions of the deletions, erasures and changes of labels that are remembered, in order.
pub spec fn Journal.remembered(self) -> [Int] { @history.items() }

// The journal remembers as many of the latest of `removals` as its limit allows. Its horizon is at
// the last one that it doesn't, or is still `horizon` if it remembers them all.
pub spec fn Journal.keeps_latest(self, removals: [Int], horizon: Int) -> Bool {
  excess = max(0, removals.size - @history_limit)
  @remembered() == removals[excess..]
    and @horizon == if excess == 0 { horizon } else { removals[excess - 1] }
}

// A write leaves the history alone, unless it's a deletion, an erasure or a change of labels.
pub spec fn Journal.has_history_after(
  self,
  before: Journal<K, Labels, V>,
  is_removal: Bool,
) -> Bool {
  removals = if is_removal { before.remembered() + [@version] } else { before.remembered() }
  @history_limit == before.history_limit
    and @keeps_latest(removals, before.horizon)
    and if is_removal { @version == before.version + 1 }
}

pub spec fn Journal.timeline(self, key: K) -> Timeline<Labels, V> {
  @timelines.get(key) else Timeline.new()
}

pub spec fn Journal.has_values(self, key: K) -> Bool {
  @timelines.get(key) is some(timeline) and timeline.has_values()
}

pub spec fn Journal.is_valid(self) -> Bool {
  @log.is_valid()
    and @horizon <= @version
    and @last_erasure <= @version
    and (every version: Version {
      if @log.get(version) is some(key) { version <= @version and @timelines.has(key) }
    })
    and (every key, timeline in @timelines {
      is_logged(timeline, @log, key)
        and timeline.written <= @version
        and timeline.is_erased_until(@last_erasure)
    })
    and @size == @timelines.entry_list().count(entry => entry.value.current() is not none)
    and (every version in @history.items() {
      @log.get(version) is some(key) and @timeline(key).began_at(version) == version
    })
    and every i, version in @history.items() {
      @horizon < version <= @version and every j in 0..i { @history.items()[j] < version }
    }
}

// The log has this key at every version where it can be due, and at no others.
spec fn is_logged<K: Key + Owned + Copy, Labels: Owned + Copy + Same, V: Owned + Copy>(
  timeline: Timeline<Labels, V>,
  log: SortedMap<Version, K>,
  key: K,
) -> Bool {
  timeline.is_valid()
    and (timeline.states.size == 0 or log.get(timeline.written) == key)
    and (every version: Version {
      if log.get(version) == key { timeline.can_be_due(version) }
    })
    and has_states_logged(timeline, log, key)
}

// The log has this key where each of its states began, and where each was erased.
spec fn has_states_logged<K: Key + Owned + Copy, Labels: Owned + Copy + Same, V: Owned + Copy>(
  timeline: Timeline<Labels, V>,
  log: SortedMap<Version, K>,
  key: K,
) -> Bool {
  every state in timeline.states.items() {
    log.get(state.since) == key
      and if state.erased is some(erased) { log.get(erased.version) == key }
  }
}

// The log still has the entries of every other key.
spec fn keeps_others<K: Key + Owned + Copy>(
  log: SortedMap<Version, K>,
  before: SortedMap<Version, K>,
  key: K,
) -> Bool {
  every version: Version {
    if before.get(version) is some(other) and other != key { log.get(version) == other }
  }
}

// The log has gained no entries, and lost none after the horizon.
spec fn only_forgets<K: Key + Owned + Copy>(
  log: SortedMap<Version, K>,
  before: SortedMap<Version, K>,
  horizon: Int,
) -> Bool {
  every version: Version {
    identical(log.get(version), before.get(version))
      or (version <= horizon and not log.has(version))
  }
}

// This journal is `before` after at most one write, and has the same past back to its horizon.
pub spec fn Journal.continues(self, before: Journal<K, Labels, V>) -> Bool {
  before.version <= @version <= before.version + 1 and @horizon >= before.horizon and every key: K {
    @timeline(key).continues(before.timeline(key), @horizon, before.version)
  }
}

// This journal is `before` with some of its history forgotten, and nothing written.
pub spec fn Journal.keeps_views_of(self, before: Journal<K, Labels, V>) -> Bool {
  @version == before.version and @horizon >= before.horizon and every key: K {
    @timeline(key).keeps_views_of(before.timeline(key), @horizon)
      and identical(@get(key), before.get(key))
      and (@get(key) is none or @timeline(key).written == before.timeline(key).written)
  }
}

// A batch has the net change of each key that's due in its part of the round, and the removal of
// each that was read earlier in the round and erased since. It has them once, and no others.
pub spec fn Journal.is_page_of<K, Labels, V, F: Filter of Labels>(
  self,
  batch: Batch<K, V>,
  round: Cursor,
  filter: F,
  earlier: Earlier<F>?,
) -> Bool {
  next = batch.cursor
  (every i, change in batch.changes {
    identical(
      @timeline(change.key()).change_between(change.key(), round, next, filter, earlier),
      some(change),
    ) and every j in 0..i { batch.changes[j].key() != change.key() }
  })
    and (every key: K {
      if @timeline(key).change_between(key, round, next, filter, earlier) is not none {
        any change in batch.changes { change.key() == key }
      }
    })
    and is_later_in(next, round)
    and round.to_erased <= next.to_erased <= max(round.to_erased, @version)
    and (next.at == round.at or @last_erasure <= max(next.to, next.to_erased))
    and batch.has_more == (next.at < @version)
}

// `next` is no earlier in the same round, or is its end.
pub spec fn is_later_in(next: Cursor, round: Cursor) -> Bool {
  next.to == round.to
    and next.at >= round.at
    and if next.at == round.to {
      next.from == round.to and next.from_erased == 0
    } else {
      next.from == round.from and next.from_erased == round.from_erased
    }
}

// These remove each key that a client has to drop for the erasures up to `until`, once.
spec fn Journal.has_removals_until<K, Labels, V, F: Filter of Labels>(
  self,
  changes: [Change<K, V>],
  until: Int,
  round: Cursor,
  filter: F,
) -> Bool {
  (every i, change in changes {
    change is :removed(_)
      and @timeline(change.key()).is_withdrawn_by(round, until, filter)
      and every j in 0..i { changes[j].key() != change.key() }
  })
    and every key: K {
      if @timeline(key).is_withdrawn_by(round, until, filter) {
        any change in changes { change.key() == key }
      }
    }
}

pub spec fn Journal.has_changes_until<K, Labels, V, F: Filter of Labels>(
  self,
  changes: [Change<K, V>],
  until: Int,
  round: Cursor,
  filter: F,
  earlier: Earlier<F>?,
) -> Bool {
  (every i, change in changes {
    round.at < @timeline(change.key()).due_in(round) <= until
      and identical(
        @timeline(change.key()).change_in(change.key(), round, filter, earlier),
        some(change),
      )
      and every j in 0..i { changes[j].key() != change.key() }
  })
    and every key: K {
      if round.at < @timeline(key).due_in(round) <= until
          and @timeline(key).change_in(key, round, filter, earlier) is not none {
        any change in changes { change.key() == key }
      }
    }
}

// No key remembers an item that it didn't in `before`, apart from its current one.
pub spec fn Journal.only_adds_current(self, before: Journal<K, Labels, V>) -> Bool {
  every key: K { @timeline(key).only_adds_current(before.timeline(key)) }
}

pub spec fn Journal.has_same_items(self, before: Journal<K, Labels, V>, except: K) -> Bool {
  every key: K { except == key or identical(@get(key), before.get(key)) }
}

// These are the log's entries in the rest of a round, in order.
spec fn Journal.is_unread_log(self, entries: [Entry<Version, K>], round: Cursor) -> Bool {
  (every i, entry in entries {
    round.at < entry.key <= round.to
      and @log.get(entry.key) == entry.value
      and every j in 0..i { entries[j].key < entry.key }
  })
    and every version: Version {
      if round.at < version <= round.to and @log.has(version) {
        any entry in entries { entry.key == version }
      }
    }
}

// The version that a reader has reached after visiting some of those entries.
spec fn reached<K: Owned>(entries: [Entry<Version, K>], visited: Int, round: Cursor) -> Int {
  if 0 < visited <= entries.size { entries[visited - 1].key } else { round.at }
}

proof fn finds_unread_log<K: Key + Owned + Copy, Labels: Owned + Copy + Same, V: Owned + Copy + Same>(
  journal: Journal<K, Labels, V>,
  round: Cursor,
) {
  require journal.log.is_valid()

  spec unread = journal.log.iter().greater_than(round.at).at_most(round.to)
  claim journal.is_unread_log(unread.entries(), round)

  unread.is_ascending_when_valid()
}

// No key is due at a version that isn't in the log.
proof fn skips_unlogged<K: Key + Owned + Copy, Labels: Owned + Copy + Same, V: Owned + Copy + Same, F: Filter of Labels>(
  journal: Journal<K, Labels, V>,
  changes: [Change<K, V>],
  done: Int,
  until: Int,
  round: Cursor,
  filter: F,
  earlier: Earlier<F>?,
) {
  require journal.is_valid() and journal.has_changes_until(changes, done, round, filter, earlier)
  require done <= until and every version: Version {
    if done < version <= until { not journal.log.has(version) }
  }

  claim journal.has_changes_until(changes, until, round, filter, earlier)
}

// No erasure is at a version that isn't in the log.
proof fn skips_unerased<K: Key + Owned + Copy, Labels: Owned + Copy + Same, V: Owned + Copy + Same, F: Filter of Labels>(
  journal: Journal<K, Labels, V>,
  changes: [Change<K, V>],
  done: Int,
  until: Int,
  round: Cursor,
  filter: F,
) {
  require journal.is_valid() and journal.has_removals_until(changes, done, round, filter)
  require done <= until and every version: Version {
    if done < version <= until { not journal.log.has(version) }
  }

  claim journal.has_removals_until(changes, until, round, filter)
}
