// The definitions that the claims about pages are written in, and their lemmas. None are compiled.
part of journal

import sorted { Entry }

// A batch has the net change of each key that's due in its part of the round, and the removal of
// each that was read earlier in the round and erased since. It has them once, and no others.
pub spec fn Journal.is_page_of<K, Labels, V, F: Filter of Labels>(
  self,
  batch: Batch<K, V>,
  round: Cursor,
  filter: F,
  earlier: Earlier<F>?,
) -> Bool {
  next = batch.cursor
  (every i, change in batch.changes {
    identical(
      @timeline(change.key()).change_between(change.key(), round, next, filter, earlier),
      some(change),
    ) and every j in 0..i { batch.changes[j].key() != change.key() }
  })
    and (every key: K {
      if @timeline(key).change_between(key, round, next, filter, earlier) is not none {
        any change in batch.changes { change.key() == key }
      }
    })
    and is_later_in(next, round)
    and round.to_erased <= next.to_erased <= max(round.to_erased, @version)
    and (next.at == round.at or @last_erasure <= max(next.to, next.to_erased))
    and batch.has_more == (next.at < @version)
}

// `next` is no earlier in the same round, or is its end.
pub spec fn is_later_in(next: Cursor, round: Cursor) -> Bool {
  next.to == round.to
    and next.at >= round.at
    and if next.at == round.to {
      next.from == round.to and next.from_erased == 0
    } else {
      next.from == round.from and next.from_erased == round.from_erased
    }
}

// These remove each key that a client has to drop for the erasures up to `until`, once.
spec fn Journal.has_removals_until<K, Labels, V, F: Filter of Labels>(
  self,
  changes: [Change<K, V>],
  until: Int,
  round: Cursor,
  filter: F,
) -> Bool {
  (every i, change in changes {
    change is :removed(_)
      and @timeline(change.key()).is_withdrawn_by(round, until, filter)
      and every j in 0..i { changes[j].key() != change.key() }
  })
    and every key: K {
      if @timeline(key).is_withdrawn_by(round, until, filter) {
        any change in changes { change.key() == key }
      }
    }
}

pub spec fn Journal.has_changes_until<K, Labels, V, F: Filter of Labels>(
  self,
  changes: [Change<K, V>],
  until: Int,
  round: Cursor,
  filter: F,
  earlier: Earlier<F>?,
) -> Bool {
  (every i, change in changes {
    round.at < @timeline(change.key()).due_in(round) <= until
      and identical(
        @timeline(change.key()).change_in(change.key(), round, filter, earlier),
        some(change),
      )
      and every j in 0..i { changes[j].key() != change.key() }
  })
    and every key: K {
      if round.at < @timeline(key).due_in(round) <= until
          and @timeline(key).change_in(key, round, filter, earlier) is not none {
        any change in changes { change.key() == key }
      }
    }
}

// These are the log's entries after one version and up to another, in order.
spec fn Journal.is_log_between(self, entries: [Entry<Version, K>], after: Int, until: Int) -> Bool {
  (every i, entry in entries {
    after < entry.key <= until
      and @log.get(entry.key) == entry.value
      and every j in 0..i { entries[j].key < entry.key }
  })
    and every version: Version {
      if after < version <= until and @log.has(version) {
        any entry in entries { entry.key == version }
      }
    }
}

// The version that a reader has reached after visiting some of those entries.
spec fn reached<K: Owned>(entries: [Entry<Version, K>], visited: Int, after: Int) -> Int {
  if 0 < visited <= entries.size { entries[visited - 1].key } else { after }
}

proof fn finds_log_between<K: Key + Owned + Copy, Labels: Owned + Copy + Same, V: Owned + Copy + Same>(
  journal: Journal<K, Labels, V>,
  after: Version,
  until: Version,
) {
  require journal.log.is_valid()

  spec span = journal.log.iter().greater_than(after).at_most(until)
  claim journal.is_log_between(span.entries(), after, until)

  span.is_ascending_when_valid()
}

// No key is due at a version that isn't in the log.
proof fn skips_unlogged<K: Key + Owned + Copy, Labels: Owned + Copy + Same, V: Owned + Copy + Same, F: Filter of Labels>(
  journal: Journal<K, Labels, V>,
  changes: [Change<K, V>],
  done: Int,
  until: Int,
  round: Cursor,
  filter: F,
  earlier: Earlier<F>?,
) {
  require journal.is_valid() and journal.has_changes_until(changes, done, round, filter, earlier)
  require done <= until and every version: Version {
    if done < version <= until { not journal.log.has(version) }
  }

  claim journal.has_changes_until(changes, until, round, filter, earlier)
}

// No erasure is at a version that isn't in the log.
proof fn skips_unerased<K: Key + Owned + Copy, Labels: Owned + Copy + Same, V: Owned + Copy + Same, F: Filter of Labels>(
  journal: Journal<K, Labels, V>,
  changes: [Change<K, V>],
  done: Int,
  until: Int,
  round: Cursor,
  filter: F,
) {
  require journal.is_valid() and journal.has_removals_until(changes, done, round, filter)
  require done <= until and every version: Version {
    if done < version <= until { not journal.log.has(version) }
  }

  claim journal.has_removals_until(changes, until, round, filter)
}
