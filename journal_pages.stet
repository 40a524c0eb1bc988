// Reads a journal for a client, a page at a time. view.stet explains cursors and rounds.
part of journal

import ./view { Change, Cursor, Earlier, Filter, start }

pub type PageSize = Int where it >= 1

// One page of changes, and where the client stands once it has applied them.
pub data Batch<K, V> { changes: List<Change<K, V>>, cursor: Cursor, has_more: Bool }

// Whether the views at both ends of the client's round can still be worked out. The one at version
// 0 always can, since it's empty.
pub fn Journal.can_answer(self, cursor: Cursor) -> Bool {
  (cursor.from == 0 or cursor.from >= @horizon) and (cursor.to == 0 or cursor.to >= @horizon)
}

// The next page for a client, or none if its cursor is too old. `earlier` is given for each page of
// the round that changes its filter.
pub fn Journal.read_page<K, Labels, V, F: Filter of Labels>(
  self,
  cursor: Cursor,
  filter: F,
  page_size: PageSize,
  earlier: Earlier<F>? = none,
) -> Batch<K, V>? {
  require cursor.to <= @version

  claim (result is not none) == (@can_answer(cursor) and @can_answer(earlier?.cursor else start))
  claim if result is some(batch) { batch.changes.size <= page_size }
  claim if result is some(batch) and @is_valid() {
    @is_page_of(batch, @round_for(cursor), filter, earlier)
  }

  // Each page moves the client on, so paging ends once the writes stop.
  claim if result is some(batch) and @is_valid() and batch.has_more {
    cursor.at < batch.cursor.at < @version
      or (cursor.at == batch.cursor.at and cursor.to_erased < batch.cursor.to_erased <= @version)
  }

  if not @can_answer(cursor) { return none }
  if earlier is some(before) and not @can_answer(before.cursor) { return none }

  var batch = @read_erasures(@round_for(cursor), filter, page_size)
  if batch.has_more { return batch }

  rest = @read_round(batch.cursor, filter, page_size - batch.changes.size, earlier)
  batch.changes.append(rest.changes)
  Batch { changes: batch.changes, cursor: rest.cursor, has_more: rest.has_more }
}

// Removes what a client has read in its round and has been erased since. The round can't go on
// until that's done, because it leaves out every erased item, and one version has to tell the next
// round which of them the client holds. `has_more` says that some removals didn't fit.
fn Journal.read_erasures<K, Labels, V, F: Filter of Labels>(
  self,
  round: Cursor,
  filter: F,
  page_size: PageSize,
) -> Batch<K, V> {
  spec erased = result.cursor.to_erased
  claim result.changes.size <= page_size
  claim result.cursor == Cursor { ..round, to_erased: erased }
  claim if @is_valid() { @has_removals_until(result.changes, erased, round, filter) }
  claim if @is_valid() {
    (erased == round.to_erased and result.changes.is_empty())
      or max(round.to, round.to_erased) < erased <= @version
  }

  claim if @is_valid() { result.has_more == (max(round.to, erased) < @last_erasure) }
  claim if result.has_more { result.changes.size == page_size }

  var changes = List<Change<K, V>>()
  seen = max(round.to, round.to_erased)
  if @last_erasure <= seen { return Batch { changes, cursor: round, has_more: false } }

  unseen = @log.iter().greater_than(seen).at_most(@last_erasure)
  spec entries = unseen.entries()
  prove if @is_valid() { @is_log_between(entries, seen, @last_erasure) } by {
    finds_log_between(self, seen, @last_erasure)
  }

  spec var visited = 0
  for entry in unseen {
    invariant changes.size <= page_size
    invariant if @is_valid() {
      changes.size <= visited <= entries.size and identical(_rest.entries(), entries[visited..])
    }

    invariant if @is_valid() {
      @has_removals_until(changes, reached(entries, visited, seen), round, filter)
    }

    prove if @is_valid() { identical(entry, entries[visited]) }
    prove if @is_valid() { @has_removals_until(changes, entry.key - 1, round, filter) } by {
      skips_unerased(self, changes, reached(entries, visited, seen), entry.key - 1, round, filter)
    }

    spec visited += 1
    if not @timelines[entry.value].is_withdrawn(round, entry.key, filter) { continue }
    if changes.size == page_size {
      return Batch { changes, cursor: Cursor { ..round, to_erased: entry.key - 1 }, has_more: true }
    }

    changes.push(:removed(entry.value))
  }

  prove if @is_valid() { @has_removals_until(changes, @last_erasure, round, filter) } by {
    skips_unerased(self, changes, reached(entries, visited, seen), @last_erasure, round, filter)
  }

  Batch { changes, cursor: Cursor { ..round, to_erased: @last_erasure }, has_more: false }
}

// The next changes of a round, as many as there's room for.
fn Journal.read_round<K, Labels, V, F: Filter of Labels>(
  self,
  round: Cursor,
  filter: F,
  room: Int,
  earlier: Earlier<F>?,
) -> Batch<K, V> {
  require room >= 0

  spec next = result.cursor
  claim result.changes.size <= room
  claim if @is_valid() {
    @has_changes_until(result.changes, next.at, round, filter, earlier)
  }

  claim if @is_valid() {
    is_later_in(next, round) and next.to_erased == round.to_erased
  }

  claim if @is_valid() and round.to <= @version { result.has_more == (next.at < @version) }
  claim if @is_valid() and room > 0 { next.at > round.at or next.at == round.to }

  var changes = List<Change<K, V>>()
  unread = @log.iter().greater_than(round.at).at_most(round.to)
  spec entries = unread.entries()
  prove if @is_valid() { @is_log_between(entries, round.at, round.to) } by {
    finds_log_between(self, round.at, round.to)
  }

  spec var visited = 0
  for entry in unread {
    invariant changes.size <= room
    invariant if @is_valid() {
      changes.size <= visited <= entries.size and identical(_rest.entries(), entries[visited..])
    }

    invariant if @is_valid() {
      @has_changes_until(changes, reached(entries, visited, round.at), round, filter, earlier)
    }

    prove if @is_valid() { identical(entry, entries[visited]) }
    prove if @is_valid() {
      @has_changes_until(changes, entry.key - 1, round, filter, earlier)
    } by {
      skips_unlogged(
        self,
        changes,
        reached(entries, visited, round.at),
        entry.key - 1,
        round,
        filter,
        earlier,
      )
    }

    spec visited += 1
    timeline = @timelines[entry.value]
    if timeline.due(round) != entry.key { continue }
    change = timeline.net_change(entry.value, round, filter, earlier) else continue

    // Stopping only at a change that doesn't fit saves the client from asking for an empty page.
    if changes.size == room {
      return Batch { changes, cursor: Cursor { ..round, at: entry.key - 1 }, has_more: true }
    }

    changes.push(change)
  }

  prove if @is_valid() {
    @has_changes_until(changes, round.to, round, filter, earlier)
  } by {
    skips_unlogged(
      self,
      changes,
      reached(entries, visited, round.at),
      round.to,
      round,
      filter,
      earlier,
    )
  }

  finished = Cursor { ..round, from: round.to, at: round.to, from_erased: 0 }
  Batch { changes, cursor: finished, has_more: round.to < @version }
}

// Resumes the client's round, or begins a new one if that's finished.
pub fn Journal.round_for(self, cursor: Cursor) -> Cursor {
  require cursor.to <= @version

  if cursor.at < cursor.to {
    cursor
  } else {
    Cursor {
      from: cursor.to,
      at: cursor.to,
      to: @version,
      from_erased: cursor.to_erased,
      to_erased: 0,
    }
  }
}
