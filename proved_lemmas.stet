// The invariants and lemmas behind the promises. None is a promise itself, and none is compiled.
part of proved

// A cursor is partway through its round, or else has the one form that a finished round has.
spec fn is_orderly(cursor: Cursor) -> Bool { cursor.at < cursor.to or cursor.from == cursor.to }

// What the client holds for a key follows from its cursor, for as long as that can be answered.
spec fn is_in_step(
  journal: NumberJournal,
  key: Int,
  cursor: Cursor,
  filter: AnyOf,
  held: Int?,
) -> Bool {
  cursor.latest() <= journal.version
    and is_orderly(cursor)
    and if journal.can_answer(cursor) { holds(journal.timeline(key), cursor, filter, held) }
}

// The client has the key if its cursor says so. Once the latest write has been read, the client has
// its value.
spec fn holds(timeline: Timeline<Int, Int>, cursor: Cursor, filter: AnyOf, held: Int?) -> Bool {
  (held is not none) == timeline.is_held_by(cursor, filter)
    and if timeline.is_read_by(cursor)
        and timeline.current() is some(item)
        and held is some(value) {
          value == item.value
        }
}

proof fn writes_keep_it_in_step(
  journal: NumberJournal,
  before: NumberJournal,
  key: Int,
  cursor: Cursor,
  filter: AnyOf,
  held: Int?,
) {
  require journal.is_valid() and before.is_valid() and journal.continues(before)
  require is_in_step(before, key, cursor, filter, held)

  claim is_in_step(journal, key, cursor, filter, held)
}

proof fn pages_keep_it_in_step(
  journal: NumberJournal,
  key: Int,
  cursor: Cursor,
  filter: AnyOf,
  held: Int?,
  batch: Batch<Int, Int>,
  change: Change<Int, Int>?,
) {
  require journal.is_valid() and journal.can_answer(cursor)
  require is_in_step(journal, key, cursor, filter, held)
  require journal.is_page_of(batch, journal.round_for(cursor), filter, none)
  require change == batch.changes.first_where(each => each.key() == key)

  claim is_truthful(change, held) and batch.changes.count(each => each.key() == key) <= 1
  claim is_in_step(journal, key, batch.cursor, filter, applied(change, held))
  claim batch.has_more or applied(change, held) == visible_value(journal.get(key), filter)

  round = journal.round_for(cursor)
  timeline = journal.timeline(key)

  reading_keeps_it(timeline, key, round, batch.cursor, filter, held, change)
}

proof fn reading_keeps_it(
  timeline: Timeline<Int, Int>,
  key: Int,
  round: Cursor,
  next: Cursor,
  filter: AnyOf,
  held: Int?,
  change: Change<Int, Int>?,
) {
  require timeline.is_valid() and holds(timeline, round, filter, held)
  require journal.is_later_in(next, round) and next.to_erased >= round.to_erased
  require next.at == round.at or timeline.erased_at(round.to) <= next.to_erased
  require change == timeline.change_between(key, round, next, filter, none)

  claim is_truthful(change, held) and holds(timeline, next, filter, applied(change, held))
  claim if timeline.written <= next.at and next.at == next.to {
    applied(change, held) == visible_value(timeline.current(), filter)
  }
}

// While a filter changes, a key is as the earlier one left it, until the round has passed it.
spec fn Progress.holds(self, timeline: Timeline<Int, Int>, held: Int?) -> Bool {
  if @earlier is some(before) and timeline.began_at(@cursor.to) > @cursor.at {
    holds(timeline, before.cursor, before.filter, held)
  } else {
    holds(timeline, @cursor, @filter, held)
  }
}

spec fn Progress.is_in_step(self, journal: NumberJournal, key: Int, held: Int?) -> Bool {
  @cursor.latest() <= journal.version
    and is_orderly(@cursor)
    and (if @earlier is some(before) {
      @cursor.from == 0
        and @cursor.at < @cursor.to
        and before.cursor.latest() <= @cursor.to
        and is_orderly(before.cursor)
    })
    and if @is_covered_by(journal) { @holds(journal.timeline(key), held) }
}

proof fn writes_keep_named_in_step(
  journal: NumberJournal,
  before: NumberJournal,
  key: Int,
  client: Named?,
  held: Int?,
) {
  require journal.is_valid() and before.is_valid() and journal.continues(before)
  require if client is some(named) { named.progress.is_in_step(before, key, held) }

  claim if client is some(named) { named.progress.is_in_step(journal, key, held) }
}

proof fn pages_keep_named_in_step(
  journal: NumberJournal,
  key: Int,
  client: Named?,
  filter: AnyOf,
  held: Int?,
  batch: Batch<Int, Int>,
  next: Progress,
  change: Change<Int, Int>?,
) {
  require journal.is_valid()
  require if client is some(named) {
    named.progress.is_in_step(journal, key, held)
  } else {
    held is none
  }

  require progress_with(client, filter) is some(progress)
    and progress.is_covered_by(journal)
    and progress.leads_to(next, batch, journal)
  require change == batch.changes.first_where(each => each.key() == key)

  claim is_truthful(change, held) and batch.changes.count(each => each.key() == key) <= 1
  claim next.is_in_step(journal, key, applied(change, held))
  claim batch.has_more or applied(change, held) == visible_value(journal.get(key), filter)

  if progress_with(client, filter) is some(progress) {
    if progress.earlier is some(before) {
      round = journal.round_for(progress.cursor)
      changing_keeps_it(
        journal.timeline(key),
        key,
        Progress { ..progress, cursor: round },
        before,
        next,
        held,
        change,
      )
    } else {
      pages_keep_it_in_step(journal, key, progress.cursor, filter, held, batch, change)
    }
  }
}

proof fn changing_keeps_it(
  timeline: Timeline<Int, Int>,
  key: Int,
  progress: Progress,
  before: Earlier<AnyOf>,
  next: Progress,
  held: Int?,
  change: Change<Int, Int>?,
) {
  spec round = progress.cursor

  require timeline.is_valid() and progress.earlier == before and progress.holds(timeline, held)
  require round.from == 0 and before.cursor.to <= round.to
  require journal.is_later_in(next.cursor, round) and next.cursor.to_erased >= round.to_erased
  require next.cursor.at == round.at or timeline.erased_at(round.to) <= next.cursor.to_erased
  require next.filter == progress.filter
  require next.earlier == if next.cursor.at == round.to { none } else { some(before) }
  require change == timeline.change_between(key, round, next.cursor, progress.filter, before)

  claim is_truthful(change, held) and next.holds(timeline, applied(change, held))
  claim if timeline.written <= next.cursor.at and next.cursor.at == round.to {
    applied(change, held) == visible_value(timeline.current(), progress.filter)
  }
}

// In every view that can still be worked out, the key only has an item and labels from its past.
spec fn only_has(journal: NumberJournal, key: Int, past: Past) -> Bool {
  timeline = journal.timeline(key)
  every version: Int {
    if journal.horizon <= version <= journal.version {
      (if timeline.item_at(version) is some(item) { past.items.has(item) })
        and if timeline.labels_at(version) is some(labels) { past.labels.has(labels) }
    }
  }
}

proof fn writes_only_add(
  journal: NumberJournal,
  before: NumberJournal,
  key: Int,
  past: Past,
  past_before: Past,
) {
  require journal.is_valid() and journal.continues(before) and only_has(before, key, past_before)
  require not journal.has_values(key) or every item in past_before.items { past.items.has(item) }
  require every labels in past_before.labels { past.labels.has(labels) }
  require if journal.get(key) is some(item) {
    past.items.has(item) and past.labels.has(item.labels)
  }

  claim only_has(journal, key, past)
}

proof fn pages_only_have(
  journal: NumberJournal,
  key: Int,
  cursor: Cursor,
  filter: AnyOf,
  earlier: Earlier<AnyOf>?,
  past: Past,
  batch: Batch<Int, Int>,
) {
  require journal.is_valid() and cursor.to <= journal.version and journal.can_answer(cursor)
  require only_has(journal, key, past)
  require journal.is_page_of(batch, journal.round_for(cursor), filter, earlier)

  claim every change in batch.changes {
    if change.key() == key {
      past.allows(change, filter) and if earlier is none { past.has_matched(filter) }
    }
  }
}

// A key only comes to remember an item by that becoming its current one.
proof fn writes_remember_nothing_else(
  journal: NumberJournal,
  before: NumberJournal,
  key: Int,
  item: Item<Int, Int>,
) {
  require journal.only_adds_current(before)

  claim if journal.timeline(key).remembers(item) {
    journal.has_values(key)
      and (before.timeline(key).remembers(item)
        or (journal.get(key) == item and before.get(key) != item))
  }
}

// Just the last `missed` of these removals came after the client left.
spec fn has_missed(removals: [Int], left: Int, missed: Int) -> Bool {
  0 <= missed <= removals.size
    and every i, version in removals { (version > left) == (i >= removals.size - missed) }
}

// A named token's bytes say which filters its client has had.
proof fn earlier_reads_back(progress: Progress, bookmark: Bookmark) {
  require progress.is_in(bookmark)

  claim filters.position_in<AnyOf>(bookmark) is some(position)
    and position.cursor == progress.cursor
    and position.earlier == progress.earlier
}

proof fn filters_differ_in_bytes(written: [u8], filter: AnyOf, other: AnyOf) {
  require filters.spells(written, filter)

  claim (filters.encode(other) == written) == (filter == other)

  prove filters.decode<AnyOf>(written) == filter
  prove filters.decode<AnyOf>(filters.encode(other)) == other
}
