// Proves the same promise for named requests, each of which may have a different filter.
part of proved

// How far a named client has read, with which filter, and the one that it's changing from.
data Progress { cursor: Cursor, filter: AnyOf, earlier: Earlier<AnyOf>? }

spec fn Progress.is_in(self, bookmark: Bookmark) -> Bool {
  bookmark.cursor == @cursor and filters.spells(bookmark.filter, @filter) and match @earlier {
    some(before) => bookmark.earlier is some(written)
      and written.cursor == before.cursor
      and filters.spells(written.filter, before.filter)
    none => bookmark.earlier is none
  }
}

spec fn Progress.is_covered_by(self, journal: NumberJournal) -> Bool {
  journal.can_answer(@cursor) and if @earlier is some(before) { journal.can_answer(before.cursor) }
}

// The batch is the journal's next page, and `next` is where it leaves the client.
spec fn Progress.leads_to(
  self,
  next: Progress,
  batch: Batch<Int, Int>,
  journal: NumberJournal,
) -> Bool {
  @cursor.to <= journal.version
    and journal.is_page_of(batch, journal.round_for(@cursor), @filter, @earlier)
    and next.cursor == batch.cursor
    and next.filter == @filter
    and next.earlier == if batch.cursor.at < batch.cursor.to { @earlier } else { none }
}

// A client sends only its token. The other two fields tell the proofs what that holds.
data Named { token: Text, bookmark: Bookmark, progress: Progress }

spec fn Named.is_known_to(self, numbers: Numbers, name: Str) -> Bool {
  numbers.signer.is_named_token(@token, @bookmark, name)
    and @progress.is_in(@bookmark)
    and @bookmark.cursor.latest() <= @bookmark.version <= numbers.journal.version
    and @bookmark.is_possible(@bookmark.version)
}

// What a request with this filter should be answered from, or none if it should be refused.
spec fn progress_with(client: Named?, filter: AnyOf) -> Progress? {
  named = client else return Progress { cursor: start, filter, earlier: none }
  was = named.progress
  if identical(was.filter, filter) { return was }
  if was.earlier is not none { return none }

  Progress { cursor: start, filter, earlier: Earlier { filter: was.filter, cursor: was.cursor } }
}

proof fn earlier_reads_back(progress: Progress, bookmark: Bookmark) {
  require progress.is_in(bookmark)

  claim filters.position_in<AnyOf>(bookmark) is some(position)
    and position.cursor == progress.cursor
    and position.earlier == progress.earlier
}

proof fn filters_differ_in_bytes(written: [u8], filter: AnyOf, other: AnyOf) {
  require filters.spells(written, filter)

  claim (filters.encode(other) == written) == (filter == other)

  prove filters.decode<AnyOf>(written) == filter
  prove filters.decode<AnyOf>(filters.encode(other)) == other
}

fn find_bookmark(numbers: Numbers, name: Str, client: Named?, filter: AnyOf) -> Bookmark? {
  proved require numbers.is_valid()
    and if client is some(named) { named.is_known_to(numbers, name) }

  claim result == numbers.bookmark_of(name, client?.token, filter)
  claim match progress_with(client, filter) {
    some(progress) => result is some(bookmark) and progress.is_in(bookmark)
    none => result is none
  }

  proof if client is some(named) {
    filters_differ_in_bytes(named.bookmark.filter, named.progress.filter, filter)
  }

  numbers.bookmark_of(name, client?.token, filter)
}

// Asks for a page, and returns it with the client's new state, or none if it has to start over.
fn read_named(
  numbers: Numbers,
  name: Str,
  client: Named?,
  filter: AnyOf,
  page_size: PageSize,
) -> (Batch<Int, Int>, Named)? {
  proved require numbers.is_valid()
    and if client is some(named) { named.is_known_to(numbers, name) }

  claim (result is not none)
    == (progress_with(client, filter) is some(progress) and progress.is_covered_by(numbers.journal))
  claim if result is some((_, next)) { next.is_known_to(numbers, name) }
  claim if result is some((batch, next)) and progress_with(client, filter) is some(progress) {
    progress.leads_to(next.progress, batch, numbers.journal)
  }

  found = find_bookmark(numbers, name, client, filter)
  proof if found is some(bookmark) and progress_with(client, filter) is some(progress) {
    earlier_reads_back(progress, bookmark)
  }

  :page(page) = numbers.changes_for(name, client?.token, filter, page_size) else return none
  bookmark = found else panic("it was recognized")
  earlier = (filters.position_in<AnyOf>(bookmark) else panic("it was read")).earlier
  cursor = numbers.journal.read_page(bookmark.cursor, filter, page_size, earlier)?.cursor else start
  next = Named {
    token: page.token,
    bookmark: bookmark.moved_to(cursor, numbers.journal.version),
    progress: Progress {
      cursor,
      filter,
      earlier: if cursor.at < cursor.to { earlier } else { none },
    },
  }

  (Batch { changes: page.changes, cursor, has_more: page.has_more }, next)
}

// No text that's sent as a token can stop the server, whatever filter it holds.
pub fn any_named_token_is_answered(
  numbers: Numbers,
  name: Str,
  token: Str?,
  filter: AnyOf,
  page_size: PageSize,
) {
  proved require numbers.is_valid()

  claim never panics
  claim terminates

  _ = numbers.changes_for(name, token, filter, page_size)
}

// Each read may have any filter.
pub type NamedStep =
  | put(Int, Item<Int, Int>)
  | remove(Int)
  | erase(Int)
  | restart(Size)
  | read(AnyOf, PageSize)

// Takes the steps with a collection, a plain map and a named client, and watches one key. Returns
// false if the client is told something untrue about it, or after a last page holds anything but
// what the plain map and its latest filter say.
pub fn named_client_is_always_right(
  history_limit: Size,
  name: Str,
  steps: [NamedStep],
  key: Int,
) -> Bool {
  claim result

  var numbers = Numbers.new(history_limit), plain = Map<Int, Item<Int, Int>>()
  var client: Named? = none, held: Int? = none
  for step in steps {
    invariant numbers.is_valid() and numbers.journal.get(key) == plain.get(key)
    invariant if client is some(named) { named.is_known_to(numbers, name) } else { held is none }

    // What the client holds follows from its token. No write or page changes that.
    invariant if client is some(named) { named.progress.is_in_step(numbers.journal, key, held) }

    spec before = numbers.journal
    match step {
      :put(written, item) => {
        numbers.put(written, item.labels, item.value)
        plain[written] = item
      }
      :remove(written) => {
        numbers.remove(written)
        plain.swap_remove(written)
      }
      :erase(written) => {
        numbers.erase(written)
        plain.swap_remove(written)
      }
      :restart(limit) => numbers = numbers.restarted(limit)
      :read(filter, page_size) => {
        if read_named(numbers, name, client, filter, page_size) is some((batch, next)) {
          change = batch.changes.first_where(each => each.key() == key)
          proof pages_keep_named_in_step(
            numbers.journal, key, client, filter, held, batch, next.progress, change,
          )
          if batch.changes.count(each => each.key() == key) > 1 or not is_truthful(change, held) {
            return false
          }

          client = next
          held = applied(change, held)
          if not batch.has_more and held != visible_value(plain.get(key), filter) { return false }
        } else {
          client = none
          held = none
        }
      }
    }

    // A write or a restart leaves the views that the token refers to as they were.
    proof if step is not :read(_, _) {
      writes_keep_named_in_step(numbers.journal, before, key, client, held)
    }
  }

  true
}

// While a filter changes, a key is as the earlier one left it, until the round has passed it.
spec fn Progress.holds(self, timeline: Timeline<Int, Int>, held: Int?) -> Bool {
  if @earlier is some(before) and timeline.began_at(@cursor.to) > @cursor.at {
    holds(timeline, before.cursor, before.filter, held)
  } else {
    holds(timeline, @cursor, @filter, held)
  }
}

spec fn Progress.is_in_step(self, journal: NumberJournal, key: Int, held: Int?) -> Bool {
  @cursor.latest() <= journal.version
    and is_orderly(@cursor)
    and (if @earlier is some(before) {
      @cursor.from == 0
        and @cursor.at < @cursor.to
        and before.cursor.latest() <= @cursor.to
        and is_orderly(before.cursor)
    })
    and if @is_covered_by(journal) { @holds(journal.timeline(key), held) }
}

proof fn writes_keep_named_in_step(
  journal: NumberJournal,
  before: NumberJournal,
  key: Int,
  client: Named?,
  held: Int?,
) {
  require journal.is_valid() and before.is_valid() and journal.continues(before)
  require if client is some(named) { named.progress.is_in_step(before, key, held) }

  claim if client is some(named) { named.progress.is_in_step(journal, key, held) }
}

proof fn pages_keep_named_in_step(
  journal: NumberJournal,
  key: Int,
  client: Named?,
  filter: AnyOf,
  held: Int?,
  batch: Batch<Int, Int>,
  next: Progress,
  change: Change<Int, Int>?,
) {
  require journal.is_valid()
  require if client is some(named) {
    named.progress.is_in_step(journal, key, held)
  } else {
    held is none
  }

  require progress_with(client, filter) is some(progress)
    and progress.is_covered_by(journal)
    and progress.leads_to(next, batch, journal)
  require change == batch.changes.first_where(each => each.key() == key)

  claim is_truthful(change, held) and batch.changes.count(each => each.key() == key) <= 1
  claim next.is_in_step(journal, key, applied(change, held))
  claim batch.has_more or applied(change, held) == visible_value(journal.get(key), filter)

  if progress_with(client, filter) is some(progress) {
    if progress.earlier is some(before) {
      round = journal.round_for(progress.cursor)
      changing_keeps_it(
        journal.timeline(key),
        key,
        Progress { ..progress, cursor: round },
        before,
        next,
        held,
        change,
      )
    } else {
      pages_keep_it_in_step(journal, key, progress.cursor, filter, held, batch, change)
    }
  }
}

proof fn changing_keeps_it(
  timeline: Timeline<Int, Int>,
  key: Int,
  progress: Progress,
  before: Earlier<AnyOf>,
  next: Progress,
  held: Int?,
  change: Change<Int, Int>?,
) {
  spec round = progress.cursor

  require timeline.is_valid() and progress.earlier == before and progress.holds(timeline, held)
  require round.from == 0 and before.cursor.to <= round.to
  require journal.is_later_in(next.cursor, round) and next.cursor.to_erased >= round.to_erased
  require next.cursor.at == round.at or timeline.erased_at(round.to) <= next.cursor.to_erased
  require next.filter == progress.filter
  require next.earlier == if next.cursor.at == round.to { none } else { some(before) }
  require change == timeline.change_between(key, round, next.cursor, progress.filter, before)

  claim is_truthful(change, held) and next.holds(timeline, applied(change, held))
  claim if timeline.written <= next.cursor.at and next.cursor.at == round.to {
    applied(change, held) == visible_value(timeline.current(), progress.filter)
  }
}

// Takes the same steps, and returns false if a page has a value that the key hasn't had while it
// matched the filter of that request, since it was last erased. A removal has no value, and the
// promise above shows that it's only of a key that the client holds.
pub fn named_client_only_sees_its_view(
  history_limit: Size,
  name: Str,
  steps: [NamedStep],
  key: Int,
) -> Bool {
  claim result

  var numbers = Numbers.new(history_limit), client: Named? = none, past = Past {}
  for step in steps {
    // The client's token is still good.
    invariant numbers.is_valid() and if client is some(named) { named.is_known_to(numbers, name) }

    // No view has an item that wasn't put.
    invariant only_has(numbers.journal, key, past)

    spec before = numbers.journal
    spec past_before = past
    match step {
      :put(written, item) => {
        numbers.put(written, item.labels, item.value)
        if written == key { past.add(item) }
      }
      :remove(written) => numbers.remove(written)
      :erase(written) => {
        numbers.erase(written)
        if written == key { past.items.clear() }
      }
      :restart(limit) => numbers = numbers.restarted(limit)
      :read(filter, page_size) => {
        answer = read_named(numbers, name, client, filter, page_size)
        if answer is some((batch, _)) {
          proof if progress_with(client, filter) is some(progress) {
            pages_only_have(
              numbers.journal, key, progress.cursor, filter, progress.earlier, past, batch,
            )
          }

          if batch.changes.any(change => change.key() == key and not past.allows(change, filter)) {
            return false
          }
        }

        client = answer?.1
      }
    }

    proof writes_only_add(numbers.journal, before, key, past, past_before)
  }

  true
}
