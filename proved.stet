// Proves the package's promise, for any run of writes, page reads and restarts. This file isn't a
// public module, so users can't import it.
part proved_named

import bytes { Bytes }
import ./changes { Collection }
import ./filters
import ./journal { Batch, Journal, PageSize }
import ./timeline { Item, Timeline }
import ./tokens { Bookmark }
import ./view { Change, Cursor, Earlier, Filter, Version, start }

type Numbers = Collection<Int, Int, AnyOf>
type NumberJournal = Journal<Int, Int, Int>

// Any set of labels, and so in effect any filter. It's a List because a Set that has been read back
// from a token isn't known to be identical.
pub data AnyOf is Bytes { wanted: List<Int> }

pub AnyOf is Filter {
  fn matches(self, labels: Int) -> Bool { @wanted.has(labels) }
}

// A restart is a restore with a history limit, but without the trip through bytes.
pub type Step = put(Int, Item<Int, Int>) | remove(Int) | erase(Int) | restart(Size) | read(PageSize)

// A client sends only its token. The other two fields tell the proofs what that holds.
type Client { token: Text? = none, issued: Version = 0, cursor: Cursor = start }

spec fn Client.is_known_to(self, numbers: Numbers, filter: AnyOf) -> Bool {
  @cursor.latest() <= @issued <= numbers.journal.version
    and if @token is some(token) {
      numbers.signer.is_token(token, @issued, @cursor, bytes.written(filter))
    } else {
      @cursor == start
    }
}

// Asks for a page and keeps its token, or else starts over and returns none.
fn Client.read(
  edit self,
  numbers: Numbers,
  filter: AnyOf,
  page_size: PageSize,
) -> Batch<Int, Int>? {
  proved require numbers.is_valid() and @is_known_to(numbers, filter)

  claim @is_known_to(numbers, filter)
  claim (result is not none) == numbers.journal.can_answer(old @cursor)
  claim if result is some(batch) {
    numbers.journal.is_page_of(batch, numbers.journal.round_for(old @cursor), filter, none)
      and @cursor == batch.cursor
  } else {
    @cursor == start
  }

  :page(page) = numbers.changes_since(@token, filter, page_size) else {
    self = Client {}
    return none
  }

  cursor = numbers.journal.read_page(@cursor, filter, page_size)?.cursor else start
  self = Client { token: page.token, issued: numbers.journal.version, cursor }
  Batch { changes: page.changes, cursor, has_more: page.has_more }
}

// Takes the steps with a collection, a plain map and a client, and watches one key. Returns false
// if the client is told something untrue about it, or after a last page holds anything but what the
// plain map and the filter say.
pub fn client_is_always_right(history_limit: Size, filter: AnyOf, steps: [Step], key: Int) -> Bool {
  claim result

  var numbers = Numbers.new(history_limit), plain = Map<Int, Item<Int, Int>>()
  var client = Client {}, held: Int? = none
  for step in steps {
    invariant numbers.is_valid()
      and client.is_known_to(numbers, filter)
      and numbers.journal.get(key) == plain.get(key)
    invariant is_in_step(numbers.journal, key, client.cursor, filter, held)

    spec before = numbers.journal
    spec cursor = client.cursor
    match step {
      :put(written, item) => {
        numbers.put(written, item.labels, item.value)
        plain[written] = item
        proof writes_keep_it_in_step(numbers.journal, before, key, cursor, filter, held)
      }
      :remove(written) => {
        numbers.remove(written)
        plain.swap_remove(written)
        proof writes_keep_it_in_step(numbers.journal, before, key, cursor, filter, held)
      }
      :erase(written) => {
        numbers.erase(written)
        plain.swap_remove(written)
        proof writes_keep_it_in_step(numbers.journal, before, key, cursor, filter, held)
      }
      :restart(limit) => {
        numbers = numbers.restarted(limit)
        proof writes_keep_it_in_step(numbers.journal, before, key, cursor, filter, held)
      }
      :read(page_size) => if client.read(numbers, filter, page_size) is some(batch) {
        change = batch.changes.first_where(each => each.key() == key)
        proof pages_keep_it_in_step(numbers.journal, key, cursor, filter, held, batch, change)
        if batch.changes.count(each => each.key() == key) > 1 or not is_truthful(change, held) {
          return false
        }

        held = applied(change, held)
        if not batch.has_more and held != visible_value(plain.get(key), filter) { return false }
      } else {
        held = none
      }
    }
  }

  true
}

// Takes the same steps, and returns false if the client is told of a key that has never matched its
// filter, or is sent a value that the key hasn't had while it matched, since it was last erased.
pub fn client_only_sees_its_view(
  history_limit: Size,
  filter: AnyOf,
  steps: [Step],
  key: Int,
) -> Bool {
  claim result

  var numbers = Numbers.new(history_limit), client = Client {}, past = Past {}
  for step in steps {
    // The client's token is still good, and no view has anything that wasn't put.
    invariant numbers.is_valid() and client.is_known_to(numbers, filter)
    invariant only_has(numbers.journal, key, past)

    spec before = numbers.journal
    spec cursor = client.cursor
    spec past_before = past
    match step {
      :put(written, item) => {
        numbers.put(written, item.labels, item.value)
        if written == key { past.add(item) }
      }
      :remove(written) => numbers.remove(written)
      :erase(written) => {
        numbers.erase(written)
        if written == key { past.items.clear() }
      }
      :restart(limit) => numbers = numbers.restarted(limit)
      :read(page_size) => if client.read(numbers, filter, page_size) is some(batch) {
        proof pages_only_have(numbers.journal, key, cursor, filter, none, past, batch)
        if batch.changes.any(change => {
          change.key() == key and not (past.has_matched(filter) and past.allows(change, filter))
        }) {
          return false
        }
      }
    }

    proof writes_only_add(numbers.journal, before, key, past, past_before)
  }

  true
}

// Takes the same steps, and returns the collection and whether an item has been put at a key since
// that key was last erased. If not, the collection doesn't remember it, so no save can hold it.
pub fn erased_items_are_gone(
  history_limit: Size,
  steps: [Step],
  key: Int,
  item: Item<Int, Int>,
) -> (Numbers, Bool) {
  claim result.1 or not result.0.journal.timeline(key).remembers(item)

  var numbers = Numbers.new(history_limit), was_put = false
  for step in steps {
    invariant numbers.is_valid()
    invariant was_put or not numbers.journal.timeline(key).remembers(item)

    match step {
      :put(written, new) => {
        numbers.put(written, new.labels, new.value)
        if written == key and new == item { was_put = true }
      }
      :remove(written) => numbers.remove(written)
      :erase(written) => {
        numbers.erase(written)
        if written == key { was_put = false }
      }
      :restart(limit) => numbers = numbers.restarted(limit)
      :read(_) => {}
    }
  }

  (numbers, was_put)
}

// A client reads a last page of any collection, and is away while the steps are taken. Returns true
// if it then has to start over only if the deletions, erasures and changes of labels that it missed
// ever outnumbered the history limit, and always if so, unless it had left before the first write.
pub fn token_lasts_while_covered(
  take numbers: Numbers,
  token: Str?,
  filter: AnyOf,
  page_size: PageSize,
  steps: [Step],
) -> Bool {
  proved require numbers.is_valid()

  claim result

  :page(last) = numbers.changes_since(token, filter, page_size) else return true
  if last.has_more { return true }

  left = numbers.journal.version
  cursor = numbers.signer.check(last.token, bytes.encode(filter)) else return false
  client = Client { token: last.token, issued: left, cursor }

  var missed = 0, is_covered = true
  for step in steps {
    invariant numbers.is_valid() and client.is_known_to(numbers, filter)
    invariant is_covered == (numbers.journal.horizon <= left)
    invariant if is_covered { has_missed(numbers.journal.remembered(), left, missed) }

    match step {
      :put(key, item) => {
        if numbers.journal.get(key) is some(was) and was.labels != item.labels { missed += 1 }
        numbers.put(key, item.labels, item.value)
      }
      :remove(key) => if numbers.remove(key) { missed += 1 }
      :erase(key) => {
        if numbers.journal.has_values_fast(key) { missed += 1 }
        numbers.erase(key)
      }
      :restart(limit) => numbers = numbers.restarted(limit)
      :read(_) => {}
    }

    if missed > numbers.journal.history_limit { is_covered = false }
  }

  answer = numbers.changes_since(last.token, filter, page_size)
  if is_covered or left == 0 { answer is :page(_) } else { answer is :start_over(:too_old) }
}

// No text that's sent as a token can stop the server, even one that's signed with its secret.
pub fn any_token_is_answered(numbers: Numbers, token: Str?, filter: AnyOf, page_size: PageSize) {
  proved require numbers.is_valid()

  claim never panics
  claim terminates

  _ = numbers.changes_since(token, filter, page_size)
}

pub type Write = put(Item<Int, Int>) | remove | erase

// Nor can a write. That's too long for one proof, so this one leaves out its two halves, and shows
// that each is only called as the next two proofs require.
pub fn any_write_returns(edit numbers: Numbers, key: Int, write: Write) {
  proved require numbers.is_valid() and numbers.journal.has_room()

  claim terminates
  claim never panics except [Journal.write, journal.write_timeline, Journal.forget_oldest]
  claim never uses journal.write_timeline except [Journal.write]
  claim before Journal<Int, Int, Int>.write(written, _, _) {
    written.is_valid() and written.has_room()
  }

  claim before Journal<Int, Int, Int>.forget_oldest(trimmed) {
    trimmed.is_valid() and trimmed.history_size() > 0
  }

  _ = numbers.get(key)
  match write {
    :put(item) => numbers.put(key, item.labels, item.value)
    :remove => numbers.remove(key)
    :erase => numbers.erase(key)
  }
}

pub fn writing_is_safe(edit written: NumberJournal, key: Int, item: Item<Int, Int>?) {
  proved require written.is_valid() and written.has_room()

  claim never panics

  written.write(key, item)
}

pub fn forgetting_is_safe(edit trimmed: NumberJournal) {
  proved require trimmed.is_valid() and trimmed.history_size() > 0

  claim never panics

  trimmed.forget_oldest()
}

// Nor can a save, or a restart with any limit.
pub fn any_restart_is_safe(take numbers: Numbers, history_limit: Size) {
  proved require numbers.is_valid() and numbers.journal.has_room()

  claim never panics

  _ = numbers.save()
  _ = numbers.restarted(history_limit)
}

// Just the last `missed` of these removals came after the client left.
spec fn has_missed(removals: [Int], left: Int, missed: Int) -> Bool {
  0 <= missed <= removals.size
    and every i, version in removals { (version > left) == (i >= removals.size - missed) }
}

// What has been put at a key: each item since it was last erased, and all the labels it ever had.
data Past { items: List<Item<Int, Int>> = [], labels: Set<Int> = Set() }

fn Past.add(edit self, item: Item<Int, Int>) {
  @items.push(item)
  @labels.add(item.labels)
}

fn Past.has_matched(self, filter: AnyOf) -> Bool { filter.wanted.any(label => @labels.has(label)) }

// The change has no value, or one that the key had while it matched the filter.
fn Past.allows(self, change: Change<Int, Int>, filter: AnyOf) -> Bool {
  match change {
    :added(_, value) | :updated(_, value) =>
      @items.any(item => item.value == value and filter.wanted.has(item.labels))
    :removed(_) => true
  }
}

// In every view that can still be worked out, the key only has an item and labels from its past.
spec fn only_has(journal: NumberJournal, key: Int, past: Past) -> Bool {
  timeline = journal.timeline(key)
  every version: Int {
    if journal.horizon <= version <= journal.version {
      (if timeline.item_at(version) is some(item) { past.items.has(item) })
        and if timeline.labels_at(version) is some(labels) { past.labels.has(labels) }
    }
  }
}

proof fn writes_only_add(
  journal: NumberJournal,
  before: NumberJournal,
  key: Int,
  past: Past,
  past_before: Past,
) {
  require journal.is_valid() and journal.continues(before) and only_has(before, key, past_before)
  require not journal.has_values(key) or every item in past_before.items { past.items.has(item) }
  require every labels in past_before.labels { past.labels.has(labels) }
  require if journal.get(key) is some(item) {
    past.items.has(item) and past.labels.has(item.labels)
  }

  claim only_has(journal, key, past)

  prove identical(journal.timeline(key).item_at(journal.version), journal.get(key))
}

proof fn pages_only_have(
  journal: NumberJournal,
  key: Int,
  cursor: Cursor,
  filter: AnyOf,
  earlier: Earlier<AnyOf>?,
  past: Past,
  batch: Batch<Int, Int>,
) {
  require journal.is_valid() and cursor.to <= journal.version and journal.can_answer(cursor)
  require only_has(journal, key, past)
  require journal.is_page_of(batch, journal.round_for(cursor), filter, earlier)

  claim every change in batch.changes {
    if change.key() == key {
      past.allows(change, filter) and if earlier is none { past.has_matched(filter) }
    }
  }
}

fn is_truthful(change: Change<Int, Int>?, held: Int?) -> Bool {
  match change {
    none => true
    some(:added(_, _)) => held is none
    some(:updated(_, _)) | some(:removed(_)) => held is not none
  }
}

fn applied(change: Change<Int, Int>?, held: Int?) -> Int? {
  match change {
    none => held
    some(:added(_, value)) | some(:updated(_, value)) => value
    some(:removed(_)) => none
  }
}

fn visible_value(item: Item<Int, Int>?, filter: AnyOf) -> Int? {
  if item is some(found) and filter.wanted.has(found.labels) { found.value } else { none }
}

// A cursor is partway through its round, or else has the one form that a finished round has.
spec fn is_orderly(cursor: Cursor) -> Bool { cursor.at < cursor.to or cursor.from == cursor.to }

// What the client holds for a key follows from its cursor, for as long as that can be answered.
spec fn is_in_step(
  journal: NumberJournal,
  key: Int,
  cursor: Cursor,
  filter: AnyOf,
  held: Int?,
) -> Bool {
  cursor.latest() <= journal.version
    and is_orderly(cursor)
    and if journal.can_answer(cursor) { holds(journal.timeline(key), cursor, filter, held) }
}

// The client has the key if its cursor says so. Once the latest write has been read, the client has
// its value.
spec fn holds(timeline: Timeline<Int, Int>, cursor: Cursor, filter: AnyOf, held: Int?) -> Bool {
  (held is not none) == timeline.is_held_by(cursor, filter)
    and if timeline.is_read_by(cursor)
        and timeline.current() is some(item)
        and held is some(value) {
          value == item.value
        }
}

proof fn writes_keep_it_in_step(
  journal: NumberJournal,
  before: NumberJournal,
  key: Int,
  cursor: Cursor,
  filter: AnyOf,
  held: Int?,
) {
  require journal.is_valid() and before.is_valid() and journal.continues(before)
  require is_in_step(before, key, cursor, filter, held)

  claim is_in_step(journal, key, cursor, filter, held)
}

proof fn pages_keep_it_in_step(
  journal: NumberJournal,
  key: Int,
  cursor: Cursor,
  filter: AnyOf,
  held: Int?,
  batch: Batch<Int, Int>,
  change: Change<Int, Int>?,
) {
  require journal.is_valid() and journal.can_answer(cursor)
  require is_in_step(journal, key, cursor, filter, held)
  require journal.is_page_of(batch, journal.round_for(cursor), filter, none)
  require change == batch.changes.first_where(each => each.key() == key)

  claim is_truthful(change, held) and batch.changes.count(each => each.key() == key) <= 1
  claim is_in_step(journal, key, batch.cursor, filter, applied(change, held))
  claim batch.has_more or applied(change, held) == visible_value(journal.get(key), filter)

  round = journal.round_for(cursor)
  timeline = journal.timeline(key)

  reading_keeps_it(timeline, key, round, batch.cursor, filter, held, change)
}

proof fn reading_keeps_it(
  timeline: Timeline<Int, Int>,
  key: Int,
  round: Cursor,
  next: Cursor,
  filter: AnyOf,
  held: Int?,
  change: Change<Int, Int>?,
) {
  require timeline.is_valid() and holds(timeline, round, filter, held)
  require journal.is_later_in(next, round) and next.to_erased >= round.to_erased
  require next.at == round.at or timeline.erased_at(round.to) <= next.to_erased
  require change == timeline.change_between(key, round, next, filter, none)

  claim is_truthful(change, held) and holds(timeline, next, filter, applied(change, held))
  claim if timeline.written <= next.at and next.at == next.to {
    applied(change, held) == visible_value(timeline.current(), filter)
  }
}
