// The package's promises, for any run of writes, page reads and restarts. Each `pub fn` here is
// one, and proved_named.stet has those for named requests. The clients that they drive are in
// proved_clients.stet, and their invariants and lemmas are in proved_lemmas.stet.
//
// This isn't a public module, so users can't import it.
part proved_clients, proved_lemmas, proved_named

import bytes { Bytes }
import ./changes { Collection }
import ./filters
import ./journal { Batch, Journal, PageSize }
import ./timeline { Item, Timeline }
import ./tokens { Bookmark }
import ./view { Change, Cursor, Earlier, Filter, Version, start }

type Numbers = Collection<Int, Int, AnyOf>
type NumberJournal = Journal<Int, Int, Int>

// Any set of labels, and so in effect any filter. It's a List because a Set that has been read back
// from a token isn't known to be identical.
pub data AnyOf is Bytes { wanted: List<Int> }

pub AnyOf is Filter {
  fn matches(self, labels: Int) -> Bool { @wanted.has(labels) }
}

// A restart is a restore with a history limit, but without the trip through bytes.
pub type Step = put(Int, Item<Int, Int>) | remove(Int) | erase(Int) | restart(Size) | read(PageSize)

// Takes the steps with a collection, a plain map and a client, and watches one key. Returns false
// if the client is told something untrue about it, or after a last page holds anything but what the
// plain map and the filter say.
pub fn client_is_always_right(history_limit: Size, filter: AnyOf, steps: [Step], key: Int) -> Bool {
  claim result

  var numbers = Numbers.new(history_limit), plain = Map<Int, Item<Int, Int>>()
  var client = Client {}, held: Int? = none
  for step in steps {
    invariant numbers.is_valid()
      and client.is_known_to(numbers, filter)
      and numbers.journal.get(key) == plain.get(key)
    invariant is_in_step(numbers.journal, key, client.cursor, filter, held)

    spec before = numbers.journal
    spec cursor = client.cursor
    match step {
      :put(written, item) => {
        numbers.put(written, item.labels, item.value)
        plain[written] = item
        proof writes_keep_it_in_step(numbers.journal, before, key, cursor, filter, held)
      }
      :remove(written) => {
        numbers.remove(written)
        plain.swap_remove(written)
        proof writes_keep_it_in_step(numbers.journal, before, key, cursor, filter, held)
      }
      :erase(written) => {
        numbers.erase(written)
        plain.swap_remove(written)
        proof writes_keep_it_in_step(numbers.journal, before, key, cursor, filter, held)
      }
      :restart(limit) => {
        numbers = numbers.restarted(limit)
        proof writes_keep_it_in_step(numbers.journal, before, key, cursor, filter, held)
      }
      :read(page_size) => if client.read(numbers, filter, page_size) is some(batch) {
        change = batch.changes.first_where(each => each.key() == key)
        proof pages_keep_it_in_step(numbers.journal, key, cursor, filter, held, batch, change)
        if batch.changes.count(each => each.key() == key) > 1 or not is_truthful(change, held) {
          return false
        }

        held = applied(change, held)
        if not batch.has_more and held != visible_value(plain.get(key), filter) { return false }
      } else {
        held = none
      }
    }
  }

  true
}

// Takes the same steps, and returns false if the client is told of a key that has never matched its
// filter, or is sent a value that the key hasn't had while it matched, since it was last erased.
pub fn client_only_sees_its_view(
  history_limit: Size,
  filter: AnyOf,
  steps: [Step],
  key: Int,
) -> Bool {
  claim result

  var numbers = Numbers.new(history_limit), client = Client {}, past = Past {}
  for step in steps {
    // The client's token is still good.
    invariant numbers.is_valid() and client.is_known_to(numbers, filter)

    // No view has an item or labels that weren't put.
    invariant only_has(numbers.journal, key, past)

    spec before = numbers.journal
    spec cursor = client.cursor
    spec past_before = past
    match step {
      :put(written, item) => {
        numbers.put(written, item.labels, item.value)
        if written == key { past.add(item) }
      }
      :remove(written) => numbers.remove(written)
      :erase(written) => {
        numbers.erase(written)
        if written == key { past.items.clear() }
      }
      :restart(limit) => numbers = numbers.restarted(limit)
      :read(page_size) => if client.read(numbers, filter, page_size) is some(batch) {
        proof pages_only_have(numbers.journal, key, cursor, filter, none, past, batch)
        if batch.changes.any(change => {
          change.key() == key and not (past.has_matched(filter) and past.allows(change, filter))
        }) {
          return false
        }
      }
    }

    proof writes_only_add(numbers.journal, before, key, past, past_before)
  }

  true
}

// Takes the same steps, and returns the collection and whether an item has been put at a key since
// that key was last erased. If not, the collection doesn't remember it, so no save can hold it.
pub fn erased_items_are_gone(
  history_limit: Size,
  steps: [Step],
  key: Int,
  item: Item<Int, Int>,
) -> (Numbers, Bool) {
  claim result.1 or not result.0.journal.timeline(key).remembers(item)

  var numbers = Numbers.new(history_limit), was_put = false
  for step in steps {
    invariant was_put or not numbers.journal.timeline(key).remembers(item)

    spec before = numbers.journal
    match step {
      :put(written, new) => {
        numbers.put(written, new.labels, new.value)
        if written == key and new == item { was_put = true }
      }
      :remove(written) => numbers.remove(written)
      :erase(written) => {
        numbers.erase(written)
        if written == key { was_put = false }
      }
      :restart(limit) => numbers = numbers.restarted(limit)
      :read(_) => {}
    }

    // Without this, the proof needs the longer search.
    proof writes_remember_nothing_else(numbers.journal, before, key, item)
  }

  (numbers, was_put)
}

// A client reads a last page of any collection, and is away while the steps are taken. Returns true
// if it then has to start over only if the deletions, erasures and changes of labels that it missed
// ever outnumbered the history limit, and always if so, unless it had left before the first write.
pub fn token_lasts_while_covered(
  take numbers: Numbers,
  token: Str?,
  filter: AnyOf,
  page_size: PageSize,
  steps: [Step],
) -> Bool {
  proved require numbers.is_valid()

  claim result

  :page(last) = numbers.changes_since(token, filter, page_size) else return true
  if last.has_more { return true }

  left = numbers.journal.version
  cursor = numbers.signer.check(last.token, bytes.encode(filter)) else return false
  client = Client { token: last.token, issued: left, cursor }

  var missed = 0, is_covered = true
  for step in steps {
    invariant numbers.is_valid() and client.is_known_to(numbers, filter)
    invariant is_covered == (numbers.journal.horizon <= left)
    invariant if is_covered { has_missed(numbers.journal.remembered(), left, missed) }

    match step {
      :put(key, item) => {
        if numbers.journal.get(key) is some(was) and was.labels != item.labels { missed += 1 }
        numbers.put(key, item.labels, item.value)
      }
      :remove(key) => if numbers.remove(key) { missed += 1 }
      :erase(key) => {
        if numbers.journal.has_values_fast(key) { missed += 1 }
        numbers.erase(key)
      }
      :restart(limit) => numbers = numbers.restarted(limit)
      :read(_) => {}
    }

    if missed > numbers.journal.history_limit { is_covered = false }
  }

  answer = numbers.changes_since(last.token, filter, page_size)
  if is_covered or left == 0 { answer is :page(_) } else { answer is :start_over(:too_old) }
}

// No text that's sent as a token can stop the server, even one that's signed with its secret.
pub fn any_token_is_answered(numbers: Numbers, token: Str?, filter: AnyOf, page_size: PageSize) {
  proved require numbers.is_valid()

  claim never panics
  claim terminates

  _ = numbers.changes_since(token, filter, page_size)
}

pub type Write = put(Item<Int, Int>) | remove | erase

// Nor can a write. That's too long for one proof, so this one leaves out its two halves, and shows
// that each is only called as the next two proofs require.
pub fn any_write_returns(edit numbers: Numbers, key: Int, write: Write) {
  proved require numbers.is_valid() and numbers.journal.has_room()

  claim terminates
  claim never panics except [Journal.write, journal.write_timeline, Journal.forget_oldest]
  claim never uses journal.write_timeline except [Journal.write]
  claim before Journal<Int, Int, Int>.write(written, _, _) {
    written.is_valid() and written.has_room()
  }

  claim before Journal<Int, Int, Int>.forget_oldest(trimmed) {
    trimmed.is_valid() and trimmed.history_size() > 0
  }

  _ = numbers.get(key)
  match write {
    :put(item) => numbers.put(key, item.labels, item.value)
    :remove => numbers.remove(key)
    :erase => numbers.erase(key)
  }
}

pub fn writing_is_safe(edit written: NumberJournal, key: Int, item: Item<Int, Int>?) {
  proved require written.is_valid() and written.has_room()

  claim never panics

  written.write(key, item)
}

pub fn forgetting_is_safe(edit trimmed: NumberJournal) {
  proved require trimmed.is_valid() and trimmed.history_size() > 0

  claim never panics

  trimmed.forget_oldest()
}

// Nor can a save, or a restart with any limit.
pub fn any_restart_is_safe(take numbers: Numbers, history_limit: Size) {
  proved require numbers.is_valid() and numbers.journal.has_room()

  claim never panics

  _ = numbers.save()
  _ = numbers.restarted(history_limit)
}

// The promises judge a client's pages by the rest of this file.

// A client is only told to add what it doesn't hold, and to update or remove what it does.
fn is_truthful(change: Change<Int, Int>?, held: Int?) -> Bool {
  match change {
    none => true
    some(:added(_, _)) => held is none
    some(:updated(_, _)) | some(:removed(_)) => held is not none
  }
}

fn applied(change: Change<Int, Int>?, held: Int?) -> Int? {
  match change {
    none => held
    some(:added(_, value)) | some(:updated(_, value)) => value
    some(:removed(_)) => none
  }
}

fn visible_value(item: Item<Int, Int>?, filter: AnyOf) -> Int? {
  if item is some(found) and filter.wanted.has(found.labels) { found.value } else { none }
}

// What has been put at a key: each item since it was last erased, and all the labels it ever had.
data Past { items: List<Item<Int, Int>> = [], labels: Set<Int> = Set() }

fn Past.add(edit self, item: Item<Int, Int>) {
  @items.push(item)
  @labels.add(item.labels)
}

fn Past.has_matched(self, filter: AnyOf) -> Bool { filter.wanted.any(label => @labels.has(label)) }

// The change has no value, or one that the key had while it matched the filter.
fn Past.allows(self, change: Change<Int, Int>, filter: AnyOf) -> Bool {
  match change {
    :added(_, value) | :updated(_, value) =>
      @items.any(item => item.value == value and filter.wanted.has(item.labels))
    :removed(_) => true
  }
}
