// Tells each returning client what has changed in its filtered view of a keyed collection.
//
// The server records its writes with `put`, `remove` and `erase`. `changes_since` takes a client's
// token and filter, and returns a page of net changes with a new token, or a demand to start over.
// `changes_for` does the same for a named client, whose filter may change.

pub module

part save_format

import bytes { Anywhere, Bytes }
import json { Json }
import ./filters
import ./journal { Journal }
import ./same
import ./tokens { Bookmark, Signer }
import ./view { Cursor }
import ./whole

pub trait Filter = view.Filter
pub trait Same = same.Same
pub type Change<K, V> = view.Change<K, V>
pub type PageSize = journal.PageSize

pub data Page<K, V> {
  changes: List<Change<K, V>>,  // No key appears twice.
  token: Text,                  // The client saves this together with the changes.
  has_more: Bool,               // If this is false, the client now holds exactly the current view.
}

// Why a client has to drop all that it holds, and ask again with no token.
pub type Reason =
  // The history no longer reaches back to the token.
  | too_old

  // The token is damaged, or doesn't fit this request. Or it saw a write that a restore has lost,
  // or it's from before an upgrade.
  | unrecognized

pub type Answer<K, V> = page(Page<K, V>) | start_over(Reason)

pub Answer<K: Json, V: Json> is Json

// Items of type V, by keys of type K, that clients see through filters of type F. There's one type
// of filter because a token is tied to its filter's encoding, which two types could share.
//
// It's unique because two copies would accept each other's tokens after their writes had diverged.
pub unique type Collection<K: Key + Owned + Copy, V: Owned + Copy + Same, F: Filter + Bytes<Anywhere>> {
  internal readonly journal: Journal<K, F.Labels, V>,
  internal readonly signer: Signer,
}
  claim every pub method {
    if (old self).is_valid() { @is_valid() }
  }

// The claims take this as a condition. If it were a claim on the type or a `proved require`, every
// program that uses the package would have to repeat the proofs for its own types.
pub spec fn Collection.is_valid(self) -> Bool {
  @journal.is_valid() and @journal.history_size() <= @journal.history_limit and @signer.is_valid()
}

// An empty collection that remembers its latest `history_limit` deletions, erasures and changes of
// labels.
pub fn Collection.new(history_limit: Size) -> Collection<K, V, F> uses Random {
  claim result.is_valid() and result.journal.history_limit == history_limit

  Collection { journal: Journal.new(history_limit), signer: Signer.new() }
}

pub fn Collection.size(self) -> Size { @journal.size }

pub fn Collection.get(self, key: K) -> read V? { (try @journal.get(key)).value }

// The keys of the current items, in no particular order.
pub fn Collection.keys(self) -> List<K> {
  claim every key: K { result.has(key) == (@get(key) is not none) }
  claim every i, key in result {
    every j in 0..i { result[j] != key }
  }

  @journal.keys()
}

// Adds or replaces an item. Its labels are all that filters see of it. Keep what changes often out
// of them, since a change of labels uses up history, and a change of value doesn't.
//
// If the item already has these labels and this value, nothing is recorded. The order of a Map or a
// Set is part of them.
pub fn Collection.put(edit self, key: K, take labels: F.Labels, take value: V) {
  @journal.put(key, labels, value)
}

// Deletes an item. Returns false if there was none.
pub fn Collection.remove(edit self, key: K) -> ignorable Bool { @journal.remove(key) }

// Deletes an item as `remove` does, and drops every value that's remembered for its key, even if it
// was deleted earlier. The key and its labels stay until the history forgets them.
pub fn Collection.erase(edit self, key: K) -> ignorable Bool {
  claim result == ((old self).get(key) is not none)
  claim if (old self).is_valid() {
    @get(key) is none and @journal.has_same_items(old @journal, except: key)
  }

  @journal.erase(key)
}

// The next page for a client, with at most `page_size` changes. A client that holds nothing has no
// token. Asking changes nothing, so a request whose reply was lost can be repeated.
pub fn Collection.changes_since(self, token: Str?, filter: F, page_size: PageSize) -> Answer<K, V> {
  claim if token is none { result is :page(_) }
  claim if result is :page(page) { page.changes.size <= page_size }
  claim if @cursor_of(token, bytes.encode(filter)) is some(position) {
    if @journal.can_answer(position) { result is :page(_) } else { result is :start_over(:too_old) }
  } else {
    result is :start_over(:unrecognized)
  }

  // This doesn't go through `cursor_of`, so a slip there can't let a bad token in.
  claim if @is_valid() and token is some(text) and result is :page(_) {
    any position: Cursor { @signer.is_signed(text, position, bytes.written(filter)) }
  }

  // A page is the journal's, and its token holds the journal's next cursor.
  claim if @is_valid() and result is :page(page) {
    @cursor_of(token, bytes.encode(filter)) is some(position)
      and @journal.read_page(position, filter, page_size) is some(expected)
      and identical(page.changes, expected.changes)
      and page.has_more == expected.has_more
      and @signer.is_token(page.token, @journal.version, expected.cursor, bytes.encode(filter))
  }

  _ = whole.check_filter<F>
  plain_bytes = bytes.encode(filter)
  cursor = @cursor_of(token, plain_bytes) else return :start_over(:unrecognized)
  batch = @journal.read_page(cursor, filter, page_size) else return :start_over(:too_old)
  :page(Page {
    changes: batch.changes,
    token: @signer.issue(@journal.version, batch.cursor, plain_bytes),
    has_more: batch.has_more,
  })
}

// Where a client stands, or none if its token isn't a plain one for the filter with these bytes.
// Only a forged token can be signed and yet be past the latest write.
fn Collection.cursor_of(self, token: Str?, plain_bytes: [u8]) -> Cursor? {
  text = token else return view.start
  cursor = try @signer.check(text, plain_bytes)
  if cursor.latest() <= @journal.version { cursor } else { none }
}

// Like `changes_since`, but if the filter has changed, the pages take the client from what it holds
// to the new view. `name` says who's asking, and a token is only good under the name that it was
// issued to. A token from `changes_since` is good under any name, with its own filter.
pub fn Collection.changes_for<K, V, F: Copy>(
  self,
  name: Str,
  token: Str?,
  filter: F,
  page_size: PageSize,
) -> Answer<K, V> {
  claim if token is none { result is :page(_) }
  claim if result is :page(page) { page.changes.size <= page_size }

  // Someone else's named token tells its holder nothing, not even that it's too old.
  claim if @is_valid() and token is some(text) and result is not :start_over(:unrecognized) {
    (any position: Cursor { @signer.is_signed(text, position, bytes.written(filter)) })
      or any held: Bookmark { @signer.is_signed_for(text, held, name) }
  }

  claim if @bookmark_of(name, token, filter) is some(held)
      and filters.position_in<F>(held) is some(place) {
    if @journal.can_answer(held.cursor)
        and @journal.can_answer(place.earlier?.cursor else view.start) {
      result is :page(_)
    } else {
      result is :start_over(:too_old)
    }
  } else {
    result is :start_over(:unrecognized)
  }

  // A page is the journal's, and its token holds the journal's next cursor.
  claim if @is_valid() and result is :page(page) {
    @bookmark_of(name, token, filter) is some(held)
      and filters.position_in<F>(held) is some(place)
      and @journal.read_page(held.cursor, filter, page_size, place.earlier) is some(expected)
      and identical(page.changes, expected.changes)
      and page.has_more == expected.has_more
      and @signer.is_named_token(page.token, held.moved_to(expected.cursor, @journal.version), name)
  }

  _ = whole.check_filter<F>
  bookmark = @bookmark_of(name, token, filter) else return :start_over(:unrecognized)
  position = filters.position_in<F>(bookmark) else return :start_over(:unrecognized)
  batch = @journal.read_page(position.cursor, filter, page_size, position.earlier)
    else return :start_over(:too_old)
  :page(Page {
    changes: batch.changes,
    token: @signer.issue_named(bookmark.moved_to(batch.cursor, @journal.version), name),
    has_more: batch.has_more,
  })
}

// Where a named client stands with its current filter, or none if its token is unrecognized.
internal fn Collection.bookmark_of<K, V, F: Copy>(
  self,
  name: Str,
  token: Str?,
  filter: F,
) -> Bookmark? {
  // The next token will hold the filter, so it needs the bytes that can be read back.
  versioned_bytes = filters.encode(filter)

  // The client may have no token yet, or a plain one, which was signed with the plain bytes.
  if @cursor_of(token, bytes.encode(filter)) is some(cursor) {
    return Bookmark { version: @journal.version, cursor, filter: versioned_bytes }
  }

  bookmark = try @signer.check_named(try token, name)
  if bookmark.is_possible(@journal.version) { bookmark.with_filter(versioned_bytes) } else { none }
}

// The bytes aren't a save that can be read as these types, or have changed since.
pub data BadSave {}

BadSave is Shown {
  fn text(self) -> LogLine { "the saved collection is damaged, or has other types" }
}

// The whole collection as bytes, so that its tokens can outlive a restart. They include deleted
// values that weren't erased, and the secrets that sign tokens, so keep them from clients.
pub fn Collection.save<K: Bytes<Anywhere>, V: Bytes<Anywhere>, F: Filter of Bytes<Anywhere>>(
  self,
) -> List<u8> {
  _ = whole.check_saved<K, F.Labels>
  @encode()
}

// Reads what `save` returned. The save needn't be the latest: a token that was issued after a write
// that it lacks gets a demand to start over, and earlier ones go on working. But if any key,
// labels or value is read differently from how it was saved, as by an upgrade, no token does.
pub fn Collection.restore<K: Bytes<Anywhere>, V: Bytes<Anywhere>, F: Filter of Bytes<Anywhere>>(
  saved: [u8],
  history_limit: Size,
) -> Collection<K, V, F> fails BadSave uses Random {
  claim if succeeds { has_right_checksum(saved) }
  claim if succeeds {
    result.journal.history_size() <= result.journal.history_limit == history_limit
  }

  claim if succeeds { Collection.restarted.calls.size == 1 }

  // Clients hold what was saved, so if it's read as anything else, no token keeps its secret.
  claim before Collection<K, V, F>.restarted(decoded, _) {
    is_journal_of(saved, decoded.journal)
      or any Random.bytes(size) returned fresh {
        size >= 32 and decoded.signer.signs_with(fresh, after: -1)
      }
  }

  _ = whole.check_saved<K, F.Labels>
  read = Collection<K, V, F>.decode(saved)
  signer = if read.is_as_written { read.signer } else { Signer.new() }
  Collection<K, V, F> { journal: read.journal, signer }.restarted(history_limit)
}

// All that a restore does once it has read the bytes and chosen its signer.
internal fn Collection.restarted(take self, history_limit: Size) -> Collection<K, V, F>
    uses Random {
  spec before = old self
  claim result.journal.history_limit == history_limit
  claim result.journal.keeps_latest(before.journal.remembered(), before.journal.horizon)
  claim if before.is_valid() {
    result.is_valid()
      and result.journal.continues(before.journal)
      and result.journal.keeps_views_of(before.journal)
      and result.journal.only_adds_current(before.journal)
      and result.signer.keeps_secrets_of(before.signer, before.journal.version)
  }

  // Tokens that saw writes after the save were signed with some other secret.
  claim any Random.bytes(size) returned fresh {
    size >= 32 and result.signer.signs_with(fresh, after: before.journal.version)
  }

  @journal.set_history_limit(history_limit)
  @signer.begin_epoch(@journal.version)
  self
}
