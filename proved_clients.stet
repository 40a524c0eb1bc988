// The plain and the named client that the promises drive. Each asks through the public Collection
// with a real token, and claims that it got the journal's page.
part of proved

// A client sends only its token. The other two fields tell the proofs what that holds.
type Client { token: Text? = none, issued: Version = 0, cursor: Cursor = start }

spec fn Client.is_known_to(self, numbers: Numbers, filter: AnyOf) -> Bool {
  @cursor.latest() <= @issued <= numbers.journal.version
    and if @token is some(token) {
      numbers.signer.is_token(token, @issued, @cursor, bytes.written(filter))
    } else {
      @cursor == start
    }
}

// Asks for a page and keeps its token, or else starts over and returns none.
fn Client.read(
  edit self,
  numbers: Numbers,
  filter: AnyOf,
  page_size: PageSize,
) -> Batch<Int, Int>? {
  proved require numbers.is_valid() and @is_known_to(numbers, filter)

  claim @is_known_to(numbers, filter)
  claim (result is not none) == numbers.journal.can_answer(old @cursor)
  claim if result is some(batch) {
    numbers.journal.is_page_of(batch, numbers.journal.round_for(old @cursor), filter, none)
      and @cursor == batch.cursor
  } else {
    @cursor == start
  }

  :page(page) = numbers.changes_since(@token, filter, page_size) else {
    self = Client {}
    return none
  }

  cursor = numbers.journal.read_page(@cursor, filter, page_size)?.cursor else start
  self = Client { token: page.token, issued: numbers.journal.version, cursor }
  Batch { changes: page.changes, cursor, has_more: page.has_more }
}

// How far a named client has read, with which filter, and the one that it's changing from.
data Progress { cursor: Cursor, filter: AnyOf, earlier: Earlier<AnyOf>? }

spec fn Progress.is_in(self, bookmark: Bookmark) -> Bool {
  bookmark.cursor == @cursor and filters.spells(bookmark.filter, @filter) and match @earlier {
    some(before) => bookmark.earlier is some(written)
      and written.cursor == before.cursor
      and filters.spells(written.filter, before.filter)
    none => bookmark.earlier is none
  }
}

spec fn Progress.is_covered_by(self, journal: NumberJournal) -> Bool {
  journal.can_answer(@cursor) and if @earlier is some(before) { journal.can_answer(before.cursor) }
}

// The batch is the journal's next page, and `next` is where it leaves the client.
spec fn Progress.leads_to(
  self,
  next: Progress,
  batch: Batch<Int, Int>,
  journal: NumberJournal,
) -> Bool {
  @cursor.to <= journal.version
    and journal.is_page_of(batch, journal.round_for(@cursor), @filter, @earlier)
    and next.cursor == batch.cursor
    and next.filter == @filter
    and next.earlier == if batch.cursor.at < batch.cursor.to { @earlier } else { none }
}

// A client sends only its token. The other two fields tell the proofs what that holds.
data Named { token: Text, bookmark: Bookmark, progress: Progress }

spec fn Named.is_known_to(self, numbers: Numbers, name: Str) -> Bool {
  numbers.signer.is_named_token(@token, @bookmark, name)
    and @progress.is_in(@bookmark)
    and @bookmark.cursor.latest() <= @bookmark.version <= numbers.journal.version
    and @bookmark.is_possible(@bookmark.version)
}

// What a request with this filter should be answered from, or none if it should be refused.
spec fn progress_with(client: Named?, filter: AnyOf) -> Progress? {
  named = client else return Progress { cursor: start, filter, earlier: none }
  was = named.progress
  if identical(was.filter, filter) { return was }
  if was.earlier is not none { return none }

  Progress { cursor: start, filter, earlier: Earlier { filter: was.filter, cursor: was.cursor } }
}

fn find_bookmark(numbers: Numbers, name: Str, client: Named?, filter: AnyOf) -> Bookmark? {
  proved require numbers.is_valid()
    and if client is some(named) { named.is_known_to(numbers, name) }

  claim result == numbers.bookmark_of(name, client?.token, filter)
  claim match progress_with(client, filter) {
    some(progress) => result is some(bookmark) and progress.is_in(bookmark)
    none => result is none
  }

  proof if client is some(named) {
    filters_differ_in_bytes(named.bookmark.filter, named.progress.filter, filter)
  }

  numbers.bookmark_of(name, client?.token, filter)
}

// Asks for a page, and returns it with the client's new state, or none if it has to start over.
fn read_named(
  numbers: Numbers,
  name: Str,
  client: Named?,
  filter: AnyOf,
  page_size: PageSize,
) -> (Batch<Int, Int>, Named)? {
  proved require numbers.is_valid()
    and if client is some(named) { named.is_known_to(numbers, name) }

  claim (result is not none)
    == (progress_with(client, filter) is some(progress) and progress.is_covered_by(numbers.journal))
  claim if result is some((_, next)) { next.is_known_to(numbers, name) }
  claim if result is some((batch, next)) and progress_with(client, filter) is some(progress) {
    progress.leads_to(next.progress, batch, numbers.journal)
  }

  found = find_bookmark(numbers, name, client, filter)
  proof if found is some(bookmark) and progress_with(client, filter) is some(progress) {
    earlier_reads_back(progress, bookmark)
  }

  :page(page) = numbers.changes_for(name, client?.token, filter, page_size) else return none
  bookmark = found else panic("it was recognized")
  earlier = (filters.position_in<AnyOf>(bookmark) else panic("it was read")).earlier
  cursor = numbers.journal.read_page(bookmark.cursor, filter, page_size, earlier)?.cursor else start
  next = Named {
    token: page.token,
    bookmark: bookmark.moved_to(cursor, numbers.journal.version),
    progress: Progress {
      cursor,
      filter,
      earlier: if cursor.at < cursor.to { earlier } else { none },
    },
  }

  (Batch { changes: page.changes, cursor, has_more: page.has_more }, next)
}
